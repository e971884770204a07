// The first screen, which shows where the election stands.
import ./layout { Shell }

view ChapterScreen() at "/" in Shell {
  <title>"The chapter room"</title>
  <h1>"The chapter room"</h1>
  <p class="empty">"No election has been called."</p>
}

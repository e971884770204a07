// The scrutiny that's being held.
import ../../src/presiding
import ../../src/room { Sitting }

pub view SittingPanel(sitting: Sitting, is_secretary: Bool) {
  <article class="card stack panel">
    <header>
      <h2>"Scrutiny {sitting.id.number}"</h2>
      match sitting.phase {
        :ready => <span class="badge">"Not yet open"</span>
        :open => <span class="badge success">"Open"</span>
        :counting => <span class="badge warning">"With the tellers"</span>
      }
    </header>
    <p class="terms">{terms(sitting)}</p>
    if sitting.phase is :ready { <Ready sitting={sitting} is_secretary={is_secretary}/> }
  </article>
}

fn terms(sitting: Sitting) -> Text {
  rule = match sitting.majority {
    :most_votes => "The most votes elect. A tie elects nobody."
    :most_votes_or_senior => "The most votes elect. A tie goes to the senior."
    else =>
      "{sitting.majority.label} elects. That's {sitting.needed} votes if every voter names someone."
  }

  if sitting.standing_aside.is_empty() { return rule }
  verb = if sitting.standing_aside.size == 1 { "doesn't" } else { "don't" }
  "{rule} {sitting.standing_aside.join(" and ")} {verb} vote in this runoff."
}

view Ready(sitting: Sitting, is_secretary: Bool) {
  <h3>"On the ballot"</h3>
  <ul class="field-names">
    for candidate in sitting.names { <li>{candidate.name}</li> }
  </ul>
  if is_secretary {
    <div class="row">
      <button class="primary" on.click={await Server.presiding.open(sitting.id)}>
        "Open scrutiny {sitting.id.number}"
      </button>
    </div>
  } else {
    <p class="muted">"The secretary will open it when the chapter is ready."</p>
  }
}

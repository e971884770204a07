// The voters in their stalls, each marked once he has voted.
import icons { Icon }
import ../../src/room { Sitting }

pub view Choir(sitting: Sitting) {
  live voted = sitting.stalls.count(stall => stall.has_voted)

  <section class="stack choir">
    <header>
      <h2>"The choir"</h2>
      <p role="status">"{@voted} of {sitting.stalls.size} have voted"</p>
    </header>
    <ul class="stalls">
      for stall in sitting.stalls {
        <li class.voted={stall.has_voted}>
          <Icon name={if stall.has_voted { icons.circle_check } else { icons.circle_dashed }}/>
          <span>{stall.name}</span>
          if stall.is_away { <em>" away"</em> }
          <span class="sr-only">
            if stall.has_voted { " has voted" } else { " hasn't voted" }
          </span>
        </li>
      }
    </ul>
  </section>
}

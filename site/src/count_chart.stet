// A count as bars, with a line at the number of votes that elects.
import ../../share/house_rules { Seniority }
import ../../src/counts { Count, Result }
import ./rules_sheet { in_words }

pub view CountChart(count: Count, seniority: Seniority) {
  live unnamed = count.lines.filter(line => line.votes == 0).map(line => line.name)

  <div class="count">
    <ul class="bars">
      for line in count.lines if line.votes > 0 {
        <li class.winner={count.winner == line.name}>
          <span class="name">{line.name}</span>
          <Bar votes={line.votes} count={count}/>
          <span class="votes">"{line.votes}"</span>
        </li>
      }
      if count.blank > 0 {
        <li class="blank">
          <span class="name">"Blank"</span>
          <Bar votes={count.blank} count={count}/>
          <span class="votes">"{count.blank}"</span>
        </li>
      }
    </ul>
    <p class="muted arithmetic">{arithmetic(count, seniority)}</p>
    if not @unnamed.is_empty() and count.lines.size <= 5 {
      <p class="muted">"No votes for {@unnamed.join(", ")}."</p>
    }
  </div>
}

// The whole width stands for every voter.
view Bar(votes: Int, count: Count) {
  <span class="track" aria-hidden="true">
    <span class="fill" style.width="{percent(votes, count.voters)}%"></span>
    if count.majority.is_a_share {
      <span class="mark" style.inset-inline-start="{percent(count.needed, count.voters)}%"></span>
    }
  </span>
}

fn percent(part: Int, whole: Int) -> Int { 100 * part / max(whole, 1) }

fn arithmetic(count: Count, seniority: Seniority) -> Text {
  turnout = "{count.ballots} of {count.voters} voted."
  if not count.majority.is_a_share {
    return "{turnout} The rule was: {in_words(count.majority, seniority).lower_ascii()}."
  }

  "{turnout} {count.majority.label} of {count.out_of} takes {count.needed.with_noun("vote", "votes")}, where the line is."
}

pub fn verdict(count: Count) -> Text {
  if count.winner is some(name) { "{name} is elected" } else { "Nobody is elected" }
}

pub fn headline(past: Result) -> Text {
  count = past.count else return "Set aside"
  if past.was_declined and count.winner is some(name) {
    "{name} was elected, and declined"
  } else {
    verdict(count)
  }
}

pub view ResultCard(past: Result, seniority: Seniority) {
  <div class="card stack result">
    <header>
      <small class="muted">"Result of scrutiny {past.number}"</small>
      <h3>{headline(past)}</h3>
    </header>
    if past.count is some(count) {
      <CountChart count={count} seniority={seniority}/>
      <small class="muted">"Confirmed by {past.confirmed_by.join(" and ")}"</small>
    } else {
      <p class="muted">"Two tellers objected, so its count was never announced."</p>
    }
  </div>
}

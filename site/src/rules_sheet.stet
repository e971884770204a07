// An election's rules in words, with the names that they give.
import ../../share/house_rules { Round, Rules, Seniority }
import ../../share/majority { Majority }
import ../../src/proposal { Ineligible, Sheet }

pub view RulesSheet(sheet: Sheet, ineligible: List<Ineligible> = []) {
  live rules = sheet.rules

  <div class="columns">
    <section>
      <h2>"What each scrutiny needs"</h2>
      <ol class="list rounds">
        for i, round in @rules.rounds key i {
          <RoundLine
            number={i + 1}
            round={round}
            seniority={@rules.seniority}
            is_last={i + 1 == @rules.rounds.size}
            electors={sheet.electors.size}
          />
        }
      </ol>
    </section>
    <section>
      <h2>"The provisions"</h2>
      <ul class="provisions">
        for sentence in provisions(@rules) { <li>{sentence}</li> }
        for name in sheet.before_tellers { <li>"{name} votes before the tellers."</li> }
      </ul>
    </section>
  </div>
  <div class="columns name-lists">
    <Names title="May be chosen" names={sheet.eligible}/>
    if not ineligible.is_empty() {
      <section>
        <h2>"May not be chosen"</h2>
        <ul class="ineligible">
          for monk in ineligible {
            <li>{monk.name} " " <small class="muted">{monk.reason}</small></li>
          }
        </ul>
      </section>
    }
    <Names title="Electors" names={sheet.electors}/>
    <Names title="Tellers" names={sheet.tellers}/>
  </div>
}

view RoundLine(number: Int, round: Round, seniority: Seniority, is_last: Bool, electors: Size) {
  <li>
    <span class="numeral">"{number}"</span>
    <div>
      {in_words(round.majority, seniority)}
      <small>
        {round.narrowing.label}
        if is_last { ", repeated until someone is elected" }
      </small>
    </div>
    // With two names left, those two may not be voting.
    if round.majority.is_a_share and round.narrowing is not :two and electors > 0 {
      <span class="muted">"{round.majority.votes_needed(electors)} of {electors}"</span>
    }
  </li>
}

pub fn in_words(majority: Majority, seniority: Seniority) -> Text {
  if majority is :most_votes_or_senior {
    "{majority.label} by {seniority.name}"
  } else {
    majority.label
  }
}

view Names(title: Str, names: List<Text>) {
  <section>
    <h2>{title} " " <small class="muted">"({names.size})"</small></h2>
    <ul class="names" aria-label={title}>
      for name in names { <li>{name}</li> }
    </ul>
    if names.is_empty() { <p class="muted">"Nobody yet"</p> }
  </section>
}

fn provisions(rules: Rules) -> List<Text> {
  who = if rules.priests_only { "a priest" } else { "a monk" }
  house = if rules.other_houses { "this or another house" } else { "this house" }
  years = rules.least_years_professed.with_noun("year", "years")
  [
    "The abbot is {who} of {house}, at least {rules.least_age} years old and {years} professed.",
    "A majority is a share of {rules.basis.label}.",
    "{rules.quorum.label} of the voters, and at least three, have to vote before a scrutiny closes.",
    "A tie for a place among the leaders goes to the senior by {rules.seniority.name}.",
    if rules.may_vote_for_self {
      "An elector may vote for himself."
    } else {
      "Nobody votes for himself."
    },
    if rules.finalists_vote {
      "In a runoff between two, those two still vote."
    } else {
      "In a runoff between two, those two don't vote, unless fewer than three voters would be left."
    },
  ]
}

// An election's rules in words, with the names that they give.
import ../../share/house_rules { Round, Rules, Seniority }
import ../../share/majority { Majority }
import ../../src/proposal { Ineligible, Sheet }

pub view RulesSheet(sheet: Sheet, ineligible: List<Ineligible> = []) {
  live rules = sheet.rules

  <div class="columns">
    <section>
      <h2>"The order of voting"</h2>
      <ol class="list rounds">
        for i, round in @rules.rounds key i {
          <RoundLine place={i + 1} round={round} rules={@rules} electors={sheet.electors.size}/>
        }
      </ol>
      <p>
        "A count that elects nobody moves voting on to the next rule. "
        "Voting starts again from the first rule after a refusal. "
        "A scrutiny which is set aside is held again under the same rule."
      </p>
      <p class="muted">"Any figure above is for when every elector votes, and names someone."</p>
    </section>
    <section>
      <h2>"The provisions"</h2>
      <ul class="provisions">
        for sentence in provisions(@rules) { <li>{sentence}</li> }
        for name in sheet.before_tellers { <li>"{name} votes before the tellers."</li> }
      </ul>
    </section>
  </div>
  <div class="columns name-lists">
    <Names title="May be chosen" names={sheet.eligible}/>
    if not ineligible.is_empty() {
      <section>
        <h2>"May not be chosen"</h2>
        <ul class="ineligible">
          for monk in ineligible {
            <li>{monk.name} " " <small class="muted">{monk.reason}</small></li>
          }
        </ul>
      </section>
    }
    <Names title="Electors" names={sheet.electors}/>
    <Names title="Tellers" names={sheet.tellers}/>
  </div>
}

view RoundLine(place: Int, round: Round, rules: Rules, electors: Size) {
  <li>
    <span class="rule-place">"Rule {place}"</span>
    <div>
      {in_words(round.majority, rules.seniority)}
      <small>
        {round.narrowing.label}
        if place == rules.rounds.size { ", repeated until someone is elected" }
      </small>
    </div>
    // With two names left, those two may not be voting. Any narrowing can leave just two.
    if round.majority.is_a_share and round.narrowing is not :two and electors > 0 {
      <span class="muted figure">
        "{round.majority.votes_needed(electors)} of {electors}"
        if round.narrowing is not :everyone and not rules.finalists_vote {
          ", or fewer in a runoff"
        }
      </span>
    }
  </li>
}

pub fn in_words(majority: Majority, seniority: Seniority) -> Text {
  if majority is :most_votes_or_senior {
    "{majority.label} by {seniority.name}"
  } else {
    majority.label
  }
}

view Names(title: Str, names: List<Text>) {
  <section>
    <h2>{title} " " <small class="muted">"({names.size})"</small></h2>
    <ul class="names" aria-label={title}>
      for name in names { <li>{name}</li> }
    </ul>
    if names.is_empty() { <p class="muted">"Nobody yet"</p> }
  </section>
}

fn provisions(rules: Rules) -> List<Text> {
  who = if rules.priests_only { "a priest" } else { "a monk" }
  house = if rules.other_houses { "this or another house" } else { "this house" }
  years = rules.least_years_professed.with_noun("year", "years")
  [
    "The abbot is {who} of {house}, at least {rules.least_age} years old and {years} professed.",
    "A majority is a share of {rules.basis.label}.",
    "{rules.quorum.label} of the voters, and at least three, have to vote before a scrutiny closes.",
    "A tie for a place among the leaders goes to the senior by {rules.seniority.name}.",
    if rules.may_vote_for_self {
      "An elector may vote for himself."
    } else {
      "Nobody votes for himself."
    },
    if rules.finalists_vote {
      "In a runoff between two, those two still vote."
    } else {
      "In a runoff between two, those two don't vote, unless fewer than three voters would be left."
    },
  ]
}

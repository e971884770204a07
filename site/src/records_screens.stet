// The list of elections, and the record of one, which is laid out to be printed and signed.
import icons { Icon }
import locale
import ../../share/house_rules { Round, Seniority }
import ../../share/monks
import ../../src/counts { Result }
import ../../src/records { Attendance, HeldUnder, MinuteLine, Record }
import ./layout { Shell }
import ./rules_sheet { in_words, RulesSheet }
import ./votes_table { VotesTables }

view RecordsScreen() at "/records" in Shell {
  live elections = await Server.records.list()

  <title>"Records"</title>
  <hgroup><h1>"Records"</h1><p>"The rules, counts and minutes of each election."</p></hgroup>
  if @elections.is_empty() {
    <p class="empty">"A record begins when an election's rules are frozen."</p>
  }
  <ul class="list">
    for summary in @elections {
      <li>
        <div>
          <a href="/records/{summary.id}">{summary.outcome}</a>
          <small>"{summary.house}, {locale.date(summary.day, style: :long)}"</small>
        </div>
      </li>
    }
  </ul>
}

view RecordScreen(id: Int) at "/records/{id}" in Shell {
  live record = await Server.records.one(id)

  <title>"Record of the election"</title>
  <header>
    <hgroup>
      <h1>"Record of the election"</h1>
      <p>"{@record.sheet.house}, {locale.date(@record.sheet.day, style: :long)}"</p>
    </hgroup>
    <button class="screen-only" on.click={Window.print()}>
      <Icon name={icons.printer}/>"Print"
    </button>
  </header>
  <p class="record-outcome">"{@record.outcome}."</p>
  if not @record.results.is_empty() {
    <section><h2>"The votes in each scrutiny"</h2><VotesTables results={@record.results}/></section>
    <AttendanceList scrutinies={@record.attendance}/>
  }
  if not @record.held_under.is_empty() { <RulesApplied record={@record}/> }
  <RulesSheet sheet={@record.sheet}/>
  <Minutes lines={@record.minutes}/>
  <div class="signatures">
    <p>"Secretary"</p>
    for teller in @record.sheet.tellers { <p>"{teller}, teller"</p> }
  </div>
}

view RulesApplied(record: Record) {
  <section>
    <h2>"The rule for each scrutiny"</h2>
    <ol class="held-under">
      for applied in record.held_under {
        terms = how_held(applied, record.sheet.rules.seniority)
        <li>
          <span class="muted">"Scrutiny {applied.number}"</span>
          <p>"{terms}{what_it_needed(record.results, applied.number)}."</p>
        </li>
      }
    </ol>
  </section>
}

fn how_held(applied: HeldUnder, seniority: Seniority) -> Text {
  Round { majority, narrowing } = applied.rule
  names = if narrowing is :everyone {
    "all who were eligible"
  } else {
    narrowing.label.lower_ascii()
  }

  pause = if majority.is_a_share { "" } else { "," }
  "Held under rule {applied.place}, by {in_words(majority, seniority).lower_ascii()}{pause} among {names}"
}

// Only an announced count has a figure, which can depend on how many ballots were blank.
fn what_it_needed(results: [Result], number: Int) -> Text {
  past = results.first_where(it => it.number == number) else return ""
  count = past.count else return ", and set aside"
  if count.majority.is_a_share { ", with {count.needed} needed" } else { "" }
}

view AttendanceList(scrutinies: List<Attendance>) {
  <section>
    <h2>"Who took part"</h2>
    <ol class="attendance">
      for past in scrutinies {
        <li>
          <span class="muted">"Scrutiny {past.number}"</span>
          <div>
            if not past.away.is_empty() {
              verb = if past.away.size == 1 { "was" } else { "were" }
              <p>"{monks.listed(past.away)} {verb} away."</p>
            }
            if not past.absent.is_empty() {
              <p>"{past.absent.join(", ")} didn't vote."</p>
            } else if past.away.is_empty() {
              <p>"Everyone who was called voted."</p>
            }
            for ballot in past.carried {
              <p>
                "{ballot.first_teller} and {ballot.second_teller} carried the ballot of {ballot.elector}."
              </p>
            }
          </div>
        </li>
      }
    </ol>
  </section>
}

view Minutes(lines: List<MinuteLine>) {
  <section>
    <h2>"Minutes"</h2>
    <ol class="minutes">
      for i, line in lines key i {
        <li><span class="muted">{locale.date_time(line.at)}</span><p>{line.text}</p></li>
      }
    </ol>
  </section>
}

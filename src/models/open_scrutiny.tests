// Drawn runs of offers, joinings, ballots and markings go through the real server, and are compared
// with a plain model of the rules.
import calls { ExportCall, Seen }
import server/scenarios
import ../absences { away, back }
import ../carrying { ShownPaper }
import ../house { House, room_for, scrutiny_number, sitting_for, with_two_named }
import ../main { play }
import ../presiding
import ../records
import ../voting

// Aelred and Egbert are named. Of those who have accounts, only Felix isn't a teller.
table Person | called: Str {
  bede       | "Bede"
  cuthbert   | "Cuthbert"
  dunstan    | "Dunstan"
  felix      | "Felix"
}

table Monk | called: Str {
  aelred   | "Aelred"
  egbert   | "Egbert"
  cuthbert | "Cuthbert"
}

const electors: List<Text> = ["Aelred", "Bede", "Cuthbert", "Dunstan", "Egbert", "Felix"]

type Place = Int where 0 <= it <= 5

// An act is on the latest paper, or on the one before, whether or not it stands.
type Act =
  | offer(Monk)
  | join(is_stale: Bool)
  | call_off(is_stale: Bool)
  | cast(Monk, is_stale: Bool)
  | vote
  | close
  | mark(Place, is_away: Bool)

data Step { who: Person, act: Act }

data Model {
  is_open: Bool = true,
  elector: Monk? = none,
  signers: List<Person> = [],
  voters: List<Text> = [],
  urn: List<Text> = [],
  marked: List<Text> = [],
  were_away: List<Text> = [],
  lent: Map<Person, Bool> = Map(),  // whose screens an elector holds, and whether he cast a ballot
}

fn Model.allows(self, step: Step) -> Bool {
  (who, is_teller) = (step.who, step.who is not :felix)
  (@is_open or step.act is :mark(_, _)) and match step.act {
    :offer(monk) =>
      is_teller and @elector is none and monk is not :cuthbert and not @voters.has(monk.called)
    :join(is_stale) => is_teller and not is_stale and @signers.size == 1 and @signers[0] != who
    :call_off(is_stale) => is_teller and not is_stale and @elector is not none
    :cast(choice, is_stale) =>
      not is_stale and @signers.size == 2 and @signers[0] == who and @elector != choice
    :vote => not @voters.has(who.called)
    :close => who is :felix and @voters.size >= 4 and @signers.size < 2
    :mark(place, is_away) => who is :felix and @marked.has(electors[place]) != is_away
  }
}

fn Model.follow(edit self, step: Step) {
  if step.act is :offer(_) and @lent.get(step.who) == false { _ = @lent.swap_remove(step.who) }
  if step.act is :cast(_, _) | :call_off(_) and @signers.size == 2 {
    @lent[@signers[0]] = step.act is :cast(_, _)
  }

  match step.act {
    :offer(monk) => self = Model { ..self, elector: monk, signers: [step.who] }
    :join(_) => @signers.push(step.who)
    :cast(choice, _) => {
      @voters.push((@elector else never).called)
      @urn.push(choice.called)
    }
    :vote => @voters.push(step.who.called)
    :mark(place, true) => @marked.push(electors[place])
    :mark(place, false) => @marked.retain(name => name != electors[place])
    :call_off(_) | :close => {}
  }

  if step.act is :cast(_, _) | :vote { @marked = @marked.filter(name => name != @voters.last()) }
  if step.act is :cast(_, _) | :call_off(_) { self = Model { ..self, elector: none, signers: [] } }

  awaited = electors.count(name => not @voters.has(name) and not @marked.has(name))
  is_done = awaited == 0 and @voters.size >= 4 and @signers.size < 2
  if @is_open and (is_done or step.act is :close) {
    were_away = @marked.filter(name => not @voters.has(name))
    self = Model { ..self, is_open: false, elector: none, signers: [], were_away }
  }
}

fn shown(papers: [ShownPaper], is_stale: Bool) -> Seen<ShownPaper> {
  Seen.of(papers[papers.size - 1 - Int(is_stale)])
}

fn call_for(abbey: House, papers: [ShownPaper], act: Act) -> ExportCall<()> {
  id = scrutiny_number(1)
  match act {
    :offer(monk) => Server.carrying.offer(id, monk.called)
    :join(is_stale) => Server.carrying.join(shown(papers, is_stale))
    :call_off(is_stale) => Server.carrying.call_off(shown(papers, is_stale))
    :cast(choice, is_stale) => abbey.carried_ballot(shown(papers, is_stale), choice.called)
    :vote => Server.voting.cast(id, none)
    :close => Server.presiding.close(id)
    :mark(place, is_away) => if is_away { away(electors[place]) } else { back(electors[place]) }
  }
}

fn compare(steps: [Step]) {
  abbey = with_two_named()
  abbey.secretary.send(Server.presiding.appoint_teller(1, "Bede"))
  made_up = ShownPaper {
    scrutiny: scrutiny_number(1),
    id: "",
    elector: "Aelred",
    teller: "Cuthbert",
  }

  var model = Model {}, papers = List.filled(2, made_up)
  for step in steps {
    (sender, call) = (abbey.monk(step.who.called), call_for(abbey, papers, step.act))
    if model.allows(step) {
      sender.send(call)
      model.follow(step)
    } else {
      expect sender.send(call) fails e and e.status is some(400..=499)
    }

    paper = sitting_for(sender).paper
    expect (sitting_for(sender).phase is :open) == model.is_open
    expect abbey.who_voted().sorted() == model.voters.sorted()
    expect room_for(sender).away.sorted() == model.marked.sorted()
    expect paper?.shown.elector == model.elector.map(it => Text(it.called))
    second = if paper?.progress is some(:out(name)) { some(copy name) } else { none }
    expect second == model.signers.get(1).map(it => Text(it.called))
    expect room_for(sender).hand_back?.was_cast == model.lent.get(step.who)
    if paper is some(it) and not papers.has(it.shown) { papers.push(it.shown) }
  }

  abbey.confirm()
  count = abbey.last_count()
  expect count.ballots == model.voters.size
  expect count.lines.all(line => line.votes == model.urn.count(name => name == line.name))

  attendance = abbey.monk("Bede").send(Server.records.one(1)).attendance[0]
  expect attendance.away.sorted() == model.were_away.sorted()
  expect attendance.absent.sorted()
    == electors.filter(name => not model.voters.has(name) and not model.were_away.has(name))
}

// Drawn steps seldom get far by themselves, so they follow the first few of these.
const opening: List<Step> = [
  Step { who: :cuthbert, act: :offer(:aelred) },
  Step { who: :dunstan, act: :join(is_stale: false) },
  Step { who: :cuthbert, act: :cast(:cuthbert, is_stale: false) },
  Step { who: :bede, act: :offer(:egbert) },
  Step { who: :cuthbert, act: :join(is_stale: false) },
]

// Whatever came before, these bring the scrutiny to its count.
const ending: List<Step> = Person.all.map(who => Step { who, act: :vote })
  + [Step { who: :dunstan, act: :call_off(is_stale: false) }, Step { who: :felix, act: :close }]

type Lead = Int where 0 <= it <= 5

test "offers, joinings and ballots go as a plain model says" (lead: Lead, steps: [Step; 40])
    with scenarios {
  set_time_limit(5m)
  play(() => compare(opening[..lead].list() + steps.list() + ending))
}

test "a scrutiny that begins with electors away goes as a plain model says" (
  are_away: [Bool; 6],
  lead: Lead,
  steps: [Step; 20],
) with scenarios {
  set_time_limit(5m)
  var marks = List<Step>()
  for place in 0..6 {
    if are_away[place] {
      marks.push(Step { who: :felix, act: :mark(place, is_away: true) })
    }
  }

  play(() => compare(marks + opening[..lead].list() + steps.list() + ending))
}

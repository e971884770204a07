// Drawn runs of proposals, answers and signatures go through the real server, and are compared with
// a plain model of the rules.
import calls { Seen }
import server/scenarios { TestClient }
import ../answering { Answer, ShownAnswer }
import ../election { Ending }
import ../house { bede_by_four_to_two, House, room_for, scrutiny_number, with_rules_frozen }
import ../main { play }
import ../motions { ShownMotion }
import ../presiding { Progress }
import ../tellers

// Felix and the admin are secretaries, and Cuthbert is a teller.
type Person = felix | admin | cuthbert | egbert

// A signature is on the latest proposal or answer, or on the one before, whether or not it stands.
type Step =
  | go_on
  | set_aside
  | appoint_felix
  | dissolve(Person)
  | propose(Person)
  | withdraw_motion(Person)
  | agree(Person, is_stale: Bool)
  | record(Person, Answer)
  | withdraw_answer(Person)
  | witness(Person, is_stale: Bool)

// Each scrutiny elects Gregory until he has declined, and then Bede, who never answers.
type Phase = ready | counting | half_confirmed | elected

data Model {
  phase: Phase = :ready,
  number: Int = 1,
  has_gregory_declined: Bool = false,
  tellers: List<Person> = [:cuthbert],
  proposer: Person? = none,
  recorded: (Person, Answer)? = none,
  ending: Ending? = none,
}

fn Model.has_begun(self) -> Bool { @number > 1 or @phase is not :ready }

fn Model.allows(self, step: Step) -> Bool {
  secretaries = [Person.felix, :admin]
  match step {
    :go_on => @phase is not :elected
    :set_aside => @phase is :counting | :half_confirmed
    :appoint_felix => not @tellers.has(:felix)
    :dissolve(who) => secretaries.has(who) and not @has_begun()
    :propose(who) => secretaries.has(who) and @has_begun() and @proposer is none
    :withdraw_motion(who) => secretaries.has(who) and @proposer is not none
    :agree(who, is_stale) =>
      @tellers.has(who) and not is_stale and @proposer is some(first) and first != who
    :record(who, _) => secretaries.has(who)
      and @phase is :elected
      and not @has_gregory_declined
      and @recorded is none
    :withdraw_answer(who) => secretaries.has(who) and @recorded is not none
    :witness(who, is_stale) =>
      @tellers.has(who) and not is_stale and @recorded is some((first, _)) and first != who
  }
}

fn Model.after(self, step: Step) -> Model {
  next_scrutiny = Model {
    ..self,
    phase: :ready,
    number: @number + 1,
    proposer: none,
    recorded: none,
  }

  match step {
    :go_on if @phase is :ready => Model { ..self, phase: :counting }
    :go_on if @phase is :counting => Model { ..self, phase: :half_confirmed }
    :go_on => Model { ..self, phase: :elected, proposer: none }
    :set_aside => next_scrutiny
    :appoint_felix => Model { ..self, tellers: [:cuthbert, :felix] }
    :dissolve(_) | :agree(_, _) => Model { ending: :dissolved("It's late.") }
    :propose(who) => Model { ..self, proposer: who }
    :withdraw_motion(_) => Model { ..self, proposer: none }
    :record(who, answer) => Model { ..self, recorded: (who, answer) }
    :withdraw_answer(_) => Model { ..self, recorded: none }
    :witness(_, _) if @recorded is some((_, :accepted)) => Model { ending: :accepted("Gregory") }
    :witness(_, _) => Model { ..next_scrutiny, has_gregory_declined: true }
  }
}

// What the chapter room has shown, with the latest last.
data History { motions: List<ShownMotion>, answers: List<ShownAnswer> }

fn to_sign<T: Copy>(shown: [T], is_stale: Bool = false) -> Seen<T> {
  Seen.of(shown[shown.size - 1 - Int(is_stale)])
}

fn client(abbey: House, who: Person) -> TestClient {
  match who {
    :felix => abbey.secretary
    :admin => abbey.admin
    :cuthbert => abbey.monk("Cuthbert")
    :egbert => abbey.monk("Egbert")
  }
}

fn take_step(abbey: House, model: Model, history: History, step: Step) {
  id = scrutiny_number(model.number)
  progress = Seen.of(Progress { election: 1, results: abbey.room().results.size })
  match step {
    :go_on if model.phase is :ready and model.has_gregory_declined =>
      abbey.vote(bede_by_four_to_two)
    :go_on if model.phase is :ready => abbey.vote(List.filled(6, "Gregory"))
    :go_on if model.phase is :counting => abbey.monk("Cuthbert").send(Server.tellers.confirm(id))
    :go_on => abbey.monk("Dunstan").send(Server.tellers.confirm(id))
    :set_aside => for teller in abbey.tellers {
      abbey.monk(teller).send(Server.tellers.object(id, "I doubt it."))
    }
    :appoint_felix => abbey.secretary.send(Server.presiding.appoint_teller(1, "Felix"))
    :dissolve(who) => client(abbey, who).send(Server.presiding.dissolve(progress, "It's late."))
    :propose(who) => client(abbey, who).send(Server.motions.propose(progress, "It's late."))
    :withdraw_motion(who) =>
      client(abbey, who).send(Server.motions.withdraw(to_sign(history.motions)))
    :agree(who, is_stale) =>
      client(abbey, who).send(Server.motions.agree(to_sign(history.motions, is_stale: is_stale)))
    :record(who, answer) => client(abbey, who).send(Server.answering.record(id, answer))
    :withdraw_answer(who) =>
      client(abbey, who).send(Server.answering.withdraw(to_sign(history.answers)))
    :witness(who, is_stale) => client(abbey, who)
      .send(Server.answering.witness(to_sign(history.answers, is_stale: is_stale)))
  }
}

fn compare(steps: [Step]) {
  abbey = with_rules_frozen()
  made_up = ShownAnswer { won: scrutiny_number(1), id: "", recorder: "Felix", answer: :declined }
  var model = Model {}
  var history = History {
    motions: List.filled(2, ShownMotion { election: 1, id: "", proposer: "Felix", reason: "" }),
    answers: List.filled(2, made_up),
  }

  for step in steps {
    if model.allows(step) {
      take_step(abbey, model, history, step)
      model = model.after(step)
    } else {
      expect take_step(abbey, model, history, step) fails e and e.status is some(400..=499)
    }

    shown = room_for(abbey.monk("Cuthbert"))
    recorded = if shown.status is :awaiting(elect) { copy elect.recorded } else { none }
    expect (shown.motion is none) == (model.proposer is none)
    expect recorded?.shown.answer == model.recorded.map(it => it.1)
    match shown.status {
      :sitting(sitting) => expect model.ending is none
        and model.phase is not :elected
        and sitting.id.number == model.number
      :awaiting(elect) => expect model.phase is :elected and elect.won.number == model.number
      :ended(ending) => {
        expect model.ending == ending
        return
      }
    }

    if shown.motion is some(it) and not history.motions.has(it.shown) {
      history.motions.push(it.shown)
    }

    if recorded is some(it) and not history.answers.has(it.shown) { history.answers.push(it.shown) }
  }
}

// Drawn steps seldom get far by themselves, so they follow the first few of these.
const opening: List<Step> = [
  :go_on,
  :propose(:felix),
  :go_on,
  :go_on,
  :record(:felix, :declined),
  :propose(:admin),
  :appoint_felix,
]

type Lead = Int where 0 <= it <= 7

test "proposals, answers and signatures go as a plain model says" (lead: Lead, steps: [Step; 24])
    with scenarios {
  set_time_limit(5m)
  play(() => compare(opening[..lead].list() + steps.list()))
}

test "a proposal lapses with a count that's set aside, and with either answer" with scenarios {
  declined = opening + [Step.witness(:cuthbert, is_stale: false)]
  steps = each(
    opening[..3].list() + [Step.set_aside],
    declined,
    opening + [
      Step.withdraw_answer(:admin),
      :record(:admin, :accepted),
      :witness(:felix, is_stale: false),
    ],
  )
  play(() => compare(steps + [Step.agree(:cuthbert, is_stale: false)]))
}

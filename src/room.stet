// What the chapter room shows of the latest election.
import server/backend { User }
import server/private_rows
import ../share/house_rules { Round }
import ../share/majority { Majority }
import ./access
import ./answering { ShownAnswer }
import ./carrying { HandBack, ShownPaper }
import ./charter { Candidate }
import ./counts { Count, Result }
import ./election { Election, ScrutinyId }
import ./motions { ShownMotion }
import ./proposal { Sheet }
import ./scrutiny { Review, Scrutiny }
import ./state { State, urn_owner }
import ./tally { Tally }

pub data Room {
  id: Int,
  sheet: Sheet,
  status: Status,
  results: List<Result>,
  has_voting_begun: Bool,
  motion: Unsigned<ShownMotion>?,
  hand_back: HandBack?,
  away: List<Text>,
}

// What a secretary has set down, while it waits for a teller's signature.
pub data Unsigned<T> { shown: T, reader_may_sign: Bool }

pub type Status = sitting(Sitting) | awaiting(Elect) | ended(Outcome)

// The one who has been elected, until his answer takes effect.
pub data Elect { name: Text, won: ScrutinyId, answerer: Answerer, recorded: Unsigned<ShownAnswer>? }

pub type Answerer = reader | reader_as_secretary | someone_else

pub type Outcome = election.Ending

pub type Phase = ready | open | counting

pub data BallotName { key id: Text, name: Text, may_be_named: Bool }

pub data Stall { key name: Text, has_voted: Bool, is_away: Bool }

pub type OwnVote = not_called | to_cast | cast

pub type Verdict = undecided | confirmed | objected

pub data Teller { key name: Text, verdict: Verdict, is_reader: Bool }

pub type PaperProgress = offered | out(second_teller: Text)

// A paper that hasn't ended.
pub data StandingPaper {
  shown: ShownPaper,
  progress: PaperProgress,
  is_on_readers_screen: Bool,
  reader_may_join: Bool,
  reader_may_call_off: Bool,
}

// The scrutiny that's being held. `needed` is how many votes elect if every voter names someone.
// While a paper is out on the reader's screen, `names` is that elector's ballot.
pub data Sitting {
  id: ScrutinyId,
  phase: Phase,
  majority: Majority,
  needed: Int,
  quorum: Int,
  next_round: Round,
  names: List<BallotName>,
  stalls: List<Stall>,
  standing_aside: List<Text>,
  own_vote: OwnVote,
  tellers: List<Teller>,
  count_to_check: Count?,
  paper: StandingPaper?,
  reader_may_carry_to: List<Text>,
}

export query latest(user: User, db: State) -> Room? {
  spec newest = db.elections.size()
  spec so_far = db.scrutinies.count_under(newest)
  claim succeeds and (result is none) == (db.elections.row(newest) is none)
  claim if succeeds and result is some(shown) and db.elections.row(newest) is some(held) {
    counts.are_results(shown.results, db, newest, held, so_far)
      and shows_status(shown.status, db, held, newest, so_far, user.id)
      and shown.motion?.shown.id == held.motion?.id
      and shown.motion?.shown.reason == held.motion?.reason
      and (shown.hand_back is not none) == db.lent_screens.has(user.id)
  }

  id = db.elections.size()
  held = try db.elections.get(id)
  (last_id, last) = db.latest_scrutiny(id)
  status = status_of(db, held, last_id, last, user)
  Room {
    id,
    sheet: Sheet(held.charter, held.tellers),
    status,
    results: counts.results(db, id, held),
    has_voting_begun: db.has_voting_begun(id),
    motion: motion_for(user.id, id, held),
    hand_back: db.lent_screens.get(user.id).map(lent => HandBack(lent)),
    away: names_away(held),
  }
}

fn names_away(held: Election) -> List<Text> {
  if held.ending is not none { return [] }
  held.charter.electors.filter(it => held.away.has(it)).map(it => it.name)
}

fn status_of(db: State, held: Election, id: ScrutinyId, last: Scrutiny, user: User) -> Status {
  proved require db.scrutinies.row(id.key()) == last and db.elections.row(id.election) == held
  claim shows_status(result, db, held, id.election, id.number, user.id)

  if held.ending is some(ending) { return :ended(ending) }
  if last.elected() is some(elect) {
    recorded = recorded_answer_for(user.id, id, held)
    return :awaiting(Elect { name: elect.name, won: id, answerer: answerer(user, elect), recorded })
  }

  tally = if db.lent_screens.has(user.id) {
    none
  } else {
    access.unannounced_count(db, user.id, id)
  }

  :sitting(Sitting(held, id, last, user.id, tally))
}

fn motion_for(reader: Str, id: Int, held: Election) -> Unsigned<ShownMotion>? {
  motion = try held.motion
  reader_may_sign = access.may_countersign(held, reader, motion.by)
  Unsigned { shown: ShownMotion(id, motion), reader_may_sign }
}

fn recorded_answer_for(reader: Str, won: ScrutinyId, held: Election) -> Unsigned<ShownAnswer>? {
  recorded = try held.recorded
  reader_may_sign = access.may_countersign(held, reader, recorded.by)
  Unsigned { shown: ShownAnswer(won, recorded), reader_may_sign }
}

fn answerer(user: User, elect: Candidate) -> Answerer {
  if access.may_answer(user.id, elect) { return :reader }
  if access.may_record_answer(user.role, elect) { :reader_as_secretary } else { :someone_else }
}

fn Sitting.new(
  held: Election,
  id: ScrutinyId,
  current: Scrutiny,
  account: Str,
  tally: Tally?,
) -> Sitting {
  review = if current.stage is :counting(so_far) { copy so_far } else { Review {} }
  plan = current.plan
  at_screen = access.voter_at_screen(current, account)
  Sitting {
    id,
    phase: match current.stage {
      :ready => :ready
      :open => :open
      else => :counting
    },
    majority: plan.majority,
    needed: plan.majority.votes_needed(plan.voters.size),
    quorum: held.charter.rules.quorum.ballots_needed(plan.voters.size),
    next_round: held.charter.rules.round(plan.step + 1),
    names: plan.field.map(candidate => BallotName {
      id: candidate.id,
      name: candidate.name,
      may_be_named: access.may_name(held, at_screen, candidate),
    }),
    stalls: plan.voters.map(voter => Stall {
      name: voter.name,
      has_voted: current.has_vote_of(voter),
      is_away: held.away.has(voter),
    }),
    standing_aside: held.charter.electors.filter(it => not plan.voters.has(it)).map(it => it.name),
    own_vote: own_vote(current, account),
    tellers: held.tellers.map(teller => Teller {
      name: teller.name,
      verdict: verdict_of(review, teller.account else panic("a teller has an account")),
      is_reader: teller.account == account,
    }),
    count_to_check: tally.map(counted => Count(current, counted, held.charter.rules.basis)),
    paper: current.paper.map(paper => StandingPaper {
      shown: ShownPaper(id, paper),
      progress: if paper.second is some(second) { :out(second.name) } else { :offered },
      is_on_readers_screen: at_screen is :carried(_),
      reader_may_join: access.may_join(held, account, paper),
      reader_may_call_off: held.has_teller(account),
    }),
    reader_may_carry_to: if held.has_teller(account) { waiting_for_paper(current) } else { [] },
  }
}

fn waiting_for_paper(current: Scrutiny) -> List<Text> {
  if current.stage is not :open or current.paper is not none { return [] }
  current.plan.voters
    .filter(it => it.votes_before_tellers() and not current.has_vote_of(it))
    .map(it => it.name)
}

fn own_vote(current: Scrutiny, account: Str) -> OwnVote {
  if current.voted.has(account) { return :cast }
  if current.calls_on(account) { :to_cast } else { :not_called }
}

fn verdict_of(review: Review, teller: Str) -> Verdict {
  if review.confirmed_by == teller { return :confirmed }
  if review.objected_by == teller { :objected } else { :undecided }
}

// ## What the claims above ask for

spec fn shows_status(
  status: Status,
  db: State,
  held: Election,
  election: Int,
  number: Int,
  reader: Str,
) -> Bool {
  last = db.scrutinies.row((election, number)) else return false
  match status {
    :ended(outcome) => held.ending == outcome
    :awaiting(elect) => held.ending is none
      and last.elected()?.name == elect.name
      and elect.recorded?.shown.id == held.recorded?.id
      and elect.recorded?.shown.answer == held.recorded?.answer
    :sitting(sitting) => held.ending is none
      and last.elected() is none
      and sitting.id.key() == (election, number)
      and sitting.has_ballot_of(last)
      and sitting.paper?.shown.id == last.paper?.id
      and sitting.paper?.shown.elector == last.paper?.elector.name
      and if db.lent_screens.has(reader) {
        sitting.count_to_check is none
      } else {
        sitting.has_count_for(
          reader,
          held,
          last,
          db.urn((election, number), private_rows.read_as(urn_owner)),
        )
      }
  }
}

// Each name on the ballot paper carries the id that a vote for it is cast with.
spec fn Sitting.has_ballot_of(self, current: Scrutiny) -> Bool {
  @majority == current.plan.majority
    and @names.size == current.plan.field.size
    and every place, name in current.plan.field {
      @names[place].id == name.id and @names[place].name == name.name
    }
}

// What a teller is asked to confirm is the urn's count and its winner. Nobody else is shown one.
spec fn Sitting.has_count_for(
  self,
  reader: Str,
  held: Election,
  current: Scrutiny,
  urn: Tally?,
) -> Bool {
  basis = held.charter.rules.basis
  if held.has_teller(reader) and current.stage is :counting(_) and urn is some(tally) {
    @count_to_check is some(count)
      and count.has_figures_of(current, tally, basis)
      and count.names_winner_of(current, tally, basis)
  } else {
    @count_to_check is none
  }
}

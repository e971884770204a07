// What the chapter room shows of the latest election.
import server/backend { User }
import ../share/majority { Majority }
import ./access
import ./election { Election, ScrutinyId }
import ./proposal { Sheet }
import ./scrutiny { Scrutiny }
import ./state { State }

pub data Room { id: Int, sheet: Sheet, status: Status }

pub type Status = sitting(Sitting)

pub type Phase = ready | open | counting

pub data BallotName { key id: Text, name: Text, may_be_named: Bool }

pub data Stall { key name: Text, has_voted: Bool }

pub type OwnVote = not_called | to_cast | cast

// The scrutiny that's being held. `needed` is how many votes elect if every voter names someone.
pub data Sitting {
  id: ScrutinyId,
  phase: Phase,
  majority: Majority,
  needed: Int,
  quorum: Int,
  names: List<BallotName>,
  stalls: List<Stall>,
  standing_aside: List<Text>,
  own_vote: OwnVote,
}

export query latest(user: User, db: State) -> Room? {
  id = db.elections.size()
  held = try db.elections.get(id)
  number = db.scrutinies.count_under(id)
  last = db.scrutinies.get((id, number)) else panic("an election begins with a scrutiny")
  status = Status.sitting(Sitting(held, ScrutinyId { election: id, number }, last, user.id))
  Room { id, sheet: Sheet(held.charter, held.tellers), status }
}

fn Sitting.new(held: Election, id: ScrutinyId, current: Scrutiny, account: Str) -> Sitting {
  plan = current.plan
  Sitting {
    id,
    phase: match current.stage {
      :ready => :ready
      :open => :open
      else => :counting
    },
    majority: plan.majority,
    needed: plan.majority.votes_needed(plan.voters.size),
    quorum: held.charter.rules.quorum.ballots_needed(plan.voters.size),
    names: plan.field.map(candidate => BallotName {
      id: candidate.id,
      name: candidate.name,
      may_be_named: access.may_name(held, account, candidate),
    }),
    stalls: plan.voters.map(voter => Stall {
      name: voter.name,
      has_voted: current.voted.has(voter.account),
    }),
    standing_aside: held.charter.electors.filter(it => not plan.voters.has(it)).map(it => it.name),
    own_vote: own_vote(current, account),
  }
}

fn own_vote(current: Scrutiny, account: Str) -> OwnVote {
  if current.voted.has(account) { return :cast }
  if current.calls_on(account) { :to_cast } else { :not_called }
}

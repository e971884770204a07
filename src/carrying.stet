// Two tellers carry a paper to an elector who has no account.
//
// A paper is *offered* by the first teller, and is *out* once a second has joined him. It's then on
// the first teller's screen, which he hands to the elector. It *ends* when it's cast (voting.stet),
// called off, or its election is dissolved. If it was out, that screen is *lent* from then on, and
// only asks to be handed back, until the teller takes it back.
import calls { Seen }
import server/backend { Tx, User }
import ./absences
import ./access
import ./charter { Elector }
import ./election { Election, ScrutinyId }
import ./minutes
import ./scrutiny { Paper, Scrutiny }
import ./state { LentScreen, State }

// A paper as the chapter room shows it. It stays the same when a second teller joins.
pub data ShownPaper { scrutiny: ScrutinyId, id: Text, elector: Text, teller: Text }

pub fn ShownPaper.new(scrutiny: ScrutinyId, paper: Paper) -> ShownPaper {
  ShownPaper { scrutiny, id: paper.id, elector: paper.elector.name, teller: paper.first.name }
}

// A lent screen as the chapter room shows it.
pub data HandBack { paper_id: Text, elector: Text, was_cast: Bool }

pub fn HandBack.new(lent: LentScreen) -> HandBack {
  HandBack { paper_id: lent.paper, elector: lent.elector, was_cast: lent.was_cast }
}

export mutation offer(_user: User, edit db: State, edit tx: Tx, id: ScrutinyId, name: Text) {
  claim succeeds
    == old (access.in_play(db, id) is some((held, called))
      and held.has_teller(tx.user_id)
      and called.stage is :open
      and called.paper is none
      and held.charter.electors.first_where(it => it.name == name) is some(named)
      and named.account is none
      and called.plan.voters.has(named)
      and not called.has_vote_of(named))
  claim if succeeds { db.scrutinies.row(id.key())?.paper?.elector.name == name }

  var (held, current) = access.scrutiny(db, id)
  first = access.carrier(held, tx.user_id)
  elector = held.charter.elector_named(name)
    else fail calls.invalid("A paper is carried only to an elector.")
  current.offer(Paper { id: tx.new_id(), elector, first })
  db.scrutinies.put(id.key(), current)
  minutes.record(edit db, tx, id.election, "{first.name} offered to carry the paper to {name}.")

  // If his last paper ended uncast, he's starting again, and a lent screen would hide the new one.
  // After a ballot, the rule is that he's shown no count until he takes the screen back himself.
  if db.lent_screens.get(tx.user_id)?.was_cast == false { db.lent_screens.remove(tx.user_id) }
}

export mutation join(_user: User, edit db: State, edit tx: Tx, seen: Seen<ShownPaper>) {
  // Any other teller can join, and just the paper that he was shown.
  claim succeeds
    == old (standing_as_shown(db, seen.value) is some((held, standing))
      and held.has_teller(tx.user_id)
      and standing.first.account != tx.user_id
      and standing.second is none)

  id = seen.value.scrutiny
  (held, current) = access.scrutiny(db, id)
  second = access.carrier(held, tx.user_id)
  paper = paper_as_seen(current, seen)
  if paper.is_out() { fail calls.invalid("That paper is already out.") }
  if not access.may_join(held, tx.user_id, paper) {
    fail calls.forbidden("That takes a teller other than {paper.first.name}.")
  }

  db.scrutinies.put(id.key(), Scrutiny { ..current, paper: Paper { ..paper, second } })
  act = "joined {paper.first.name} in carrying the paper to {paper.elector.name}"
  minutes.record(edit db, tx, id.election, "{second.name} {act}.")
}

export mutation call_off(_user: User, edit db: State, edit tx: Tx, seen: Seen<ShownPaper>) {
  claim succeeds
    == old (standing_as_shown(db, seen.value) is some((held, _)) and held.has_teller(tx.user_id))

  // Nothing is cast, and the scrutiny is as it was before the offer, unless it was only waiting for
  // that paper.
  spec key = seen.value.scrutiny.key()
  claim if succeeds {
    identical(db.urns, old db.urns)
      and old db.scrutinies.row(key) is some(was)
      and absences.is_closed_if_due(db, key, Scrutiny { ..was, paper: none })
  }

  id = seen.value.scrutiny
  var (held, current) = access.scrutiny(db, id)
  teller = access.carrier(held, tx.user_id)
  paper = paper_as_seen(current, seen)
  current.paper = none
  db.scrutinies.put(id.key(), current)
  leave_screen_lent(edit db, paper)

  carriers = if paper.second is some(second) {
    "{paper.first.name} and {second.name} were carrying"
  } else {
    "{paper.first.name} had offered to carry"
  }

  act = "called off the paper that {carriers} to {paper.elector.name}"
  minutes.record(edit db, tx, id.election, "{teller.name} {act}.")
  absences.close_if_due(edit db, tx, held, id, current)
}

// Ends a paper as its ballot is cast, and returns whose that is. The caller saves the scrutiny.
pub fn use_paper(
  edit db: State,
  tx: Tx,
  election_id: Int,
  edit current: Scrutiny,
  paper_id: Str,
) -> Elector {
  paper = current.standing_paper()
  ballot = current.mark_carried(tx.user_id, paper_id)
  leave_screen_lent(edit db, paper, was_cast: true)
  act = "cast the ballot that {ballot.first.name} and {ballot.second.name} carried to him"
  minutes.record(edit db, tx, election_id, "{ballot.elector.name} {act}.")
  ballot.elector
}

// Call this however a paper ends. If it was out, the elector would otherwise find a count or the
// teller's own ballot where his had been. Even that teller may be at another device.
pub fn leave_screen_lent(edit db: State, paper: Paper, was_cast: Bool = false) {
  if not paper.is_out() { return }
  lent = LentScreen { paper: paper.id, elector: paper.elector.name, was_cast }
  db.lent_screens.put(paper.first.account, lent)
}

export mutation take_back(_user: User, edit db: State, edit tx: Tx, seen: Seen<HandBack>) {
  lent = db.lent_screens.get(tx.user_id) else return
  seen.check_unchanged(HandBack(lent))
  db.lent_screens.remove(tx.user_id)
}

fn paper_as_seen(current: Scrutiny, seen: Seen<ShownPaper>) -> Paper {
  paper = current.standing_paper()
  seen.check_unchanged(ShownPaper(seen.value.scrutiny, paper))
  paper
}

spec fn standing_as_shown(db: State, shown: ShownPaper) -> (Election, Paper)? {
  (held, called) = try access.in_play(db, shown.scrutiny)
  paper = try called.paper
  is_same =
    (paper.id, paper.elector.name, paper.first.name) == (shown.id, shown.elector, shown.teller)
  if called.stage is :open and is_same { (held, paper) } else { none }
}

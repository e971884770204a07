// What the server saves, and the rules that it follows. Rows are held in memory, and each change is
// synced to a log on disk before the reply is sent.
import server/members
import server/private_rows { Private, Reader }
import server/saved_state
import server/store
import ../share/house_rules { Setup }
import ../share/monks { Particulars }
import ./election { Election }
import ./roles { Role }
import ./safeguards
import ./scrutiny { Scrutiny }
import ./signatures
import ./tally { Tally }

// A form shows the message that follows each `where`.
pub type UserName = Text
  where not it.is_blank() and it.char_count() <= 100, "Enter a name of up to 100 characters."

// `account` is the id of the account that he signs in with.
pub data Monk { particulars: Particulars, account: Text? = none }

pub spec fn Monk.is_unlike(self, other: Monk) -> Bool {
  @particulars.name != other.particulars.name and (@account is none or @account != other.account)
}

pub data MonkIndexes { account: store.Index<Text> }

pub MonkIndexes is store.Indexes<Text, Monk> {
  fn add_keys(edit self, _id: Text, monk: Monk) {
    // With two places on the roll, one person would have two votes.
    if monk.account is some(account) { @account.add_unique(account) }
  }
}

pub data Upcoming { setup: Setup }

pub data Minute { at: Moment, text: Text }

// A teller's screen that an elector still holds, now that his paper has ended. `paper` is its id,
// and keeps that name because it's saved.
pub data LentScreen { paper: Text, elector: Text, was_cast: Bool }

pub type State {
  // By user id, the name that each account was invited under. Show `account.name_of` to others.
  pub names: store.Table<Text, UserName> = store.Table(),

  // By id, which is the order that they were added in.
  pub monks: store.Table<Text, Monk, store.InMemory, MonkIndexes> = store.Table(),

  // The next election's rules, until they're frozen.
  pub upcoming: Upcoming? = none,
  pub elections: store.Table<Int, Election> = store.Table(),

  // These are by the election's number, and then their own.
  pub scrutinies: store.Table<(Int, Int), Scrutiny> = store.Table(),
  pub urns: store.Table<(Int, Int), Private<Tally>> = store.Table(),
  pub minutes: store.Table<(Int, Int), Minute> = store.Table(),

  // By the teller's account. It isn't part of an election, since he may take it back after the end.
  pub lent_screens: store.Table<Text, LentScreen> = store.Table(),
}

pub State is store.Tables

// Only the latest election can be under way.
pub fn State.under_way(self) -> Election? {
  latest = try @elections.get(@elections.size())
  if latest.ending is none { latest } else { none }
}

pub fn State.has_voting_begun(self, election: Int) -> Bool {
  @scrutinies.get((election, 1))?.stage is not some(:ready)
}

// `State.invariants` proves this of every saved State, so other proofs can rest on it.
pub spec fn State.has_distinct_monks(self) -> Bool {
  every id: Text {
    every other_id: Text {
      if id != other_id and @monks.row(id) is some(monk) and @monks.row(other_id) is some(other) {
        monk.is_unlike(other)
      }
    }
  }
}

pub proof fn new_roll_has_distinct_monks() { claim State {}.has_distinct_monks() }

// No person owns an urn. A claim in main.stet lists the functions that may look inside one.
pub const urn_owner = "chapter"

// A scrutiny has no urn until its first ballot.
pub fn State.urn(self, key: (Int, Int), reader: Reader) -> Tally? {
  stored = try @urns.get(key)
  copy try stored.read(reader)
}

pub const database = saved_state.Database<State>.new()

// Users sign in with an email address that they've shown is theirs. Their session is in a cookie.
pub const store_options: saved_state.Options = saved_state.Options {
  members: members.Options {
    token_transport: :cookie,
    names: :confirmed_emails,
    // So that a secretary who leaves can be removed by another.
    top_role: Role.secretary.rank(),
  },
}

pub State is saved_state.Stored {
  keeps_members = true
  keeps_jobs = true
  staff_role = Role.secretary.rank()  // The lowest rank for an export that takes `Staff`.

  // This runs after every change, whichever mutation, job or sign-up made it. If a rule is broken,
  // nothing is saved. Each `proved require` also has `stet prove` show that no mutation breaks it.
  fn rules(before: State, after: State, edit tx: saved_state.Tx) {
    // A new table won't compile until it's listed here, so that it isn't left without a rule.
    State {
      names: _,
      monks: _,
      upcoming: _,
      elections: _,
      scrutinies: _,
      urns: _,
      minutes: _,
      lent_screens: _,
    } = after

    is_secretary = tx.role >= Role.secretary.rank()

    only_own_name = after.names.all_changes(before.names, (id, _, _) => id == tx.user_id)
    kept_names =
      tx.keeps_rule("only the secretary can set someone else's name", is_secretary or only_own_name)
    proved require kept_names

    same_roll = after.monks.all_changes(before.monks, (_, _, _) => false)
    kept_roll = tx.keeps_rule("only the secretary keeps the roll", is_secretary or same_roll)
    proved require kept_roll

    // `invariants` guards this, so here it's only proved that no mutation runs into that guard.
    if not tx.skips_proof {
      proved require if before.has_distinct_monks() { after.has_distinct_monks() }
    }

    same_setup = after.upcoming == before.upcoming
    kept_setup = tx.keeps_rule("only the secretary enters the rules", is_secretary or same_setup)
    proved require kept_setup

    may_preside = is_secretary or safeguards.members_do_not_preside(before, after)
    kept_chair = tx.keeps_rule("only the secretary presides", may_preside)
    proved require kept_chair

    may_mark = safeguards.secretaries_mark_electors(before, after, is_secretary)
    kept_marks = tx.keeps_rule("only the secretary marks an elector away or back", may_mark)
    proved require kept_marks

    election_rules(before, after, edit tx)
    signing_rules(before, after, edit tx)
    carrying_rules(before, after, edit tx)
    freezing_rules(before, after, edit tx)
    scrutiny_rules(before, after, edit tx)
    counting_rules(before, after, edit tx, private_rows.read_as(urn_owner))
  }

  // This runs after every change too, and on all the rows when a new release starts.
  fn invariants(before: State, after: State, edit checks: saved_state.Checks) {
    same_roll = after.monks.all_changes(before.monks, (_, _, _) => false)
    was_tested = same_roll and before.monks.size() > 0
    are_distinct = was_tested or safeguards.monks_are_distinct(after)
    checks.guard_rule("no two monks share a name or an account", are_distinct)
    proved require if before.has_distinct_monks() and checks.have_passed() {
      after.has_distinct_monks()
    }
  }
}

fn election_rules(before: State, after: State, edit tx: saved_state.Tx) {
  is_frozen = safeguards.charters_are_frozen(before, after)
  kept_frozen = tx.keeps_rule("frozen rules and names never change", is_frozen)
  proved require kept_frozen

  is_in_turn = safeguards.elections_take_turns(before, after)
  kept_turns = tx.keeps_rule("only one election is under way", is_in_turn)
  proved require kept_turns

  tellers_stay = safeguards.tellers_are_electors_and_stay(before, after)
  kept_desk = tx.keeps_rule("tellers are electors, and are never removed", tellers_stay)
  proved require kept_desk

  can_sign = safeguards.new_tellers_have_accounts(before, after)
  kept_signing = tx.keeps_rule("no teller votes before the tellers", can_sign)
  proved require kept_signing

  endings_stay = safeguards.ended_elections_stay(before, after)
  kept_endings = tx.keeps_rule("an election that has ended never changes", endings_stay)
  proved require kept_endings

  minutes_stay = after.minutes.all_old_rows(before.minutes, _ => false)
  kept_minutes = tx.keeps_rule("a line of the minutes never changes", minutes_stay)
  proved require kept_minutes
}

fn signing_rules(before: State, after: State, edit tx: saved_state.Tx) {
  takes_two = signatures.dissolving_takes_two(before, after, tx.user_id, tx.role)
  kept_dissolving =
    tx.keeps_rule("once voting has begun, a secretary and another teller dissolve", takes_two)
  proved require kept_dissolving

  is_own_motion = signatures.secretaries_make_motions(before, after, tx.user_id, tx.role)
  kept_motions =
    tx.keeps_rule("a proposal to dissolve is a secretary's own, one at a time", is_own_motion)
  proved require kept_motions

  have_lapsed = signatures.motions_lapse(before, after)
  kept_lapsing = tx.keeps_rule("a proposal to dissolve lapses with a result", have_lapsed)
  proved require kept_lapsing

  is_his_answer = signatures.elect_answers(before, after, tx.user_id)
  kept_answer = tx.keeps_rule("the one elected answers for himself, or two do", is_his_answer)
  proved require kept_answer

  is_own_record = signatures.secretaries_record_answers(before, after, tx.user_id, tx.role)
  kept_records =
    tx.keeps_rule("a recorded answer is a secretary's own, one at a time", is_own_record)
  proved require kept_records
}

fn carrying_rules(before: State, after: State, edit tx: saved_state.Tx) {
  is_signed = signatures.tellers_sign_papers(before, after, tx.user_id)
  kept_papers = tx.keeps_rule("two different tellers sign for a named elector's paper", is_signed)
  proved require kept_papers

  is_from_paper = signatures.carried_ballots_use_papers(before, after, tx.user_id)
  kept_ballots =
    tx.keeps_rule("a carried ballot is cast once, on the paper that's out", is_from_paper)
  proved require kept_ballots

  stays_lent = signatures.tellers_take_screens_back(before, after, tx.user_id)
  kept_screens = tx.keeps_rule("a screen stays lent until its teller takes it back", stays_lent)
  proved require kept_screens

  is_waited_for = signatures.papers_are_waited_for(before, after, tx.user_id)
  kept_waiting = tx.keeps_rule("only a teller stops a paper that's out", is_waited_for)
  proved require kept_waiting

  is_lent = signatures.ended_papers_leave_screens_lent(before, after)
  kept_lent = tx.keeps_rule("however a paper that's out ends, its screen is left lent", is_lent)
  proved require kept_lent
}

fn freezing_rules(before: State, after: State, edit tx: saved_state.Tx) {
  is_drawn_up = safeguards.new_elections_follow_roll(before, after, tx.members)
  kept_names =
    tx.keeps_rule("an election is drawn from the roll and the proposed rules", is_drawn_up)
  proved require kept_names

  has_enough = safeguards.new_elections_can_be_held(before, after)
  kept_enough = tx.keeps_rule("an election has three electors, two tellers and a name", has_enough)
  proved require kept_enough

  are_accepted = safeguards.new_accounts_are_accepted(before, after, tx.members)
  kept_accounts = tx.keeps_rule("only an account that's been accepted is frozen", are_accepted)
  proved require kept_accounts

  are_own = safeguards.new_electors_have_own_accounts(before, after)
  tx.guard_rule("no two electors share an account or a name", are_own)
  if not tx.skips_proof {
    proved require if before.has_distinct_monks() { are_own }
  }
}

fn scrutiny_rules(before: State, after: State, edit tx: saved_state.Tx) {
  is_planned = safeguards.plans_follow_charter(before, after)
  kept_plans = tx.keeps_rule("each scrutiny follows from the frozen rules", is_planned)
  proved require kept_plans

  is_in_order = safeguards.scrutinies_move_forward(before, after)
  kept_order = tx.keeps_rule("a scrutiny never goes back", is_in_order)
  proved require kept_order

  has_quorum = safeguards.closing_has_quorum(before, after)
  kept_quorum = tx.keeps_rule("a scrutiny closes only with its quorum", has_quorum)
  proved require kept_quorum

  once = safeguards.electors_vote_once(before, after, tx.user_id)
  kept_votes = tx.keeps_rule("an elector votes once, in person, while the scrutiny is open", once)
  proved require kept_votes

  is_set_down = safeguards.closings_record_who_was_away(before, after)
  kept_away = tx.keeps_rule("who was away is fixed when a scrutiny closes", is_set_down)
  proved require kept_away
}

fn counting_rules(before: State, after: State, edit tx: saved_state.Tx, reader: Reader) {
  urns_match = safeguards.urns_match_voters(before, after, reader)
  kept_urns = tx.keeps_rule("the urn has one ballot for each who has voted", urns_match)
  proved require kept_urns

  is_confirmed = safeguards.two_tellers_settle(before, after, tx.user_id)
  kept_tellers = tx.keeps_rule("it takes two different tellers to settle a count", is_confirmed)
  proved require kept_tellers

  is_true = safeguards.announcements_are_true(before, after, reader)
  kept_counts = tx.keeps_rule("what's announced is the urn's count, and its winner", is_true)
  proved require kept_counts

  goes_on = safeguards.voting_goes_on(before, after)
  kept_going = tx.keeps_rule("voting goes on while there's no abbot, and a name is left", goes_on)
  proved require kept_going
}

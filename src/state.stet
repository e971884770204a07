// What the server saves, and the rules that it follows. Rows are held in memory, and each change is
// synced to a log on disk before the reply is sent.
import server/members
import server/private_rows { Private, Reader }
import server/saved_state
import server/store
import ../share/house_rules { Setup }
import ../share/monks { Particulars }
import ./election { Election, ScrutinyId }
import ./roles { Role }
import ./safeguards/countersigning
import ./safeguards/counting
import ./safeguards/distinct_monks
import ./safeguards/elections
import ./safeguards/freezing
import ./safeguards/papers
import ./safeguards/scrutinies
import ./safeguards/secretary
import ./scrutiny { Scrutiny }
import ./tally { Tally }

// A form shows the message that follows each `where`.
pub type UserName = Text
  where not it.is_blank() and it.char_count() <= 100, "Enter a name of up to 100 characters."

// `account` is the id of the account that he signs in with.
pub data Monk { particulars: Particulars, account: Text? = none }

pub spec fn Monk.is_unlike(self, other: Monk) -> Bool {
  @particulars.name != other.particulars.name and (@account is none or @account != other.account)
}

pub data MonkIndexes { account: store.Index<Text> }

pub MonkIndexes is store.Indexes<Text, Monk> {
  fn add_keys(edit self, _id: Text, monk: Monk) {
    // With two places on the roll, one person would have two votes.
    if monk.account is some(account) { @account.add_unique(account) }
  }
}

pub data Upcoming { setup: Setup }

pub data Minute { at: Moment, text: Text }

// A teller's screen that an elector still holds, now that his paper has ended. `paper` is its id,
// and keeps that name because it's saved.
pub data LentScreen { paper: Text, elector: Text, was_cast: Bool }

pub type State {
  // By user id, the name that each account was invited under. Show `account.name_of` to others.
  pub names: store.Table<Text, UserName> = store.Table(),

  // By id, which is the order that they were added in.
  pub monks: store.Table<Text, Monk, store.InMemory, MonkIndexes> = store.Table(),

  // The next election's rules, until they're frozen.
  pub upcoming: Upcoming? = none,
  pub elections: store.Table<Int, Election> = store.Table(),

  // These are by the election's number, and then their own.
  pub scrutinies: store.Table<(Int, Int), Scrutiny> = store.Table(),
  pub urns: store.Table<(Int, Int), Private<Tally>> = store.Table(),
  pub minutes: store.Table<(Int, Int), Minute> = store.Table(),

  // By the teller's account. It isn't part of an election, since he may take it back after the end.
  pub lent_screens: store.Table<Text, LentScreen> = store.Table(),
}

pub State is store.Tables

// Only the latest election can be under way.
pub fn State.under_way(self) -> Election? {
  latest = try @elections.get(@elections.size())
  if latest.ending is none { latest } else { none }
}

pub fn State.latest_scrutiny(self, election: Int) -> (ScrutinyId, Scrutiny) {
  number = @scrutinies.count_under(election)
  latest = @scrutinies.get((election, number)) else panic("an election begins with a scrutiny")
  (ScrutinyId { election, number }, latest)
}

pub fn State.has_voting_begun(self, election: Int) -> Bool {
  @scrutinies.get((election, 1))?.stage is not some(:ready)
}

// `State.invariants` proves this of every saved State, so other proofs can rest on it.
pub spec fn State.has_distinct_monks(self) -> Bool {
  every id: Text {
    every other_id: Text {
      if id != other_id and @monks.row(id) is some(monk) and @monks.row(other_id) is some(other) {
        monk.is_unlike(other)
      }
    }
  }
}

pub proof fn new_roll_has_distinct_monks() { claim State {}.has_distinct_monks() }

// No person owns an urn. A claim in main.stet lists the functions that may look inside one.
pub const urn_owner = "chapter"

// A scrutiny has no urn until its first ballot.
pub fn State.urn(self, key: (Int, Int), reader: Reader) -> Tally? {
  stored = try @urns.get(key)
  copy try stored.read(reader)
}

pub const database = saved_state.Database<State>.new()

// Users sign in with an email address that they've shown is theirs. Their session is in a cookie.
pub const store_options: saved_state.Options = saved_state.Options {
  members: members.Options {
    token_transport: :cookie,
    names: :confirmed_emails,
    // So that a secretary who leaves can be removed by another.
    top_role: Role.secretary.rank(),
  },
}

pub State is saved_state.Stored {
  keeps_members = true
  keeps_jobs = true
  staff_role = Role.secretary.rank()  // The lowest rank for an export that takes `Staff`.

  // This runs after every change, whichever mutation, job or sign-up made it. If a rule is broken,
  // nothing is saved. Each `proved require` also has `stet prove` show that no mutation breaks it.
  //
  // The rules are in safeguards/, by subject. Each file there names its rules, and then has their
  // checks in the same order. A check is given the State before a change and after it, and looks
  // only at the rows that differ. A row is none before it's added, and after it's removed.
  fn rules(before: State, after: State, edit tx: saved_state.Tx) {
    // A new table won't compile until it's listed here, so that it isn't left without a rule.
    State {
      names: _,
      monks: _,
      upcoming: _,
      elections: _,
      scrutinies: _,
      urns: _,
      minutes: _,
      lent_screens: _,
    } = after

    // `invariants` guards this, so here it's only proved that no mutation runs into that guard.
    if not tx.skips_proof {
      proved require if before.has_distinct_monks() { after.has_distinct_monks() }
    }

    secretary.rules(before, after, edit tx)
    elections.rules(before, after, edit tx)
    countersigning.rules(before, after, edit tx)
    papers.rules(before, after, edit tx)
    freezing.rules(before, after, edit tx)
    scrutinies.rules(before, after, edit tx)
    counting.rules(before, after, edit tx, private_rows.read_as(urn_owner))
  }

  // This runs after every change too, and on all the rows when a new release starts.
  fn invariants(before: State, after: State, edit checks: saved_state.Checks) {
    same_roll = after.monks.all_changes(before.monks, (_, _, _) => false)
    was_tested = same_roll and before.monks.size() > 0
    are_distinct = was_tested or distinct_monks.monks_are_distinct(after)
    checks.guard_rule("no two monks share a name or an account", are_distinct)
    proved require if before.has_distinct_monks() and checks.have_passed() {
      after.has_distinct_monks()
    }
  }
}

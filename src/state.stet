// What the server saves, and the rules that it follows. Rows are held in memory, and each change is
// synced to a log on disk before the reply is sent.
import server/members
import server/saved_state
import server/store
import ../share/house_rules { Setup }
import ../share/monks { Particulars }
import ./roles { Role }

// A form shows the message that follows each `where`.
pub type UserName = Text
  where not it.is_blank() and it.char_count() <= 100, "Enter a name of up to 100 characters."

// `account` is the id of the account that he signs in with.
pub data Monk { particulars: Particulars, account: Text? = none }

pub data MonkIndexes { account: store.Index<Text> }

pub MonkIndexes is store.Indexes<Text, Monk> {
  fn add_keys(edit self, _id: Text, monk: Monk) {
    // With two places on the roll, one person would have two votes.
    if monk.account is some(account) { @account.add_unique(account) }
  }
}

pub data Upcoming { setup: Setup }

pub type State {
  // By user id. Show these to others, and not email addresses.
  pub names: store.Table<Text, UserName> = store.Table(),

  // By id, which is the order that they were added in.
  pub monks: store.Table<Text, Monk, store.InMemory, MonkIndexes> = store.Table(),

  // The next election's rules, until they're frozen.
  pub upcoming: Upcoming? = none,
}

pub State is store.Tables

pub const database = saved_state.Database<State>.new()

// Users sign in with an email address that they've shown is theirs. Their session is in a cookie.
pub const store_options: saved_state.Options = saved_state.Options {
  members: members.Options {
    token_transport: :cookie,
    names: :confirmed_emails,
    // So that a secretary who leaves can be removed by another.
    top_role: Role.secretary.rank(),
  },
}

pub State is saved_state.Stored {
  keeps_members = true
  keeps_jobs = true
  staff_role = Role.secretary.rank()  // The lowest rank for an export that takes `Staff`.

  // This runs after every change, whichever mutation, job or sign-up made it. If a rule is broken,
  // nothing is saved. To add a rule, copy one of these, and test it in state.tests.
  fn rules(before: State, after: State, edit tx: saved_state.Tx) {
    // A new table won't compile until it's listed here. Give it a rule, or write `name: _`.
    State { names, monks, upcoming } = after

    only_own_name = names.all_changes(before.names, (member_id, _, _) => member_id == tx.user_id)
    tx.guard_rule(
      "only the secretary can set someone else's name",
      only_own_name or tx.role >= Role.secretary.rank(),
    )

    is_secretary = tx.role >= Role.secretary.rank()
    roll_is_untouched = monks.all_changes(before.monks, (_, _, _) => false)
    tx.guard_rule("only the secretary keeps the roll", is_secretary or roll_is_untouched)
    tx.guard_rule(
      "only the secretary enters the rules",
      is_secretary or upcoming == before.upcoming,
    )
  }
}

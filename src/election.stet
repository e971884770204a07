// An election whose rules have been frozen.
import ./charter { Charter, Elector }

pub type Reason = Text
  where not it.is_blank() and it.char_count() <= 500, "Give a reason, in up to 500 characters."

pub type Ending = accepted(abbot: Text) | all_declined | dissolved(reason: Text)

// `name` is what the minutes called him when he acted.
pub data Secretary { account: Text, name: Text }

// A proposal to dissolve, until a teller agrees to it. Each has a new `id`, even if it reads the
// same as one that was withdrawn.
pub data Motion { id: Text, by: Secretary, reason: Text }

pub type Answer = accepted | declined

// The answer of the one whom that scrutiny elected, until a teller witnesses it.
pub data RecordedAnswer { id: Text, by: Secretary, scrutiny: Int, answer: Answer }

pub data Election {
  charter: Charter,
  tellers: List<Elector>,
  ending: Ending? = none,
  motion: Motion? = none,
  recorded: RecordedAnswer? = none,
  away: List<Elector> = [],  // those who are marked away now
}

// Elections are numbered from 1, and so are the scrutinies in each.
pub data ScrutinyId { election: Int, number: Int } where number >= 1

pub fn ScrutinyId.key(self) -> (Int, Int) { (@election, @number) }

// Nothing waits for a signature in an election that has ended.
pub fn Election.dissolved(self, reason: Str) -> Election {
  Election { ..self, ending: :dissolved(reason), motion: none, recorded: none }
}

pub fn Election.involves(self, account: Str) -> Bool {
  @charter.electors.any(elector => elector.account == account)
    or @charter.candidates.any(candidate => candidate.account == account)
}

pub fn Election.has_teller(self, account: Str) -> Bool {
  claim result == any teller in @tellers { teller.account == account }

  @tellers.any(teller => teller.account == account)
}

// What the roll says about a monk.
import time

// A form shows the message that follows each `where`.
pub type Name = Text
  where not it.is_blank() and it.char_count() <= 100, "Enter a name of up to 100 characters."

pub table Standing | label: Str {
  elector          | "Elector"
  not_voting       | "In chapter, not voting"
  junior           | "In temporary vows"
  other_house      | "Of another house"
}

pub data Particulars {
  name: Name,
  standing: Standing = :elector,
  born: time.Date,
  professed: time.Date,
  is_priest: Bool = false,
}

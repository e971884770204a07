// What the roll says about a monk.
import time

// A form shows the message that follows each `where`.
pub type Name = Text
  where not it.is_blank() and it.char_count() <= 100, "Enter a name of up to 100 characters."

pub table Standing | label: Str {
  elector          | "Elector"
  not_voting       | "In chapter, not voting"
  junior           | "In temporary vows"
  other_house      | "Of another house"
}

pub data Particulars {
  name: Name,
  standing: Standing = :elector,
  born: time.Date,
  professed: time.Date,
  is_priest: Bool = false,
}

// Gives the names as they're read out in a sentence.
pub fn listed(names: [Text]) -> Text {
  if names.size < 2 { return names.join("") }
  "{names[..names.size - 1].join(", ")} and {names[names.size - 1]}"
}

expect listed([]) == "" and listed(["Odo"]) == "Odo"
expect listed(["Aelred", "Bede", "Odo"]) == "Aelred, Bede and Odo"

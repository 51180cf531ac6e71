// The editors' rules.
import json { Json }
import ./typed { Typed, normalize }

// Endings are kept as they were sent. Those that were saved long ago needn't be letters.
pub type Endings = List<Typed> where it.size <= 100, "must have at most 100 endings"
pub type RetrySeconds = Int where 1 <= it <= 3600
pub type SeveralVisits = Int where it >= 3

// The usual passive endings, and those that make a verb into a noun.
const usual_endings: List<Typed> = [
  "a", "hia", "ia", "ina", "kia", "kina", "mia", "na", "ngia", "ria", "tia", "whia", "whina",
  "anga", "hanga", "kanga", "manga", "nga", "ranga", "tanga", "whanga",
]

pub data Policy is Json {
  macrons: Bool = true,  // A long vowel matches a short one.
  // A doubled vowel is a long one, and any other letter a single one.
  doubled_letters: Bool = true,
  endings: Endings = usual_endings,  // A word matches itself with any of these added.
  typos: Bool = true,                // A retry may mend one slip of the fingers.
  retry_seconds: RetrySeconds = 60,
  min_visits: SeveralVisits = 3,  // how many visits a cross-reference needs
}

// Dictionaries print an ending as "-tia".
pub fn without_hyphen(ending: Str) -> Text { normalize(ending).trim_prefix("-") }

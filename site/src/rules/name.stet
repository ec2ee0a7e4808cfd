// People and causes are both known by their names.
import unicode

pub type Name = Text where 1 <= it.size <= 200, "must be 1 to 200 bytes"

// Reads a typed name. One that's already known keeps its spelling, so that "disk full" and
// "Disk Full" are counted together.
pub fn read_name(typed: Str, known: [Name]) -> Name? {
  claim if result is some(name) { is_spelling_of(name, typed) }

  tidy = tidied(typed)
  key = unicode.name_key(tidy)
  known.first_where(name => unicode.name_key(name) == key) else Name.of(tidy)
}

pub fn is_among(typed: Str, known: [Name]) -> Bool {
  claim result == known.any(name => is_spelling_of(name, typed))

  key = unicode.name_key(tidied(typed))
  known.any(name => name == typed or unicode.name_key(name) == key)
}

// Whether the two differ only in their capitals and their spaces.
pub spec fn is_spelling_of(name: Str, typed: Str) -> Bool {
  name == typed or unicode.name_key(name) == unicode.name_key(tidied(typed))
}

fn tidied(typed: Str) -> Text { unicode.trim(typed).words().list().join(" ") }

test "a known name keeps its spelling, and a blank one is refused" {
  expect read_name("  disk   FULL ", ["TLS expiry", "Disk full"]) == "Disk full"
  expect read_name(" Disk  slow", ["Disk full"]) == "Disk slow"
  expect read_name("  ", ["Disk full"]) is none
  expect read_name("x".repeat(201), []) is none
}

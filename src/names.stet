// The names that people give to a series and to the things in it.
import error
import unicode

pub type Name = Text where not it.is_blank() and it.size <= 200, "must have 1 to 200 bytes of text"

// What a request may send. A stored `Name` may be from before this rule, and still has to open.
pub type PostedName = Name
  where not it.chars.any(garbles_text),
    "can't have a control character, a line break or a change of direction"

fn garbles_text(c: Char) -> Bool {
  Int(c) is 0x00..=0x1f | 0x7f..=0x9f | 0x2028..=0x202e | 0x2066..=0x2069
}

// Two names are the same if their keys are.
pub fn key(name: Str) -> Text { unicode.name_key(name) }

// Standings and tiebreaks tell sailors and boats apart by name, so two may not share one. `rows` is
// all of the series' sailors or boats, and the one with this `id` may keep its own name.
pub fn check_unused<T>(name: Str, id: Str, rows: Map<Text, T>, name_of: fn(T) -> Str) {
  wanted = key(name)
  if rows.any((other_id, other) => other_id != id and key(name_of(other)) == wanted) {
    fail error.conflict("that name is already used in this series", code: "name_taken")
  }
}

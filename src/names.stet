// The names that people give to a series and to the things in it.
import error
import unicode

pub type Name = Text where not it.is_blank() and it.size <= 200, "must have 1 to 200 bytes of text"

// Two names are the same if their keys are.
pub fn key(name: Str) -> Text { unicode.name_key(name) }

// Standings and tiebreaks tell sailors and boats apart by name, so two may not share one.
pub fn check_unused(name: Str, others: [Str]) {
  wanted = key(name)
  if others.any(other => key(other) == wanted) {
    fail error.conflict("that name is already used in this series", code: "name_taken")
  }
}

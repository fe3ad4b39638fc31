// Converts between a species' name and the ways that a tree or a table may spell it.

const needs_quotes = ascii_set("\t()[]':;,")

// Newick writes a space as an underscore, and people mix the two, so they count as the same.
pub fn normalize(spelling: Str) -> Text { spelling.replace("_", " ").trim() }

// Returns the name that a Newick label stands for.
pub fn of_label(label: Str) -> Text {
  quoted = label.strip_prefix("'")?.strip_suffix("'") else return normalize(label)
  normalize(quoted.replace("''", "'"))
}

// Spells a name as a Newick label. It has quotes if it needs them, or if the old label had them.
pub fn to_label(name: Str, old_label: Str) -> Text {
  if old_label.starts_with("'") or name.find_in(needs_quotes) is not none {
    "'{name.replace("'", "''")}'"
  } else {
    name.replace(" ", "_")
  }
}

test "a name is the same however it's spelled" {
  expect of_label(each("Pan_paniscus", "'Pan paniscus'", "'Pan_paniscus '")) == "Pan paniscus"
  expect of_label("'Darwin''s finch'") == "Darwin's finch"
}

test "a new label follows the style of the old one" {
  expect to_label("Pan paniscus", "Old_name") == "Pan_paniscus"
  expect to_label("Pan paniscus", "'Old name'") == "'Pan paniscus'"
  expect to_label("Darwin's finch (large)", "Old_name") == "'Darwin''s finch (large)'"
}

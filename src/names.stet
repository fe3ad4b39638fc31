// Converts between a species' name and the ways that a tree or a table may spell it.

pub type Format = newick | nexus

const newick_punctuation = ascii_set("\t()[]':;,")
const nexus_punctuation = ascii_set("\{}/\\=*\"`+-<>")

fn needs_quotes(name: Str, format: Format) -> Bool {
  name.find_in(newick_punctuation) is not none
    or (format is :nexus and name.find_in(nexus_punctuation) is not none)
}

// Newick writes a space as an underscore, and people mix the two, so they count as the same.
pub fn normalize(spelling: Str) -> Text { spelling.replace("_", " ").trim() }

// Returns the name that a Newick label stands for.
pub fn of_label(label: Str) -> Text {
  quoted = label.strip_prefix("'")?.strip_suffix("'") else return normalize(label)
  normalize(quoted.replace("''", "'"))
}

// Spells a name as a label. It has quotes if it needs them, or if the old label had them.
pub fn to_label(name: Str, old_label: Str, format: Format) -> Text {
  if old_label.starts_with("'") or needs_quotes(name, format) {
    "'{name.replace("'", "''")}'"
  } else {
    name.replace(" ", "_")
  }
}

// How a tip that gets a new name is labeled in the new file.
import ./names { Format }
import ./notation { Notation }
import ./renaming { NewName }

pub type Labeling =
  | undeclared(Format)  // This is for Newick, and for a NEXUS file that declares no names.
  | declared(read Declarations)

// What the new file declares. `labels` gives each name the text of its first declaration.
pub data Declarations { notation: Notation = Notation(), labels: Map<Text, Text> = Map() }

const without_keys = Notation()

// How the new file's tips will be read.
pub fn Labeling.notation(self) -> read Notation {
  match self {
    :undeclared(_) => without_keys
    :declared(declarations) => declarations.notation
  }
}

pub fn Labeling.tip_label(self, new: NewName, old_label: Str, old_name: Str) -> Text {
  // A declared name is written as its key, or just as it's declared.
  claim if self is :declared(declarations) {
    declarations.labels.get(new.name) == result
      or declarations.notation.key_of(new.name) == result
      or declarations.notation.is_key_of(result, new.name)
  }

  match self {
    :undeclared(format) => names.to_label(new.spelling, old_label, format)
    :declared(declarations) => declarations.tip_label(new.name, old_label, old_name)
  }
}

pub fn Declarations.label_of(self, name: Str) -> read Text {
  @labels.get(name) else panic("each new name is declared")
}

fn Declarations.tip_label(self, name: Str, old_label: Str, old_name: Str) -> Text {
  // The renaming is in the TRANSLATE, so the tip's key stays just as it's written.
  if @notation.is_key_of(old_label, name) { return old_label }

  spelled_out = @label_of(name)
  key = @notation.key_of(name) else return spelled_out

  // A key stays a key and a name stays a name, unless it would be read as another name's key.
  was_key = names.of_label(old_label) != old_name
  if was_key or @notation.name_of(spelled_out) != name { key } else { spelled_out }
}

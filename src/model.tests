// A slow, plain version of the spec, on nested trees. It calls none of the program's code.
import ./model_length { Number }

pub const rows = """
  name,status,accepted_name
  A,accepted
  A1,merged,A
  A2,merged,A1
  B,accepted
  B1,merged,B
  W,withdrawn
  """

table TipName | text: Str {
  a           | "A"
  a1          | "A1"
  a2          | "A2"
  b           | "B"
  b1          | "B1"
  w           | "W"
  w2          | "W"
  x           | "X"
}

table ForkLabel | text: Str {
  blank         | ""
  first         | "G"
  second        | "H"
  support       | "95"
}

type ChildCount = Int where 1 <= it <= 3

// A step adds a tip, and may then put the latest branches under a fork.
pub data Step { tip: TipName, length: Number?, fork: (ChildCount, ForkLabel, Number?)? }

// `joined` has the lengths of the forks that were removed from above the branch.
pub data Branch {
  label: Text,
  length: Number?,
  joined: List<Number> = [],
  children: List<Branch> = [],
}

// If every tip would be withdrawn, it adds one that isn't. Empty trees have a test of their own.
pub fn build(steps: [Step]) -> Branch {
  var branches = List<Branch>()
  if steps.all(step => step.tip.text == "W") { branches.push(Branch { label: "A1", length: none }) }
  for step in steps {
    branches.push(Branch { label: step.tip.text, length: step.length })
    (count, label, length) = step.fork else continue
    children = branches.split_off(max(branches.size - count, 0))
    branches.push(Branch { label: label.text, length, children })
  }

  if branches.size == 1 {
    branches[0]
  } else {
    Branch { label: "", length: none, children: branches }
  }
}

// Puts one of `gaps` at each place where whitespace and comments are allowed, while they last.
pub fn Branch.text(self, edit gaps: List<Text>) -> Text {
  var text = next_gap(edit gaps)
  for index, child in @children {
    text.add(if index == 0 { "(" } else { "," })
    text.add(child.text(edit gaps))
  }

  if not @children.is_empty() { text.add("){next_gap(edit gaps)}") }
  text.add(@label + next_gap(edit gaps))
  if model_length.joined_text(@length, @joined) is some(length) {
    text.add(":{next_gap(edit gaps)}{length}{next_gap(edit gaps)}")
  }

  text
}

fn next_gap(edit gaps: List<Text>) -> Text { gaps.pop() else "" }

pub fn Branch.plain_text(self) -> Text {
  var gaps = List<Text>()
  "{@text(edit gaps)};"
}

// A tip's species is its first letter.
fn species_of(name: Str) -> Str { name[..1] }

// The names of the tips that aren't withdrawn.
fn Branch.living(self) -> List<Text> {
  if @children.is_empty() {
    return if @label == "W" { [] } else { [@label] }
  }

  @children.flat_map(child => child.living())
}

// Returns none if no tip is left.
pub fn Branch.updated(self) -> Branch? {
  var choices = @choose()
  @keeping(edit choices)
}

// Says of each tip that isn't withdrawn whether it stays.
fn Branch.choose(self) -> List<Bool> {
  names = @living()
  if names.any(name => species_of(name) != species_of(names[0])) {
    return @children.flat_map(child => child.choose())
  }

  if names.all(name => name == names[0]) { return names.map(_ => true) }
  keeper = names.find_where(name => name == species_of(name)) else 0
  List.filled_by(names.size, index => index == keeper)
}

fn Branch.keeping(self, edit choices: List<Bool>) -> Branch? {
  if @children.is_empty() {
    if @label == "W" or not choices.remove(0) { return none }
    return Branch { label: species_of(@label), length: @length }
  }

  var children = List<Branch>()
  for child in @children {
    if child.keeping(edit choices) is some(kept) { children.push(kept) }
  }

  if children.size > 1 or children.size == @children.size { return Branch { ..self, children } }

  var only = try children.pop()
  if @length is some(length) { only.joined.push(length) }
  is_free = only.label == "" or (only.label == "95" and @label != "")
  if not only.children.is_empty() and is_free { only.label = @label }
  only
}

// A slow, plain version of the spec, on nested trees. It calls none of the program's code.
import ./model_length { Number }
import ./model_list { Name, Revision, Row }

type Spelling = usual | quoted | padded

// Of two labels that meet on a fork, the outer one only wins if it has a higher rank.
pub table ForkLabel | text: Str      | rank: Int {
  blank             | ""             | 0
  first             | "G"            | 3
  second            | "H"            | 3
  quoted            | "'H''s [kin]'" | 3
  numbered          | "G/2"          | 3
  support           | "95"           | 2
  percentage        | "80%"          | 2
  quoted_support    | "'80% / 0.9'"  | 2
  partial_support   | "/100"         | 2
  marked_support    | "*/95/-"       | 2
  empty_quotes      | "''"           | 1
  underscore        | "_"            | 1
}

fn rank_of(label: Str) -> Int {
  ForkLabel.all.first_where(known => known.text == label)?.rank else panic("it's a fork's label")
}

type ChildCount = Int where 1 <= it <= 3

// A step adds a tip, and may then put the latest branches under a fork.
pub data Step {
  name: Name,
  spelling: Spelling,
  length: Number?,
  fork: (ChildCount, ForkLabel, Number?)?,
}

// `id` tells apart two tips of one name. A withdrawn tip has no species.
pub data Tip { id: Int, name: Name, species: Name? }

// `joined` has the lengths of the forks that were removed from above the branch.
pub data Branch {
  tip: Tip? = none,
  label: Text,
  length: Number?,
  joined: List<Number> = [],
  children: List<Branch> = [],
}

// If every tip would be withdrawn, it adds one that isn't. Empty trees have a test of their own.
pub fn build(steps: [Step], revision: Revision) -> Branch {
  rows = revision.rows()
  var branches = List<Branch>()
  if steps.all(step => model_list.species_of(rows, step.name) is none) {
    spare = Step { name: revision.first, spelling: :usual, length: none, fork: none }
    branches.push(spare.tip(steps.size, rows))
  }

  for id, step in steps {
    branches.push(step.tip(id, rows))
    (count, label, length) = step.fork else continue
    children = branches.split_off(max(branches.size - count, 0))
    branches.push(Branch { label: label.text, length, children })
  }

  if branches.size == 1 {
    branches[0]
  } else {
    Branch { label: "", length: none, children: branches }
  }
}

fn Step.tip(self, id: Int, rows: [Row]) -> Branch {
  label: Text = match @spelling {
    :usual => @name.written
    :quoted => @name.quoted
    :padded => "' {@name.quoted[1..].replace(" ", "_")}"
  }

  tip = Tip { id, name: @name, species: model_list.species_of(rows, @name) }
  Branch { tip, label, length: @length }
}

// Puts one of `gaps` at each place where whitespace and comments are allowed, while they last.
// `forks` gets the tips of each fork, and its text from one parenthesis to the other.
// `supports` gets each comment that starts with a digit right after a fork's length, and that fork.
pub data Writer {
  gaps: List<Text> = [],
  forks: List<(List<Tip>, Text)> = [],
  supports: Map<Text, Branch> = Map(),
}

pub fn Writer.write(edit self, branch: Branch) -> Text {
  var text = @next_gap()
  if not branch.children.is_empty() {
    var children = List<Text>()
    for child in branch.children { children.push(@write(child)) }
    fork = "({children.join(",")})"
    text.add(fork + @next_gap())
    @forks.push((branch.tips(), fork))
  }

  text.add(branch.label + @next_gap())
  if model_length.joined_text(branch.length, branch.joined) is some(length) {
    text.add(":{@next_gap()}{length}")
    gap = @next_gap()
    text.add(gap)
    if branch.tip is none and gap.bytes is ['[', '0'..='9', ..] {
      @supports["{gap.cut(']').0}]"] = branch
    }
  }

  text
}

pub fn Writer.next_gap(edit self) -> Text { @gaps.pop() else "" }

pub fn Branch.plain_text(self) -> Text {
  var writer = Writer {}
  "{writer.write(self)};"
}

pub fn Branch.tips(self) -> List<Tip> {
  if @tip is some(tip) { [tip] } else { @children.flat_map(child => child.tips()) }
}

// Divides the tips that aren't withdrawn into the largest branches that have just one species.
pub fn Branch.groups(self) -> List<List<Tip>> {
  living = @tips().filter(tip => tip.species is not none)
  if living.is_empty() { return [] }
  if living.all(tip => tip.species == living[0].species) { return [living] }
  @children.flat_map(child => child.groups())
}

// The tips that are neither withdrawn nor merged.
pub fn Branch.staying(self) -> List<Tip> {
  @groups().flat_map(group => {
    if group.all(tip => tip.name == group[0].name) { return copy group }
    [group[group.find_where(tip => tip.name == tip.species) else 0]]
  })
}

// The tips that aren't withdrawn or renamed, and take no part in a merge.
pub fn Branch.untouched(self) -> List<Tip> {
  @groups().filter(group => group.all(tip => tip.name == tip.species)).flat_map(group => copy group)
}

// The tips of the new tree that stand for `tips`, by their positions. A tip that merged is counted
// as the one that it merged into.
pub fn Branch.new_positions(self, tips: [Tip]) -> List<Int> {
  staying = @staying()
  groups = @groups()
  var positions = List<Int>()
  for tip in tips {
    group = groups.first_where(group => group.has(tip)) else continue
    positions.push_unique(
      staying.find(tip)
        else staying.find_where(kept => group.has(kept))
        else panic("a group keeps a tip")
    )
  }

  positions
}

// A fork goes if it loses a child, and is left with fewer than two.
pub fn Branch.keeps_fork(self, fork: Branch) -> Bool {
  staying = @staying()
  left = fork.children.count(child => child.tips().any(tip => staying.has(tip)))
  left > 1 or left == fork.children.size
}

// Each group's initial, with the tips of the new tree that its name has to be on.
pub fn Branch.named_groups(self) -> List<(Text, List<Int>)> {
  @named_forks().filter_map(((initial, tips)) => {
    positions = @new_positions(tips)
    if positions.is_empty() { none } else { some((initial, positions)) }
  })
}

fn Branch.named_forks(self) -> List<(Text, List<Tip>)> {
  var forks = @children.flat_map(child => child.named_forks())
  for initial in ["G", "H"] {
    if @label.contains(initial) { forks.push((initial, @tips())) }
  }

  forks
}

// What the report has to say about the tips, in their order.
pub fn Branch.tip_report(self, rows: [Row], numbers: Map<Int, Int> = Map()) -> List<Text> {
  groups = @groups()
  staying = @staying()
  var lines = List<Text>()
  for tip in @tips() {
    name = model_list.spelling_of(rows, tip.name)
    species = tip.species else {
      lines.push("removed {name}, which is withdrawn")
      continue
    }

    accepted = model_list.spelling_of(rows, species)
    if model_list.status_of(rows, tip.name) is none {
      lines.push("{name} isn't on the list")
    } else if not staying.has(tip) {
      lines.push("merged {name} into {accepted}")
    } else {
      suffix = numbers.get(tip.id).map(number => " {number}") else ""
      if species != tip.name { lines.push("renamed {name} to {accepted}{suffix}") }
      count = groups.count(group => group[0].species == species)
      if count > 1 {
        lines.push("warning: {name} is one of {count} separate branches of {accepted}")
      }
    }
  }

  lines
}

pub fn Branch.updated(self, rows: [Row]) -> Branch {
  @keeping(@staying(), rows) else panic("a drawn tree has a tip that isn't withdrawn")
}

pub fn new_label(rows: [Row], name: Name, old_label: Str) -> Text {
  if not old_label.starts_with("'") and not name.written.starts_with("'") { return name.written }
  model_list.style_of(rows, name).respell(name.quoted)
}

// Returns none if no tip is left.
pub fn Branch.keeping(self, staying: [Tip], rows: [Row]) -> Branch? {
  if @tip is some(tip) {
    species = try tip.species
    if not staying.has(tip) { return none }
    if species == tip.name { return self }
    return Branch { ..self, label: new_label(rows, species, @label) }
  }

  var children = List<Branch>()
  for child in @children {
    if child.keeping(staying, rows) is some(kept) { children.push(kept) }
  }

  if children.size > 1 or children.size == @children.size { return Branch { ..self, children } }

  var only = try children.pop()
  if @length is some(length) { only.joined.push(length) }
  if not only.children.is_empty() and rank_of(@label) > rank_of(only.label) { only.label = @label }
  only
}

pub fn relabeled(branch: Branch, label_of: fn(Tip, Str) -> Text) -> Branch {
  if branch.tip is some(tip) {
    return Branch { ..branch, label: label_of(tip, branch.label) }
  }

  var children = List<Branch>()
  for child in branch.children { children.push(relabeled(child, label_of)) }
  Branch { ..branch, children }
}

// The number that `--unique` gives each tip that needs one, by its id.
pub fn Branch.numbers(self, rows: [Row]) -> Map<Int, Int> {
  staying = @staying()
  var numbers = Map<Int, Int>()
  var passed_over = Name.all
    .filter(
      name => model_list.status_of(rows, name) is not none
        or staying.any(tip => tip.species == name)
    )
    .map(name => "{name.text}")
  for at, tip in staying {
    species = tip.species else panic("a tip that stays has a species")
    is_shared = staying.any(other => other.name == species)
      or staying[..at].any(other => other.species == species)
    if tip.name == species or not is_shared { continue }

    var number = 2
    while passed_over.has("{species.text} {number}") { number += 1 }
    passed_over.push("{species.text} {number}")
    numbers[tip.id] = number
  }

  numbers
}

pub fn Branch.with_numbers(self, numbers: Map<Int, Int>) -> Branch {
  relabeled(self, (tip, label) => {
    number = numbers.get(tip.id) else return "{label}"
    if label.strip_suffix("'") is some(open) { "{open} {number}'" } else { "{label}_{number}" }
  })
}

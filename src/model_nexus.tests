// A plain version of the rules for a NEXUS file's declared names. It calls none of the program's
// code.
import ./model { Branch, Step, Tip, Writer, relabeled }
import ./model_list { Name, Revision, Row }

type Lists = taxlabels | translate | both

// How a file has one name. A name that's in no tree is only declared if it's spare.
data Usage {
  rank: u8,
  key_rank: u8,
  is_spare: Bool,
  is_quoted: Bool,
  is_quoted_at_key: Bool,
  lacks_key: Bool,
}

// A tree is followed by its twins, which have the same tips, each moved along by one more place.
data TreeDraw { steps: List<Step>, spells_out: [Bool; 9], twins: TwinCount }
type TwinCount = Int where 0 <= it <= 2
type MoreTrees = List<TreeDraw> where it.size <= 2

pub data Draw {
  revision: Revision,
  lists: Lists,
  has_taxa_last: Bool,
  usages: [Usage; 9],
  first: TreeDraw,
  others: MoreTrees,
  gathers_synonyms: Bool,  // They'd seldom be one branch of every tree by chance.
}

data Entry { name: Name, label: Text }

fn entry_for(name: Name, is_quoted: Bool) -> Entry {
  Entry { name, label: if is_quoted { name.quoted } else { name.written } }
}

pub type File {
  rows: List<Row>,
  taxlabels: List<Entry>,
  translate: List<Entry>,
  trees: List<Branch>,
  has_taxa_last: Bool,
}

fn key_of(name: Name) -> Text { "{95 + Int(name)}" }  // 95 is also a fork's label.

pub fn Draw.file(self) -> File {
  keyed = Name.all.filter(name => match @lists {
    :taxlabels => false
    :translate => true
    :both => not @usages[Int(name)].lacks_key
  })

  var trees = List<Branch>()
  for drawn in @others + [@first] {
    for turn in 0..=drawn.twins {
      tree = model.build(@steps_of(drawn, turn), @revision)
      trees.push(relabeled(tree, (tip, label) => {
        if keyed.has(tip.name) and not drawn.spells_out[Int(tip.name)] {
          key_of(tip.name)
        } else {
          "{label}"
        }
      }))
    }
  }

  used = Name.all.filter(name => {
    @usages[Int(name)].is_spare or trees.any(tree => tree.tips().any(tip => tip.name == name))
  })

  File {
    rows: @revision.rows(),
    taxlabels: used
      .map(name => entry_for(name, @usages[Int(name)].is_quoted))
      .filter(_ => @lists is not :translate)
      .sorted_by(entry => @usages[Int(entry.name)].rank),
    translate: used
      .map(name => entry_for(name, @usages[Int(name)].is_quoted_at_key))
      .filter(entry => keyed.has(entry.name))
      .sorted_by(entry => @usages[Int(entry.name)].key_rank),
    trees,
    has_taxa_last: @has_taxa_last,
  }
}

// No tree may have a name twice.
fn Draw.steps_of(self, drawn: TreeDraw, turn: Int) -> List<Step> {
  var names = List<Name>()
  for step in drawn.steps { names.push_unique(step.name) }
  steps = List.filled_by(names.size, at => Step {
    ..drawn.steps[at],
    name: names[(at + turn) % names.size],
  })

  if not @gathers_synonyms { return steps }

  rows = @revision.rows()
  var gathered = List<Step>()
  for _, synonyms in steps.group_by(step => model_list.species_of(rows, step.name)) {
    for at, step in synonyms {
      gathered.push(
        if at == 0 {
          Step { ..step, fork: none }
        } else {
          Step { ..step, fork: (2, :support, step.length) }
        }
      )
    }
  }

  gathered
}

// The writer's gaps go around each key, name and comma, and then into the trees.
pub fn File.text(self, take writer: Writer) -> Text {
  var taxa = ""
  if not @taxlabels.is_empty() {
    taxa.add("begin taxa; dimensions ntax={@taxlabels.size}; taxlabels")
    for entry in @taxlabels { taxa.add(" {entry.label}{writer.next_gap()}") }
    taxa.add("; end;\n")
  }

  var text = "begin trees;\n"
  for at, entry in @translate {
    text.add(if at == 0 { "translate " } else { "," })
    text.add("{writer.next_gap()}{key_of(entry.name)} {writer.next_gap()}{entry.label}")
    text.add(writer.next_gap())
    if at == @translate.size - 1 { text.add(";\n") }
  }

  for tree in @trees { text.add("tree t = {writer.write(tree)};\n") }
  text.add("end;\n")
  if @has_taxa_last { "#NEXUS\n{text}{taxa}" } else { "#NEXUS\n{taxa}{text}" }
}

fn File.entries(self) -> List<Entry> {
  if @has_taxa_last { @translate + @taxlabels } else { @taxlabels + @translate }
}

fn File.declared(self) -> List<Name> {
  var names = List<Name>()
  for entry in @entries() { names.push_unique(entry.name) }
  names
}

fn branch_count(tree: Branch, species: Name) -> Int {
  tree.groups().count(group => group[0].species == species)
}

fn File.is_held_back(self, species: Name) -> Bool {
  @trees.any(tree => branch_count(tree, species) > 1)
}

// Returns none for a withdrawn name.
fn File.new_name(self, name: Name) -> Name? {
  species = try model_list.species_of(@rows, name)
  if @is_held_back(species) { name } else { species }
}

fn File.stays(self, name: Name) -> Bool {
  new = @new_name(name) else return false
  synonyms = @declared().filter(other => @new_name(other) == new)
  name == if synonyms.has(new) { new } else { synonyms[0] }
}

fn File.new_label(self, name: Name, label: Str) -> Text {
  new = @new_name(name) else panic("a withdrawn name gets no label")
  if new == name { return label }

  entries = @entries()
  first = entries.first_where(entry => @new_name(entry.name) == new and @stays(entry.name))
    else panic("one of a species' names stays")
  if first.name == new { first.label } else { model.new_label(@rows, new, first.label) }
}

fn File.updated_list(self, entries: [Entry]) -> List<Entry> {
  entries
    .filter(entry => @stays(entry.name))
    .map(entry => Entry { ..entry, label: @new_label(entry.name, entry.label) })
}

fn tip_labels(branch: Branch) -> List<Text> {
  if branch.tip is none { branch.children.flat_map(tip_labels) } else { [branch.label] }
}

fn File.updated_tree(self, tree: Branch) -> Branch {
  tips = tree.tips()
  staying = tips.filter(tip => {
    synonyms = tips.filter(other => @new_name(other.name) == @new_name(tip.name))
    tip == synonyms[synonyms.find_where(other => @stays(other.name)) else 0]
  })

  pruned = tree.keeping(staying, @rows) else panic("a drawn tree has a tip that isn't withdrawn")
  relabeled(pruned, (tip, _) => {
    label = tip_labels(tree)[tips.find(tip) else panic("no tip is new")]
    keyed = @translate.first_where(
      entry => @stays(entry.name) and @new_name(entry.name) == @new_name(tip.name)
    )
    if label == key_of(tip.name) and keyed is some(entry) {
      key_of(entry.name)
    } else {
      @new_label(tip.name, label)
    }
  })
}

pub fn File.updated(self) -> File {
  File {
    ..self,
    taxlabels: @updated_list(@taxlabels),
    translate: @updated_list(@translate),
    trees: @trees.map(tree => @updated_tree(tree)),
  }
}

// What the report has to say about the names, and its warnings, in the order of the file.
pub fn File.name_report(self) -> List<Text> {
  late = @declared().filter(name => @has_taxa_last and @translate.all(entry => entry.name != name))
  var lines = @declared().filter(name => not late.has(name)).filter_map(name => @line_for(name))
  for tree in @trees {
    for tip in tree.tips() {
      species = tip.species else continue
      count = branch_count(tree, species)
      name = model_list.spelling_of(@rows, tip.name)
      accepted = model_list.spelling_of(@rows, species)
      if count > 1 {
        lines.push("warning: {name} is one of {count} separate branches of {accepted}")
      }
    }
  }

  lines + late.filter_map(name => @line_for(name))
}

fn File.line_for(self, declared: Name) -> Text? {
  name = model_list.spelling_of(@rows, declared)
  if model_list.status_of(@rows, declared) is none { return "{name} isn't on the list" }

  species = model_list.species_of(@rows, declared) else return "removed {name}, which is withdrawn"
  accepted = model_list.spelling_of(@rows, species)
  if species == declared { return none }
  if @is_held_back(species) {
    return "kept the name {name}, since {accepted} isn't one branch in every tree"
  }

  if @stays(declared) { "renamed {name} to {accepted}" } else { "merged {name} into {accepted}" }
}

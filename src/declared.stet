// Applies the species list to the names that a NEXUS file declares.
import ./identify
import ./labeling { Declarations, Labeling }
import ./merge { Taxon }
import ./name_list { Entry }
import ./names
import ./newick { Parsed }
import ./nexus { Document }
import ./renaming
import ./report { Finding }
import ./settle { stays_declared }
import ./species { SpeciesList }
import ./splice { Change }
import ./warnings

pub type Declared {
  list: read SpeciesList,
  document: read Document,
  taxa: Map<Text, Taxon>,
  declarations: Declarations,  // This has the new names, with their labels and keys.
}

pub fn Declared.new(list: SpeciesList, document: Document) -> Declared {
  taxa = settle.decide(list, document.declared.keys(), apart_in_any_tree(list, document))
  var declarations = Declarations {}
  for name, taxon in taxa {
    settled = taxon.settled_name() else continue
    if not stays_declared(taxon) { continue }

    first = document.declared.get(name)?.text else panic("the name is declared")
    label: Text = if renaming.new_name(list, taxon) is some(new) {
      names.to_label(new.spelling, first, :nexus)
    } else {
      first
    }

    declarations.labels[settled] = label
    if document.notation.key_of(name) is some(key) { declarations.notation.add_key(key, settled) }
  }

  Declared { list, document, taxa, declarations }
}

// Finds the species that aren't one whole branch in every tree.
fn apart_in_any_tree(list: SpeciesList, document: Document) -> Set<Text> {
  var apart = Set<Text>()

  // No tree may have a name twice, so without synonyms there's no need to read them an extra time.
  species = document.declared.filter_map((name, _) => list.current_name(name))
  if Set.of(species).size == species.size { return apart }

  for tree in document.trees {
    parsed = newick.read_tree_at(tree.start)
    taxa = identify.by_declaration(document, parsed, name => identify.look_up(list, name))
    apart.add_all(warnings.species_apart(list, parsed.tree, taxa))
  }

  apart
}

fn Declared.taxon(self, name: Str) -> read Taxon {
  @taxa.get(name) else panic("the name is declared")
}

pub fn Declared.labeling(self) -> Labeling {
  if @document.declared.is_empty() { :undeclared(:nexus) } else { :declared(@declarations) }
}

// Fails if one of the tips couldn't be made to stand for its new name.
pub fn Declared.taxa_of(self, parsed: Parsed) -> List<Taxon> {
  taxa = identify.by_declaration(@document, parsed, name => @taxon(name))
  for at, taxon in taxa {
    if taxon.settled_name() is some(name)
        and name != taxon.name
        and not @declarations.notation.can_write(name) {
      message = "this tip's new name, {@list.spelling(name)}, is another name's key"
      fail @document.error_at(parsed.layouts[at].offset, message)
    }
  }

  taxa
}

// Returns the changes to the lists and to NTAX, and reports what becomes of each name.
pub fn Declared.changes(self, edit findings: List<Finding>) -> List<Change> {
  for name, label in @document.declared {
    taxon = @taxon(name)
    new_name = renaming.new_name(@list, taxon)
    if report.event_for(@list, taxon, stays_declared(taxon), new_name) is some(event) {
      findings.push(Finding { offset: label.offset, event })
    }
  }

  var changes = List<Change>()
  for list in @document.name_lists() {
    changes += list.changes(list.entries.map(entry => @new_label(entry)), edit findings)
  }

  count = @taxa.count((_, taxon) => stays_declared(taxon))
  if @document.ntax is some(ntax) and count != @taxa.size {
    changes.push(ntax.replaced_by(:verbatim("{count}")))
  }

  changes
}

// Returns none if the entry goes.
fn Declared.new_label(self, entry: Entry) -> Text? {
  taxon = @taxon(entry.name())
  if not stays_declared(taxon) { return none }

  name = try taxon.settled_name()
  if name == taxon.name { return entry.label.text }
  @declarations.label_of(name)
}

// Whether `text` is sound NEXUS that declares just the names that stay, with their labels and keys.
pub fn Declared.matches(self, text: Str) -> Bool {
  written = nexus.read(text) catch _ { return false }
  staying = @taxa.values().filter(stays_declared)
  written.notation == @declarations.notation
    and written.trees.size == @document.trees.size
    and written.declared.size == staying.size
    and staying.all(taxon => {
      taxon.settled_name() is some(name)
        and written.declared.get(name) is some(label)
        and @declarations.labels.get(name) == label.text
    })
}

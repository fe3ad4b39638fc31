// Gives each node of a tree its taxon: the name that it stands for, and that name's species.
import ./merge { Taxon }
import ./names
import ./newick { Layout, Parsed }
import ./nexus { Document }
import ./species { SpeciesList }

// Where no names are declared, a tip's label spells out its name.
pub fn by_label(list: SpeciesList, parsed: Parsed) -> List<Taxon> {
  map_tips(parsed, tip => look_up(list, names.of_label(tip.label)))
}

// `taxon_of` is given the declared name that each tip stands for. Fails if a tip has no such name,
// or the same one as another tip.
pub fn by_declaration(
  document: Document,
  parsed: Parsed,
  taxon_of: fn(Str) -> Taxon,
) -> List<Taxon> {
  var seen = Set<Size>()
  map_tips(parsed, tip => {
    name = document.notation.name_of(tip.label)
    declaration =
      document.declared.get(name) else fail document.error_at(tip.offset, "this tip isn't declared")
    if seen.has(declaration.offset) {
      fail document.error_at(tip.offset, "{name} is in this tree twice")
    }

    seen.add(declaration.offset)
    taxon_of(name)
  })
}

pub fn look_up(list: SpeciesList, take name: Text) -> Taxon {
  Taxon { species: list.current_name(name), name }
}

// A fork has no name and no species.
fn map_tips<E>(parsed: Parsed, taxon_of: fn(Layout) -> Taxon fails E) -> List<Taxon> {
  List.filled_by(parsed.layouts.size, at => {
    if parsed.tree.nodes[at].is_tip { taxon_of(parsed.layouts[at]) } else { Taxon {} }
  })
}

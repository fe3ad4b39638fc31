// Applies the species list to the text of one file.
import scan
import ./merge { Taxon }
import ./names
import ./newick { Parsed }
import ./plan
import ./rewrite
import ./species { SpeciesList }

pub data Update { text: Text }

// Fails if the text isn't Newick, or if nothing would be left of one of its trees.
pub fn apply(list: SpeciesList, text: Str) -> Update {
  var output = ""
  rest = newick.read_trees(text, parsed => {
    planned = plan.make(parsed.tree, identify(list, parsed))
    if planned.pruned.fates[0] is :removed {
      fail scan.new(text).error_at(parsed.layouts[0].offset, "every tip of this tree is withdrawn")
    }

    output.add(parsed.preface)
    output.add(rewrite.tree_text(parsed, planned))
  })

  output.add(rest)
  Update { text: output }
}

fn identify(list: SpeciesList, parsed: Parsed) -> List<Taxon> {
  List.filled_by(parsed.layouts.size, at => {
    if not parsed.tree.nodes[at].is_tip { return Taxon {} }
    name = names.of_label(parsed.layouts[at].label)
    Taxon { species: list.current_name(name), name }
  })
}

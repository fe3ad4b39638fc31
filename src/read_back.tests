import ./merge { Taxon }

fn matches_the_sample(text: Str, new_name_of_c: Str? = none) -> Bool {
  sample = newick.read_first_tree("((A:1,B:2):3,C);")
  taxa = sample.layouts.map(layout => {
    if layout.label.is_empty() {
      Taxon {}
    } else {
      Taxon { name: layout.label, species: layout.label }
    }
  })

  var new_names = NewNames.filled(taxa.size, none)
  if new_name_of_c is some(name) {
    new_names[4] = Frozen.of(renaming.NewName { name, spelling: name })
  }

  matches(text, Notation(), plan.make(sample.tree, taxa), new_names)
}

test "spelling and comments don't matter" {
  expect matches_the_sample("(('A':1.0, B:2e0)G:3 [c],C);")
}

test "a renamed tip has to have its new name" {
  expect matches_the_sample("((A:1,B:2):3,D_2);", new_name_of_c: "D 2")
  expect not matches_the_sample("((A:1,B:2):3,{each("C", "D")});", new_name_of_c: "D 2")
}

test "any change to the tree itself is noticed" {
  text = each(
    "((A:1,B:2):3.01,C);",
    "((A:1,B:2):3,C:0);",
    "((B:2,A:1):3,C);",
    "((A:1,B:2):3,D);",
    "((A:1,B:2,C):3);",
    "((A:1,B:2):3);",
    "((A:1,B:2):3,C)",
  )

  expect not matches_the_sample(text)
}

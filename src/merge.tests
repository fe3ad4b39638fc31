import ./newick

// A tip's species is its first letter, and W is withdrawn. A name with ! is chosen, and one with ?
// is held back. Lists each merge as tip>keeper.
fn merges_in(text: Str) -> Text {
  var parts = List<Text>()
  _ = newick.read_trees(text, parsed => {
    taxa = parsed.layouts.map(layout => {
      name = layout.label
      standing: Standing = if name.has('!') {
        :chosen
      } else if name.has('?') {
        :held_back
      } else {
        :ordinary
      }

      if name is "" | "W" { Taxon {} } else { Taxon { name, species: name[..1], standing } }
    })

    for at, merged_into in find_merges(parsed.tree, taxa).keepers {
      if merged_into is some(keeper) { parts.push("{taxa[at].name}>{taxa[keeper].name}") }
    }
  })

  parts.join(" ")
}

test "a whole branch merges into the tip with the accepted name, or else the first" {
  expect merges_in("(((A1,A),A2),(B1,B2));") == "A1>A A2>A B2>B1"
  expect merges_in("(A1,A2,A1);") == "A2>A1 A1>A1"
}

test "tips don't merge if another species is on their branch" {
  expect merges_in(each("(A,A1,B);", "((A,B),A1);", "((A,B),(A1,C));")) == ""
  expect merges_in("((A,A1),B,(A2,A3));") == "A1>A A3>A2"
}

test "a withdrawn tip doesn't stop a merge" { expect merges_in("(((A,W),A1),B);") == "A1>A" }

test "tips that had one name all along don't merge" { expect merges_in("((A,A),(B1,B1));") == "" }

test "a branch merges into its chosen tip, wherever that is" {
  expect merges_in(each("(A!,A1,A2);", "(A1,(A!,A2));", "(A1,A2,A!);")) == "A1>A! A2>A!"
}

test "tips that are held back don't merge, but still stop another species' merge" {
  expect merges_in("((A?,A1?),(B,B1),(C,C1,A2?));") == "B1>B"
}

// The rules for a NEXUS file that declares its names.
import scan
import server/scenarios { read_file, run_command }
import ./fixtures { declaring, list_with, nexus_of, updated }
import ./main { expect_refused, letter_rows, printed, with_files }
import ./samples { NexusSample }
import ./update

// What becomes of each name

test "declared names change in both lists, and are reported once" with scenarios {
  before = """
    #NEXUS
    Begin taxa;
    \tDimensions ntax=4;
    \tTaxlabels
    \t\tA1
    \t\tW[&!color=#ff0000]
    \t\tB
    \t\tZ
    \t\t;
    End;
    Begin trees;
    \tTranslate
    \t\t1 A1,
    \t\t2 W,
    \t\t3 B,
    \t\t4 Z
    \t\t;
    tree STATE_0 [&lnP=-9.5] = [&R] (((1:1,2[&rate=2]:1):0.5,3:1.5)2:1,4:2.5);
    tree STATE_1 = [&R] ((1:1,3:1):1,(2:1,4:1):1);
    End;
    begin figtree;
    \tset tipLabels.fontName="sansserif";
    end;

    """
  after = """
    #NEXUS
    Begin taxa;
    \tDimensions ntax=3;
    \tTaxlabels
    \t\tA
    \t\tB
    \t\tZ
    \t\t;
    End;
    Begin trees;
    \tTranslate
    \t\t1 A,
    \t\t3 B,
    \t\t4 Z
    \t\t;
    tree STATE_0 [&lnP=-9.5] = [&R] ((1:1.5,3:1.5)2:1,4:2.5);
    tree STATE_1 = [&R] ((1:1,3:1):1,4:2);
    End;
    begin figtree;
    \tset tipLabels.fontName="sansserif";
    end;

    """
  with_files([("t.csv", letter_rows), ("a.nex", before)], () => {
    expect run_command("t.csv a.nex") == printed([
      "a.nex:5:3: renamed A1 to A",
      "a.nex:6:3: removed W, which is withdrawn",
      "a.nex:6:3: removed the comment [&!color=#ff0000]",
      "a.nex:18:35: removed a fork that was left with one child",
      "a.nex:18:40: removed the comment [&rate=2]",
      "a.nex:19:34: removed a fork that was left with one child",
      "a.nex: 1 tip isn't on the list",
      "1 of 1 file changed",
    ])
    expect run_command("--unlisted t.csv a.nex")
      == printed(["a.nex:7:3: Z isn't on the list", "0 of 1 file changed"])
    expect read_file("a.nex") == after
  })
}

test "synonyms that are one branch in every tree merge into one key" with scenarios {
  before = """
    #nexus
    [ID: 42]
    begin trees;
       translate
          1 A2,
          2 B,
          3 A1,
          4 Old,
          5 W;
       tree one = ((1:1,3:2)Pair:1,2:1,4:1,5:1);
       tree * two = [&U] ((3:3,5:1,1:4):1,(2:1,4:1):1);
       tree 'no A2; = (W)' = (3:7,2:1,4:1);
    end;

    """
  after = """
    #nexus
    [ID: 42]
    begin trees;
       translate
          1 A,
          2 B,
          4 'Poa x-y';
       tree one = (1:2 [group Pair],2:1,4:1);
       tree * two = [&U] (1:5,(2:1,4:1):1);
       tree 'no A2; = (W)' = (1:7,2:1,4:1);
    end;

    """
  with_files([("t.csv", letter_rows), ("a.nex", before)], () => {
    expect run_command("t.csv a.nex") == printed([
      "a.nex:5:9: renamed A2 to A",
      "a.nex:7:9: merged A1 into A",
      "a.nex:8:9: renamed Old to Poa x-y",
      "a.nex:9:9: removed W, which is withdrawn",
      "a.nex:10:16: removed a fork that was left with one child",
      "a.nex:10:16: kept the label Pair as a comment, since no fork is free for it",
      "a.nex:11:23: removed a fork that was left with one child",
      "1 of 1 file changed",
    ])
    expect read_file("a.nex") == after
  })
}

test "synonyms that are apart in one tree keep their names in all" with scenarios {
  before = """
    #NEXUS
    begin taxa; dimensions ntax=5; taxlabels A A1 B C W; end;
    begin trees;
    tree one = ((A:1,A1:1):1,(B:1,W:1):1,C:1);
    tree two = ((A:1,B:1):1,(A1:1,C:1):1,W:1);
    end;

    """
  after = """
    #NEXUS
    begin taxa; dimensions ntax=4; taxlabels A A1 B C; end;
    begin trees;
    tree one = ((A:1,A1:1):1,B:2,C:1);
    tree two = ((A:1,B:1):1,(A1:1,C:1):1);
    end;

    """
  with_files([("t.csv", letter_rows), ("a.nex", before)], () => {
    expect run_command("t.csv a.nex") == printed([
      "a.nex:2:44: kept the name A1, since A isn't one branch in every tree",
      "a.nex:2:51: removed W, which is withdrawn",
      "a.nex:4:26: removed a fork that was left with one child",
      "a.nex:5:14: warning: A is one of 2 separate branches of A",
      "a.nex:5:26: warning: A1 is one of 2 separate branches of A",
      "1 of 1 file changed",
    ])
    expect run_command("t.csv a.nex") == printed([
      "a.nex:2:44: kept the name A1, since A isn't one branch in every tree",
      "a.nex:5:14: warning: A is one of 2 separate branches of A",
      "a.nex:5:26: warning: A1 is one of 2 separate branches of A",
      "0 of 1 file changed",
    ])
    expect read_file("a.nex") == after
  })
}

// Fails if NTAX is wrong, a name is there twice or a tip isn't declared.
fn names_in_each_tree(text: Str) -> List<Set<Text>> {
  document = nexus.read(text)
  var trees = List<Set<Text>>()
  for tree in document.trees {
    parsed = newick.read_tree_at(tree.start)
    taxa = identify.by_declaration(document, parsed, name => Taxon { name })
    trees.push(Set.of(taxa.map(taxon => taxon.name).filter(name => not name.is_empty())))
  }

  trees
}

test "each tree keeps its species, and trees that had the same tips still do" (
  sample: NexusSample,
) {
  input = sample.input()
  list = input.list
  before = names_in_each_tree(input.text)
  after = names_in_each_tree(input.new_text())
  for at, tips in before {
    expect Set.of(after[at].filter_map(name => list.current_name(name)))
      == Set.of(tips.filter_map(name => list.current_name(name)))
    for other in 0..at {
      if before[other] == tips { expect after[other] == after[at] }
    }
  }
}

test "each comment of a NEXUS file is either kept or quoted, once" (sample: NexusSample) {
  input = sample.input()
  accounted = input.new_text() + input.report().join(" ")
  for at in 0..sample.gaps.size * 4 {
    for mark in ["<{at}>", "[{at}/100]", "[{at}.5]"] {
      expect accounted.count(mark) == input.text.count(mark)
    }
  }
}

// Which tips are refused

test "an undeclared tip is refused" with scenarios {
  text = "#NEXUS\nbegin trees;\ntranslate 1 A1, 2 B;\ntree t = (1:1,2:1,3:1);\nend;\n"
  expect_refused("a.nex", text, "4:19: this tip isn't declared")
}

test "where names are declared, each tip has to be one of them, once" {
  text = declaring("A B", "translate 1 A;\ntree t = (1,{each("2", "X", "", "1", "A")});")
  expect updated(text) fails scan.ParseError { line: 3, column: 13, .. }
}

// How a name is written

test "a tip is spelled out if the name that stays has no key" {
  expect updated(declaring("A1 A B", "translate 1 A1;\ntree t = (1,B);"))
    == declaring("A B", "tree t = (A,B);")
}

test "a renamed tip never comes to be read as another name's key" {
  expect updated(nexus_of("translate 1 A1, A B; tree t = (A1,A);"))
    == nexus_of("translate 1 A, A B; tree t = (1,A);")
  expect updated(declaring("A1 B", "translate A B; tree t = (A1,A);")) fails scan.ParseError {
    line: 2,
    column: 26,
    ..,
  }
}

test "a key that goes isn't left to pass for the name that it looks like" {
  expect updated(
    declaring(
      "'New name' Old_name B",
      "translate 'New_name' Old_name, 2 B; tree t = ('New_name',2);",
    )
  ) == declaring("'New name' B", "translate 2 B; tree t = ('New name',2);")
}

test "a rewritten tip is spelled as its name is declared" with scenarios {
  before = """
    #NEXUS
    begin taxa;
    title 'Taxa (draft); best tree';
    taxlabels 'Poa annua' 'Poa exilis' 'Bacillus cereus';
    end;
    begin trees;
    title Untitled_Tree_Block [one tree];
    tree t = ('Poa exilis',Bacillus_cereus);
    end;
    begin mesquite; setTree '(1,2);'; end;

    """
  list = "name,status,accepted_name\nPoa_annua,accepted,\nPoa_exilis,merged,Poa_annua\n"
    + "Bacillus_A cereus,accepted,\nBacillus cereus,merged,Bacillus_A cereus\n"
  with_files([("t.csv", list), ("a.nex", before)], () => {
    expect run_command("t.csv a.nex") == printed([
      "a.nex:4:23: merged Poa_exilis into Poa_annua",
      "a.nex:4:36: renamed Bacillus cereus to Bacillus_A cereus",
      "1 of 1 file changed",
    ])
    expect read_file("a.nex")
      == before
        .replace("'Poa exilis' 'Bacillus cereus'", "'Bacillus_A cereus'")
        .replace("('Poa exilis',Bacillus_cereus)", "('Poa annua','Bacillus_A cereus')")
  })
}

test "a later declaration follows the first, unless its name is untouched" {
  expect updated(declaring("'Old name' 'B'", "translate 1 Old_name, 2 B; tree t = (Old_name,B);"))
    == declaring("'New name' 'B'", "translate 1 'New name', 2 B; tree t = ('New name',B);")
  expect updated(nexus_of("translate 1 A1; tree t = 'A1';") + "begin taxa; taxlabels'A1'B; end;")
    == nexus_of("translate 1 A; tree t = A;") + "begin taxa; taxlabels A B; end;"
}

// The text of each declaration, in the order of the file, and then of each tip that isn't a key.
fn spellings_in(text: Str) -> List<Text> {
  document = nexus.read(text)
  var entries = List<name_list.Entry>()
  for list in document.name_lists() { entries.extend(list.entries) }
  var labels = entries.sorted_by(entry => entry.label.offset).map(entry => "{entry.label.text}")
  for tree in document.trees {
    for layout in newick.read_tree_at(tree.start).layouts {
      if document.declared.has(names.of_label(layout.label)) { labels.push(layout.label) }
    }
  }

  labels
}

test "no name is newly written in any way but that of its first declaration" (sample: NexusSample) {
  input = sample.input()
  (before, after) = (spellings_in(input.text), spellings_in(input.new_text()))
  for _, spellings in after.group_by(label => names.of_label(label)) {
    for other in spellings.filter(label => label != spellings[0]) {
      expect after.count(label => label == other) <= before.count(label => label == other)
    }
  }
}

test "a new name gets one space wherever it would run into its neighbor" {
  list = list_with("X,merged,C-d\nC-d,accepted")
  (before, after) =
    each(("X'B'", "'C-d' 'B'"), ("'A1'X'B'", "'A' 'C-d' 'B'"), ("B'W'A1", "B A"), ("'B'A1", "'B'A"))

  expect update.apply(list, declaring(before, "tree t=B;")).text == declaring(after, "tree t=B;")
  expect update.apply(list, nexus_of("translate '1'X; tree t=1;")).text
    == nexus_of("translate '1' 'C-d'; tree t=1;")
}

test "a new name is kept apart from a quoted neighbor" with scenarios {
  before = "#NEXUS\nbegin taxa; taxlabels 'B'Old; end;\nbegin trees; tree t = (B,Old); end;\n"
  with_files([("t.csv", letter_rows), ("a.nex", before)], () => {
    expect run_command("t.csv a.nex")
      == printed(["a.nex:2:26: renamed Old to Poa x-y", "1 of 1 file changed"])
    expect read_file("a.nex") == before.replace("'B'", "'B' ").replace("Old", "'Poa x-y'")
  })
}

test "a new name may touch a quote, but a removed one leaves a space and the comment before it"
    with scenarios {
  before = """
    #NEXUS
    begin taxa;
    title"best tree";
    taxlabels 'B'A1 'C'W'W2'D;
    end;
    begin trees;
    translate 1 A1, [forgery] 2 W,
    3 B;
    tree t = (1,2,3);
    end;

    """
  after = """
    #NEXUS
    begin taxa;
    title"best tree";
    taxlabels 'B'A 'C' D;
    end;
    begin trees;
    translate 1 A, [forgery]
    3 B;
    tree t = (1,3);
    end;

    """
  with_files([("t.csv", letter_rows), ("a.nex", before)], () => {
    expect run_command("t.csv a.nex") == printed([
      "a.nex:4:14: renamed A1 to A",
      "a.nex:4:20: removed W, which is withdrawn",
      "a.nex:4:21: removed W2, which is withdrawn",
      "a.nex: 1 tip isn't on the list",
      "1 of 1 file changed",
    ])
    expect read_file("a.nex") == after
  })
}

// What becomes of forks' labels, curators' comments and support values in brackets.
import server/scenarios { read_file, run_command, write_file }
import ./fixtures { reported, updated }
import ./main { letter_rows, printed, with_files }
import ./samples { Sample }

// The positions of the tips under each node.
fn tips_within(parsed: Parsed) -> List<List<Int>> {
  var tips = parsed.layouts.map(_ => List<Int>()), position = 0
  for at, node in parsed.tree.nodes {
    if not node.is_tip { continue }
    var above: Size? = at
    while above is some(branch) {
      tips[branch].push(position)
      above = parsed.tree.nodes[branch].parent
    }

    position += 1
  }

  tips
}

// Each comment of a tree, with the tips of the branch that it's read as being about.
fn comment_subjects(text: Str) -> Map<Text, List<Int>> {
  parsed = newick.read_first_tree(text)
  tips = tips_within(parsed)
  var subjects = Map<Text, List<Int>>()
  for at, layout in parsed.layouts {
    front = layout.lead + layout.opening + layout.closing
    back = layout.label_gap + layout.colon + layout.trail + layout.remark
    for comment in newick.comments_in(front + back) { subjects[comment] = tips[at] }
  }

  subjects
}

// Labels

test "a group's label moves to the fork that now holds the group" {
  expect updated("((((A,B)[c]:1,W):1,W)'The apes':1,X)Root;") == "((A,B)'The apes'[c]:3,X)Root;"
  expect updated("((A,B),W)Root;") == "(A,B)Root;"
  expect updated("(((A,B),W)95,X);") == "((A,B)95,X);"
  expect updated("((A,B,W)Apes,X);") == "((A,B)Apes,X);"
}

test "a name that has no fork to go to becomes a comment" {
  expect updated("((A:1,W)'Apes [sic]':1 ,X);") == "(A:2 [group Apes (sic)],X);"
  expect updated("(((A1,A2)Inner,A)Outer,X);") == "(A [group Outer] [group Inner],X);"
  expect updated("(((A,B)Inner,W)Outer,X);") == "((A,B)Inner [group Outer],X);"
}

test "a name displaces a support value, which goes when its fork does" {
  expect updated("(((A,B)88.5/100,W)Apes,X);") == "((A,B)Apes [support 88.5/100],X);"
  expect updated("((((A,B),W)80%,W)Apes,X);") == "((A,B)Apes,X);"
  expect updated("(((A,B)90,W)80,(X,W)0.7);") == "((A,B)90,X);"
}

test "a support value or an empty label isn't taken for a name, however it's spelled" {
  expect updated("(((A,B)'88.5/100',W)Apes,X);") == "((A,B)Apes [support 88.5/100],X);"
  expect updated("(((A,B)/100,W)Apes,X);") == "((A,B)Apes [support /100],X);"
  expect updated("(((A,B)'',W)Apes,X);") == "((A,B)Apes,X);"
  expect updated(each("((A,W)'95',X);", "((A,W)95/-,X);", "((A,W)'',X);")) == "(A,X);"
}

test "a name isn't taken for a support value, nor a curator's comment for a program's data" {
  expect updated("((A,W)Clade/2[Smith & Jones],B);") == "(A [group Clade/2] [Smith & Jones],B);"
}

test "neither a number nor a program's data names a group" {
  expect updated(each("((A,W)2,B);", `((A,W)[&!name="Apes"],B);`)) == "(A,B);"
}

test "each label that moves or goes is reported" {
  lines = reported("(((A,B),W)Apes,(W,W)Gone,(New_name,W)Lone);")
  expect lines.filter(line => line.contains("label")) == [
    "t:1:2: moved the label Apes to the fork that now holds its group",
    "t:1:16: removed the label Gone",
    "t:1:26: kept the label Lone as a comment, since no fork is free for it",
  ]
}

test "labels move, become comments or go, and the report says which" with scenarios {
  before = "(((A:1,B:1)95:1,W:1)Apes:2,(W,W)Gone,C:1);\n((A:1,B:2):3,W:4)Root:5;\n"
  with_files([("t.csv", letter_rows), ("a.nwk", before)], () => {
    expect run_command("t.csv a.nwk") == printed([
      "a.nwk:1:2: removed a fork that was left with one child",
      "a.nwk:1:2: moved the label Apes to the fork that now holds its group",
      "a.nwk:1:3: kept the label 95 as a comment, since no fork is free for it",
      "a.nwk:1:17: removed W, which is withdrawn",
      "a.nwk:1:28: removed the label Gone",
      "a.nwk:1:29: removed W, which is withdrawn",
      "a.nwk:1:31: removed W, which is withdrawn",
      "a.nwk:2:1: removed a fork that was left with one child",
      "a.nwk:2:1: moved the label Root to the fork that now holds its group",
      "a.nwk:2:14: removed W, which is withdrawn",
      "1 of 1 file changed",
    ])
    expect read_file("a.nwk") == "((A:1,B:1)Apes:3 [support 95],C:1);\n(A:1,B:2)Root:8;\n"
  })
}

test "a group's name is on its surviving tips, as a label or as a comment" (sample: Sample) {
  written = newick.read_first_tree(Sample { ..sample, gaps: [] }.input().new_text())
  tips = tips_within(written)
  var found = List<(Text, List<Int>)>()
  for at, layout in written.layouts {
    for initial in ["G", "H"] {
      for _ in 0..(layout.label + layout.trail).count(initial) { found.push((initial, tips[at])) }
    }
  }

  expect found.sorted() == sample.tree().named_groups().sorted()
}

test "only a group's name is called a group" (sample: Sample) {
  text = sample.input().new_text()
  expect text.count("[group ") == text.count("[group G") + text.count("[group H")
}

// Comments

test "the comments of a removed fork or a merged tip go to the branch that replaces it" {
  expect updated("([a]( [b]\n [c]A:1[d],W\n [e]\n)[f]G[g]:[h]1[i [j]], [k]\nB);")
    == "([a] [b] [c]A:2[d] [group G] [e] [f] [g] [h] [i [j]] [k],\nB);"
  expect updated("((A1[type],A[skull]),B);") == "(A[skull] [type],B);"
}

test "a withdrawn tip's comments, and a program's data, are removed and quoted" {
  text = "((A[&h=0]:1,W[lost\nin 1944]:1)[&h=1]:1,B);"
  expect updated(text) == "(A[&h=0]:2,B);"
  expect reported(text).filter(line => line.contains("comment"))
    == ["t:1:2: removed the comment [&h=1]", "t:1:13: removed the comment [lost in 1944]"]
}

test "each comment, group name and support value is either kept or quoted, once" (sample: Sample) {
  input = sample.input()
  removed = input.report().filter(line => line.starts_with("removed the "))
  accounted = input.new_text() + removed.join(" ")
  var marks: List<Text> = ["G", "H", "80%"]
  for at in 0..sample.gaps.size * 4 { marks.extend(["<{at}>", "[{at}/100]", "[{at}.5]"]) }
  for mark in marks { expect accounted.count(mark) == input.text.count(mark) }
}

test "a comment that's kept is still about the same tips" (sample: Sample) {
  input = sample.input()
  tree = sample.tree()
  old_tips = tree.tips()
  subjects = comment_subjects(input.new_text())
  for comment, positions in comment_subjects(input.text) {
    subject = subjects.get(comment) else continue
    expect subject == tree.new_positions(positions.map(position => old_tips[position]))
  }
}

test "a curator's comment, even a number, is kept for as long as any of its tips" (sample: Sample) {
  input = sample.input()
  tree = sample.tree()
  result = input.new_text()
  old_tips = tree.tips()
  supports = sample.written().supports
  for comment, positions in comment_subjects(input.text) {
    if comment.starts_with("[&") or supports.has(comment) { continue }
    expect result.contains(comment) == positions.any(at => old_tips[at].species is not none)
  }
}

// Support values in brackets

test "a support value in brackets goes when its fork does" with scenarios {
  (before, support, column, after) = each(
    ("((A:1,W:1):1[80],C:1);\n", 80, 7, "(A:2,C:1);\n"),
    ("(((A:1,B:1):1[90],W:1):1[20],C:1);\n", 20, 19, "((A:1,B:1):2[90],C:1);\n"),
  )

  with_files([("t.csv", letter_rows), ("a.nwk", before)], () => {
    expect run_command("t.csv a.nwk") == printed([
      "a.nwk:1:2: removed a fork that was left with one child",
      "a.nwk:1:2: removed the comment [{support}]",
      "a.nwk:1:{column}: removed W, which is withdrawn",
      "1 of 1 file changed",
    ])
    expect read_file("a.nwk") == after
  })
}

test "a number on a tip or after a space is a curator's comment" with scenarios {
  before = "((A1:1[1998],A:1):1[88.5/100],(B:1,W:1):1 [12],C:1,D:1);\n"
  with_files([("t.csv", "{letter_rows}D,accepted,\n"), ("a.nwk", before)], () => {
    expect run_command("t.csv a.nwk") == printed([
      "a.nwk:1:2: removed a fork that was left with one child",
      "a.nwk:1:2: removed the comment [88.5/100]",
      "a.nwk:1:3: merged A1 into A",
      "a.nwk:1:31: removed a fork that was left with one child",
      "a.nwk:1:36: removed W, which is withdrawn",
      "1 of 1 file changed",
    ])
    expect read_file("a.nwk") == "(A:2 [1998],B:2 [12],C:1,D:1);\n"

    write_file(
      "t.csv",
      "name,status,accepted_name\nA,withdrawn,\nB,withdrawn,\nC,accepted,\nD,accepted,\n",
    )
    expect run_command("t.csv a.nwk") == printed([
      "a.nwk:1:2: removed A, which is withdrawn",
      "a.nwk:1:2: removed the comment [1998]",
      "a.nwk:1:13: removed B, which is withdrawn",
      "a.nwk:1:13: removed the comment [12]",
      "1 of 1 file changed",
    ])
    expect read_file("a.nwk") == "(C:1,D:1);\n"
  })
}

test "a comment is a support value if it would be one as a label" {
  expect updated("((A,W):1[{each("0.98", "80%", "*/95/-", "'95'", " 80 / 0.9 ")}],B);")
    == "(A:1,B);"
  note = each("[]", "[-]", "[95a]", "[fig. 2]", "[1998, 2004]", "[[95]]")
  expect updated("((A,W):1{note},B);") == "(A:1 {note},B);"
}

test "only the comment that touches a fork's length is its support" {
  expect updated("((A,W)[7]:[7]1[7][7],B);") == "(A:1 [7] [7] [7],B);"
  expect updated(each("((A:1,W)[7],B);", "((A,W):1[&h=1][7],B);")) == "(A:1 [7],B);"
  expect updated("((A,W):1,[7]\nB);") == "(A:1 [7],\nB);"
}

test "a fork's support stays next to its length, whatever else the fork is given" {
  expect updated("(((A,B)95:1[90],W)Apes:1[20][c],X);") == "((A,B)Apes:2[90] [c] [support 95],X);"
  expect updated("((A,B):1[90],W):0[20];") == "(A,B):1[90];"
}

test "a fork that gains a length keeps its own comments as they're spaced" {
  comment = each("[95]", " [1998]")
  expect updated("(((A,B){comment},W):1,X);") == "((A,B):1{comment},X);"
}

test "a fork's support stays right after its length, or goes with it and is quoted" (
  sample: Sample,
) {
  input = sample.input()
  tree = sample.tree()
  result = input.new_text()
  written = newick.read_first_tree(result)
  lines = input.report()
  for support, fork in sample.written().supports {
    if not tree.keeps_fork(fork) {
      expect not result.contains(support) and lines.has("removed the comment {support}")
      continue
    }

    at = written.layouts.find_where(layout => layout.trail.starts_with(support))
      else panic("{support} has left its place")
    expect not written.tree.nodes[at].is_tip and not written.layouts[at].length.is_empty()
    expect tips_within(written)[at] == tree.new_positions(fork.tips())
  }
}

// Examples of a tree's new shape. src/update.tests compares generated ones with the model's.
import server/scenarios { read_file, run_command }
import ./fixtures { updated }
import ./main { letter_rows, printed, with_files }

test "a fork with one child left is removed, and the lengths are added" {
  expect updated("(B:1e-1, (W:5,A:0.1):0.2);") == "(B:1e-1, A:0.3);"
  expect updated("(B,(W,A):2,(W,X:1e0):0);") == "(B,A:2,X:1e0);"
  expect updated("[&R] ((A:1,B:2):3,W:4);\n(A:1,W:1);\n") == "[&R] (A:1,B:2):3;\nA:1;\n"
}

test "a merged tip is as far from the others as the tip that it keeps" {
  expect updated("((A1:1,A:2):3,B:4);") == "(A:5,B:4);"
  expect updated("(((A2:1,W:7):1,A1:9):3,B:4);") == "(A:5,B:4);"
}

test "a merge keeps an old one-child fork, and joins tips of one name only beside a synonym"
    with scenarios {
  before = "(((A1:1):2,(A:1):3):1,B);\n(((A:1,A:2):1,A1:3):1,B:4);\n((A,A),B);\n"
  with_files([("t.csv", letter_rows), ("a.nwk", before)], () => {
    expect run_command("t.csv a.nwk") == printed([
      "a.nwk:1:2: removed a fork that was left with one child",
      "a.nwk:1:4: merged A1 into A",
      "a.nwk:2:2: removed a fork that was left with one child",
      "a.nwk:2:3: removed a fork that was left with one child",
      "a.nwk:2:8: merged A into A",
      "a.nwk:2:15: merged A1 into A",
      "1 of 1 file changed",
    ])
    expect read_file("a.nwk") == "((A:1):4,B);\n(A:3,B:4);\n((A,A),B);\n"
  })
}

test "synonyms that are apart are only renamed" {
  expect updated("((A1:1,B:2):3,A:4);") == "((A:1,B:2):3,A:4);"
  expect updated("(A1,A,);") == "(A,A,);"
}

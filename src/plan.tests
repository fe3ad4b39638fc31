// Examples of a tree's new shape. src/update.tests compares generated ones with the model's.
import ./fixtures { updated }

test "a fork with one child left is removed, and the lengths are added" {
  expect updated("(B:1e-1, (W:5,A:0.1):0.2);") == "(B:1e-1, A:0.3);"
  expect updated("(B,(W,A):2,(W,X:1e0):0);") == "(B,A:2,X:1e0);"
  expect updated("[&R] ((A:1,B:2):3,W:4);\n(A:1,W:1);\n") == "[&R] (A:1,B:2):3;\nA:1;\n"
}

test "a merged tip is as far from the others as the tip that it keeps" {
  expect updated("((A1:1,A:2):3,B:4);") == "(A:5,B:4);"
  expect updated("(((A2:1,W:7):1,A1:9):3,B:4);") == "(A:5,B:4);"
}

test "synonyms that are apart are only renamed" {
  expect updated("((A1:1,B:2):3,A:4);") == "((A:1,B:2):3,A:4);"
  expect updated("(A1,A,);") == "(A,A,);"
}

// What the report says, and where it places each change. Warnings are in src/warnings.tests.
import server/scenarios { read_file, run_command, write_file }
import ./fixtures { reported }
import ./main { expect_refused, letter_rows, printed, with_files }

test "each change is reported at its place in the old text" {
  expect reported("((A1,A2)[é],\n (W,B));") == [
    "t:1:2: removed a fork that was left with one child",
    "t:1:3: renamed A1 to A",
    "t:1:6: merged A2 into A",
    "t:2:2: removed a fork that was left with one child",
    "t:2:3: removed W, which is withdrawn",
  ]
}

test "tips that aren't on the list are counted" {
  expect reported("(X,(Y,X),,A)G;") == ["t: 3 tips aren't on the list"]
  expect reported("X\u{1b};", names_unlisted: true) == ["t:1:1: X\u{fffd} isn't on the list"]
}

test "the report spells each listed name as its own row does" with scenarios {
  listed = "Clostridium_P perfringens"
  list = "name,status,accepted_name\nClostridium welchii,merged,Clostridium P perfringens\n"
    + "{listed},accepted,\nBacillus_B dubius,withdrawn,\n"
  before = "((Clostridium_welchii:1,'Clostridium P perfringens':1):1,Bacillus_B_dubius:1,"
    + "Vibrio_x:1,'Clostridium welchii':3);\n"
  with_files([("t.csv", list), ("a.nwk", before)], () => {
    expect run_command("--unlisted t.csv a.nwk") == printed([
      "a.nwk:1:2: removed a fork that was left with one child",
      "a.nwk:1:3: merged Clostridium welchii into {listed}",
      "a.nwk:1:25: warning: {listed} is one of 2 separate branches of {listed}",
      "a.nwk:1:58: removed Bacillus_B dubius, which is withdrawn",
      "a.nwk:1:78: Vibrio x isn't on the list",
      "a.nwk:1:89: renamed Clostridium welchii to {listed}",
      "a.nwk:1:89: warning: Clostridium welchii is one of 2 separate branches of {listed}",
      "1 of 1 file changed",
    ])
    expect read_file("a.nwk") == "('Clostridium P perfringens':2,Vibrio_x:1,'{listed}':3);\n"
  })
}

test "an error's column doesn't count a byte-order mark" with scenarios {
  expect_refused(
    "a.nwk",
    "\u{feff}(Poa x,B);\n",
    "1:6: expected a comma or a closing parenthesis "
      + "(a name with spaces or punctuation needs single quotes)",
  )
}

test "an error has the place that the report would give, whatever comes before it" with scenarios {
  with_files([("list", letter_rows)], () => {
    (head, tail) = each(("", ""), ("#NEXUS begin trees; tree t = ", " end;"))
    before = each("", "\u{feff}") + head + each("", "[é🦍]\t", "[\u{feff}]", "\r", "\r\n ")
    write_file("one", "{before}A1;{tail}")
    place = "{run_command("list one").stdout.cut(' ').0}"

    // One is found in reading, and the other in applying the list.
    for mistake in ["'A", "W"] {
      write_file("one", "{before}{mistake};{tail}")
      expect run_command("list one").stderr.starts_with("retip: {place} ")
    }
  })
}

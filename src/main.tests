// How the command reads, saves and refuses files. These tests run the real main on a simulated
// machine, and other modules' tests do so with the helpers here.
import file_details
import sim
import server/scenarios {
  CommandResult, check_all_or_nothing, read_file, run_command, start_command, write_file,
}

const rows = "name,status,accepted_name\nA,accepted\nA1,merged,A\nW,withdrawn\n"
const old_tree = "\u{feff}((A1:1,A:2):3,(B:4,W:5):6);\n"
const new_tree = "\u{feff}(A:5,B:10);\n"

pub const letter_rows =
  "name,status,accepted_name\nA,accepted,\nA1,merged,A\nA2,merged,A\nB,accepted,\n"
    + "C,accepted,\nW,withdrawn,\nW2,withdrawn,\nOld,merged,Poa x-y\nPoa x-y,accepted,\n"

pub const grass_rows =
  "name,status,accepted_name\nPoa annua,accepted,\nPoa exilis,merged,Poa annua\n"
    + "Poa minor,merged,Poa annua\nZea mays,accepted,\nZea alba,merged,Zea mays\nAira,accepted,\n"
    + "Nix,withdrawn,\n"

// Runs `scene` on a machine that has just these files, each given as its name and its text.
pub fn with_files(files: [(Str, Str)], scene: fn()) {
  scenarios.run(main, autostart: false, files: files.map(file => (file.0, file.1.bytes)), scene)
}

pub fn printed(lines: [Str]) -> CommandResult { CommandResult { stdout: "{lines.join("\n")}\n" } }

fn refusal(message: Str) -> CommandResult {
  CommandResult { exit_code: 1, stderr: "retip: {message}; no file was changed\n" }
}

// `message` starts with the line and column.
pub fn expect_refused(file: Str, text: Str, message: Str, list: Str = letter_rows) {
  with_files([("t.csv", list), (file, text)], () => {
    expect run_command("t.csv {file}") == refusal("{file}:{message}")
    expect read_file(file) == text
  })
}

fn changes_in(file: Str) -> Text {
  """
    {file}:1:2: removed a fork that was left with one child
    {file}:1:3: merged A1 into A
    {file}:1:15: removed a fork that was left with one child
    {file}:1:20: removed W, which is withdrawn
    {file}: 1 tip isn't on the list
    """
}

test "files are edited in place, once" with scenarios {
  with_files([("list", rows), ("one", old_tree), ("two", old_tree), ("done", new_tree)], () => {
    expect run_command("list one done two") == printed([
      changes_in("one"),
      "done: 1 tip isn't on the list",
      changes_in("two"),
      "2 of 3 files changed",
    ])
    expect read_file(each("one", "two", "done")) == new_tree
    expect run_command("--unlisted list one")
      == printed(["one:1:6: B isn't on the list", "0 of 1 file changed"])
  })
}

test "a spreadsheet's export is applied, and the file keeps its line ends" with scenarios {
  list = "\u{feff}Status\tNote\tAccepted name\tName\r\n"
    + "Merged\told, doubtful\tPoa minor\tPoa exilis\r\nmerged\t\tPoa annua\tPoa minor\r\n"
    + "accepted\t\t\tPoa annua\r\naccepted\t\t\tAira\r\nwithdrawn\t\t\tNix\r\n"
  with_files(
    [("t.tsv", list), ("a.nwk", "((Poa_exilis:1e-3,Nix:1):0.20,Aira:1.50e1);\r\n")],
    () => {
      expect run_command("t.tsv a.nwk") == printed([
        "a.nwk:1:2: removed a fork that was left with one child",
        "a.nwk:1:3: renamed Poa exilis to Poa annua",
        "a.nwk:1:19: removed Nix, which is withdrawn",
        "1 of 1 file changed",
      ])
      expect read_file("a.nwk") == "(Poa_annua:0.201,Aira:1.50e1);\r\n"
    },
  )
}

test "a dry run changes nothing" with scenarios {
  with_files([("list", rows), ("one", old_tree)], () => {
    expect run_command("--dry-run list one")
      == printed([changes_in("one"), "1 of 1 file would be changed"])
    expect read_file("one") == old_tree
  })
}

test "a mistake in any input leaves every file alone" with scenarios {
  with_files([("list", rows), ("one", old_tree), ("two", old_tree)], () => {
    write_file("cut", "(A,\nB")
    write_file("gone", "(W,W);")
    write_file("latin", [0xe9, ';'])
    expect run_command("list one cut")
      == refusal("cut:2:2: expected a comma or a closing parenthesis, but the file ends")
    expect run_command("list one gone") == refusal("gone:1:1: every tip of this tree is withdrawn")
    expect run_command("list one latin") == refusal("latin: the file isn't UTF-8 text")
    expect run_command("list one absent") == refusal("absent: no such file or folder")
    expect run_command("two one")
      == refusal("two:1: expected a header, such as name,status,accepted_name")
    expect run_command("list").exit_code == 2
    expect read_file("one") == old_tree
  })
}

test "a mistake in a later tree leaves the earlier trees and files alone" with scenarios {
  (sound, emptied) = ("(A1,B);\n", "(A1,C);\n(W,W2);\n")
  with_files([("t.csv", letter_rows), ("a.nwk", sound), ("b.nwk", emptied)], () => {
    expect run_command("t.csv a.nwk b.nwk")
      == refusal("b.nwk:2:1: every tip of this tree is withdrawn")
    expect read_file("a.nwk") == sound and read_file("b.nwk") == emptied
  })
}

test "a mistake in the table is reported at its line" with scenarios {
  list = "name,status,accepted_name\nA,merged,B\nB,merged,A\n"
  with_files([("t.csv", list), ("a.nwk", "(A,B);\n")], () => {
    expect run_command("t.csv a.nwk") == refusal("t.csv:2: the merges of A lead back to it")
    expect read_file("a.nwk") == "(A,B);\n"
  })
}

test "the command line has to name a tree file" with scenarios {
  with_files([("t.csv", letter_rows)], () => {
    result = run_command("t.csv")
    expect (result.exit_code, result.stdout) == (2, "") and result.stderr.contains("TREES")
  })
}

test "a file that's named twice is reported and counted once" with scenarios {
  with_files([("list", rows), ("one", old_tree)], () => {
    expect run_command("list one ./one") == printed([changes_in("one"), "1 of 1 file changed"])
    expect read_file("one") == new_tree
  })
}

// `file` is the one that the path leads to. A hard link is a file of its own.
table Route      | path: Str     | file: Str {
  plain          | "one"         | "one"
  dotted         | "./one"       | "one"
  through_folder | "sub/../one"  | "one"
  link           | "link"        | "one"
  linked_folder  | "sub/up/link" | "one"
  hard_link      | "hard"        | "hard"
  same_text      | "two"         | "two"
}

type Routes = List<Route> where 1 <= it.size <= 4

test "each file is reported once, under its first name, whatever leads to it" (routes: Routes)
    with scenarios {
  with_files([("list", rows), ("one", old_tree), ("two", old_tree)], () => {
    io.make_folders("sub")
    file_details.make_symlink("one", "link")
    file_details.make_symlink("..", "sub/up")
    file_details.make_hard_link("one", "hard")

    firsts = routes.group_by(route => "{route.file}").map((_, same) => same[0])
    expect run_command("list {routes.map(route => route.path).join(" ")}") == printed([
      firsts.map(route => changes_in(route.path)).join("\n"),
      "{firsts.size} of {firsts.size.with_noun("file", "files")} changed",
    ])
    for file in ["one", "hard", "two"] {
      expect io.read("./{file}").into_text()
        == if routes.any(route => route.file == file) { new_tree } else { old_tree }
    }
  })
}

test "whatever fails, a file has its old text or its new text" with scenarios {
  with_files([("list", rows), ("one", old_tree)], () => check_all_or_nothing("list one"))
}

test "two runs at once don't undo each other" with scenarios {
  with_files([("list", rows), ("one", old_tree)], () => {
    write_file("other", "name,status,accepted_name\nB,merged,C\nC,accepted\n")
    operation = each(1..=40)
    (first, second) = sim.pause_at_file_operation(
      operation,
      1m,
      () => run_command("list one"),
      _ => run_command("other one"),
    )

    if operation == 40 { expect second is none }  // So no operation was left out.
    expected = match (first.exit_code, second?.exit_code) {
      (0, some(0)) => "\u{feff}(A:5,C:10);\n"
      (0, none | some(3)) => new_tree
      (3, some(0)) => old_tree.replace("B", "C")
      else => panic("one of the runs has to succeed")
    }

    expect read_file("one") == expected
  })
}

test "a file that can't be saved is reported, and the others are still saved" with scenarios {
  large = old_tree + " ".repeat(2000)
  with_files([("list", rows), ("one", large), ("two", old_tree)], () => {
    scenarios.main_host().edit_disk(disk => disk.max_file_size = 1000)
    result = run_command("list one two")
    expect (result.exit_code, result.stderr) == (3, "retip: couldn't save one: it's too large\n")
    expect read_file("one") == large and read_file("two") == new_tree
  })
}

test "nothing is saved if the report can't be printed" with scenarios {
  with_files([("list", rows), ("one", old_tree)], () => {
    process = start_command("list one")
    process.close_output()
    expect process.wait_for_exit(1m) == 3
    expect read_file("one") == old_tree
  })
}

// The command: reads the table and every tree file, and only then saves the files that changed.
import cli
import io
import scan
import system
import ./report
import ./species { SpeciesList }
import ./update

const program = "retip"

type TreeFiles = List<cli.File> where it.size > 0

// Applies a revised species list to Newick or NEXUS trees, and edits their files in place. The list
// is a CSV or TSV table with the columns name, status (accepted, merged or withdrawn) and
// accepted_name.
data Options {
  list: cli.File,
  trees: TreeFiles,
  dry_run: Bool,   // report the changes without saving them
  unlisted: Bool,  // name each tip that isn't on the list
  unique: Bool,    // number renamed tips that would share a name
}

Options is cli.Cli { list as "TABLE", trees as "TREES", dry_run as "-n --dry-run" }

data Edit { path: Path, original: Text, text: Text, report: Text }

fn Edit.is_change(self) -> Bool { @text != @original }

// The message names the file, and the place in it.
data BadInput { message: Text }

fn main() -> u8 {
  options = cli.read<Options>(program) catch e { return cli.report(e) }
  run(options)
}

fn run(options: Options) -> u8 {
  claim if options.dry_run { save never called }
  claim before save(_) { prepare_all returned _ }
  claim before save(file) { io.write_stdout(file.report) returned _ }
  claim never uses files except [files.read, save]

  edits = prepare_all(options, first_mentions(options.trees)) catch e {
    return complain(1, "{e.message}; no file was changed")
  }

  // The report is the only record of what's removed, so it has to be out before anything is saved.
  for at, file in edits {
    invariant every printed in edits[..at] { io.write_stdout(printed.report) returned _ }

    io.write_stdout(file.report) catch e {
      return complain(3, "couldn't print the report: {e.unquoted()}; no file was changed")
    }
  }

  total = edits.size.with_noun("file", "files")
  if options.dry_run {
    Console.print("{edits.count(file => file.is_change())} of {total} would be changed")
    return 0
  }

  var changed = 0, exit_code: u8 = 0
  for file in edits {
    save(file) catch e {
      exit_code = complain(3, "couldn't save {e.unquoted()}")
      continue
    }

    if file.is_change() { changed += 1 }
  }

  Console.print("{changed} of {total} changed")
  exit_code
}

// Returns the position of each file's first name. Hard links are separate files, since a save
// replaces only one.
//
// With positions, each saved path is still taken straight from the TREES operands. If the paths
// went through a list of their own, `stet review` couldn't tell that the table is never written.
fn first_mentions(files: [cli.File]) -> List<Size> {
  var firsts = Map<Text, Size>()
  for at, file in files {
    // A pipe has no real path, but can be read. Any other trouble is reported when reading fails.
    real_path = io.real_path(file.path()) catch _ { "{file.path()}" }
    _ = firsts.get_or_insert(real_path, at)
  }

  firsts.values()
}

fn prepare_all(options: Options, positions: [Size]) -> List<Edit> {
  claim if succeeds { result.size == positions.size }

  list = read_list(options.list.path())
  var edits = List<Edit>()
  for at in positions {
    path = options.trees[at].path()
    original = read_text(path)
    updated = update.apply(list, original, options.unique) catch scan.ParseError(e) {
      fail BadInput { message: "{path}:{report.place(original, e.offset)}: {e.message}" }
    }

    lines = report.format(list, "{path}", original, take updated.findings, options.unlisted)
    edits.push(Edit { path, original, text: take updated.text, report: lines })
  }

  edits
}

fn read_list(path: Path) -> SpeciesList {
  species.parse(read_text(path)) catch species.TableError(e) {
    fail BadInput { message: "{path}:{e.line}: {e.message}" }
  }
}

// This keeps a byte-order mark, so that saving the file does too.
fn read_text(path: Path) -> Text {
  bytes = io.read(path) catch e { fail BadInput { message: "{e.unquoted()}" } }
  bytes.into_text() else fail BadInput { message: "{path}: the file isn't UTF-8 text" }
}

// Refuses to overwrite an edit that someone has made since the file was read. It's no conflict if
// the file already has the new text, as it does if another run got there first.
fn save(file: Edit) {
  // `io.update` replaces a file all at once, and nothing else may write to it.
  claim never uses files except [io.update, io.sync, io.sync_parent]
  claim if file.text == file.original { io.update never called }

  if not file.is_change() {
    // An interrupted run may have saved this text without getting it onto the disk.
    io.sync(file.path)
    return io.sync_parent(file.path)
  }

  io.update(file.path, contents => {
    if contents != file.original.bytes and contents != file.text.bytes {
      fail io.error(file.path, :changed)
    }

    copy file.text.bytes
  })
}

fn complain(exit_code: u8, message: Str) -> u8 {
  io.report(exit_code, "retip: {system.unquoted_line(message)}")
}

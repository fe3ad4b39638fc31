import ./model_list { Format, Name }

const header = "name,status,accepted_name\n"

fn error_in(text: Str) -> Text {
  _ = parse(text) catch e { return "{e.line}: {e.message}" }
  "no error"
}

test "each name leads to its accepted name, through any chain of merges" {
  list = parse("{header}C,merged,B\nB,merged,A_a\nA a,accepted,A a\nW,withdrawn\nD,merged,C\n")
  expect list.current_name(each("A a", "B", "C", "D")) == "A a"
  expect list.current_name("W") is none
  expect list.current_name("Other") == "Other"
  expect list.has("W") and not list.has("Other")
}

test "a spreadsheet's export is read" {
  text = "\u{feff}Status\tNote\tAccepted name\tName\r\nMerged\tx, y\t A \tB\r\n\t\t\t\r\n"
    + "accepted\t\t\tA\r\naccepted\tagain\t\tA\r\n"
  expect parse(text).current_name("B") == "A"
  expect parse("\nname\tstatus\nW\twithdrawn").current_name("W") is none
  expect parse("name,status\n\"A, 1758\",withdrawn").current_name("A, 1758") is none
}

test "a table without a usable header is refused" {
  expect error_in("") == "1: the table is empty"
  expect error_in("A,accepted\n") == "1: expected a header, such as name,status,accepted_name"
  expect error_in("name,status,Name\n") == "1: two columns are called name"
}

test "a row that's wrong is refused" {
  expect error_in("{header}A,gone,") == "2: the status has to be accepted, merged or withdrawn"
  expect error_in("{header}_,accepted,") == "2: the name is missing"
  expect error_in("{header}\"A\nB\",accepted,") == "2: a name can't have a line break"
  expect error_in("{header}\"A\rB\",accepted,") == "2: a name can't have a line break"
  expect error_in("{header}\"A\n_\",accepted,") == "2: a name can't have a line break"
  expect error_in("{header}B,merged,A, 1758") == "2: this row has more cells than the header"
  expect error_in("{header}B,merged,") == "2: B is merged, but has no accepted_name"
  expect error_in("{header}B,accepted,A")
    == "2: B is accepted, so it can't become A; mark it as merged"
  expect error_in("{header}B,withdrawn,A")
    == "2: B is withdrawn, so it can't become A; mark it as merged"
  expect error_in("{header}\"A,accepted").starts_with("2: ")
}

test "ditto marks don't make one row out of two" {
  text = "name\tsource\tstatus\nPan\tSmith\taccepted\nHomo\t\"\taccepted\nEo\t\"\twithdrawn\n"
  expect error_in(text) == "3: a quote in this row isn't closed until a later row"
}

test "stray quotes are noticed among quotes that are right, and among other stray ones" {
  text = each(
    "name,source,status\n\"Homo, 1758\",\",accepted\nEo,\",withdrawn\n",
    "note,source,name,status\n\"a\nb\",\",Homo,accepted\n,\",Eo,withdrawn\n",
    "source,name,note,status\n\",Homo,,accepted\n\",Eo,\"a\nhoax\",withdrawn\n",
    "a,b,name,status,c,d\n,\",Pan,accepted\n\",\"big,Homo,accepted\n\",withdrawn,Eo,accepted",
  )

  expect error_in(text) == "2: a quote in this row isn't closed until a later row"
}

test "a note may have several lines, and mention a status" {
  text = "was,note,name,status\nwithdrawn,\"1912, named\naccepted\n1953, a hoax\",A,accepted"
  expect parse(text).current_name("A") == "A"
}

test "rows that don't fit together are refused" {
  expect error_in("{header}A,accepted\nA,withdrawn") == "3: this row for A contradicts line 2"
  expect error_in("{header}B,merged,A\nB,merged,C") == "3: this row for B contradicts line 2"
  expect error_in("{header}B,merged,A") == "2: B is merged into A, which needs a row of its own"
  expect error_in("{header}B,merged,A\nA,withdrawn") == "2: B is merged into A, which is withdrawn"
  expect error_in("{header}A,merged,A") == "2: the merges of A lead back to it"
  expect error_in("{header}C,merged,B\nB,merged,A\nA,merged,B")
    == "3: the merges of B lead back to it"
}

fn expect_the_models_answer(rows: [model_list.Row], format: Format) {
  text = model_list.text(rows, format)
  if not model_list.is_valid(rows) {
    expect parse(text) fails TableError { .. }
    return
  }

  list = parse(text)
  for name in Name.all {
    expect list.has(name.text) == rows.any(row => row.name == name)
    expect list.current_name(name.text) == model_list.species_of(rows, name)?.text
  }
}

// These have every chain and every cycle of up to four names, with the rows in every order.
test "each table of four names is read or refused as the model says" {
  four = Name.all[..4]
  statuses =
    [model_list.Status.accepted, :withdrawn] + four.map(into => model_list.Status.merged(into))
  var tables: List<List<model_list.Row>> = [[]]
  for name in four {
    for rows in copy tables {
      for status in statuses { tables.push(rows + [model_list.Row { name, status }]) }
    }
  }

  expect tables.size == 2401
  for rows in tables { expect_the_models_answer(rows, Format {}) }
}

// Few long tables are valid by chance, so this builds one up, and tries each row on what it has.
test "a drawn table is read or refused as the model says" (
  drawn: List<model_list.Row>,
  format: Format,
) {
  var rows = List<model_list.Row>()
  for row in drawn + drawn {
    longer = [row] + rows
    expect_the_models_answer(longer, format)
    if model_list.is_valid(longer) { rows = longer }
  }
}

// What a curator may type in a column of their own, and whether its quotes are those of CSV.
table Note | text: Str                                  | is_well_quoted: Bool {
  blank    | ""                                         | true
  verdict  | "withdrawn"                                | true
  quoted   | `"a 5"" skull, withdrawn, in Leiden"`      | true
  history  | "\"1912, named\naccepted\n1953,\ta hoax\"" | true
  ditto    | `"`                                        | false
  opened   | `"big ape`                                 | false
  closed   | `skull of 5"`                              | false
}

data NotedRow { is_withdrawn: Bool, notes: [Note; 2] }

type NotedRows = List<NotedRow> where it.size <= 4
type ColumnPlace = Int where 0 <= it <= 2

// The two columns of notes go in at `places`. The rows are shorter than the header, so that a row
// with some cells too many isn't refused just for that.
test "a note never changes what becomes of a species" (
  rows: NotedRows,
  places: [ColumnPlace; 2],
  has_tabs: Bool,
) {
  var lines: List<List<Text>> = [["name", "status"]]
  for at, row in rows {
    lines.push(["S{at}", if row.is_withdrawn { "withdrawn" } else { "accepted" }])
  }

  for column, place in places {
    lines[0].insert(place, "note")
    for at, row in rows { lines[at + 1].insert(place, row.notes[column].text) }
  }

  lines[0].grow_by(4, "spare")
  text = lines.map(cells => cells.join(if has_tabs { "\t" } else { "," })).join("\n")
  list = parse(text) catch _ {
    expect rows.any(row => row.notes.any(note => not note.is_well_quoted))
    return
  }

  for at, row in rows {
    expect list.has("S{at}") and (list.current_name("S{at}") is none) == row.is_withdrawn
  }
}

// The revised species list: a table with the columns name, status and accepted_name.
part proofs/species

import csv
import ./names

type Status = accepted | merged | withdrawn

// `spelling` is the row's name as it's written. `target` is empty unless the name was merged.
data Row { line: Int, spelling: Text, status: Status, target: Text }

data Columns { count: Size, name: Size, status: Size, target: Size? }

// Each name leads straight to its accepted name, or to none if it's withdrawn. `spellings`
// has just the names that the table spells with an underscore.
pub type SpeciesList { current: Map<Text, Text?>, spellings: Map<Text, Text> }
  claim every _, target in @current {
    if target is some(accepted) { @current.get(accepted) is some(again) and again == accepted }
  }

pub data TableError { line: Int, message: Text }

pub fn SpeciesList.has(self, name: Str) -> Bool { @current.has(name) }

// Returns none for a withdrawn name. A name that isn't on the list stays as it is.
pub fn SpeciesList.current_name(self, name: Str) -> Text? {
  if @current.get(name) is some(listed) { listed } else { some(name) }
}

// Names are compared with a space for each underscore, but this is how to write one. A name that
// isn't on the list stays as it is.
pub fn SpeciesList.spelling(self, name: Str) -> Text { @spellings.get(name) else name }

// The cells are separated by tabs if the first line has one, and otherwise by commas.
pub fn parse(text: Str) -> SpeciesList {
  rows = read_rows(text) catch csv.ParseError(e) {
    fail TableError { line: e.line, message: "{e.kind.message()}" }
  }

  follow_merges(rows)
}

fn follow_merges(rows: Map<Text, Row>) -> SpeciesList {
  // A name without a row isn't on the list, and stays as it is.
  claim if succeeds {
    every name: Text {
      result.has(name) == rows.has(name) and (rows.has(name) or result.current_name(name) == name)
    }
  }

  // An accepted name stays, a withdrawn one goes, and a merged one becomes what its target does.
  claim if succeeds {
    every name, row in rows {
      match row.status {
        :accepted => result.current_name(name) == name
        :withdrawn => result.current_name(name) is none
        :merged => result.current_name(name) == result.current_name(row.target)
          and result.current_name(name) is not none
      }
    }
  }

  // No tip is given a name that isn't accepted, so a second run has nothing to rename.
  claim if succeeds {
    every name, _ in rows {
      if result.current_name(name) is some(accepted) { rows.get(accepted)?.status == :accepted }
    }
  }

  // A name is spelled as in its own row, and one without a row is left as it is.
  claim if succeeds {
    every name: Text {
      result.spelling(name) == (rows.get(name)?.spelling else name)
    }
  }

  var current = Map<Text, Text?>()
  for name, row in rows {
    invariant every done: Text {
      current.get(done) == if _rest.has(done) { none } else { first_entry(rows, done) }
    }

    match row.status {
      :accepted => current[name] = some(name)
      :withdrawn => current[name] = none
      :merged => {}
    }
  }

  for name, _ in rows {
    invariant is_sound(rows, current)
    invariant every done, _ in rows { _rest.has(done) or current.has(done) }

    resolve(name, rows, edit current)
  }

  var spellings = Map<Text, Text>()
  for name, row in rows {
    if row.spelling != name { spellings[name] = row.spelling }
  }

  SpeciesList { current, spellings }
}

// Follows a chain of merges to its accepted name, and records that for each name on the way.
fn resolve(start: Str, rows: Map<Text, Row>, edit current: Map<Text, Text?>) {
  proved require is_sound(rows, current)
  claim if succeeds { is_sound(rows, current) and current.has(start) }
  claim every name, _ in old current { current.has(name) }

  var chain = Set<Text>(), name: Text = start
  while not current.has(name) {
    invariant name == start or chain.has(start)
    invariant chain.is_empty() or (rows.get(name) is some(row) and row.status is not :withdrawn)
    invariant every link in chain {
      not current.has(link)
        and rows.get(link) is some(row)
        and (row.target == name or chain.has(row.target))
    }

    row = rows.get(name) else panic("a chain only leads to names that have a row")
    if chain.has(name) { fail row.error("the merges of {name} lead back to it") }
    target = rows.get(row.target)
      else fail row.error("{name} is merged into {row.target}, which needs a row of its own")
    if target.status is :withdrawn {
      fail row.error("{name} is merged into {row.target}, which is withdrawn")
    }

    chain.add(name)
    name = row.target
  }

  accepted = current.get(name) else panic("the loop ends at a resolved name")
  for synonym in chain {
    invariant every other: Text {
      current.get(other)
        == if chain.has(other) and not _rest.has(other) {
          some(accepted)
        } else {
          (old current).get(other)
        }
    }

    current[synonym] = accepted
  }
}

fn Row.error(self, message: Str) -> TableError { TableError { line: @line, message } }

fn read_rows(text: Str) -> Map<Text, Row> {
  (first_line, _) = text.trim_start().cut('\n')
  separator: csv.Separator = if first_line.has('\t') { '\t' } else { ',' }
  var reader = csv.reader(text, separator)
  if not reader.next() { fail TableError { line: 1, message: "the table is empty" } }

  columns = find_columns(reader.row, reader.line)
  var rows = Map<Text, Row>()
  while reader.next() {
    if reader.row.all(cell => cell.is_blank()) { continue }
    if holds_several_rows(reader.row, separator, columns) {
      fail TableError {
        line: reader.line,
        message: "a quote in this row isn't closed until a later row",
      }
    }

    (name, row) = read_row(reader.row, reader.line, columns)
    first = rows.get_or_insert(name, row)
    if first.status != row.status or first.target != row.target {
      fail row.error("this row for {name} contradicts line {first.line}")
    }
  }

  rows
}

// To CSV, two stray quotes, such as ditto marks, enclose one cell, along with any rows between
// them. Unlike a note of several lines, that cell makes another row if its quotes are ignored.
fn holds_several_rows(cells: [Text], separator: csv.Separator, columns: Columns) -> Bool {
  for at, cell in cells {
    if not cell.has('\n') { continue }

    lines = cell.split('\n').list()
    last = lines.size - 1
    own_line = if columns.status < at { 0 } else { last }
    for index, line in lines {
      var row = if index == 0 { copy cells[..at] } else { List<Text>() }
      for part in line.split(separator) { row.push(part) }
      if index == last { row.extend(cells[at + 1..]) }
      if index != own_line and row.size > 1 and status_in(row, columns) is not none { return true }
    }
  }

  false
}

fn find_columns(header: [Text], line: Int) -> Columns {
  titles = header.map(title => names.normalize(title).lower_ascii())
  for wanted in ["name", "status", "accepted name"] {
    if titles.count(title => title == wanted) > 1 {
      fail TableError { line, message: "two columns are called {wanted}" }
    }
  }

  (some(name), some(status)) = (titles.find("name"), titles.find("status"))
    else fail TableError { line, message: "expected a header, such as name,status,accepted_name" }

  Columns { count: header.size, name, status, target: titles.find("accepted name") }
}

fn read_row(cells: [Text], line: Int, columns: Columns) -> (Text, Row) {
  spelling = cell_at(cells, columns.name).trim()
  name = names.normalize(spelling)
  target = names.normalize(cell_at(cells, columns.target))
  status = status_in(cells, columns)
    else fail TableError { line, message: "the status has to be accepted, merged or withdrawn" }
  row = Row { line, spelling, status, target: if status is :merged { target } else { "" } }

  if cells.size > columns.count { fail row.error("this row has more cells than the header") }
  if name.is_empty() { fail row.error("the name is missing") }
  if spelling.has('\n') or spelling.has('\r') { fail row.error("a name can't have a line break") }
  if status is :merged and target.is_empty() {
    fail row.error("{name} is merged, but has no accepted_name")
  }

  // Many checklists repeat an accepted name in the last column.
  is_repeat = status is :accepted and target == name
  if status is not :merged and not target.is_empty() and not is_repeat {
    fail row.error("{name} is {status.name}, so it can't become {target}; mark it as merged")
  }

  (name, row)
}

fn status_in(cells: [Text], columns: Columns) -> Status? {
  Status.from_name(names.normalize(cell_at(cells, columns.status)).lower_ascii())
}

// A row may leave out the empty cells at its end.
fn cell_at(cells: [Text], column: Size?) -> Str {
  if column is some(at) and at < cells.size { cells[at] } else { "" }
}

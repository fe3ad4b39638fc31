// Species lists for the model. Names are compared as cases, so no spelling is ever read back.

// Each name is written out by hand in every way that it's needed. `written` is what it becomes in
// a tree if the old label had no quotes.
pub table Name | text: Str    | written: Str      | quoted: Str       | csv: Str {
  plain        | "A"          | "A"               | "'A'"             | "A"
  numbered     | "A 2"        | "A_2"             | "'A 2'"           | "A 2"
  lower        | "a"          | "a"               | "'a'"             | "a"
  spaced       | "Pan é sp."  | "Pan_é_sp."       | "'Pan é sp.'"     | "Pan é sp."
  apostrophe   | "'t Zand's'" | "'''t Zand''s'''" | "'''t Zand''s'''" | "'t Zand's'"
  subgenus     | "Aus (Bus)"  | "'Aus (Bus)'"     | "'Aus (Bus)'"     | "Aus (Bus)"
  author       | "Cus, 1758"  | "'Cus, 1758'"     | "'Cus, 1758'"     | `"Cus, 1758"`
  strain       | `"K":1;`     | `'"K":1;'`        | `'"K":1;'`        | `"""K"":1;"`
  doubtful     | "[Dus] eus"  | "'[Dus] eus'"     | "'[Dus] eus'"     | "[Dus] eus"
}

pub type Status = accepted | withdrawn | merged(into: Name)
pub data Row { name: Name, status: Status, style: Style = :spaced }

// How a row spells its own name. `mixed` has an underscore for just the first space.
pub type Style = spaced | underscored | mixed | padded

// Respells one of a name's columns. Padding is no part of a spelling.
pub fn Style.respell(self, spaced: Str) -> Text {
  match self {
    :spaced | :padded => spaced
    :underscored => spaced.replace(" ", "_")
    :mixed => if spaced.cut(' ') is (first, some(rest)) { "{first}_{rest}" } else { spaced }
  }
}

fn Row.name_cell(self) -> Text {
  cell = @style.respell(@name.csv)
  if @style is not :padded { return cell }
  if cell.starts_with("\"") { "\" {cell[1..cell.size - 1]} \"" } else { " {cell} " }
}

// The ways that a table may be written.
pub data Format {
  has_tabs: Bool = false,
  target_style: Style = :spaced,  // This is for the accepted_name column.
  is_from_windows: Bool = false,
  is_backwards: Bool = false,  // The columns are in the opposite order.
}

pub fn text(rows: [Row], format: Format) -> Text {
  var lines: List<List<Text>> = [["name", "status", "accepted_name"]]
  for row in rows {
    name = row.name_cell()
    lines.push(match row.status {
      :accepted => [name, "accepted", ""]
      :withdrawn => [name, "withdrawn", ""]
      :merged(into) => [name, "merged", format.target_style.respell(into.csv)]
    })
  }

  var text: Text = if format.is_from_windows { "\u{feff}" } else { "" }
  for edit cells in lines {
    if format.is_backwards { cells.reverse() }
    text.add(cells.join(if format.has_tabs { "\t" } else { "," }))
    text.add(if format.is_from_windows { "\r\n" } else { "\n" })
  }

  text
}

pub fn status_of(rows: [Row], name: Name) -> Status? {
  rows.first_where(row => row.name == name)?.status
}

// A name's first row decides. One that isn't on the list has spaces.
pub fn style_of(rows: [Row], name: Name) -> Style {
  rows.first_where(row => row.name == name)?.style else :spaced
}

pub fn spelling_of(rows: [Row], name: Name) -> Text { style_of(rows, name).respell(name.text) }

// Follows the merges from a name. If it's still on a merged name at the end, they form a cycle.
fn end_of_chain(rows: [Row], start: Name) -> Name {
  var name = start
  for _ in rows {
    if status_of(rows, name) is some(:merged(into)) { name = into }
  }

  name
}

pub fn is_valid(rows: [Row]) -> Bool {
  rows.all(row => {
    is_settled = status_of(rows, end_of_chain(rows, row.name)) is some(:accepted)
    status_of(rows, row.name) == row.status and (row.status is :withdrawn or is_settled)
  })
}

// Returns none for a withdrawn name.
pub fn species_of(rows: [Row], name: Name) -> Name? {
  if status_of(rows, name) is some(:withdrawn) { none } else { end_of_chain(rows, name) }
}

// What a revision does with a name. Half of these merge it, so that trees have many synonyms.
type Verdict = accepted | withdrawn | unlisted | into_first | into_latest | into_second_latest

// A valid list, with a verdict and a style for each name. `repeats` has the style of its second
// row.
pub data Revision {
  verdicts: [Verdict; 9],
  styles: [Style; 9],
  repeats: [Style?; 9],
  first: Name,
  is_reversed: Bool,
  format: Format,
}

// The names are taken in turn from `first`, which is always accepted. Each can only merge into an
// earlier one that's in use, which makes chains and no cycles.
pub fn Revision.rows(self) -> List<Row> {
  var rows: List<Row> = [Row { name: @first, status: :accepted, style: @styles[Int(@first)] }]
  var in_use: List<Name> = [@first]
  for turn in 1..Name.all.size {
    name = Name.all[(Int(@first) + turn) % Name.all.size]
    status: Status = match @verdicts[Int(name)] {
      :accepted => :accepted
      :withdrawn => :withdrawn
      :unlisted => continue
      :into_first => :merged(@first)
      :into_latest => :merged(in_use[in_use.size - 1])
      :into_second_latest => :merged(in_use[max(in_use.size - 2, 0)])
    }

    rows.push(Row { name, status, style: @styles[Int(name)] })
    if status is not :withdrawn { in_use.push(name) }
  }

  for row in copy rows {
    if @repeats[Int(row.name)] is some(style) { rows.push(Row { ..row, style }) }
  }

  if @is_reversed { rows.reversed() } else { rows }
}

pub fn Revision.text(self) -> Text { text(@rows(), @format) }

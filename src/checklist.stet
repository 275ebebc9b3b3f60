// The checklist as a file, which an auditor downloads, fills in and uploads.
import csv
import error
import sql { Row }
import unicode
import ./marks

const header: List<Text> = ["position (from zero)", "intact", "checked by", "notes"]

pub type CheckedBy = Text where it.char_count() <= 100
pub type Notes = Text where it.char_count() <= 1000

// What an auditor says of one position.
pub data Answer is Row { intact: Bool, checked_by: CheckedBy, notes: Notes }

// ## Writing

// Excel needs the byte-order mark to show letters outside ASCII.
pub fn write_header() -> Text { "\u{feff}{write_row(header)}" }

// Returns a row for each position, with its answer filled in if it has one.
pub fn write_rows(positions: [Int], answers: Map<Int, Answer>) -> Text {
  var rows = ""
  for position in positions {
    if answers.get(position) is some(answer) {
      intact = if answer.intact { "yes" } else { "no" }
      rows.add(write_row(["{position}", intact, answer.checked_by, answer.notes]))
    } else {
      rows.add(write_row(["{position}", "", "", ""]))
    }
  }

  rows
}

// Returns a line of the file, whose cells are as `marks.marked` gives them.
fn write_row(cells: [Text]) -> Text {
  if not cells.any(cell => marks.is_like_formula(cell)) { return marks.library_line(cells) }

  // The library would double a mark that it was given, so it can't write this row. Every cell is
  // quoted, as in its own rows that have a formula.
  cells.map(cell => "\"{marks.marked(cell)}\"").join(",") + "\r\n"
}

// ## Reading

// A row that has an answer. `row` is its number in the file, where the header is 1.
pub data Entry { row: Int, position: Int, answer: Answer }

// Returns the rows that have an answer, by position. `positions` are the sample's. It fails with
// 400 at the first row that's at fault.
pub fn parse(file: [u8], positions: [Int]) -> List<Entry> uses nothing {
  in_sample = Set.of(positions)
  var listed = Set<Int>(), entries = List<Entry>()
  rows = each_row(file, (row, cells) => {
    if row == 1 {
      if cells != header { fail wrong_header() }
      return
    }

    [code, intact, checked_by, notes] = cells else fail at_fault(row, "there have to be four cells")
    position = parse_position(code) else fail at_fault(row, "the position isn't a whole number")
    if not in_sample.has(position) { fail at_fault(row, "the position isn't in the sample") }
    if listed.has(position) { fail at_fault(row, "the position is listed twice") }
    listed.add(position)

    if parse_answer(row, intact, checked_by, notes) is some(answer) {
      entries.push(Entry { row, position, answer })
    }
  })

  if rows == 0 { fail wrong_header() }
  entries.sort_by_int(entry => entry.position)
  entries
}

// Visits each row that isn't wholly empty, and returns the last row's number. The first that it
// visits is row 1, and from there it counts as a spreadsheet does. It reads a line at a time, so
// that bytes which aren't text are blamed on their own row.
fn each_row(file: [u8], visit: fn(Int, [Text]) fails error.Error) -> Int {
  var reader = csv.line_reader(','), row = 0, at = 0
  while at < file.size {
    end = if file[at..].find('\n') is some(length) { at + length + 1 } else { file.size }
    line = file[at..end]
    at = end

    is_empty = match reader.add_line(line) {
      :row => reader.row.all(cell => cell.is_empty())
      :need_input => true
      :invalid(kind) => fail at_fault(row + 1, kind.message())
    }

    // The database can't store one.
    if line.has(0) { fail at_fault(row + 1, "a cell has a NUL character") }
    if reader.is_mid_row() or (is_empty and row == 0) { continue }
    row += 1
    if not is_empty { visit(row, reader.row) }
  }

  if reader.end() is :invalid(kind) { fail at_fault(row + 1, kind.message()) }
  row
}

fn parse_position(cell: Str) -> Int? { Int.of(try cell.trim_prefix("'").to_u64()) }

// Returns none if `intact` is blank. A ' that a download adds isn't part of the text.
fn parse_answer(row: Int, intact_cell: Str, checked_by_cell: Str, notes_cell: Str) -> Answer? {
  checked_by = CheckedBy.of(marks.unmarked(checked_by_cell))
    else fail at_fault(row, "\"checked by\" has over 100 characters")
  notes = Notes.of(marks.unmarked(notes_cell))
    else fail at_fault(row, "\"notes\" has over 1000 characters")
  if intact_cell.is_blank() { return none }

  intact = match unicode.trim(intact_cell).lower_ascii() {
    "yes" => true
    "no" => false
    else => fail at_fault(row, "\"intact\" has to be yes, no or blank")
  }

  Answer { intact, checked_by, notes }
}

fn wrong_header() -> error.Error { at_fault(1, "the header has to be the download's") }

fn at_fault(row: Int, reason: error.Sentence) -> error.Error {
  error.bad_request("In row {row}, {reason}.")
}

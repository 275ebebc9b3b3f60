// A mark is a ' that a download puts in a cell, so that a spreadsheet won't run or change its text.
// One goes:
// - before text that's like a formula, such as =1+1 or -£500
// - before text that a spreadsheet would convert, such as 007, $5, true or a 12-digit position
// - before text that begins with a tab or a line break
// - before a formula that follows a separator or a quote inside the text, as in a;'=1
// - before text whose own opening ' could be taken for a mark, as in ''007
//
// `is_like_formula` decides the first, and the csv library the rest (`stet doc
// csv.Writer.for_people`). `marked` puts the two together.
import csv
import unicode

// Whether it has a sign first, after any white space. Any ' before that is skipped too, so that an
// upload can tell the text's own ' from a mark.
pub fn is_like_formula(text: Str) -> Bool {
  unicode.trim(text[leading_quotes(text)..]).get(0) is some('=' | '+' | '-' | '@')
}

// Returns the text with its marks, as it goes between a cell's quotes, so each " is doubled. The
// library marks most formulas too, but not all.
pub fn marked(text: Str) -> Text {
  cell = marked_by_library(text)
  if is_like_formula(text) and not begins_with_mark(cell, text) { "'{cell}" } else { cell }
}

// Takes out each ' that `marked` would put back.
pub fn unmarked(cell: Str) -> Text {
  // The library is only right about those inside a cell. At the start, it would also take the ' out
  // of 'a1, though a1 gets no mark.
  text = cell[..leading_quotes(cell)] + csv.unescape_formula(cell).trim_start_chars("'")
  rest = text.strip_prefix("'") else return text
  if begins_with_mark(marked(rest), rest) { copy rest } else { text }
}

fn begins_with_mark(cell: Str, text: Str) -> Bool { leading_quotes(cell) > leading_quotes(text) }

fn leading_quotes(text: Str) -> Int { text.skip(0, "'") }

// ## The library's marks

// Returns a line of CSV that has only the library's marks.
pub fn library_line(cells: [Text]) -> Text {
  var sheet = csv.Writer.for_people(',', List.filled(cells.size, :words))
  sheet.write_row(cells)
  sheet.take_text()
}

// The library only marks text as it writes a line, so this is a line of one cell, without its ends.
fn marked_by_library(text: Str) -> Text {
  copy library_line([text]).trim_suffix("\r\n").trim_prefix("\"").trim_suffix("\"")
}

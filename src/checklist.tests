const heading: Str = "position (from zero),intact,checked by,notes"
const sample: List<Int> = [0, 14, 359, 9_007_199_254_740_990]

fn read_rows(rows: Str) -> List<Entry> { parse("{heading}\n{rows}", sample) }

fn entry(row: Int, position: Int, intact: Bool, checked_by: CheckedBy, notes: Notes) -> Entry {
  Entry { row, position, answer: Answer { intact, checked_by, notes } }
}

// Returns the number of the row that a file is refused for.
fn row_at_fault(file: [u8]) -> Int? {
  _ = parse(file, sample) catch e {
    expect e.status == 400
    return e.public_message().trim_prefix("In row ").cut(',').0.to_int()
  }

  none
}

test "a checklist is read however a spreadsheet saves it" {
  (mark, quote, tick) = (each("", "\u{feff}"), each("", "\""), each("", "'"))
  (ending, is_last_line_ended) = (each("\n", "\r\n"), each(true, false))
  rows: List<List<Text>> = [
    header,
    ["{tick}9007199254740990", " No ", "Zoë", " a b "],
    ["", "", "", ""],
    [""],
    ["{tick}14", " ", "Ann", "not yet"],
    ["{tick}0", "YES", "", ""],
  ]

  lines = rows.map(cells => cells.map(cell => "{quote}{cell}{quote}").join(","))
  file = "{mark}{lines.join(ending)}{if is_last_line_ended { ending } else { "" }}"
  expect parse(file, sample)
    == [entry(6, 0, true, "", ""), entry(2, 9_007_199_254_740_990, false, "Zoë", " a b ")]
}

test "a cell keeps its commas, quotes and line breaks, which don't count as rows" {
  expect read_rows("14,no,\"Lee, A\",\"a \"\"b\"\"\r\n\nc\"\n359,yes,,")
    == [entry(2, 14, false, "Lee, A", "a \"b\"\r\n\nc"), entry(3, 359, true, "", "")]
}

test "the header is row 1, and has to be the download's" {
  expect read_rows("").is_empty()
  expect parse("\u{feff}\r\n,,,\r\n{heading}\r\n14,yes,,", sample) == [entry(2, 14, true, "", "")]
  for file in [
    "",
    "\n,,,\n",
    "14,yes,Ann,",
    "position,intact,checked by,notes",
    "position (from zero),intact,notes,checked by",
    "position (from zero);intact;checked by;notes",
    "{heading},more",
    "\"{heading}",
  ] {
    expect row_at_fault(file) == 1
  }
}

test "a file is refused for its first row at fault, whatever follows that" {
  faults: List<List<u8>> = [
    "359,yes,Ann",
    "359,yes,Ann,,",
    " ",
    "359,yes,A\"nn,",
    "359,yes,\"Ann\"s,",
    "359,yes,Ann,\"never closed",
    "359,yes,A\rnn,",
    "359,yes,Ann,\u{0}",
    ",yes,Ann,",
    "-0,yes,,",
    "359.0,yes,,",
    "''359,yes,,",
    "18446744073709551615,yes,,",
    "15,yes,,",
    "15,,,",
    "14,yes,,",
    "'14,,,",
    "359,maybe,,",
    "359,y es,,",
    "359,yes,{"é".repeat(101)},",
    "359,,,{"é".repeat(1001)}",
    "359,yes,,{"a".repeat(2 << 20)}",
  ].map(row => copy row.bytes) + [concat(["359,yes,Zo", [0xeb], ","])]

  for fault in faults {
    start = concat(["{heading}\n14,,,\"two\nlines\"\n\n", fault])
    expect row_at_fault(start) == 4
    expect row_at_fault(concat([start, "\n16,maybe,,\n", [0xff]])) == 4
  }
}

test "the limits count characters, and not the ' that a download adds" {
  (name, notes) = ("={"🎲".repeat(99)}", "={"🎲".repeat(999)}")
  expect read_rows("14,yes,'{name},'{notes}") == [entry(2, 14, true, name, notes)]
}

test "any bytes are read or refused, and give each of the sample's positions at most once" (
  pieces: List<(u8, Bool)>,
) {
  words = ["14", "359", "0", ",", ",yes,", ",no,,\n", "\"", "\n", "\r\n", "'"]
  var file = copy "{heading}\n".bytes
  for (byte, is_raw) in pieces {
    if is_raw { file.push(byte) } else { file.extend(words[Int(byte) % words.size]) }
  }

  if row_at_fault(file) is some(row) {
    expect 2 <= row <= file.count(byte => byte == '\n') + 1
    return
  }

  positions = parse(file, sample).map(found => found.position)
  expect positions == sample.filter(position => positions.has(position))
}

// Text that's made of what a spreadsheet or a CSV reader treats specially.
fn awkward(picks: [u8]) -> Text {
  parts = [
    "'",
    "=",
    "+",
    "-",
    "@",
    ",",
    ";",
    "\t",
    "\r",
    "\n",
    "\"",
    " ",
    "0",
    "1",
    "a",
    "true",
    "\u{feff}",
    "\u{a0}",
    "£",
  ]
  picks.map(pick => parts[Int(pick) % parts.size]).join("")
}

type Picks = List<u8> where it.size <= 20

fn expect_safe_round_trip(answer: Answer) {
  answers = Map.of(sample[1..], position => (position, answer))
  file = write_header() + write_rows(sample, answers)
  expect parse(file, sample)
    == List.filled_by(3, i => Entry { row: i + 3, position: sample[i + 1], answer })
  for cells in csv.rows(file, ',') {
    for cell in cells {
      expect cell.get(0) is not some('\t' | '\r' | '\n')
      first = cell.char_list().first_where(char => not char.is_space())
      expect first is not some('=' | '+' | '-' | '@')
    }
  }
}

test "a download has no formula, and reads back as it was" (
  intact: Bool,
  name: Picks,
  notes: Picks,
) {
  expect_safe_round_trip(Answer { intact, checked_by: awkward(name), notes: awkward(notes) })
}

test "so does any other text that can be stored" (answer: Answer) {
  // An upload with a NUL is refused.
  expect_safe_round_trip(Answer {
    ..answer,
    checked_by: answer.checked_by.replace("\u{0}", " "),
    notes: answer.notes.replace("\u{0}", " "),
  })
}

test "so does the longest text, though the download makes it longer" {
  part = each("=;", "'=", "\"\"", "\r\n", "🎲🎲")
  expect_safe_round_trip(Answer {
    intact: false,
    checked_by: part.repeat(50),
    notes: part.repeat(500),
  })
}

test "so does a sign that no digit follows" {
  text = each("", "'", "''") + each("+", "-") + each("", ",", ".", "$", "€", "% ", "1")
  expect_safe_round_trip(Answer { intact: true, checked_by: text, notes: text })
}

test "so does any text that has a sign after any white space" (rest: Picks, last: Char) {
  space = each("", " ", "\t", " \r\n", "\u{a0}", "\u{3000} ")
  start = each("", "'") + space + each("=", "+", "-", "@")
  end = "{last}".replace("\u{0}", " ")
  expect_safe_round_trip(Answer {
    intact: true,
    checked_by: start + awkward(rest),
    notes: "{start}{end}5",
  })
}

test "a download marks only what a spreadsheet would run or convert, and marks it once" {
  cells = ["it's fine", "'tis", "12", "007", "-1", "-$", "- a"].map(notes => downloaded(notes))
  expect cells == ["it's fine", "'tis", "12", "'007", "'-1", "'-$", "'- a"]
}

// Returns the cell that a download has for these notes.
fn downloaded(notes: Notes) -> Text {
  row = write_rows([14], Map.of_pairs([(14, Answer { intact: true, checked_by: "", notes })]))
  csv.rows(row, ',')[0][3]
}

// Returns how many ' come before each other character, and before the end.
fn quote_counts(text: Str) -> List<Int> {
  var counts: List<Int> = [0]
  for char in text.chars {
    if char == '\'' { counts[counts.size - 1] += 1 } else { counts.push(0) }
  }

  counts
}

fn expect_stored_as_sent(sent: Str) {
  var row = ""
  csv.add_exact_row(edit row, ["14", "no", sent, sent], ',')
  stored = read_rows(row)[0].answer
  expect stored.checked_by == stored.notes
  expect stored.notes.replace("'", "") == sent.replace("'", "")

  (kept, shown) = (quote_counts(stored.notes), quote_counts(downloaded(stored.notes)))
  for at, count in quote_counts(sent) { expect count == kept[at] or count == shown[at] }
}

test "an upload takes out a ' only where a download puts it back" (picks: Picks) {
  expect_stored_as_sent(awkward(picks))
  expect_stored_as_sent("'{awkward(picks)}")
}

// Returns every text of up to four of these parts.
fn short_texts() -> List<Text> {
  parts = ["", "'", "=", "-", ";", "\t", "\"", " ", "0", "a", "£"]
  pairs = parts.flat_map(first => parts.map(second => first + second))
  Set.of(pairs.flat_map(first => pairs.map(second => first + second))).keys()
}

test "so it does for every short text, at a cell's start and after a separator" {
  start = each("", "'", "a;'")
  for text in short_texts() { expect_stored_as_sent(start + text) }
}

test "every short text is downloaded safely, with each mark that the library gives it" {
  for text in short_texts() {
    expect_safe_round_trip(Answer { intact: true, checked_by: text, notes: text })

    var sheet = csv.Writer.for_people(',', [:codes, :words])
    sheet.write_row(["14", text])
    shown = quote_counts(downloaded(text))
    for at, count in quote_counts(csv.rows(sheet.take_text(), ',')[0][1]) {
      expect shown[at] >= count
    }
  }
}

// The name decides which of its two ways `write_row` takes.
test "a cell has the marks that `marked` gives it, whatever else is in its row" {
  (position, name) = (each("14", "153188190039"), each("Ann", "=Ann"))
  for text in short_texts() {
    cells: List<Text> = [position, "no", name, text]
    written = csv.rows(write_row(cells), ',')[0]
    expect written.map(cell => cell.replace("\"", "\"\"")) == cells.map(cell => marks.marked(cell))
  }
}

import unicode
import ./fixtures { as_csv }
import ./range { Range }

const header = "turbine,time,speed,power\n"

fn refused_cell(text: Str) -> (Int, Text)? {
  _ = parse_csv(text) catch csv.RecordError(e) { return (e.line, e.column) }
  none
}

test "columns may come in any order, and what's written reads back" {
  parsed =
    parse_csv("power,note,speed,turbine,time\n-4.5,idle,2,\"A,1\",2027-01-01T01:00:00+01:00\n")
  written = as_csv([parsed[0].with_id(7)])
  expect written == "id,turbine,time,speed,power\n7,\"A,1\",2027-01-01T00:00:00Z,2.000,-4.500\n"
  expect parse_csv(written) == parsed
}

test "a cell that can't be stored exactly is refused" {
  (row, column) = each(
    ("A,2027-01-01T00:00:00Z,1.2345,0", "speed"),
    ("A,2027-01-01T00:00:00Z,1,1e30", "power"),
    ("A,2027-01-01T00:00:00Z,1,", "power"),
    ("A,yesterday,1,0", "time"),
    (",2027-01-01T00:00:00Z,1,0", "turbine"),
  )
  expect refused_cell(header + row) == (2, column)
}

type Exponent = Int where -20 <= it <= 20

test "a cell gives the number that an option would, or both are refused" (
  whole: u16?,
  fraction: u16?,
  exponent: Exponent?,
) {
  point = fraction.map(digits => ".{digits}") else each("", ".")
  scale = exponent.map(power => {
    sign = if power < 0 { "-" } else { each("", "+") }
    "{each("e", "E")}{sign}{power.abs().zero_pad(each(1, 3, 4))}"
  })

  number = "{each("", "-", "+")}{whole.map(digits => "{digits}") else ""}{point}{scale else ""}"
  text = "{header}{good}A,2027-01-01T00:00:00Z,{number}, {number}\t\n"
  if Range.read(number) is some(Range { low, .. }) {
    stored = parse_csv(text)[1].with_id(1)
    expect stored.speed == low and stored.power == low
    expect parse_skipping_bad(text) == Batch { readings: parse_csv(text) }
  } else {
    expect refused_cell(text) == (3, "speed") and parse_skipping_bad(text).skipped.size == 1
  }
}

test "extra columns are ignored even if they share a name" {
  flagged = "turbine,time,speed,quality,power,quality\nA,2027-01-01T00:00:00Z,9,good,4000,good\n"
  expect parse_csv(flagged) == parse_csv("{header}A,2027-01-01T00:00:00Z,9,4000\n")
}

type Heading = turbine | time | speed | power | id | quality

data Extra { heading: Heading, place: u8, cell: Text }

test "an extra column changes nothing, unless it's a second one of those that are read" (
  extras: List<Extra>,
) {
  var headings: List<Text> = ["turbine", "time", "speed", "power"]
  var cells: List<Text> = ["A", "2027-01-01T00:00:00Z", "9", "4000"]
  plain = parse_csv(header + cells.join(","))

  for extra in extras {
    at = Int(extra.place) % (cells.size + 1)
    headings.insert(at, extra.heading.name)
    cells.insert(at, "\"{extra.cell.replace("\"", "\"\"")}\"")
    text = "{headings.join(",")}\n{cells.join(",")}\n"
    if extra.heading is not :id | :quality {
      expect parse_csv(text) fails csv.ParseError { line: 1, kind: :duplicate_column }
      return
    }

    expect parse_csv(text) == plain
  }
}

const good = "A,2027-01-01T00:00:00Z,9,4000\n"
const wrong_width = "a row has a different number of cells than the header"
const exact_number = "must be a number with at most 3 decimal places"

test "a bad row is set aside wherever it is, with what's wrong" {
  (row, problem) = each(
    ("A,2027-01-01T00:0", wrong_width),
    ("A,2027-01-01T00:00:00Z,9,4000,", wrong_width),
    (",,", wrong_width),
    (" ", wrong_width),
    (",2027-01-01T00:00:00Z,9,0", "turbine: must be 1 to 64 bytes long"),
    ("A,\"no\non\",,", "time: must be a date and time, such as 2026-01-02T03:04:05Z"),
    ("A,2027-01-01T00:00:00Z,,0", "speed: is empty, but {exact_number}"),
    ("A,2027-01-01T00:00:00Z,9,0.0005", "power: {exact_number}"),
  )
  above = each(0..=2)
  expect parse_skipping_bad("{header}{good.repeat(above)}{row}\n{good.repeat(2 - above)}")
    == Batch {
      readings: parse_csv(header + good + good),
      skipped: [BadRow { line: 2 + above, problem }],
    }
}

test "blank rows are neither bad nor good" {
  blanks = "\n,,,\n\r\n\"\",\"\",,\n"
  expect parse_skipping_bad(header + blanks) == Batch {}
  expect parse_skipping_bad(header + blanks + good).skipped == []
  expect parse_skipping_bad("{header}{blanks}A\n") fails csv.ParseError {
    line: 6,
    kind: :wrong_cell_count,
  }
}

test "broken quoting or a stray CR isn't skipped, even in a row that's bad anyway" {
  (cell, kind) = each(
    ("a\"b", csv.ErrorKind.bare_quote),
    ("\"a\"b", csv.ErrorKind.text_after_quote),
    ("\"a", csv.ErrorKind.unclosed_quote),
    ("a\rb", csv.ErrorKind.bare_cr),
  )
  text = "{header}{good}short\n{"x,".repeat(each(0..=6))}{cell}\n{good}"
  _ = parse_skipping_bad(text) catch csv.ParseError(e) {
    expect e == csv.ParseError { line: 4, kind }
    return
  }

  panic("the batch wasn't refused")
}

test "a row can be of any length, whether it's good or bad" {
  note = "x".repeat(1 << 21)
  batch = parse_skipping_bad("note,{header}{note},{good}{note}\n,{good}")
  expect batch.readings.size == 2 and batch.skipped == [BadRow { line: 3, problem: wrong_width }]
}

type Verdict = parsed(List<NewReading>) | refused(Text)

fn plain_verdict(text: Str) -> Verdict {
  :parsed(parse_csv(text) catch e { return :refused("{e}") })
}

// Each is a usual cell, then others that may or may not be valid.
const turbines: List<Text> = [
  "A",
  "",
  " ",
  "\"A,\"\"1\"",
  "\"A\r\n\n1\"",
  "\u{feff}Ø",
  "x".repeat(65),
]

const times: List<Text> = ["2027-01-01T00:00:00Z", "", "2016-12-31T23:59:60+01:00", "2026-02-30"]
const numbers: List<Text> = ["9.5", "", " -12 ", "\"1\"", "1e3", "1.0000", "1.0005", "NaN", "1e30"]
const notes: List<Text> = ["", "\"\"", "ok", "\"two\nlines\""]

type Shape = usual | mixed | empty_cells | blank_line

data DrawnRow { shape: Shape, picks: [u8; 8], width: u8?, has_cr: Bool }

fn DrawnRow.written(self, headings: [Text]) -> Text {
  width = if @width is some(drawn) { Int(drawn) % @picks.size } else { headings.size }
  cells = List.filled_by(width, at => {
    choices = match headings.get(at) else "note" {
      "turbine" => turbines
      "time" => times
      "speed" | "power" => numbers
      else => notes
    }

    match @shape {
      :usual => choices[0]
      :mixed => choices[Int(@picks[at]) % choices.size]
      :empty_cells | :blank_line => ""
    }
  })

  line = if @shape == :blank_line { "" } else { cells.join(",") }
  line + if @has_cr { "\r\n" } else { "\n" }
}

// This is the ticket's definition: a row is bad if a plain insert would refuse it by itself.
test "skipping gives what a plain insert would without the bad rows, and names those" (
  rows: List<DrawnRow>,
) {
  names = each(
    "turbine,time,speed,power",
    "note,power,speed,note,time,turbine",
    "turbine,time,speed,power,,",
    "turbine,time,speed,note",
    "turbine,time,speed,power,speed",
  )
  top = "{each("", "\u{feff}", "\n\r\n")}{names}\n"
  headings = names.split(',').map(name => "{name}")

  var text = copy top, cleaned = copy top, bad_lines = List<Int>()
  for row in rows {
    written = row.written(headings)
    if plain_verdict(top + written) is :refused(_) {
      bad_lines.push(text.count("\n") + 1)
    } else {
      cleaned.add(written)
    }

    text.add(written)
  }

  batch = parse_skipping_bad(text) catch e {
    expect plain_verdict(text) == :refused("{e}")
    expect plain_verdict(cleaned) is :refused(_) | :parsed([])
    return
  }

  expect plain_verdict(cleaned) == :parsed(batch.readings)
  expect batch.skipped.map(row => row.line) == bad_lines
  expect not batch.readings.is_empty() or bad_lines.is_empty()
}

type Spelling = plain | capitals | spaced | marked | all_three

fn Spelling.of(self, name: Str) -> Text {
  spelled = match self {
    :plain => "{name}"
    :capitals => unicode.upper(name)
    :spaced => "  {name}\t"
    :marked => "\u{feff}{name}"
    :all_three => "\u{feff} {unicode.upper(name)}\u{a0}"
  }

  if name.contains("\n") { "\"{spelled}\"" } else { spelled }
}

// A file's columns: where each of the four goes among those before it, and then two more might.
data Columns { places: [u8; 4], extra_places: [u8?; 2] }

fn Columns.names(self) -> List<Text> {
  var names = List<Text>()
  places = @places.map(place => some(place)) + @extra_places.map(place => place)
  for at, name in ["turbine", "time", "speed", "power", "état", "two\nlines"] {
    if places[at] is some(place) { names.insert(names.size - place % (names.size + 1), name) }
  }

  names
}

// The reading in `good`, for a file that has these columns.
fn good_row(names: [Text]) -> Text {
  cells = names.map(name => match name {
    "turbine" => "A"
    "time" => "2027-01-01T00:00:00Z"
    "speed" => "9"
    "power" => "4000"
    else => "7"
  })

  cells.join(",") + "\n"
}

// With no columns of its own, it has the first file's.
data LaterFile { columns: Columns?, spellings: [Spelling; 6], follows_bad_row: Bool }

test "joined files give what each one meant, or are refused at the first header that differs" (
  first: Columns,
  later: List<LaterFile>,
) {
  var text = first.names().map(name => Spelling.plain.of(name)).join(",") + "\n"
  text.add(good_row(first.names()))
  var bad_lines = List<Int>(), differing_lines = List<Int>()
  for file in later {
    if file.follows_bad_row {
      bad_lines.push(text.count("\n") + 1)
      text.add("speed,power,time\n")
    }

    names = (file.columns else first).names()
    bad_lines.push(text.count("\n") + 1)
    if names != first.names() { differing_lines.push(text.count("\n") + 1) }
    text.add(List.filled_by(names.size, at => file.spellings[at].of(names[at])).join(",") + "\n")
    text.add(good_row(names))
  }

  batch = parse_skipping_bad(text) catch e {
    expect differing_lines.first() is some(line) and "{e}".starts_with("line {line} ")
    return
  }

  expect batch.readings == parse_csv(header + good.repeat(1 + later.size))
  expect differing_lines == [] and batch.skipped.map(row => row.line) == bad_lines
}

table Piece | written: Str {
  whole_row | "A,2027-01-01T00:00:00Z,9,4000"
  letter    | "x"
  commas    | ",,,"
  comma     | ","
  quote     | "\""
  lf        | "\n"
  cr        | "\r"
  mark      | "\u{feff}"
}

test "after a good row, only text that isn't CSV is refused" (pieces: List<Piece>) {
  text = "{header}{good}{pieces.map(piece => piece.written).join("")}\n"
  batch = parse_skipping_bad(text) catch _ {
    expect csv.rows(text, ',') fails csv.ParseError { .. }
    return
  }

  rows = csv.rows(text, ',')[1..].filter(cells => cells != ["", "", "", ""])
  expect batch.readings.size + batch.skipped.size == rows.size
  expect batch.skipped.is_empty() == (plain_verdict(text) == :parsed(batch.readings))
}

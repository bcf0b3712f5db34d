import ./fixtures { exact_number, wrong_width }

test "a bad row is set aside wherever it is, with what's wrong" {
  (row, problem) = each(
    ("A,2027-01-01T00:0", wrong_width),
    ("A,2027-01-01T00:00:00Z,9,4000,", wrong_width),
    (",,", wrong_width),
    (" ", wrong_width),
    (",2027-01-01T00:00:00Z,9,0", "turbine: must be 1 to 64 bytes long"),
    ("A,\"no\non\",,", "time: must be a date and time, such as 2026-01-02T03:04:05Z"),
    ("A,2027-01-01T00:00:00Z,,0", "speed: is empty, but {exact_number}"),
    ("A,2027-01-01T00:00:00Z,9,0.0005", "power: {exact_number}"),
  )
  above = each(0..=2)
  expect parse_skipping_bad("{header}{good.repeat(above)}{row}\n{good.repeat(2 - above)}")
    == Batch {
      readings: parse_csv(header + good + good),
      skipped: [BadRow { line: 2 + above, problem }],
    }
}

test "blank rows are neither bad nor good" {
  blanks = "\n,,,\n\r\n\"\",\"\",,\n"
  expect parse_skipping_bad(header + blanks) == Batch {}
  expect parse_skipping_bad(header + blanks + good).skipped == []
  expect parse_skipping_bad("{header}{blanks}A\n") fails csv.ParseError {
    line: 6,
    kind: :wrong_cell_count,
  }
}

test "broken quoting or a stray CR isn't skipped, even in a row that's bad anyway" {
  (cell, kind) = each(
    ("a\"b", csv.ErrorKind.bare_quote),
    ("\"a\"b", csv.ErrorKind.text_after_quote),
    ("\"a", csv.ErrorKind.unclosed_quote),
    ("a\rb", csv.ErrorKind.bare_cr),
  )
  text = "{header}{good}short\n{"x,".repeat(each(0..=6))}{cell}\n{good}"
  _ = parse_skipping_bad(text) catch csv.ParseError(e) {
    expect e == csv.ParseError { line: 4, kind }
    return
  }

  panic("the batch wasn't refused")
}

test "a row can be of any length, whether it's good or bad" {
  note = "x".repeat(1 << 21)
  batch = parse_skipping_bad("note,{header}{note},{good}{note}\n,{good}")
  expect batch.readings.size == 2 and batch.skipped == [BadRow { line: 3, problem: wrong_width }]
}

type Verdict = parsed(List<NewReading>) | refused(Text)

fn plain_verdict(text: Str) -> Verdict {
  :parsed(parse_csv(text) catch e { return :refused("{e}") })
}

// Each is a usual cell, then others that may or may not be valid.
const turbines: List<Text> = [
  "A",
  "",
  " ",
  "\"A,\"\"1\"",
  "\"A\r\n\n1\"",
  "\u{feff}Ø",
  "x".repeat(65),
]

const times: List<Text> = ["2027-01-01T00:00:00Z", "", "2016-12-31T23:59:60+01:00", "2026-02-30"]
const numbers: List<Text> = ["9.5", "", " -12 ", "\"1\"", "1e3", "1.0000", "1.0005", "NaN", "1e30"]
const notes: List<Text> = ["", "\"\"", "ok", "\"two\nlines\""]

type Shape = usual | mixed | empty_cells | blank_line

data DrawnRow { shape: Shape, picks: [u8; 8], width: u8?, has_cr: Bool }

fn DrawnRow.written(self, headings: [Text]) -> Text {
  width = if @width is some(drawn) { Int(drawn) % @picks.size } else { headings.size }
  cells = List.filled_by(width, at => {
    choices = match headings.get(at) else "note" {
      "turbine" => turbines
      "time" => times
      "speed" | "power" => numbers
      else => notes
    }

    match @shape {
      :usual => choices[0]
      :mixed => choices[Int(@picks[at]) % choices.size]
      :empty_cells | :blank_line => ""
    }
  })

  line = if @shape == :blank_line { "" } else { cells.join(",") }
  line + if @has_cr { "\r\n" } else { "\n" }
}

// By definition, a row is bad if a plain insert would refuse it by itself.
test "skipping gives what a plain insert would without the bad rows, and names those" (
  rows: List<DrawnRow>,
) {
  names = each(
    "turbine,time,speed,power",
    "note,power,speed,note,time,turbine",
    "turbine,time,speed,power,,",
    "turbine,time,speed,note",
    "turbine,time,speed,power,speed",
  )
  top = "{each("", "\u{feff}", "\n\r\n")}{names}\n"
  headings = names.split(',').map(name => "{name}")

  var text = copy top, cleaned = copy top, bad_lines = List<Int>()
  for row in rows {
    written = row.written(headings)
    if plain_verdict(top + written) is :refused(_) {
      bad_lines.push(text.count("\n") + 1)
    } else {
      cleaned.add(written)
    }

    text.add(written)
  }

  batch = parse_skipping_bad(text) catch e {
    expect plain_verdict(text) == :refused("{e}")
    expect plain_verdict(cleaned) is :refused(_) | :parsed([])
    return
  }

  expect plain_verdict(cleaned) == :parsed(batch.readings)
  expect batch.skipped.map(row => row.line) == bad_lines
  expect not batch.readings.is_empty() or bad_lines.is_empty()
}

type Spelling = plain | capitals | spaced | marked | all_three

fn Spelling.of(self, name: Str) -> Text {
  spelled = match self {
    :plain => "{name}"
    :capitals => unicode.upper(name)
    :spaced => "  {name}\t"
    :marked => "\u{feff}{name}"
    :all_three => "\u{feff} {unicode.upper(name)}\u{a0}"
  }

  if name.contains("\n") { "\"{spelled}\"" } else { spelled }
}

// A file's columns: where each of the four goes among those before it, and then two more might.
data Columns { places: [u8; 4], extra_places: [u8?; 2] }

fn Columns.names(self) -> List<Text> {
  var names = List<Text>()
  places = @places.map(place => some(place)) + @extra_places.map(place => place)
  for at, name in ["turbine", "time", "speed", "power", "état", "two\nlines"] {
    if places[at] is some(place) { names.insert(names.size - place % (names.size + 1), name) }
  }

  names
}

// The reading in `good`, for a file that has these columns.
fn good_row(names: [Text]) -> Text {
  cells = names.map(name => match name {
    "turbine" => "A"
    "time" => "2027-01-01T00:00:00Z"
    "speed" => "9"
    "power" => "4000"
    else => "7"
  })

  cells.join(",") + "\n"
}

// With no columns of its own, it has the first file's.
data LaterFile { columns: Columns?, spellings: [Spelling; 6], follows_bad_row: Bool }

test "joined files give what each one meant, or are refused at the first header that differs" (
  first: Columns,
  later: List<LaterFile>,
) {
  var text = first.names().map(name => Spelling.plain.of(name)).join(",") + "\n"
  text.add(good_row(first.names()))
  var bad_lines = List<Int>(), differing_lines = List<Int>()
  for file in later {
    if file.follows_bad_row {
      bad_lines.push(text.count("\n") + 1)
      text.add("speed,power,time\n")
    }

    names = (file.columns else first).names()
    bad_lines.push(text.count("\n") + 1)
    if names != first.names() { differing_lines.push(text.count("\n") + 1) }
    text.add(List.filled_by(names.size, at => file.spellings[at].of(names[at])).join(",") + "\n")
    text.add(good_row(names))
  }

  batch = parse_skipping_bad(text) catch e {
    expect differing_lines.first() is some(line) and "{e}".starts_with("line {line} ")
    return
  }

  expect batch.readings == parse_csv(header + good.repeat(1 + later.size))
  expect differing_lines == [] and batch.skipped.map(row => row.line) == bad_lines
}

table Piece | written: Str {
  whole_row | "A,2027-01-01T00:00:00Z,9,4000"
  letter    | "x"
  commas    | ",,,"
  comma     | ","
  quote     | "\""
  lf        | "\n"
  cr        | "\r"
  mark      | "\u{feff}"
}

test "after a good row, only text that isn't CSV is refused" (pieces: List<Piece>) {
  text = "{header}{good}{pieces.map(piece => piece.written).join("")}\n"
  batch = parse_skipping_bad(text) catch _ {
    expect csv.rows(text, ',') fails csv.ParseError { .. }
    return
  }

  rows = csv.rows(text, ',')[1..].filter(cells => cells != ["", "", "", ""])
  expect batch.readings.size + batch.skipped.size == rows.size
  expect batch.skipped.is_empty() == (plain_verdict(text) == :parsed(batch.readings))
}

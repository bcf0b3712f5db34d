import ./fixtures { as_csv }
import ./range { Range }

const header = "turbine,time,speed,power\n"
const good = "A,2027-01-01T00:00:00Z,9,4000\n"

fn refused_cell(text: Str) -> (Int, Text)? {
  _ = parse_csv(text) catch csv.RecordError(e) { return (e.line, e.column) }
  none
}

test "columns may come in any order, and what's written reads back" {
  parsed =
    parse_csv("power,note,speed,turbine,time\n-4.5,idle,2,\"A,1\",2027-01-01T01:00:00+01:00\n")
  written = as_csv([parsed[0].with_id(7)])
  expect written == "id,turbine,time,speed,power\n7,\"A,1\",2027-01-01T00:00:00Z,2.000,-4.500\n"
  expect parse_csv(written) == parsed
}

test "a cell that can't be stored exactly is refused" {
  (row, column) = each(
    ("A,2027-01-01T00:00:00Z,1.2345,0", "speed"),
    ("A,2027-01-01T00:00:00Z,1,1e30", "power"),
    ("A,2027-01-01T00:00:00Z,1,", "power"),
    ("A,yesterday,1,0", "time"),
    (",2027-01-01T00:00:00Z,1,0", "turbine"),
  )
  expect refused_cell(header + row) == (2, column)
}

type Exponent = Int where -20 <= it <= 20

test "a cell gives the number that an option would, or both are refused" (
  whole: u16?,
  fraction: u16?,
  exponent: Exponent?,
) {
  point = fraction.map(digits => ".{digits}") else each("", ".")
  scale = exponent.map(power => {
    sign = if power < 0 { "-" } else { each("", "+") }
    "{each("e", "E")}{sign}{power.abs().zero_pad(each(1, 3, 4))}"
  })

  number = "{each("", "-", "+")}{whole.map(digits => "{digits}") else ""}{point}{scale else ""}"
  text = "{header}{good}A,2027-01-01T00:00:00Z,{number}, {number}\t\n"
  if Range.read(number) is some(Range { low, .. }) {
    stored = parse_csv(text)[1].with_id(1)
    expect stored.speed == low and stored.power == low
    expect parse_skipping_bad(text) == Batch { readings: parse_csv(text) }
  } else {
    expect refused_cell(text) == (3, "speed") and parse_skipping_bad(text).skipped.size == 1
  }
}

test "extra columns are ignored even if they share a name" {
  flagged = "turbine,time,speed,quality,power,quality\nA,2027-01-01T00:00:00Z,9,good,4000,good\n"
  expect parse_csv(flagged) == parse_csv("{header}A,2027-01-01T00:00:00Z,9,4000\n")
}

type Heading = turbine | time | speed | power | id | quality

data Extra { heading: Heading, place: u8, cell: Text }

test "an extra column changes nothing, unless it's a second one of those that are read" (
  extras: List<Extra>,
) {
  var headings: List<Text> = ["turbine", "time", "speed", "power"]
  var cells: List<Text> = ["A", "2027-01-01T00:00:00Z", "9", "4000"]
  plain = parse_csv(header + cells.join(","))

  for extra in extras {
    at = Int(extra.place) % (cells.size + 1)
    headings.insert(at, extra.heading.name)
    cells.insert(at, "\"{extra.cell.replace("\"", "\"\"")}\"")
    text = "{headings.join(",")}\n{cells.join(",")}\n"
    if extra.heading is not :id | :quality {
      expect parse_csv(text) fails csv.ParseError { line: 1, kind: :duplicate_column }
      return
    }

    expect parse_csv(text) == plain
  }
}

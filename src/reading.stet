// The table's rows, and their form as CSV.
import csv
import time
import ./range { Measure }

// The limit lets a reading fit in the smallest page.
pub type Turbine = Text where 1 <= it.size <= 64, "must be 1 to 64 bytes long"

// A reading as it arrives, before it has an id.
pub data NewReading { turbine: Turbine, time: time.Timestamp, speed: Measure, power: Measure }
NewReading is csv.Csv

// Ids count from 1, in the order that the readings were inserted, and are never used again.
pub data Reading { id: Int, turbine: Turbine, time: time.Timestamp, speed: Measure, power: Measure }
Reading is csv.Csv

pub fn NewReading.with_id(self, id: Int) -> Reading {
  Reading { id, turbine: @turbine, time: @time, speed: @speed, power: @power }
}

// Columns are found by the header's names, and any others are ignored.
pub fn parse_csv(text: Str) -> List<NewReading> {
  csv.decode<NewReading>(text, ',') catch csv.ParseError { kind: :duplicate_column, .. } {
    parse_with_repeated_names(text)
  }
}

// Only the columns that are ignored may share a name. The reader that allows it is slower.
fn parse_with_repeated_names(text: Str) -> List<NewReading> {
  var header = csv.reader(text, ',')
  _ = header.next()
  for name in csv.column_names<NewReading>() {
    if header.row.count(heading => heading == name) > 1 {
      fail csv.ParseError { line: header.line, kind: :duplicate_column }
    }
  }

  header_rules = csv.HeaderRules { duplicate_names: :first }
  csv.decode_with<NewReading>(text, csv.Options { header_rules, max_row_bytes: text.size })
}

pub fn write_csv<E>(readings: [Reading], add: fn([u8]) fails E) {
  var writer = csv.Writer.for_programs(',', line_ending: :lf)
  writer.write_header<Reading>()
  add(writer.take_text())
  for reading in readings {
    writer.write_record(reading) catch e { panic("a reading has only plain cells: {e}") }
    add(writer.take_text())
  }
}

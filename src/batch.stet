// Turns the input of an insert into readings, or refuses it.
part batch_skipping

import csv
import system { no_limit }
import unicode
import ./new_reading { NewReading }

pub data Batch { readings: List<NewReading> = [], skipped: List<BadRow> = [] }

// `line` is where the row starts, counting from 1.
pub data BadRow { line: Int, problem: Text }

// The reasons to refuse a batch, apart from those that csv gives.
pub type Refusal = no_final_newline | not_utf8 | other_header(line: Int)

pub Refusal is Shown {
  fn text(self) -> LogLine {
    match self {
      :no_final_newline => "the last line has no newline, so the input may have been cut short"
      :not_utf8 => "the input isn't UTF-8"
      :other_header(line) => "line {line} is a header that differs from the first"
    }
  }
}

pub fn Batch.parse(take input: List<u8>, skip_bad: Bool) -> Batch {
  // This comes first, since a cut can also leave part of a character or of a row.
  if input.last() is some(byte) and byte != '\n' { fail Refusal.no_final_newline }
  text = input.into_text() else fail Refusal.not_utf8
  if skip_bad { parse_skipping_bad(text) } else { Batch { readings: parse_csv(text) } }
}

// Columns are found by the header's names, and any others are ignored.
fn parse_csv(text: Str) -> List<NewReading> {
  csv.decode<NewReading>(text, ',') catch csv.ParseError { kind: :duplicate_column, .. } {
    parse_with_repeated_names(text)
  }
}

fn parse_with_repeated_names(text: Str) -> List<NewReading> {
  csv.decode_with<NewReading>(text, allow_repeated_names(text))
}

// Only the columns that are ignored may share a name. The reader that allows it is slower.
fn allow_repeated_names(text: Str) -> csv.Options {
  var header = csv.reader(text, ',')
  _ = header.next()
  for name in csv.column_names<NewReading>() {
    if header.row.count(heading => heading == name) > 1 {
      fail csv.ParseError { line: header.line, kind: :duplicate_column }
    }
  }

  header_rules = csv.HeaderRules { duplicate_names: :first }
  csv.Options { header_rules, max_row_bytes: text.size }
}

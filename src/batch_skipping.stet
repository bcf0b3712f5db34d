// The parser for `--skip-bad`.
part of batch

// Like `parse_csv`, but sets aside each row that has a bad cell or the wrong number of cells.
fn parse_skipping_bad(text: Str) -> Batch {
  // Broken quoting or a stray CR is never skipped, wherever it is.
  claim if succeeds { is_csv(text) }

  // No row that has anything in it vanishes.
  claim if succeeds {
    result.readings.size + result.skipped.size >= filled_rows(text)
  }

  var rows = csv.named_line_reader_with(allow_repeated_names(text))

  // `rows` gives up on a row at its first extra cell, so it would miss broken quoting after that.
  row_count = count_rows(text)

  // Each line keeps its ending, which may be part of a quoted cell.
  var batch = Batch {}
  for line in text.split_inclusive('\n') {
    match rows.add_line(line) {
      :need_input => {}
      :row => batch.add_row(rows)
      :invalid(:wrong_cell_count) =>
        batch.skip_or_refuse(rows, "{csv.ErrorKind.wrong_cell_count.message()}")
      :invalid(kind) => panic("the text is valid CSV, but {kind.message()}")
    }
  }

  if batch.readings.size + batch.skipped.size != row_count { panic("a row has gone missing") }

  // With no good row, the header or the format may be wrong, and is refused as it usually is.
  if batch.readings.is_empty() { _ = parse_csv(text) }
  batch
}

spec fn is_csv(text: Str) -> Bool { csv.is_table(csv.without_bom(text, true), ',', no_limit) }

// The number of rows below the header that have a cell that isn't empty.
spec fn filled_rows(text: Str) -> Int {
  csv.filled_rows(csv.after_records(csv.without_bom(text, true), ',', false, 1), ',')
}

// Counts the rows below the header that aren't blank, and fails at broken quoting or a stray CR.
fn count_rows(text: Str) -> Int {
  claim if succeeds { is_csv(text) and result >= filled_rows(text) }

  var rows = csv.reader(text, ','), count = 0
  _ = rows.next()
  width = rows.row.size
  while rows.next() {
    invariant rows.separator_byte() == ',' and not rows.is_exact() and rows.max_cells == no_limit
    invariant is_csv(text) == csv.is_table(rows.remaining(), ',', no_limit)
    invariant count + csv.filled_rows(rows.remaining(), ',') >= filled_rows(text)

    if rows.row.size != width or not is_blank(rows.row) { count += 1 }
  }

  count
}

// A spreadsheet saves a blank line as a row of empty cells, which `parse_csv` passes over.
fn is_blank(cells: [Text]) -> Bool { cells.all(cell => cell.is_empty()) }

fn Batch.add_row(edit self, rows: csv.LineReader) {
  if is_blank(rows.row) { return }
  reading = rows.decode<NewReading>() catch e {
    @skip_or_refuse(rows, "{e.column}: {e.message}")
    return
  }

  @readings.push(reading)
}

// Skips a bad row, unless it's another header. The rows below that would be read by the wrong
// columns, so it refuses the whole batch.
fn Batch.skip_or_refuse(edit self, rows: csv.LineReader, take problem: Text) {
  if is_other_header(rows) { fail Refusal.other_header(rows.line) }
  @skipped.push(BadRow { line: rows.line, problem })
}

// Whether the current row names all four columns, and isn't just the first header again.
fn is_other_header(rows: csv.LineReader) -> Bool {
  // `rows.row` stops at the first extra cell.
  var whole = csv.reader(rows.raw_lines().utf8() else panic("the text is UTF-8"), ',')
  _ = whole.next()
  headings = whole.row.map(heading_key)
  csv.column_names<NewReading>().all(name => headings.has(name))
    and headings != rows.names.map(heading_key)
}

fn heading_key(cell: Text) -> Text {
  unicode.fold_full(unicode.trim_where(cell, char => char.is_space() or char == '\u{feff}'))
}

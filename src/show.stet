// What the commands print.
import csv
import ./database { Manifest }
import ./range { Range }
import ./reading { Reading }
import ./search { Estimate, Method, Report }

pub fn write_csv<E>(readings: [Reading], add: fn([u8]) fails E) {
  var writer = csv.Writer.for_programs(',', line_ending: :lf)
  writer.write_header<Reading>()
  add(writer.take_text())
  for reading in readings {
    writer.write_record(reading) catch e { panic("a reading has only plain cells: {e}") }
    add(writer.take_text())
  }
}

pub fn summary(manifest: Manifest) -> Text {
  Manifest { readings, exceptions, mapping, .. } = manifest
  "{readings.rows().with_noun("reading", "readings")} in {pages(readings.pages())}, "
    + "{mapping.bands.size.with_noun("band", "bands")}, "
    + "{exceptions.rows().with_noun("exception", "exceptions")} in {pages(exceptions.pages())}"
}

pub fn bands(manifest: Manifest) -> Text {
  var lines: List<Text> = [band_line("power", "rows", "exceptions", "speeds")]
  for band in manifest.mapping.bands {
    lines.push(band_line("{band.powers}", "{band.rows}", "{band.exceptions}", ranges(band.speeds)))
  }

  lines.push(summary(manifest))
  lines.join("\n")
}

pub fn search_report(method: Method, estimate: Estimate, report: Report) -> Text {
  estimates = "{pages(estimate.mapping_pages)} by mapping, {pages(estimate.scan_pages)} by scan"
  listed = report.from_exceptions.with_commas()
  """
    plan: {method.name} (estimated {estimates})
    speeds: {ranges(report.speeds)}
    matches: {report.matches.with_commas()} ({listed} from the exception list)
    read: {rows(report.rows_read)} in {pages(report.pages_read)}
    wasted: {rows(report.wasted_rows())}, and {pages(report.wasted_pages)} with no match
    """
}

fn band_line(powers: Str, count: Str, exceptions: Str, speeds: Str) -> Text {
  "{powers.pad_end(20)} {count.pad_start(9)} {exceptions.pad_start(11)}  {speeds}"
}

fn ranges(list: [Range]) -> Text {
  if list.is_empty() { "none" } else { list.map(range => "{range}").join(" ") }
}

fn rows(count: Int) -> Text { count.with_noun("row", "rows") }
fn pages(count: Int) -> Text { count.with_noun("page", "pages") }

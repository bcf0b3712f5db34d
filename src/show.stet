// What the commands print for people.
import ./database { Manifest }
import ./range { Range }

pub fn summary(manifest: Manifest) -> Text {
  Manifest { readings, exceptions, mapping, .. } = manifest
  "{readings.rows().with_noun("reading", "readings")} in {pages(readings.pages())}, "
    + "{mapping.bands.size.with_noun("band", "bands")}, "
    + "{exceptions.rows().with_noun("exception", "exceptions")} in {pages(exceptions.pages())}"
}

pub fn bands(manifest: Manifest) -> Text {
  var lines: List<Text> = [band_line("power", "rows", "exceptions", "speeds")]
  for band in manifest.mapping.bands {
    lines.push(band_line("{band.powers}", "{band.rows}", "{band.exceptions}", ranges(band.speeds)))
  }

  lines.push(summary(manifest))
  lines.join("\n")
}

fn band_line(powers: Str, rows: Str, exceptions: Str, speeds: Str) -> Text {
  "{powers.pad_end(20)} {rows.pad_start(9)} {exceptions.pad_start(11)}  {speeds}"
}

fn ranges(list: [Range]) -> Text {
  if list.is_empty() { "none" } else { list.map(range => "{range}").join(" ") }
}

fn pages(count: Int) -> Text { count.with_noun("page", "pages") }

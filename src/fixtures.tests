// Helpers that several modules' tests share.
import bytes
import io
import random
import time
import ./audit
import ./database { Database, Manifest, change, create, view }
import ./insert
import ./mapping { Band }
import ./new_reading { NewReading }
import ./pager { PageSize, Pager }
import ./range { Measure, Range, everything }
import ./reading { Reading }
import ./show
import ./tree { Node }

// What can be wrong with a row.
pub const wrong_width = "a row has a different number of cells than the header"
pub const exact_number = "must be a number with at most 3 decimal places"

pub fn reading_of(id: Int, speed: Measure, power: Measure) -> Reading {
  Reading { id, turbine: "A01", time: time.Timestamp.of(Moment.epoch()), speed, power }
}

pub fn whole(number: Int) -> Measure { Measure.units(number * 1000) }

// The ends may come in either order.
pub fn between(one: Int, other: Int) -> Range {
  Range { low: whole(min(one, other)), high: whole(max(one, other)) }
}

fn without_id(reading: Reading) -> NewReading {
  Reading { turbine, time, speed, power, .. } = reading
  NewReading { turbine, time, speed, power }
}

// Power equals speed, but for every tenth reading. In pages of 256 bytes, the table has three
// levels and the exception list two.
pub fn line_with_outliers() -> List<Reading> {
  List.filled_by(300, at => {
    reading_of(at + 1, whole(at), whole(if at % 10 == 5 { (at * 7 + 100) % 300 } else { at }))
  })
}

pub fn as_csv(readings: [Reading]) -> Text {
  var written = List<u8>()
  show.write_csv(readings, bytes => written.extend(bytes))
  written.utf8_lossy()
}

// A page file that's not part of any database.
pub fn open_pager(page_size: PageSize) -> Pager { Pager(io.open_to_write("pages"), page_size) }

// Commits the readings, audits the database, and returns its new manifest.
pub fn commit(readings: [Reading]) -> Manifest {
  change(
    "db",
    (edit opened, edit free) => insert.add(edit opened, edit free, readings.map(without_id)),
  )
  audited()
}

pub fn audited() -> Manifest {
  view("db", opened => {
    audit.check(opened)
    expect opened.manifest.exceptions.rows() * 5 <= opened.manifest.readings.rows()
    expect 3 * listed_bytes(opened)
      >= (opened.manifest.exceptions.pages() - 3) * opened.manifest.page_size
    copy opened.manifest
  })
}

// The room that the exceptions would take in one page that was large enough.
fn listed_bytes(opened: Database) -> Int {
  var listed = List<Reading>(), leaves = opened.manifest.exceptions.leaves([everything])
  while leaves.next(opened.pager) is some(leaf) { listed.append(leaf) }
  bytes.encode(Node.leaf(listed)).size
}

// Makes a database of 2,000 readings whose power equals their speed.
pub fn straight_line() -> Manifest {
  create("db", 512)
  commit(List.filled_by(2000, at => reading_of(0, whole(at), whole(at))))
}

pub fn band_for(manifest: Manifest, power: Measure) -> Band {
  manifest.mapping.bands.first_where(band => band.powers.has(power)) else panic("bands have no gap")
}

// How power depends on speed, in one batch.
pub type Curve = rising | falling | noisy | stepped | stopped | unrelated | extreme

pub fn Curve.power_at(self, speed: Int, edit rng: random.Rng) -> Measure {
  match self {
    :rising => whole(speed)
    :falling => whole(255 - speed)
    :noisy => whole(if rng.chance(0.05) { 0 } else { speed + rng.below(10) })
    :stepped => whole(speed / 64 * 64)
    :stopped => 0
    :unrelated => whole(rng.below(256))
    :extreme => if speed < 128 { everything.low } else { everything.high }
  }
}

// What a logger can get wrong about one column.
pub type Fault = nothing | zero | placeholder | doubled | times_1000 | over_1000

fn Fault.apply(self, value: Measure) -> Measure {
  match self {
    :nothing => value
    :zero => 0
    :placeholder => -9999
    :doubled => value + value
    :times_1000 => Measure.units(value.units * 1000)
    :over_1000 => Measure.units(value.units / 1000)
  }
}

pub fn spoiled(readings: [Reading], speeds: Fault, powers: Fault) -> List<Reading> {
  readings.map(row => {
    Reading { ..row, speed: speeds.apply(row.speed), power: powers.apply(row.power) }
  })
}

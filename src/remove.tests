import random
import system { FakeDisk }
import time { Timestamp }
import ./database { Manifest, change, create, view }
import ./fixtures {
  Curve, Fault, audited, band_for, between, commit, reading_of, spoiled, straight_line, whole,
}
import ./range { IdRange }
import ./sample
import ./search

with Fs, Disk, FileInfo, FileControl = FakeDisk.new()

// Commits a removal of this many readings, audits the database, and returns its new manifest.
fn commit_removal(query: Query, count: Int) -> Manifest {
  expect change("db", (edit opened, edit free) => matches(edit opened, edit free, query)) == count
  audited()
}

fn with_ids(low: Int, high: Int) -> Query { Query { ids: IdRange { low, high } } }

fn found(query: Query, method: search.Method) -> List<Reading> {
  view("db", opened => search.run(opened, query, method).matches.sorted_by(row => row.id))
}

fn second(number: Int) -> Timestamp { Timestamp.of(Moment.from_seconds(number)) }

type Condition = powers(u8, u8) | speeds(u8, u8) | newest(u8) | turbines | since(u8) | before(u8)

// Adds this to the query, and returns the readings that satisfy it.
fn Condition.apply(self, edit query: Query, rows: [Reading], last_id: Int) -> List<Reading> {
  match self {
    :powers(one, other) => query.powers = between(one, other)
    :speeds(one, other) => query.speeds = between(one, other)
    :newest(count) => query.ids = IdRange { low: last_id - count, high: last_id }
    :turbines => query.turbines = ["T1", "T2"]
    :since(start) => query.since = second(start)
    :before(end) => query.before = second(end)
  }

  rows.filter(row => match self {
    :powers(one, other) => whole(min(one, other)) <= row.power <= whole(max(one, other))
    :speeds(one, other) => whole(min(one, other)) <= row.speed <= whole(max(one, other))
    :newest(count) => row.id >= last_id - count
    :turbines => row.turbine == "T1" or row.turbine == "T2"
    :since(start) => row.time.moment().seconds() >= start
    :before(end) => row.time.moment().seconds() < end
  })
}

data Step { curve: Curve, inserted: u8, removed: Condition }

test "after any inserts and removals, the table agrees with a plain list" (
  steps: [Step; 5],
  seed: u8,
) {
  create("db", 256)
  var model = List<Reading>(), last_id = 0, rng = random.new(seed)
  for step in steps {
    batch = List.filled_by(step.inserted, at => {
      speed = rng.below(256)
      Reading {
        id: last_id + 1 + at,
        turbine: ["T1", "T2", "T10"][rng.below(3)],
        time: second(rng.below(256)),
        speed: whole(speed),
        power: step.curve.power_at(speed, edit rng),
      }
    })

    _ = commit(batch)
    model.extend(batch)
    last_id += batch.size

    var query = Query {}
    selected = step.removed.apply(edit query, model, last_id)
    for method in search.Method.all { expect found(query, method) == selected }

    _ = commit_removal(query, selected.size)
    removed_ids = Set.of(selected.map(row => row.id))
    model.retain(row => not removed_ids.has(row.id))
    for method in search.Method.all { expect found(Query {}, method) == model }
  }
}

test "ids carry on after the newest readings are removed, or all of them" {
  _ = straight_line()
  first = each(1, 2, 2000)
  _ = commit_removal(with_ids(first, 2000), 2001 - first)
  expect commit([reading_of(0, 1, 1)]).readings.rows() == first
  expect found(with_ids(first, 9999), :mapping) == [reading_of(2001, 1, 1)]
}

test "the exceptions stay within the limit, when only covered readings are removed" {
  _ = straight_line()
  outliers = List.filled_by(20, at => reading_of(0, whole(100 * at + 50), whole(at)))
  expect commit(outliers).exceptions.rows() == 20
  expect commit_removal(with_ids(41, 2000), 1960).exceptions.rows() <= 12
}

fn narrow_search() -> search.Estimate {
  view("db", opened => search.estimate(opened, Query { powers: between(2000, 2500) }))
}

fn with_speeds_reversed(readings: [Reading]) -> List<Reading> {
  List.filled_by(readings.size, at => {
    Reading { ..readings[at], speed: readings[readings.size - 1 - at].speed }
  })
}

test "searches recover once bad data is gone, at once or bit by bit, even as good data arrives" {
  create("db", 512)
  good = sample.readings(4000, 1)
  _ = commit(good)
  _ = commit(with_speeds_reversed(good))
  expect narrow_search().mapping_pages * 10 > narrow_search().scan_pages * 9

  (count, is_replaced) = each((4000, false), (100, false), (100, true))
  for gone in 0..4000 by count {
    if is_replaced { _ = commit(good[gone..gone + count]) }
    _ = commit_removal(with_ids(4001, 4000 + gone + count), count)
  }

  expect narrow_search().mapping_pages * 5 < narrow_search().scan_pages
}

// What searches 100 kW wide read, all along the sample's power curve.
fn pages_for_narrow_searches() -> List<Int> {
  view("db", opened => List.filled_by(15, at => {
    search.estimate(opened, Query { powers: between(500 * at + 200, 500 * at + 300) }).mapping_pages
  }))
}

test "whatever was wrong with the powers that are removed, every search recovers" {
  run_as_written()
  create("db", 256)
  _ = commit(sample.readings(4000, 1))
  before = pages_for_narrow_searches()

  bad = spoiled(
    sample.readings(each(4000, 16_000, 28_000), 2),
    speeds: each(Fault.nothing, Fault.doubled),
    powers: each(Fault.all),
  )
  _ = commit(bad)
  count = bad.size / each(1, 4)
  for gone in count..=bad.size by count { _ = commit_removal(with_ids(4001, 4000 + gone), count) }

  for at, pages in pages_for_narrow_searches() { expect pages <= 2 * before[at] }
}

test "a band gives up the range of a crowd that's removed, and other bands are left alone" {
  _ = straight_line()
  before = commit(List.filled(30, reading_of(0, 1500, 100)))
  after = commit_removal(with_ids(2001, 2030), 30)
  expect band_for(before, 100).speeds.size == 2 and band_for(after, 100).speeds.size == 1
  expect band_for(after, 1000) == band_for(before, 1000)
}

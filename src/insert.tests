import random
import system { FakeDisk }
import ./database { create, view }
import ./fixtures { Curve, band_for, between, commit, reading_of, straight_line, whole }
import ./query { Query }
import ./range { Measure, Range, everything }
import ./sample
import ./search

with Fs, Disk, FileInfo, FileControl = FakeDisk.new()

table BatchSize | rows: Size {
  large         | 200
  medium        | 40
  small         | 8
  single        | 1
  empty         | 0
}

data Step { curve: Curve, size: BatchSize, powers: (u8, u8)?, speeds: (u8, u8)? }

fn range_of(ends: (u8, u8)?) -> Range {
  ends.map(((one, other)) => between(one, other)) else everything
}

test "after any inserts, both plans agree with a plain list" (steps: [Step; 6], seed: u8) {
  create("db", 256)
  var model = List<Reading>(), rng = random.new(seed)
  for step in steps {
    batch = List.filled_by(step.size.rows, at => {
      speed = rng.below(256)
      reading_of(model.size + at + 1, whole(speed), step.curve.power_at(speed, edit rng))
    })

    _ = commit(batch)
    model.extend(batch)

    query = Query { powers: range_of(step.powers), speeds: range_of(step.speeds) }
    expect_search_agrees(query, model)
  }
}

fn expect_search_agrees(query: Query, model: [Reading]) {
  Query { powers, speeds, .. } = query
  expected = model
    .filter(row => powers.low <= row.power <= powers.high)
    .filter(row => speeds.low <= row.speed <= speeds.high)
  view("db", opened => {
    for method in search.Method.all {
      search.Answer { matches, report } = search.run(opened, query, method)
      expect matches.sorted_by(row => row.id) == expected
      expect report.pages_read == search.estimate(opened, query).pages_for(method)
    }
  })
}

test "one outlier is listed, and a crowd of them gets a range" {
  expect straight_line().exceptions.rows() == 0
  outlier = reading_of(0, 1500, 100)
  expect commit([outlier]).exceptions.rows() == 1

  after = commit(List.filled(30, outlier))
  expect band_for(after, 100).speeds == [between(96, 100), between(1500, 1500)]

  // The crowd has made the line's own reading at that speed cheaper to list than to read for.
  expect after.exceptions.rows() == 1 and band_for(after, 1500).exceptions == 1
}

test "a band that becomes wasteful is split, and bands elsewhere are left alone" {
  before = straight_line()

  // A new kind of turbine packs a whole power curve into one band.
  after =
    commit(List.filled_by(300, at => reading_of(0, whole(3000 + at), 100 + Measure.units(at))))
  crowded = Range { low: 100, high: 100.3 }
  expect before.mapping.bands.count(band => band.powers.overlaps(crowded)) == 1
  expect after.mapping.bands.count(band => band.powers.overlaps(crowded)) >= 4
  expect band_for(after, 1000) == band_for(before, 1000)
}

// The sample's readings, with its 8 MW turbines replaced by models of these rated powers, in kW.
fn mixed_fleet(ratings: [Int]) -> List<Reading> {
  sample.readings(20_000, 1).map(row => {
    rating = ratings[row.id % ratings.size]
    Reading { ..row, power: Measure.units(row.power.units * rating / 8000) }
  })
}

// Each model reaches a power at its own speeds, so each is allowed another tenth of the table.
test "with any mix of up to four models, a search away from their rated powers reads little" {
  run_as_written()
  ratings = [3600, 6000, 8000, 11_000, 15_000].filter(_ => each(false, true))
  if not (1 <= ratings.size <= 4) { return }

  create("db", 4096)
  readings = mixed_fleet(ratings)
  _ = commit(readings)
  expect_search_agrees(Query { powers: between(5000, 5100) }, readings)
  view("db", opened => {
    for low in 500..16_000 by 250 {
      if ratings.any(rating => (low - rating).abs() < rating / 6) { continue }
      estimate = search.estimate(opened, Query { powers: between(low, low + 100) })
      expect 10 * estimate.mapping_pages <= (ratings.size + 1) * estimate.scan_pages
    }
  })
}

test "when the columns stop moving together, bands merge instead of listing every row" {
  before = straight_line()
  var rng = random.new(1), after = before
  for _ in 0..10 {
    unrelated = List.filled_by(200, at => reading_of(0, whole(at * 10), whole(rng.below(2000))))
    after = commit(unrelated)
  }

  expect after.mapping.bands.size * 4 < before.mapping.bands.size
}

test "a mapping that can't keep its exceptions few gives way to one band" {
  create("db", 4096)

  // Noise at three scales. Each split lists only a few more readings, but together they add up.
  var rng = random.new(1)
  readings = List.filled_by(16_000, at => {
    spread = [16_000, 4000, 1000].get(at % 10) else 1
    reading_of(0, whole(at), whole(at - at % spread + rng.below(spread)))
  })

  manifest = commit(readings)
  expect manifest.mapping.bands.map(band => band.speeds) == [[everything]]
  expect manifest.exceptions.rows() == 0
}

test "small inserts reuse the pages that earlier ones freed" {
  _ = straight_line()
  size_before = Fs.files["db/gust.pages"].size
  for at in 0..30 { _ = commit([reading_of(0, whole(at), whole(at))]) }
  expect Fs.files["db/gust.pages"].size - size_before <= 12 * 512
}

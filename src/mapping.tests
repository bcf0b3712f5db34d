import ./fixtures { between, reading_of }

const idle = Range { low: everything.low, high: 0 }
const partial = Range { low: 0.001, high: 7999.999 }
const rated = Range { low: 8000, high: everything.high }

fn three_bands() -> Mapping {
  Mapping().with_bands(everything, [
    Band { powers: idle, speeds: [between(0, 4), between(25, 30)] },
    Band { powers: partial, speeds: [between(3, 12)] },
    Band { powers: rated, speeds: [between(13, 24)] },
  ])
}

test "a stopped turbine in a good wind is an exception, and one in a storm isn't" {
  var mapping = three_bands()
  stopped = reading_of(1, 10, 0)
  expect mapping.admit([stopped, reading_of(2, 25, 0), reading_of(3, 10, 0.001)]) == [stopped]
  expect mapping.bands.map(band => (band.rows, band.exceptions)) == [(2, 1), (1, 0), (0, 0)]
}

test "a search takes the ranges of each band that it touches" {
  mapping = three_bands()
  expect mapping.speeds_for(between(100, 200)) == [between(3, 12)]
  expect mapping.speeds_for(between(0, 200)) == [between(0, 12), between(25, 30)]
  expect mapping.speeds_for(between(7000, 8000)) == [between(3, 12), between(13, 24)]
}

test "bands can be merged, and the rest are left alone" {
  producing = Band { powers: Range { low: partial.low, high: rated.high }, speeds: [] }
  merged = three_bands().with_bands(producing.powers, [producing])
  expect merged.bands == [three_bands().bands[0], producing]
}

test "bands with a gap or an overlap don't tile" {
  bands = three_bands().bands
  expect not tiles([], everything)
  expect not tiles(bands[1..], everything) and not tiles(bands[..2], everything)
  expect not tiles([bands[0], bands[2]], everything)
  expect not tiles([bands[0], bands[1], bands[1], bands[2]], everything)
}

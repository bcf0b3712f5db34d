import ./fixtures { between, reading_of }
import ./mapping { Band }

fn two_bands() -> Mapping {
  Mapping().with_bands(everything, [
    Band { powers: Range { low: everything.low, high: 0 }, speeds: [between(0, 3)] },
    Band { powers: Range { low: 0.001, high: everything.high }, speeds: [between(4, 25)] },
  ])
}

test "an exception that lies in another band's range is found once" {
  stopped = [reading_of(1, 10, 0)]
  one_band = Query { powers: between(0, 0) }.rewrite(two_bands())
  expect one_band.filter_table(stopped) == [] and one_band.filter_exceptions(stopped) == stopped

  both_bands = Query { powers: between(0, 100) }.rewrite(two_bands())
  expect both_bands.filter_table(stopped) == stopped and both_bands.filter_exceptions(stopped) == []
}

test "a limit on speed narrows the ranges" {
  expect Query { speeds: between(2, 9) }.rewrite(two_bands()).speeds
    == [between(2, 3), between(4, 9)]
  expect Query { powers: between(0, 0), speeds: between(5, 9) }.rewrite(two_bands()).speeds == []
}

import random
import ./fixtures { between, whole }
import ./layout { Leaf }
import ./mapping { tiles }
import ./range { everything }

// Learns a table of 1,000 rows, ten to a page, whose speeds count from 0.
fn learned(power_at: fn(Int) -> Measure) -> List<Band> {
  layout =
    Layout(List.filled_by(100, at => Leaf { speeds: between(at * 10, at * 10 + 9), rows: 10 }))
  points = List.filled_by(1000, speed => Point { speed: whole(speed), power: power_at(speed) })
  Learner { layout, weight: 1 }.bands_for(everything, points)
}

test "a column that follows speed, up or down, gets narrow bands" {
  direction = each(1, -1)
  for band in learned(speed => whole(direction * speed * speed)) {
    expect band.speeds.size <= 1 and band.speeds.all(speeds => speeds.high - speeds.low < 40)
  }
}

test "a column that ignores speed isn't split, apart from its empty ends" {
  var rng = random.new(1)
  bands = learned(_ => whole(rng.below(1000)))
  expect bands.map(band => band.speeds) == [[], [between(0, 999)], []]
}

test "any powers, however extreme or repeated, give bands with no gap" (powers: [Measure; 3]) {
  choices = [everything.low, powers[0], powers[1], powers[2], everything.high]
  expect tiles(learned(speed => choices[speed / 200]), everything)
  expect tiles(learned(speed => powers[speed / 450]), everything)
}

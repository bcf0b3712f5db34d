import random
import ./fixtures { between, whole }
import ./layout { Leaf }
import ./mapping { tiles }
import ./range { everything }

// Learns a table of 1,000 rows, ten to a page, whose speeds count from 0.
fn learned(power_at: fn(Int) -> Measure) -> List<Band> {
  layout =
    Layout(List.filled_by(100, at => Leaf { speeds: between(at * 10, at * 10 + 9), rows: 10 }))
  points = List.filled_by(1000, speed => Point { speed: whole(speed), power: power_at(speed) })
  Learner { layout, weight: 1 }.bands_for(everything, points)
}

test "a column that follows speed, up or down, gets narrow bands" {
  direction = each(1, -1)
  for band in learned(speed => whole(direction * speed * speed)) {
    expect band.speeds.size <= 1 and band.speeds.all(speeds => speeds.high - speeds.low < 40)
  }
}

test "a column that ignores speed isn't split, apart from its empty ends" {
  var rng = random.new(1)
  bands = learned(_ => whole(rng.below(1000)))
  expect bands.map(band => band.speeds) == [[], [between(0, 999)], []]
}

test "noise isn't split into bands of exceptions" (seed: u8) {
  var rng = random.new(seed)
  powers = List.filled_by(1000, speed => whole(speed + rng.below(200)))
  bands = learned(speed => powers[speed])
  covered = bands.sum(band => {
    List
      .filled_by(1000, speed => speed)
      .count(speed => band.powers.has(powers[speed]) and any_has(band.speeds, whole(speed)))
  })

  expect covered > 900
}

test "scattered outliers don't stop bands from being split" {
  var rng = random.new(1)
  expect learned(speed => whole(if speed % 10 == 0 { rng.below(1000) } else { speed })).size > 20
}

test "a short slope is parted from a long plateau" {
  var rng = random.new(1)
  bands = learned(speed => whole(if speed < 150 { speed } else { 150 + rng.below(20) }))
  on_the_slope = bands.first_where(band => band.powers.has(60)) else panic("the bands have no gap")
  expect on_the_slope.speeds.all(speeds => speeds.high < 150)
}

test "any powers, however extreme or repeated, give bands with no gap" (powers: [Measure; 3]) {
  choices = [everything.low, powers[0], powers[1], powers[2], everything.high]
  expect tiles(learned(speed => choices[speed / 200]), everything)
  expect tiles(learned(speed => powers[speed / 450]), everything)
}

test "a range with no points gets one band, which reads nothing" {
  layout = Layout([Leaf { speeds: between(0, 9), rows: 10 }])
  powers = between(5, 6)
  expect Learner { layout, weight: 1 }.bands_for(powers, []) == [Band { powers, speeds: [] }]
}

// Makes up the readings of a farm of 8 MW turbines, for trying the engine out.
import random
import time
import ./range { Measure }
import ./reading { Reading }

const turbines = 40
const interval = 10m
const start = Moment.from_seconds(1_767_225_600)  // The start of 2026.

const cut_in_speed = 3.0
const rated_speed = 12.5
const cut_out_speed = 25.0
const rated_power = 8000.0

const stopped_chance = 0.02
const curtailed_chance = 0.005

pub fn readings(count: u32, seed: Int) -> List<Reading> {
  var rng = random.new(seed)
  List.filled_by(count, at => {
    speed = wind_speed(edit rng)
    Reading {
      id: at + 1,
      turbine: "T{(at % turbines + 1).zero_pad(2)}",
      time: time.Timestamp.of(start + interval * (at / turbines)),
      speed: rounded(speed),
      power: rounded(power_at(speed, edit rng)),
    }
  })
}

// A Rayleigh distribution, with a mean of about 9 m/s.
fn wind_speed(edit rng: random.Rng) -> F64 { 10.0 * (-(1.0 - rng.float()).ln()).sqrt() }

fn power_at(speed: F64, edit rng: random.Rng) -> F64 {
  if speed < cut_in_speed or speed > cut_out_speed or rng.chance(stopped_chance) { return 0.0 }

  // The rotor doesn't feel quite the wind that the anemometer does.
  felt = (speed + 0.12 * rng.normal()).clamp(cut_in_speed, rated_speed)
  load = (felt.powi(3) - cut_in_speed.powi(3)) / (rated_speed.powi(3) - cut_in_speed.powi(3))
  power = rated_power * load * (1.0 + 0.002 * rng.normal())
  if rng.chance(curtailed_chance) { power * rng.float() } else { power }
}

// Sensors report hundredths.
fn rounded(value: F64) -> Measure {
  hundredths = (value * 100.0).round().to_int() else panic("a sample's numbers are small")
  Measure.units(hundredths * 10)
}

test "power follows speed, apart from a few stopped turbines" {
  in_strong_wind = readings(5000, 1).filter(reading => 14 <= reading.speed <= 24)
  stopped = in_strong_wind.count(reading => reading.power == 0)
  expect 0 < stopped < in_strong_wind.size / 20
  expect in_strong_wind.count(reading => reading.power > 7900) > in_strong_wind.size * 9 / 10
}

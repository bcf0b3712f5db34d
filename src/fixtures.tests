// Helpers that several modules' tests share.
import time
import ./range { Measure, Range }
import ./reading { NewReading, Reading }
import ./sample

pub fn reading_of(id: Int, speed: Measure, power: Measure) -> Reading {
  Reading { id, turbine: "A01", time: time.Timestamp.of(Moment.epoch()), speed, power }
}

pub fn whole(number: Int) -> Measure { Measure.units(number * 1000) }

// The ends may come in either order.
pub fn between(one: Int, other: Int) -> Range {
  Range { low: whole(min(one, other)), high: whole(max(one, other)) }
}

pub fn without_id(reading: Reading) -> NewReading {
  NewReading {
    turbine: reading.turbine,
    time: reading.time,
    speed: reading.speed,
    power: reading.power,
  }
}

pub fn sample_batch(count: u32, seed: Int) -> List<NewReading> {
  sample.readings(count, seed).map(without_id)
}

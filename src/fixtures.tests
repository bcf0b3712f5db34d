// Helpers that several modules' tests share.
import time
import ./range { Measure, Range }
import ./reading { Reading }

pub fn reading_of(id: Int, speed: Measure, power: Measure) -> Reading {
  Reading { id, turbine: "A01", time: time.Timestamp.of(Moment.epoch()), speed, power }
}

pub fn whole(number: Int) -> Measure { Measure.units(number * 1000) }

// The ends may come in either order.
pub fn between(one: Int, other: Int) -> Range {
  Range { low: whole(min(one, other)), high: whole(max(one, other)) }
}

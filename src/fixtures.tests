// Helpers that several modules' tests share.
import time
import ./range { Measure, Range }
import ./reading { NewReading, Reading }
import ./sample

pub fn reading_of(id: Int, speed: Measure, power: Measure) -> Reading {
  Reading { id, turbine: "A01", time: time.Timestamp.of(Moment.epoch()), speed, power }
}

pub fn whole(number: Int) -> Measure { Measure.units(number * 1000) }

// The ends may come in either order.
pub fn between(one: Int, other: Int) -> Range {
  Range { low: whole(min(one, other)), high: whole(max(one, other)) }
}

pub fn without_id(reading: Reading) -> NewReading {
  NewReading {
    turbine: reading.turbine,
    time: reading.time,
    speed: reading.speed,
    power: reading.power,
  }
}

pub fn sample_batch(count: u32, seed: Int) -> List<NewReading> {
  sample.readings(count, seed).map(without_id)
}

// Power equals speed, but for every tenth reading. In pages of 256 bytes, the table has three
// levels and the exception list two.
pub fn line_with_outliers() -> List<Reading> {
  List.filled_by(300, at => {
    reading_of(at + 1, whole(at), whole(if at % 10 == 5 { (at * 7 + 100) % 300 } else { at }))
  })
}

pub fn as_csv(readings: [Reading]) -> Text {
  var written = List<u8>()
  reading.write_csv(readings, bytes => written.extend(bytes))
  written.utf8_lossy()
}

// What a search asks for, and how it's rewritten as speed ranges plus exceptions.
import time { Timestamp }
import ./mapping { Mapping }
import ./range { IdRange, Range, any_has, every_id, everything }
import ./reading { Reading, Turbine }

// Only the powers and the speeds decide which pages are read.
pub data Query {
  powers: Range = everything,
  speeds: Range = everything,
  ids: IdRange = every_id,
  turbines: List<Turbine> = [],  // If there are none, any turbine matches.
  since: Timestamp? = none,
  before: Timestamp? = none,
}

pub fn Query.matches(self, reading: Reading) -> Bool {
  claim result
    == (@powers.low <= reading.power <= @powers.high
      and @speeds.low <= reading.speed <= @speeds.high
      and @ids.low <= reading.id <= @ids.high
      and (@turbines.is_empty() or any name in @turbines { name == reading.turbine })
      and (if @since is some(start) { start <= reading.time } else { true })
      and (if @before is some(end) { reading.time < end } else { true }))

  @powers.has(reading.power)
    and @speeds.has(reading.speed)
    and @ids.low <= reading.id <= @ids.high
    and (@turbines.is_empty() or @turbines.has(reading.turbine))
    and not (@since is some(start) and reading.time < start)
    and not (@before is some(end) and end <= reading.time)
}

// What a scan takes from these readings.
pub fn Query.filter(self, readings: [Reading]) -> List<Reading> {
  readings.filter(reading => @matches(reading))
}

// The matches whose speeds are in `speeds` come from the table, and the rest from the exceptions.
pub data Rewrite { query: Query, speeds: List<Range> }

pub fn Query.rewrite(self, mapping: Mapping) -> Rewrite {
  claim result.query == self
  claim every reading: Reading {
    if @matches(reading) and mapping.covers(reading) { any_has(result.speeds, reading.speed) }
  }

  Rewrite {
    query: self,
    speeds: mapping.speeds_for(@powers).filter_map(range => range.intersection(@speeds)),
  }
}

pub fn Rewrite.filter_table(self, readings: [Reading]) -> List<Reading> {
  readings.filter(reading => @query.matches(reading) and any_has(@speeds, reading.speed))
}

// One band's exception may lie in another band's range. Then the table has already given it.
pub fn Rewrite.filter_exceptions(self, exceptions: [Reading]) -> List<Reading> {
  exceptions.filter(reading => @query.matches(reading) and not any_has(@speeds, reading.speed))
}

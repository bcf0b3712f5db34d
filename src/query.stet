// What a search asks for, and how it's rewritten as speed ranges plus exceptions.
import ./mapping { Mapping }
import ./range { Range, any_has, everything }
import ./reading { Reading }

pub data Query { powers: Range = everything, speeds: Range = everything }

pub fn Query.matches(self, reading: Reading) -> Bool {
  claim result
    == (@powers.low <= reading.power <= @powers.high
      and @speeds.low <= reading.speed <= @speeds.high)

  @powers.has(reading.power) and @speeds.has(reading.speed)
}

// What a scan takes from these readings.
pub fn Query.filter(self, readings: [Reading]) -> List<Reading> {
  readings.filter(reading => @matches(reading))
}

// The matches whose speeds are in `speeds` come from the table, and the rest from the exceptions.
pub data Rewrite { query: Query, speeds: List<Range> }

pub fn Query.rewrite(self, mapping: Mapping) -> Rewrite {
  claim result.query == self
  claim every reading: Reading {
    if @matches(reading) and mapping.covers(reading) { any_has(result.speeds, reading.speed) }
  }

  Rewrite {
    query: self,
    speeds: mapping.speeds_for(@powers).filter_map(range => range.intersection(@speeds)),
  }
}

pub fn Rewrite.filter_table(self, readings: [Reading]) -> List<Reading> {
  readings.filter(reading => @query.matches(reading) and any_has(@speeds, reading.speed))
}

// One band's exception may lie in another band's range. Then the table has already given it.
pub fn Rewrite.filter_exceptions(self, exceptions: [Reading]) -> List<Reading> {
  exceptions.filter(reading => @query.matches(reading) and not any_has(@speeds, reading.speed))
}

// If the exception list has just the readings that the mapping doesn't cover, in any order, then a
// rewritten search finds each reading as many times as a scan does.
pub proof fn rewrite_equals_scan(
  query: Query,
  mapping: Mapping,
  stored: [Reading],
  exceptions: [Reading],
  reading: Reading,
) {
  require exceptions.count_of(reading)
    == if mapping.covers(reading) { 0 } else { stored.count_of(reading) }

  claim query.rewrite(mapping).filter_table(stored).count_of(reading)
      + query.rewrite(mapping).filter_exceptions(exceptions).count_of(reading)
    == query.filter(stored).count_of(reading)
  claim query.filter(stored).count_of(reading)
    == if query.matches(reading) { stored.count_of(reading) } else { 0 }
}

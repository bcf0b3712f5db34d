// The borrowed index: for each band of power, the speed ranges that hold its readings. A reading
// that's outside its band's ranges is an exception.
import bytes { Bytes }
import ./range { Measure, Range, any_has, everything }
import ./reading { Reading }

pub data Band {
  powers: Range,
  speeds: List<Range>,
  rows: Int = 0,  // This includes the exceptions.
  exceptions: Int = 0,
  learned_cost: Int = 0,              // What it cost to search when it was learned.
  removed_since_learning: Int = 0,    // How many of this band's rows have been removed since then.
  removed_ever_at_learning: Int = 0,  // The whole table's `Manifest.removed_ever` at that time.
}

// These fields are saved under the names that they first had.
pub Band is Bytes {
  removed_since_learning as "lost_rows", removed_ever_at_learning as "removed_before"
}

pub type Mapping { pub readonly bands: List<Band> }
  // Every power is in exactly one band.
  claim tiles(@bands, everything)

pub Mapping is Bytes

// Whether the bands divide up `powers` in order, with no gap and no overlap.
pub fn tiles(bands: [Band], powers: Range) -> Bool {
  bands.size > 0
    and bands[0].powers.low == powers.low
    and bands[bands.size - 1].powers.high == powers.high
    and every i in 1..bands.size { bands[i - 1].powers.is_just_below(bands[i].powers) }
}

// One band that takes in every speed. It's no help to a search, but it has no exceptions.
pub fn Mapping.new() -> Mapping {
  Mapping { bands: [Band { powers: everything, speeds: [everything] }] }
}

// What the spec means by "covered by its band's ranges".
pub spec fn Mapping.covers(self, reading: Reading) -> Bool {
  any band in @bands {
    band.powers.low <= reading.power <= band.powers.high
      and any speeds in band.speeds { speeds.low <= reading.speed <= speeds.high }
  }
}

// Counts each reading in its band, and returns those that have to go on the exception list.
pub fn Mapping.admit(edit self, readings: [Reading]) -> List<Reading> {
  claim result == readings.filter(reading => not (old self).covers(reading))
  claim every reading: Reading { @covers(reading) == (old self).covers(reading) }

  var exceptions = List<Reading>()
  for reading in readings {
    at = @band_at(reading.power)
    @bands[at].rows += 1
    if not any_has(@bands[at].speeds, reading.speed) {
      @bands[at].exceptions += 1
      exceptions.push(reading)
    }
  }

  exceptions
}

// Stops counting readings that were admitted.
pub fn Mapping.dismiss(edit self, readings: [Reading]) {
  claim every reading: Reading { @covers(reading) == (old self).covers(reading) }

  for reading in readings {
    at = @band_at(reading.power)
    @bands[at].rows -= 1
    @bands[at].removed_since_learning += 1
    if not any_has(@bands[at].speeds, reading.speed) { @bands[at].exceptions -= 1 }
  }
}

// Rewrites a search by power as a search by speed.
pub fn Mapping.speeds_for(self, powers: Range) -> List<Range> {
  // Only an exception can be missed.
  claim every reading: Reading {
    if powers.low <= reading.power <= powers.high and @covers(reading) {
      any_has(result, reading.speed)
    }
  }

  range.union(@bands.filter(band => band.powers.overlaps(powers)).flat_map(band => band.speeds))
}

// Puts new bands in the place of those that make up `powers`. The readings in that range then have
// to be admitted again.
pub fn Mapping.with_bands(self, powers: Range, bands: [Band]) -> Mapping {
  require tiles(bands, powers)
  require @bands[@band_at(powers.low)].powers.low == powers.low
  require @bands[@band_at(powers.high)].powers.high == powers.high

  // No other reading gains or loses its cover.
  claim every reading: Reading {
    if not powers.has(reading.power) { result.covers(reading) == @covers(reading) }
  }

  first = @band_at(powers.low)
  last = @band_at(powers.high)
  proof tiles_are_ordered(bands, powers)
  proof tiles_are_ordered(@bands, everything)

  // The bands that go have no power outside the range.
  prove every i, band in @bands {
    if first <= i <= last { powers.contains(band.powers) }
  }

  Mapping { bands: @bands[..first] + bands + @bands[last + 1..] }
}

// Notes what the bands in `powers` cost now, and how many readings the table has ever lost. Later
// changes are measured from these, to tell when a band is stale. Call it once the new bands have
// admitted their readings, since a band's cost includes its exceptions.
pub fn Mapping.record_learning(
  edit self,
  powers: Range,
  removed_ever: Int,
  cost_of: fn(Band) -> Int,
) {
  claim every reading: Reading { @covers(reading) == (old self).covers(reading) }

  for at in @band_at(powers.low)..=@band_at(powers.high) {
    @bands[at].learned_cost = cost_of(@bands[at])
    @bands[at].removed_ever_at_learning = removed_ever
  }
}

fn Mapping.band_at(self, power: Measure) -> Int {
  claim 0 <= result < @bands.size
  claim every i, band in @bands { band.powers.has(power) == (i == result) }

  proof tiles_are_ordered(@bands, everything)
  @bands.partition_point(band => band.powers.high < power)
}

proof fn tiles_are_ordered(bands: [Band], powers: Range) {
  require tiles(bands, powers)

  claim every i in 0..bands.size {
    every j in i + 1..bands.size { bands[i].powers.high < bands[j].powers.low }
  }

  claim every band in bands { powers.contains(band.powers) }
}

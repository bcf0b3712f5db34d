// Ranges of wind speed, of power and of ids.
import bytes { Bytes }

// A wind speed in m/s, or a power in kW.
pub type Measure = Decimal(3)

// The distance from one Measure to the next.
pub const step: Measure = 0.001

// Both ends are included.
pub data Range { low: Measure, high: Measure } where low <= high
pub Range is Bytes

pub const everything = Range {
  low: Measure.units(Int.min_value()),
  high: Measure.units(Int.max_value()),
}

pub fn Range.has(self, value: Measure) -> Bool { @low <= value <= @high }

pub fn Range.overlaps(self, other: Range) -> Bool {
  claim every value: Measure {
    if @has(value) and other.has(value) { result }
  }

  @low <= other.high and other.low <= @high
}

pub fn Range.intersection(self, other: Range) -> Range? {
  if not @overlaps(other) { return none }
  Range { low: max(@low, other.low), high: min(@high, other.high) }
}

// The smallest range that contains both.
pub fn Range.span(self, other: Range) -> Range {
  Range { low: min(@low, other.low), high: max(@high, other.high) }
}

pub fn Range.contains(self, other: Range) -> Bool { @low <= other.low and other.high <= @high }

pub fn Range.is_just_below(self, next: Range) -> Bool {
  @high < next.low and @high + step == next.low
}

// An end that has no limit is left out, as in "5.000..". One number reads as a range of one value.
pub Range is Shown, FromText {
  misfit = "must be N, LOW..HIGH, LOW.. or ..HIGH, with LOW <= HIGH and at most 3 decimal places"

  fn read(text: Str) -> Range? {
    (first, last) = try ends_of(text)
    low = if first == "" { everything.low } else { try Measure.read(first) }
    high = if last == "" { everything.high } else { try Measure.read(last) }
    if low > high { return none }
    Range { low, high }
  }

  fn text(self) -> Text {
    low = if @low == everything.low { "" } else { "{@low}" }
    high = if @high == everything.high { "" } else { "{@high}" }
    "{low}..{high}"
  }
}

// Both ends are included.
pub data IdRange { low: Int, high: Int } where low <= high

pub const every_id = IdRange { low: Int.min_value(), high: Int.max_value() }

pub IdRange is Shown, FromText {
  misfit = "must be N, LOW..HIGH, LOW.. or ..HIGH, with whole numbers and LOW <= HIGH"

  fn read(text: Str) -> IdRange? {
    (first, last) = try ends_of(text)
    low = if first == "" { every_id.low } else { try first.to_int() }
    high = if last == "" { every_id.high } else { try last.to_int() }
    if low > high { return none }
    IdRange { low, high }
  }

  fn text(self) -> Text { "{@low}..{@high}" }
}

// An end that has no limit is empty.
fn ends_of(text: Str) -> (Str, Str)? {
  // "0...5" could end at 5 or at .5.
  if text == "" or text.contains("...") { return none }
  (first, second) = text.cut_text("..")
  (first, second else first)
}

pub fn any_has(ranges: [Range], value: Measure) -> Bool {
  claim result == any range in ranges { range.low <= value <= range.high }

  ranges.any(range => range.has(value))
}

// Sorts the ranges, and joins those that overlap.
pub fn union(ranges: [Range]) -> List<Range> {
  claim every value: Measure { any_has(result, value) == any_has(ranges, value) }

  sorted = ranges.sorted_by(range => range.low)
  var joined = List<Range>()
  for at, next in sorted {
    invariant every value: Measure { any_has(joined, value) == any_has(sorted[..at], value) }

    if joined.last() is some(last) and last.overlaps(next) {
      joined[joined.size - 1] = last.span(next)
    } else {
      joined.push(next)
    }
  }

  joined
}

// How the table's rows lie in its pages, and so what a band costs to search. Costs are in rows
// read.
import ./mapping { Band }
import ./range { Measure, Range }

// An exception takes space as well as a read. At this price, a band leaves out a stretch of the
// table if less than a twelfth of the rows there are its own.
pub const exception_cost = 12

pub data Leaf { speeds: Range, rows: Int }

pub type Layout {
  leaves: List<Leaf>,
  rows_before: List<Int>,  // One for each leaf, and one for the end.
}

// The leaves are in order of speed.
pub fn Layout.new(take leaves: List<Leaf>) -> Layout {
  require leaves.size > 0

  var rows_before: List<Int> = [0]
  for at, leaf in leaves { rows_before.push(rows_before[at] + leaf.rows) }
  Layout { leaves, rows_before }
}

pub fn Layout.rows(self) -> Int { @rows_before[@leaves.size] }
pub fn Layout.rows_per_page(self) -> Int { @rows() / @leaves.size }

// Each range is charged a page, for the descent to it and for its space in the mapping. In a large
// table it's charged more, so that chance clusters of outliers don't each get one.
pub fn Layout.range_cost(self) -> Int { max(@rows_per_page(), @rows() / 2000) }

// The position of the first row that's read for a range that starts at this speed.
pub fn Layout.start_of(self, speed: Measure) -> Int {
  @rows_before[@leaves.partition_point(leaf => leaf.speeds.high < speed)]
}

// The position after the last row that's read for a range that ends at this speed.
pub fn Layout.end_of(self, speed: Measure) -> Int {
  @rows_before[@leaves.partition_point(leaf => leaf.speeds.low <= speed)]
}

// All the rows in the pages that a search of these speeds reads.
pub fn Layout.rows_read(self, speeds: Range) -> Int { @end_of(speeds.high) - @start_of(speeds.low) }

pub fn Layout.cost_of_ranges(self, ranges: [Range]) -> Int {
  ranges.sum(speeds => @rows_read(speeds) + @range_cost())
}

pub fn Layout.cost_of(self, band: Band) -> Int {
  @cost_of_ranges(band.speeds) + band.exceptions * exception_cost
}

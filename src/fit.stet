// Chooses the speed ranges for one band.
import ./layout { Layout, exception_cost }
import ./range { Measure, Range }

// How many of a band's rows have one speed.
pub data Tally { speed: Measure, rows: Int }

// A band's readings thin out at its edges. Covering those takes only a little more reading, unlike
// covering a stopped turbine's, so leaving them out is made this much dearer.
const edge_factor = 4

// The tallies are in order of speed.
pub fn ranges_for(tallies: [Tally], layout: Layout) -> List<Range> {
  cores = cheapest_ranges(tallies, layout, exception_cost)
  cheapest_ranges(near_cores(tallies, cores, layout), layout, exception_cost * edge_factor)
}

// The tallies that are no further from a core than a page plus a quarter of its size.
fn near_cores(tallies: [Tally], cores: [Range], layout: Layout) -> List<Tally> {
  tallies.filter(tally => {
    next = cores.partition_point(core => core.high < tally.speed)
    [next - 1, next].any(at => cores.get(at) is some(core) and is_near(tally.speed, core, layout))
  })
}

fn is_near(speed: Measure, core: Range, layout: Layout) -> Bool {
  widened = Range { low: min(core.low, speed), high: max(core.high, speed) }
  layout.rows_read(widened) <= layout.rows_read(core) * 5 / 4 + layout.rows_per_page()
}

// Finds the ranges that cost least, when each row that they leave out costs `price`.
fn cheapest_ranges(tallies: [Tally], layout: Layout, price: Int) -> List<Range> {
  // For each tally, where the last range starts in the cheapest way to deal with those up to it, or
  // none if that way leaves the tally out.
  var starts = List<Int?>(), cheapest = 0

  // The best place so far to start a range. With `layout.end_of` added, its cost is the total.
  var opening = 0, opening_cost = Int.max_value()

  for at, tally in tallies {
    cost_from_here = cheapest + layout.range_cost() - layout.start_of(tally.speed)
    if cost_from_here < opening_cost { (opening, opening_cost) = (at, cost_from_here) }

    if_covered = opening_cost + layout.end_of(tally.speed)
    if_left_out = cheapest + tally.rows * price
    starts.push(if if_covered <= if_left_out { opening } else { none })
    cheapest = min(if_covered, if_left_out)
  }

  var ranges = List<Range>(), last = tallies.size - 1
  while last >= 0 {
    if starts[last] is some(first) {
      ranges.push(Range { low: tallies[first].speed, high: tallies[last].speed })
      last = first
    }

    last -= 1
  }

  ranges.reversed()
}

// Divides a range of power into bands, splitting each for as long as it's wasteful. A poor choice
// here can slow a search, but can't change its answer, since `Mapping.admit` finds the exceptions.
import ./fit { Tally }
import ./layout { Layout }
import ./mapping { Band }
import ./range { Measure, Range, any_has, step }

pub data Point { speed: Measure, power: Measure }

// Each point stands for `weight` rows.
pub data Learner { layout: read Layout, weight: Int }

// The bands come back with no rows counted in them yet.
pub fn Learner.bands_for(self, powers: Range, take points: List<Point>) -> List<Band> {
  points.sort_by_int(point => point.speed.units)
  @split(@draft(powers, points)).bands
}

// A band, with the points that it was fitted to and what it would cost to search. An exception
// counts here as just one row read. At its full price, scattered outliers would stop every split.
data Draft { band: Band, points: List<Point>, rows: Int, exceptions: Int, cost: Int }

// The points are in order of speed.
fn Learner.draft(self, powers: Range, among: [Point]) -> Draft {
  points = among.filter(point => powers.has(point.power))
  tallies = points
    .chunks_by(point => point.speed)
    .map(run => Tally { speed: run[0].speed, rows: run.size * @weight })
  band = Band { powers, speeds: fit.ranges_for(tallies, @layout) }
  exceptions = tallies.sum(tally => if any_has(band.speeds, tally.speed) { 0 } else { tally.rows })
  Draft {
    band,
    points,
    rows: points.size * @weight,
    exceptions,
    cost: @layout.cost_of_ranges(band.speeds) + exceptions,
  }
}

// The bands that a draft became, and what a search in one of them is expected to cost.
data Division { bands: List<Band>, cost: Int }

fn Learner.split(self, whole: Draft) -> Division {
  unsplit = Division { bands: [whole.band], cost: whole.cost }

  // The exception list is in order of power, so a band with no ranges wastes nothing.
  if whole.band.speeds.is_empty() { return unsplit }

  powers = whole.band.powers
  var last_parts: (Draft, Draft)? = none
  for cut in possible_cuts(powers, whole.points) {
    lower = @draft(Range { low: powers.low, high: cut }, whole.points)
    upper = @draft(Range { low: cut + step, high: powers.high }, whole.points)
    if is_too_thin(whole, lower, upper) { continue }
    if is_wasteful(whole.cost, (lower.cost + upper.cost) / 2, @layout) {
      return @split_both(lower, upper)
    }

    last_parts = (lower, upper)
  }

  // A cut may only pay once its parts are split too. If each has some turbine model's rated power,
  // then each spans nearly all the speeds that the whole does. So look ahead from the last usable
  // cut, as halving the powers is the likeliest to part the models.
  if is_worth_looking_ahead(whole.cost, @layout) and last_parts is some((lower, upper)) {
    divided = @split_both(lower, upper)
    if is_wasteful(whole.cost, divided.cost, @layout) { return divided }
  }

  unsplit
}

fn Learner.split_both(self, lower: Draft, upper: Draft) -> Division {
  below = @split(lower)
  above = @split(upper)
  bands = below.bands + above.bands

  // An empty part isn't counted, or the gap between any two readings would be worth cutting out.
  if lower.rows == 0 { return Division { bands, cost: above.cost } }
  if upper.rows == 0 { return Division { bands, cost: below.cost } }
  Division { bands, cost: (below.cost + above.cost) / 2 }
}

// Looking ahead takes time, and finer bands have more exceptions. So it's only for a band that
// reads over a fifth of the table.
fn is_worth_looking_ahead(cost: Int, layout: Layout) -> Bool { 5 * cost > layout.rows() }

// A part that's narrower than the noise only looks cheap because its rows became exceptions.
fn is_too_thin(whole: Draft, lower: Draft, upper: Draft) -> Bool {
  4 * (lower.exceptions + upper.exceptions - whole.exceptions) > min(lower.rows, upper.rows)
}

// A band is wasteful if a search in one of its parts would cost a fifth less. To keep the
// mapping tiny, that also has to come to a page, and to a 500th of the table.
fn is_wasteful(cost: Int, cost_of_a_part: Int, layout: Layout) -> Bool {
  saving = cost - cost_of_a_part
  5 * saving >= cost and saving >= layout.rows_per_page() and 500 * saving >= layout.rows()
}

// The powers at which the lower part could end, in the order to try them.
fn possible_cuts(powers: Range, points: [Point]) -> List<Measure> {
  var seen = points.map(point => point.power)
  seen.sort_by_int(power => power.units)
  lowest = seen.first() else return []
  highest = seen[seen.size - 1]

  // A wide empty end is cut off, so that a search there reads nothing.
  occupied = distance(lowest, highest)
  var cuts = List<Measure>()
  if distance(powers.low, lowest) > occupied { cuts.push(lowest - step) }
  if distance(highest, powers.high) > occupied { cuts.push(highest) }

  // Halve the rows, or else the powers, which can part a slope from a plateau such as rated power.
  // A cut that's uneven in both would look better than it is, as few searches hit its small part.
  if lowest < highest {
    cuts.push(min(seen[seen.size / 2], highest - step))
    cuts.push(lowest + Measure.units(Int(occupied / 2)))
  }

  cuts
}

fn distance(low: Measure, high: Measure) -> i128 { i128(high.units) - i128(low.units) }

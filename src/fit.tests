import ./fixtures { between, whole }
import ./layout { Leaf }
import ./range { any_has }

// A page of 100 rows for each whole speed.
fn even_layout(pages: Int) -> Layout {
  Layout(List.filled_by(pages, at => Leaf { speeds: between(at, at), rows: 100 }))
}

fn tallies_of(rows: [Int]) -> List<Tally> {
  List
    .filled_by(rows.size, at => Tally { speed: whole(at), rows: rows[at] })
    .filter(tally => tally.rows > 0)
}

test "a range costs the whole of each page that it touches" {
  layout = Layout([
    Leaf { speeds: between(0, 5), rows: 10 },
    Leaf { speeds: between(5, 6), rows: 20 },
    Leaf { speeds: between(9, 12), rows: 30 },
  ])
  expect layout.rows_read(between(1, 2)) == 10
  expect layout.rows_read(between(5, 5)) == 30
  expect layout.rows_read(between(7, 8)) == 0
}

test "calms and storms get a range each, which reaches only a page into the stopped turbines" {
  tallies = tallies_of([100, 100, 3, 4, 2, 5, 3, 3, 100])
  expect ranges_for(tallies, even_layout(9)) == [between(0, 2), between(7, 8)]
}

test "a thin edge is covered, though as few rows further off aren't" {
  tallies = tallies_of([0, 4, 90, 90, 90, 90, 4, 4, 0, 4])
  expect ranges_for(tallies, even_layout(10)) == [between(1, 7)]
}

expect ranges_for([], even_layout(1)) == []

type RowCount = Int where 1 <= it <= 40

// Tries every way to begin: by leaving the first page out, or with a range of each length.
fn least_cost(rows: [Int]) -> Int {
  first = rows.first() else return 0
  var least = first * exception_cost + least_cost(rows[1..])
  for pages in 1..=rows.size {
    least = min(least, 100 + pages * 100 + least_cost(rows[pages..]))
  }

  least
}

test "no choice of ranges is cheaper" (counts: [RowCount; 7]) {
  rows = counts.map(count => Int(count))
  layout = even_layout(7)
  ranges = cheapest_ranges(tallies_of(rows), layout, exception_cost)
  left_out = tallies_of(rows).filter(tally => not any_has(ranges, tally.speed))
  cost = ranges.sum(speeds => 100 + layout.rows_read(speeds))
    + left_out.sum(tally => tally.rows * exception_cost)
  expect cost == least_cost(rows)
}

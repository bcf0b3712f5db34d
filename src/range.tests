import ./fixtures { between }

test "a union joins ranges that share a value, and keeps the others apart" {
  expect union([]) == []
  expect union([between(7, 9), between(1, 3), between(3, 5), between(2, 2)])
    == [between(1, 5), between(7, 9)]
  expect union([between(1, 2), everything]) == [everything]
}

test "a union is in order, with no overlap" (ranges: List<Range>) {
  joined = union(ranges)
  for i in 1..joined.size { expect joined[i - 1].high < joined[i].low }
}

test "an end with no limit isn't shown" {
  expect "{Range { low: -1.5, high: 2 }}" == "-1.500..2.000"
  expect "{Range { low: 3, high: everything.high }}" == "3.000.."
  expect "{everything}" == ".."
}

test "a range reads back from its text" (range: Range) { expect Range.read("{range}") == range }

expect Range.read("-2.5") == Range { low: -2.5, high: -2.5 }

test "a range that's backwards, ambiguous or too fine is refused" {
  expect Range.read(each("", "2..1", "0...5", "1..2..3", "1.0001", "low..")) is none
}

test "a range of ids is written like the others, with whole numbers" (ids: IdRange) {
  expect IdRange.read("{ids}") == ids
  expect IdRange.read("{ids.low}") == IdRange { low: ids.low, high: ids.low }
  expect IdRange.read("{ids.low}..") == IdRange { low: ids.low, high: every_id.high }
  expect IdRange.read("..{ids.high}") == IdRange { low: every_id.low, high: ids.high }
}

test "a range of ids that's backwards, fractional or too large is refused" {
  expect IdRange.read(each("", "2..1", "1...5", "1..2..3", "1.5", "1.", "9223372036854775808"))
    is none
}

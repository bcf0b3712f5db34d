import ./fixtures { reading_of }

fn selects(arguments: Str, row: Reading) -> Bool {
  cli.parse<Selection>("gust", arguments.words().list()).query().matches(row)
}

fn reading_at(moment: Str) -> Reading {
  Reading { ..reading_of(1, 9, 0), time: Timestamp.parse(moment) }
}

test "--since includes its instant and --before leaves it out, however it's written" {
  limit = each(
    "2017-01-01",
    "2017-01-01T00:00:00Z",
    "2016-12-31T19:00:00-05:00",
    "2016-12-31T23:59:60Z",
    "2017-01-01T00:00:00.0000000009Z",
  )
  (moment, is_earlier) = each(
    ("0000-01-01T00:00:00Z", true),
    ("2016-12-31T23:59:59.999999999Z", true),
    ("2017-01-01T00:00:00Z", false),
    ("9999-12-31T23:59:59.999999999Z", false),
  )
  expect selects("--before {limit}", reading_at(moment)) == is_earlier
  expect selects("--since {limit}", reading_at(moment)) != is_earlier
}

test "a period can be one nanosecond long" {
  period = "--since 2026-12-01 --before 2026-12-01T00:00:00.000000001Z"
  expect selects(period, reading_at("2026-12-01T00:00:00Z"))
  expect not selects(period, reading_at("2026-12-01T00:00:00.000000001Z"))
}

test "a name has to match exactly, and any of several will do" {
  row = reading_of(1, 9, 0)
  other = each("A0", "A010", "a01", "A01,A02")
  expect not selects("--turbine {other}", row)
  expect selects("--turbine {other} --turbine A01", row)
  expect selects("--turbine A01 --turbine {other}", row)
}

test "a name is the bytes that were typed" {
  name = each("Ø".repeat(32), "\u{10fe80}".repeat(16))
  expect Name.read(system.decode_file_name(name)) == Name { turbine: name }
  expect Name.read(system.decode_file_name("{name}x")) is none
  expect Name.read(system.decode_file_name([0xff])) is none
}

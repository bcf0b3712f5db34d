// The options that pick out readings.
import cli
import system
import time { Timestamp }
import ./query { Query }
import ./range { IdRange, Range, every_id, everything }
import ./reading { Reading, Turbine }

pub data Selection {
  power: Range?,        // in kW, such as 2000..2500, 7000.., ..0 or 0
  speed: Range?,        // in m/s, written in the same way
  id: IdRange?,         // written in the same way, with whole numbers
  turbine: List<Name>,  // one of the turbines to pick
  since: Instant?,      // from this time on, such as 2026-12-01T06:00:00Z or 2026-12-01 (in UTC)
  before: Instant?,     // up to this time, which is left out
} where is_in_order(since, before), "--since has to be earlier than --before"

pub Selection is cli.Cli {
  power as "--power RANGE",
  speed as "--speed RANGE",
  id as "--id RANGE",
  turbine as "--turbine NAME",
  since as "--since TIME",
  before as "--before TIME"
}

fn is_in_order(since: Instant?, before: Instant?) -> Bool {
  if since is some(start) and before is some(end) { start.time < end.time } else { true }
}

pub spec fn Selection.asks_for(self, row: Reading) -> Bool {
  (if @power is some(powers) { powers.low <= row.power <= powers.high } else { true })
    and (if @speed is some(speeds) { speeds.low <= row.speed <= speeds.high } else { true })
    and (if @id is some(ids) { ids.low <= row.id <= ids.high } else { true })
    and (if @since is some(start) { start.time <= row.time } else { true })
    and (if @before is some(end) { row.time < end.time } else { true })
    and (@turbine.is_empty() or any name in @turbine { name.turbine == row.turbine })
}

pub fn Selection.query(self) -> Query {
  claim every row: Reading { result.matches(row) == @asks_for(row) }

  Query {
    powers: @power else everything,
    speeds: @speed else everything,
    ids: @id else every_id,
    turbines: @turbine.map(name => name.turbine),
    since: @since?.time,
    before: @before?.time,
  }
}

// A forgotten option, or an empty variable in a script, would otherwise take every reading.
pub fn Selection.is_deliberate(self) -> Bool {
  self != Selection { power: none, speed: none, id: none, turbine: [], since: none, before: none }
    and @power != everything
    and @speed != everything
    and @id != every_id
}

pub data Name { turbine: Turbine }

pub Name is Shown, FromText {
  misfit = "must be 1 to 64 bytes of UTF-8"

  // An argument arrives with some of its bytes escaped, unlike a name in a batch.
  fn read(text: Str) -> Name? {
    Name { turbine: try Turbine.of(try system.raw_name_bytes(text).into_text()) }
  }

  fn text(self) -> Text { system.decode_file_name(@turbine) }
}

pub data Instant { time: Timestamp }

pub Instant is Shown, FromText {
  misfit = "must be a time such as 2026-12-01T06:00:00Z, or a date such as 2026-12-01"

  fn read(text: Str) -> Instant? {
    midnight = time.Date.parse(text).map(date => Timestamp.of(date.start_of_day()))
    Instant { time: try (midnight else Timestamp.read(text)) }
  }

  fn text(self) -> Text { "{@time}" }
}

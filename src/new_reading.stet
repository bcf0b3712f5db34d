// A reading as it arrives, before it has an id, and how it's read from a row of CSV.
import csv
import format
import time
import ./range { Measure }
import ./reading { Reading, Turbine }

pub data NewReading { turbine: Turbine, time: time.Timestamp, speed: Measure, power: Measure }

pub fn NewReading.with_id(self, id: Int) -> Reading {
  Reading { id, turbine: @turbine, time: @time, speed: @speed, power: @power }
}

// csv reads a Row in a NewReading's place, and converts each as it goes, so a batch is held once.
pub NewReading is StandIn {
  fn stand_in(self) -> Row {
    NewReading { turbine, time, speed, power } = self
    Row { turbine, time, speed: Number { value: speed }, power: Number { value: power } }
  }

  fn from_stand_in(take row: Row) -> NewReading? {
    Row { turbine, time, speed, power } = take row
    NewReading { turbine, time, speed: speed.value, power: power.value }
  }
}

data Row { turbine: Turbine, time: time.Timestamp, speed: Number, power: Number }
pub Row is csv.Csv

// A cell that's read as the options are. As a plain Measure, csv would refuse one such as 1e3.
data Number { value: Measure }

Number is csv.Csv {
  fn put_to(self, edit out: csv.Out, _: format.Levels) { out.put_text("{@value}") }

  fn get_from<I: format.Reader of csv.In>(edit input: I, _: format.Levels) -> Number? {
    cell = try input.text()
    value = Measure.read(cell.trim_chars(padding))
    misfit = if cell.is_empty() { empty_number } else { inexact_number }
    Number { value: try input.read_or_unfit(value, misfit) }
  }
}

const inexact_number = "must be a number with at most 3 decimal places"
const empty_number = "is empty, but {inexact_number}"
const padding = ascii_set(" \t")

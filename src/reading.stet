// The table's rows.
import csv
import time
import ./range { Measure }

// The limit lets a reading fit in the smallest page.
pub type Turbine = Text where 1 <= it.size <= 64, "must be 1 to 64 bytes long"

// Ids count from 1, in the order that the readings were inserted, and are never used again.
pub data Reading { id: Int, turbine: Turbine, time: time.Timestamp, speed: Measure, power: Measure }
pub Reading is csv.Csv

// Adds readings to a database.
import ./database { Database }
import ./pager { FreePages }
import ./reading { NewReading }

pub fn add(edit database: Database, edit free: FreePages, batch: [NewReading]) {
  first_id = database.manifest.readings.rows() + 1
  readings = List.filled_by(batch.size, at => batch[at].with_id(first_id + at))
  database.manifest.readings.update(database.pager, edit free, readings)
}

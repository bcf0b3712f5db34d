// Adds readings to a database.
import ./database { Database, Manifest }
import ./new_reading { NewReading }
import ./pager { FreePages }
import ./reading { Reading }
import ./tree { Store }
import ./upkeep

pub fn add(edit database: Database, edit free: FreePages, batch: [NewReading]) {
  spec before = old database.manifest

  // Every reading is still covered or listed, whether bands were kept, split or learned afresh.
  claim every store: Store {
    if succeeds and store.matches_disk() and before.is_exact(store) {
      database.manifest.is_exact(store)
    }
  }

  // The table gains the batch, and loses nothing.
  claim every store: Store {
    if succeeds and store.matches_disk() and before.is_exact(store) {
      adds_batch(before, database.manifest, batch, store)
    }
  }

  // The exception list never grows past a fifth of the table.
  claim every store: Store {
    if succeeds and store.matches_disk() and before.is_exact(store) {
      if before.has_few_exceptions(store) or not batch.is_empty() {
        database.manifest.has_few_exceptions(store)
      }
    }
  }

  // Each reading uses up an id of its own.
  claim every store: Store {
    if succeeds and store.matches_disk() and before.is_exact(store) {
      database.manifest.ids_used() == before.ids_used() + batch.size
    }
  }

  claim every store: Store {
    if succeeds and store.matches_disk() and before.keeps_rules(store) {
      database.manifest.has_unique_ids(store)
    }
  }

  readings = numbered(batch, database.manifest.last_id())
  if readings.is_empty() { return }

  spec added = readings
  exceptions = database.manifest.mapping.admit(readings)
  database.manifest.readings.add(database.pager, edit free, readings)
  prove every store: Store {
    if store.matches_disk() and before.is_exact(store) {
      is_permutation(
        database.manifest.readings.contents(store),
        before.readings.contents(store) + added,
      )
    }
  }

  upkeep.settle(edit database, edit free, exceptions)
}

// Whether the new table has the old one's readings and the batch's, and no others.
pub spec fn adds_batch(
  before: Manifest,
  after: Manifest,
  batch: [NewReading],
  store: Store,
) -> Bool {
  earlier = before.readings.contents(store)
  every reading: Reading {
    after.readings.contents(store).count_of(reading)
      == earlier.count_of(reading) + Int(is_from(batch, before.ids_used(), reading))
  }
}

// Whether this is one of the batch's readings, with the id that its position there gives it.
spec fn is_from(batch: [NewReading], last_id: Int, reading: Reading) -> Bool {
  Reading { id, turbine, time, speed, power } = reading
  last_id < id <= last_id + batch.size
    and batch[id - last_id - 1] == NewReading { turbine, time, speed, power }
}

fn numbered(batch: [NewReading], last_id: Int) -> List<Reading> {
  claim every reading: Reading {
    result.count_of(reading) == Int(is_from(batch, last_id, reading))
  }

  List.filled_by(batch.size, at => batch[at].with_id(last_id + 1 + at))
}

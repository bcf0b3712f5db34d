// Removes readings from a database.
import ./database { Database }
import ./mapping { Mapping }
import ./pager { FreePages }
import ./query { Query }
import ./reading { Reading }
import ./tree { Store }
import ./upkeep

// Returns how many it removed.
pub fn matches(edit database: Database, edit free: FreePages, query: Query) -> Int {
  spec before = old database.manifest

  // The table loses the matches, and nothing else about it changes.
  claim every store: Store {
    if succeeds and store.matches_disk() and before.is_exact(store) {
      every reading: Reading {
        database.manifest.readings.contents(store).count_of(reading)
          == if query.matches(reading) {
            0
          } else {
            before.readings.contents(store).count_of(reading)
          }
      }
    }
  }

  claim every store: Store {
    if succeeds and store.matches_disk() and before.is_exact(store) {
      database.manifest.is_exact(store) and database.manifest.has_few_exceptions(store)
    }
  }

  // No id becomes free again.
  claim if succeeds { database.manifest.ids_used() == before.ids_used() }
  claim every store: Store {
    if succeeds and store.matches_disk() and before.keeps_rules(store) {
      database.manifest.has_unique_ids(store)
    }
  }

  edit manifest = database.manifest
  rows_before = manifest.readings.rows()
  manifest.readings.remove_matches(database.pager, edit free, query, readings => {
    manifest.mapping.dismiss(readings)
  })

  manifest.exceptions.remove_matches(database.pager, edit free, query, _ => {})
  removed = rows_before - manifest.readings.rows()
  manifest.removed_ever += removed

  if manifest.readings.rows() == 0 {
    manifest.mapping = Mapping()
  } else {
    upkeep.settle(edit database, edit free, [])
  }

  removed
}

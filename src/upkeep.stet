// Keeps the mapping and the exception list in step with the table.
import random
import ./database { Database, Manifest }
import ./layout { Layout, Leaf, exception_cost }
import ./learn { Learner, Point }
import ./mapping { Band, Mapping }
import ./pager { FreePages }
import ./query { Query }
import ./range { Range, everything }
import ./reading { Reading }
import ./search
import ./tree { Store }

// A change is large once it's over a quarter of what it's measured against.
const large_change_divisor = 4

// The exception list may have up to a fifth as many rows as the table. After starting over it may
// only have a sixth, which leaves it room to grow.
const rows_per_exception = 5
const rows_per_fresh_exception = 6

// Follows a change to the table. It lists the exceptions that the change added, learns again
// whatever has gone stale, and keeps the list's pages from being mostly empty.
pub fn settle(edit database: Database, edit free: FreePages, take exceptions: List<Reading>) {
  spec before = old database.manifest
  spec unwritten = old exceptions
  claim database.manifest.readings == before.readings
  claim database.manifest.removed_ever == before.removed_ever
  claim every store: Store {
    if succeeds and store.matches_disk() and before.is_exact_with(unwritten, store) {
      database.manifest.is_exact(store) and database.manifest.has_few_exceptions(store)
    }
  }

  layout = layout_of(database)

  // With too many exceptions, there's no point in writing them before starting over.
  can_list = not has_too_many_exceptions(database.manifest, unwritten: exceptions.size)
  if can_list {
    database.manifest.exceptions.add(database.pager, edit free, exceptions)
    for powers in stale_stretches(database.manifest, layout) {
      invariant every store: Store {
        if store.matches_disk() and before.is_exact_with(unwritten, store) {
          database.manifest.is_exact(store)
        }
      }

      install(edit database, edit free, relearn(database, powers, layout), layout)
    }
  }

  if not can_list or has_too_many_exceptions(database.manifest) {
    install(edit database, edit free, start_over(database, layout), layout)
  }

  if database.manifest.exceptions.is_sparse(database.pager) {
    database.manifest.exceptions.repack(database.pager, edit free)
  }
}

fn has_too_many_exceptions(manifest: Manifest, unwritten: Int = 0) -> Bool {
  rows_per_exception * (manifest.exceptions.rows() + unwritten) > manifest.readings.rows()
}

// Learns the whole table afresh. Unless that gets well below the limit on exceptions, the next
// insert might have to do it again, so it settles for one band that covers everything.
fn start_over(database: Database, layout: Layout) -> Relearned {
  claim if succeeds { result.powers == everything }

  // The sixth is written out, so that this checks the constant too.
  claim if succeeds {
    result.exceptions.is_empty() or 6 * result.exceptions.size <= database.manifest.readings.rows()
  }

  claim every store: Store {
    if succeeds and store.matches_disk() and database.manifest.has_sound_trees(store) {
      result.suits(database.manifest, store)
    }
  }

  fresh = relearn(database, everything, layout)
  if rows_per_fresh_exception * fresh.exceptions.size <= database.manifest.readings.rows() {
    return fresh
  }

  readmit(database, everything, Mapping())
}

fn layout_of(database: Database) -> Layout {
  leaves = database.manifest.readings.links(database.pager).filter(link => link.is_leaf())
  Layout(leaves.map(link => Leaf { speeds: link.keys, rows: link.rows }))
}

// Neighbors that are both stale are learned again as one, which is how bands get merged.
fn stale_stretches(manifest: Manifest, layout: Layout) -> List<Range> {
  var stretches = List<Range>()
  for run in manifest.mapping.bands.chunks_by(band => is_stale(band, manifest, layout)) {
    if is_stale(run[0], manifest, layout) {
      stretches.push(Range { low: run[0].powers.low, high: run[run.size - 1].powers.high })
    }
  }

  stretches
}

// There are three reasons to learn a band again: it has grown dearer, it has lost readings of its
// own, or the table around it has lost readings. Removals need the last two, since they can spoil
// a band without making it dearer.
fn is_stale(band: Band, manifest: Manifest, layout: Layout) -> Bool {
  has_grown_dearer(band, layout) or has_lost_own_rows(band) or has_table_lost_rows(band, manifest)
}

// Inserts add exceptions to a band, and rows for its searches to read past.
fn has_grown_dearer(band: Band, layout: Layout) -> Bool {
  is_large_change(layout.cost_of(band) - band.learned_cost, band.learned_cost)
}

// It may be left with ranges that it no longer needs. Each row that it lost was worth covering for
// up to the price of an exception.
fn has_lost_own_rows(band: Band) -> Bool {
  is_large_change(band.removed_since_learning * exception_cost, band.learned_cost)
}

// A band is shaped by the other bands' readings too, since its searches have to read past them.
// Where they swamped its own, it was left coarse, or with no ranges at all, and so it can be stale
// without having lost a row.
fn has_table_lost_rows(band: Band, manifest: Manifest) -> Bool {
  is_large_change(manifest.removed_ever - band.removed_ever_at_learning, manifest.readings.rows())
}

// Waiting for a large change keeps learning in proportion to what's inserted or removed.
fn is_large_change(change: Int, whole: Int) -> Bool { large_change_divisor * change > whole }

// A mapping with new bands for `powers`, and all the exceptions in that range.
data Relearned { powers: Range, mapping: Mapping, exceptions: List<Reading> }

// Whether it has just the table's uncovered readings in its range, and changes no other's cover.
spec fn Relearned.suits(self, manifest: Manifest, store: Store) -> Bool {
  every reading: Reading {
    is_listed = @powers.has(reading.power) and not @mapping.covers(reading)
    stored = manifest.readings.contents(store).count_of(reading)
    @exceptions.count_of(reading) == (if is_listed { stored } else { 0 })
      and (@powers.has(reading.power)
        or @mapping.covers(reading) == manifest.mapping.covers(reading))
  }
}

// Learning some of the bands relies on the exception list. Learning them all doesn't.
spec fn can_relearn(manifest: Manifest, powers: Range, store: Store) -> Bool {
  if powers == everything { manifest.has_sound_trees(store) } else { manifest.is_exact(store) }
}

// Learns from a sample of about `max_points` readings at most, so that its memory stays bounded.
// That has to leave many points for each band, or the gaps between them fill with exceptions.
fn relearn(
  database: Database,
  powers: Range,
  layout: Layout,
  max_points: Int = 500_000,
) -> Relearned {
  claim if succeeds { result.powers == powers }
  claim every store: Store {
    if succeeds and store.matches_disk() and can_relearn(database.manifest, powers, store) {
      result.suits(database.manifest, store)
    }
  }

  old_bands = database.manifest.mapping.bands.filter(band => powers.contains(band.powers))
  weight = 1 + old_bands.sum(band => band.rows) / max_points
  var points = List<Point>(), rng = random.new(layout.rows())
  var stored = find_stored(database.manifest, powers)
  while stored.next(database.pager) is some(readings) {
    for row in readings {
      if rng.below(weight) == 0 { points.push(Point { speed: row.speed, power: row.power }) }
    }
  }

  bands = Learner { layout, weight }.bands_for(powers, points)
  readmit(database, powers, database.manifest.mapping.with_bands(powers, bands))
}

fn readmit(database: Database, powers: Range, take mapping: Mapping) -> Relearned {
  claim if succeeds { result.powers == powers }
  claim if succeeds {
    every reading in result.exceptions { not mapping.covers(reading) }
  }

  claim if succeeds {
    every reading: Reading { result.mapping.covers(reading) == mapping.covers(reading) }
  }

  claim every store: Store {
    if succeeds and store.matches_disk() and can_relearn(database.manifest, powers, store) {
      every reading: Reading {
        is_listed = powers.has(reading.power) and not mapping.covers(reading)
        result.exceptions.count_of(reading)
          == if is_listed {
            database.manifest.readings.contents(store).count_of(reading)
          } else {
            0
          }
      }
    }
  }

  var exceptions = List<Reading>(), stored = find_stored(database.manifest, powers)
  spec started = stored
  spec given = mapping
  while stored.next(database.pager) is some(readings) {
    invariant every store: Store {
      if store.matches_disk() and started.is_sound(store) {
        stored.is_sound(store) and every reading: Reading {
          found = started.copies_left(store, reading) - stored.copies_left(store, reading)
          exceptions.count_of(reading) == if given.covers(reading) { 0 } else { found }
        }
      }
    }

    exceptions.append(mapping.admit(readings))
  }

  Relearned { powers, mapping, exceptions }
}

// The old bands find their own readings, so learning a few of them doesn't take a scan. Learning
// them all must scan, since `start_over` runs when the exception list may be incomplete.
fn find_stored(manifest: Manifest, powers: Range) -> search.Search {
  search.start(manifest, Query { powers }, if powers == everything { :scan } else { :mapping })
}

fn install(
  edit database: Database,
  edit free: FreePages,
  take relearned: Relearned,
  layout: Layout,
) {
  spec before = old database.manifest
  claim database.manifest.readings == before.readings
  claim every store: Store {
    if succeeds
        and store.matches_disk()
        and can_relearn(before, relearned.powers, store)
        and relearned.suits(before, store) {
      database.manifest.is_exact(store)
    }
  }

  claim every store: Store {
    if succeeds
        and store.matches_disk()
        and before.has_sound_trees(store)
        and relearned.powers == everything {
      is_permutation(database.manifest.exceptions.contents(store), relearned.exceptions)
    }
  }

  Relearned { powers, mapping, exceptions } = take relearned
  database.manifest.mapping = mapping
  database.manifest.mapping.record_learning(
    powers,
    database.manifest.removed_ever,
    band => layout.cost_of(band),
  )

  // The old exceptions go first, or a few new ones would be spread over all the leaves they had.
  database.manifest.exceptions.remove_keys(database.pager, edit free, powers)
  database.manifest.exceptions.add(database.pager, edit free, exceptions)
}

// Plans a search, and runs it.
import ./database { Database, Manifest }
import ./pager { Pager }
import ./query { Query, Rewrite }
import ./range { Range, any_has }
import ./reading { Reading }
import ./tree { Cursor, Store }

pub type Method = mapping | scan

// How many pages each method would read.
pub data Estimate { mapping_pages: Int, scan_pages: Int }

pub fn Estimate.best_method(self) -> Method {
  claim (result == :scan) == (@mapping_pages > @scan_pages)

  // The mapping never makes a search dearer than it would be with no mapping at all.
  claim @pages_for(result) <= @scan_pages

  if @mapping_pages > @scan_pages { :scan } else { :mapping }
}

pub fn Estimate.pages_for(self, method: Method) -> Int {
  match method {
    :mapping => @mapping_pages
    :scan => @scan_pages
  }
}

pub fn estimate(database: Database, query: Query) -> Estimate {
  Database { pager, manifest } = database
  rewrite = query.rewrite(manifest.mapping)
  Estimate {
    mapping_pages: manifest.readings.pages_to_read(pager, rewrite.speeds)
      + manifest.exceptions.pages_to_read(pager, [query.powers]),
    scan_pages: manifest.readings.pages_to_read(pager, [query.speeds]),
  }
}

pub data Report {
  speeds: List<Range>,  // What was read of the table.
  matches: Int = 0,
  from_exceptions: Int = 0,  // These are among the matches.
  rows_read: Int = 0,
  pages_read: Int = 0,
  wasted_pages: Int = 0,  // Leaves that gave no match.
}

pub fn Report.wasted_rows(self) -> Int { @rows_read - @matches }

fn Report.count_leaf(edit self, rows: Int, matches: Int) {
  @rows_read += rows
  @matches += matches
  if matches == 0 { @wasted_pages += 1 }
}

// A search that's under way. A scan keeps the query's own speeds, and reads no exceptions.
pub type Search { rewrite: Rewrite, table: Cursor, exceptions: Cursor, counts: Report }

// Whether each match is in the ranges of the cursor that has to give it.
pub spec fn Search.is_sound(self, store: Store) -> Bool {
  @table.is_sound(store)
    and @table.order == :speed
    and @table.ranges == @rewrite.speeds
    and @exceptions.is_sound(store)
    and @exceptions.order == :power
    and every reading: Reading {
      if @rewrite.query.matches(reading) {
        any_has(@table.ranges, reading.speed) or any_has(@exceptions.ranges, reading.power)
      }
    }
}

// How many more times the search will give this reading.
pub spec fn Search.copies_left(self, store: Store, reading: Reading) -> Int {
  if not @rewrite.query.matches(reading) { return 0 }
  if any_has(@table.ranges, reading.speed) { return @table.copies_left(store, reading) }
  @exceptions.copies_left(store, reading)
}

// Whether it reads the ranges that this method calls for.
pub spec fn Search.follows(self, method: Method, query: Query, manifest: Manifest) -> Bool {
  match method {
    :scan => @table.ranges == [query.speeds] and @exceptions.ranges.is_empty()
    :mapping => @table.ranges == query.rewrite(manifest.mapping).speeds
      and @exceptions.ranges == [query.powers]
  }
}

pub fn start(manifest: Manifest, query: Query, method: Method) -> Search {
  claim result.follows(method, query, manifest)

  claim every store: Store {
    if manifest.has_sound_trees(store) { result.is_sound(store) }
  }

  claim every store: Store {
    if method == :scan or manifest.is_exact(store) {
      every reading: Reading {
        result.copies_left(store, reading)
          == if query.matches(reading) {
            manifest.readings.contents(store).count_of(reading)
          } else {
            0
          }
      }
    }
  }

  (rewrite, powers): (Rewrite, List<Range>) = match method {
    :mapping => (query.rewrite(manifest.mapping), [query.powers])
    :scan => (Rewrite { query, speeds: [query.speeds] }, [])
  }

  Search {
    table: manifest.readings.leaves(rewrite.speeds),
    exceptions: manifest.exceptions.leaves(powers),
    counts: Report { speeds: rewrite.speeds },
    rewrite,
  }
}

// The matches in the next leaf, or none when the search is over.
pub fn Search.next(edit self, pager: Pager) -> List<Reading>? {
  claim every store: Store {
    if succeeds and store.matches_disk() and (old self).is_sound(store) {
      @is_sound(store) and every reading: Reading {
        (old self).copies_left(store, reading)
          == if result is some(found) {
            found.count_of(reading) + @copies_left(store, reading)
          } else {
            0
          }
      }
    }
  }

  claim @table.ranges == old @table.ranges and @exceptions.ranges == old @exceptions.ranges
  claim if succeeds {
    @counts.matches == old @counts.matches + (result else []).size
  }

  if @table.next(pager) is some(leaf) {
    found = @rewrite.filter_table(leaf)
    @counts.count_leaf(leaf.size, found.size)
    return found
  }

  leaf = try @exceptions.next(pager)
  found = @rewrite.filter_exceptions(leaf)
  @counts.count_leaf(leaf.size, found.size)
  @counts.from_exceptions += found.size
  found
}

pub fn Search.report(self) -> Report {
  Report { ..@counts, pages_read: @table.pages_read + @exceptions.pages_read }
}

pub data Answer { matches: List<Reading>, report: Report }

// Runs a search to its end. If it only counts, its memory doesn't grow with the matches.
pub fn run(database: Database, query: Query, method: Method, only_counts: Bool = false) -> Answer {
  // By either method, it finds exactly the table's readings that match, once each.
  claim every store: Store {
    if succeeds and not only_counts and store.matches_disk() and database.manifest.is_exact(store) {
      every reading: Reading {
        result.matches.count_of(reading)
          == if query.matches(reading) {
            database.manifest.readings.contents(store).count_of(reading)
          } else {
            0
          }
      }
    }
  }

  claim if succeeds and not only_counts { result.report.matches == result.matches.size }

  // Both methods give the same answer, so only this says that it uses the one it was given.
  claim before Search.next(stepped, _) { stepped.follows(method, query, database.manifest) }

  var search = start(database.manifest, query, method), matches = List<Reading>()
  spec started = search
  while search.next(database.pager) is some(found) {
    invariant every store: Store {
      if not only_counts and store.matches_disk() and started.is_sound(store) {
        search.is_sound(store) and every reading: Reading {
          started.copies_left(store, reading)
            == matches.count_of(reading) + search.copies_left(store, reading)
        }
      }
    }

    if not only_counts { matches.append(found) }
  }

  Answer { matches, report: search.report() }
}

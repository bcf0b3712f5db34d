// Plans a search, and runs it.
import ./database { Database }
import ./query { Query, Rewrite }
import ./range { Range }
import ./reading { Reading }

pub type Method = mapping | scan

// How many pages each method would read.
pub data Estimate { mapping_pages: Int, scan_pages: Int }

pub fn Estimate.best_method(self) -> Method {
  claim (result == :scan) == (@mapping_pages > @scan_pages)

  // The mapping never makes a search dearer than it would be with no mapping at all.
  claim @pages_for(result) <= @scan_pages

  if @mapping_pages > @scan_pages { :scan } else { :mapping }
}

pub fn Estimate.pages_for(self, method: Method) -> Int {
  match method {
    :mapping => @mapping_pages
    :scan => @scan_pages
  }
}

pub fn estimate(database: Database, query: Query) -> Estimate {
  Database { pager, manifest } = database
  rewrite = query.rewrite(manifest.mapping)
  Estimate {
    mapping_pages: manifest.readings.pages_to_read(pager, rewrite.speeds)
      + manifest.exceptions.pages_to_read(pager, [query.powers]),
    scan_pages: manifest.readings.pages_to_read(pager, [query.speeds]),
  }
}

pub data Report {
  speeds: List<Range>,  // What was read of the table.
  matches: Int = 0,
  from_exceptions: Int = 0,  // These are among the matches.
  rows_read: Int = 0,
  pages_read: Int = 0,
  wasted_pages: Int = 0,  // Leaves that gave no match.
}

pub fn Report.wasted_rows(self) -> Int { @rows_read - @matches }

fn Report.count_leaf(edit self, rows: Int, matches: Int) {
  @rows_read += rows
  @matches += matches
  if matches == 0 { @wasted_pages += 1 }
}

// Passes `emit` the matches, a page's worth at a time.
pub fn run(database: Database, query: Query, method: Method, emit: fn([Reading])) -> Report {
  match method {
    :mapping => follow(database, query.rewrite(database.manifest.mapping), emit)
    :scan => scan(database, query, emit)
  }
}

fn scan(database: Database, query: Query, emit: fn([Reading])) -> Report {
  var report = Report { speeds: [query.speeds] }
  pages_read = database.manifest.readings.each_leaf(database.pager, [query.speeds], leaf => {
    found = query.filter(leaf)
    report.count_leaf(leaf.size, found.size)
    emit(found)
  })

  Report { ..report, pages_read }
}

fn follow(database: Database, rewrite: Rewrite, emit: fn([Reading])) -> Report {
  Database { pager, manifest } = database
  var report = Report { speeds: rewrite.speeds }
  table_pages = manifest.readings.each_leaf(pager, rewrite.speeds, leaf => {
    found = rewrite.filter_table(leaf)
    report.count_leaf(leaf.size, found.size)
    emit(found)
  })

  exception_pages = manifest.exceptions.each_leaf(pager, [rewrite.query.powers], leaf => {
    found = rewrite.filter_exceptions(leaf)
    report.count_leaf(leaf.size, found.size)
    report.from_exceptions += found.size
    emit(found)
  })

  Report { ..report, pages_read: table_pages + exception_pages }
}

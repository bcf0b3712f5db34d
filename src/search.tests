import system { FakeDisk }
import ./database { change, create, view }
import ./fixtures { between, sample_batch }
import ./insert
import ./sample

with Fs, Disk, FileInfo, FileControl = FakeDisk.new()

const farm_rows = 4000

// Searches a sample farm as the planner chooses, and checks the answer and the estimate.
fn planned(query: Query) -> (Method, Estimate, Report) {
  create("db", 512)
  change(
    "db",
    (edit opened, edit free) => insert.add(edit opened, edit free, sample_batch(farm_rows, 1)),
  )
  view("db", opened => {
    pages = estimate(opened, query)
    method = pages.best_method()
    var found = List<Reading>()
    report = run(opened, query, method, matches => found.extend(matches))
    expect found.sorted_by(reading => reading.id) == query.filter(sample.readings(farm_rows, 1))
    expect report.matches == found.size and report.pages_read == pages.pages_for(method)
    (method, pages, report)
  })
}

test "a narrow search reads a small part of the table" {
  (method, pages, report) = planned(Query { powers: between(2000, 2500) })
  expect method == :mapping and report.matches > 100
  expect report.pages_read * 5 < pages.scan_pages
}

test "turbines that stopped in a good wind come from the exception list" {
  (method, pages, report) = planned(Query { powers: between(0, 0), speeds: between(6, 20) })
  expect method == :mapping and report.pages_read * 10 < pages.scan_pages

  // The other four happen to lie between 10 and 10.07 m/s, which is worth a range of its own.
  expect (report.matches, report.from_exceptions) == (54, 50)
}

test "the planner scans if the ranges take in the whole table, or power doesn't matter" {
  (method, pages, _) =
    planned(each(Query { powers: between(0, 9000) }, Query { speeds: between(5, 6) }))
  expect method == :scan and pages.mapping_pages > pages.scan_pages
}

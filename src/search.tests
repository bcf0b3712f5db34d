import system { FakeDisk }
import ./database { create, view }
import ./fixtures { between, commit, line_with_outliers }
import ./range { everything }
import ./sample
import ./tree { Tree }

with Fs, Disk, FileInfo, FileControl = FakeDisk.new()

const farm_rows = 4000

// Searches a sample farm as the planner chooses, and checks the answer and the estimate.
fn planned(query: Query) -> (Method, Estimate, Report) {
  create("db", 512)
  _ = commit(sample.readings(farm_rows, 1))
  view("db", opened => {
    pages = estimate(opened, query)
    method = pages.best_method()
    Answer { matches: found, report } = run(opened, query, method)
    expect found.sorted_by(reading => reading.id) == query.filter(sample.readings(farm_rows, 1))
    expect report.matches == found.size and report.pages_read == pages.pages_for(method)
    (method, pages, report)
  })
}

test "a narrow search reads a small part of the table" {
  (method, pages, report) = planned(Query { powers: between(2000, 2500) })
  expect method == :mapping and report.matches > 100
  expect report.pages_read * 5 < pages.scan_pages
}

test "turbines that stopped in a good wind come from the exception list" {
  (method, pages, report) = planned(Query { powers: between(0, 0), speeds: between(6, 20) })
  expect method == :mapping and report.pages_read * 10 < pages.scan_pages

  // The other four happen to lie between 10 and 10.07 m/s, which is worth a range of its own.
  expect (report.matches, report.from_exceptions) == (54, 50)
}

test "the planner scans if the ranges take in the whole table, or power doesn't matter" {
  (method, pages, _) =
    planned(each(Query { powers: between(0, 9000) }, Query { speeds: between(5, 6) }))
  expect method == :scan and pages.mapping_pages > pages.scan_pages
}

// The readings in each of the tree's leaves that's on one of these pages.
fn leaves_on(pages: [Int], tree: Tree, opened: Database) -> List<List<Reading>> {
  links = tree.links(opened.pager).filter(link => link.is_leaf() and pages.has(link.address.page))
  links.map(link => {
    var leaves = Tree { ..tree, root: link }.leaves([everything])
    leaves.next(opened.pager) else panic("the link is to a leaf")
  })
}

test "a report counts what the disk was asked for, in the table and in the exception list" {
  create("db", 256)
  _ = commit(line_with_outliers())

  method = each(Method.all)
  query = Query {
    powers: each(between(101, 103), between(100, 180), between(400, 500), everything),
    speeds: each(between(0, 120), everything),
  }

  view("db", opened => {
    expect opened.manifest.exceptions.pages() > 2
    earlier_reads = Disk.read_at.calls.size
    report = run(opened, query, method, only_counts: true).report
    pages = Disk.read_at.calls[earlier_reads..].map(call => call.args.at / 256)
    table = leaves_on(pages, opened.manifest.readings, opened)
    listed = leaves_on(pages, opened.manifest.exceptions, opened)

    // A match is credited to the table if its speed was searched there.
    matches = query.filter(line_with_outliers())
    by_speed = matches.filter(row => report.speeds.any(speeds => speeds.has(row.speed)))
    by_list = matches.filter(row => not by_speed.has(row))
    expect report == Report {
      speeds: report.speeds,
      matches: matches.size,
      from_exceptions: by_list.size,
      rows_read: (table + listed).sum(leaf => leaf.size),
      pages_read: pages.size,
      wasted_pages: table.count(leaf => not leaf.any(row => by_speed.has(row)))
        + listed.count(leaf => not leaf.any(row => by_list.has(row))),
    }
  })
}

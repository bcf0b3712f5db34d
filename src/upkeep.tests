import system { FakeDisk }
import ./database { change, create }
import ./fixtures { Fault, between, commit, reading_of, spoiled, straight_line, whole }
import ./sample

with Fs, Disk, FileInfo, FileControl = FakeDisk.new()

test "an insert brings the exceptions within the limit, even if no band is stale" {
  _ = straight_line()

  // List the lowest 400 powers, which is just a fifth of the table, and let no band look dearer.
  listed = Band { powers: Range { low: everything.low, high: 399 }, speeds: [] }
  rest = Band { powers: Range { low: 399.001, high: everything.high }, speeds: [everything] }
  change("db", (edit opened, edit free) => {
    two_bands = readmit(opened, everything, Mapping().with_bands(everything, [listed, rest]))
    install(edit opened, edit free, two_bands, layout_of(opened))
    opened.manifest.mapping.record_learning(everything, 0, _ => 1_000_000)
  })

  covered = reading_of(0, 1000, 1000)
  outlier = reading_of(0, 1000, 0)
  expect commit([covered, covered, covered, covered, outlier]).exceptions.rows() == 401
  expect commit([outlier]).exceptions.rows() <= 2
}

test "bands that are learned from a sample still account for every reading" {
  create("db", 4096)
  before = commit(List.filled_by(8000, at => reading_of(0, whole(at), whole(at))))
  change("db", (edit opened, edit free) => {
    layout = layout_of(opened)
    install(edit opened, edit free, relearn(opened, everything, layout, max_points: 3000), layout)
  })

  after = commit([])
  expect after.mapping != before.mapping and after.mapping.bands.size > 30
}

// `commit` checks how full the list is.
test "whatever was wrong with earlier readings, good ones leave the exception list packed" {
  run_as_written()
  create("db", 512)
  _ = commit(spoiled(sample.readings(8000, 2), speeds: each(Fault.all), powers: each(Fault.all)))
  for seed in 3..5 { _ = commit(sample.readings(1000, seed)) }
}

test "an exception list that's already sparse is packed by the next change" {
  _ = straight_line()
  _ = commit(
    List.filled_by(40, at => reading_of(0, whole((50 * at + 1000) % 2000), whole(50 * at)))
  )

  // Push the exceptions apart with others, and take those out again.
  change("db", (edit opened, edit free) => {
    edit listed = opened.manifest.exceptions
    expect listed.rows() == 40
    for power in 1..2000 by 50 {
      listed.add(opened.pager, edit free, List.filled(30, reading_of(0, 0, whole(power))))
    }

    for power in 1..2000 by 50 {
      listed.remove_keys(opened.pager, edit free, between(power, power))
    }

    expect listed.rows() == 40 and listed.pages() > 20
  })

  expect commit([reading_of(0, 7, 7)]).exceptions.pages() <= 3
}

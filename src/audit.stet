// Reads a whole database, and checks that its parts agree.
import ./database { Database }
import ./mapping { Band, Mapping }
import ./pager { Damaged, Pager }
import ./range { everything }
import ./reading { Reading }
import ./tree { Tree }

pub fn check(database: Database) {
  Database { pager, manifest } = database
  uncounted = manifest.mapping.bands.map(band => Band { ..band, rows: 0, exceptions: 0 })
  var recounted = Mapping().with_bands(everything, uncounted)
  var uncovered = List<Reading>(), listed = List<Reading>()
  read_checked(manifest.readings, pager, leaf => uncovered.append(recounted.admit(leaf)))
  read_checked(manifest.exceptions, pager, leaf => listed.extend(leaf))

  uncovered.sort_by_int(reading => reading.id)
  listed.sort_by_int(reading => reading.id)
  if listed != uncovered {
    fail Damaged { problem: "the exception list doesn't match the readings outside the ranges" }
  }

  if recounted != manifest.mapping { fail Damaged { problem: "a band's counts are wrong" } }
}

fn read_checked(tree: Tree, pager: Pager, visit: fn([Reading])) {
  var previous = everything.low, is_sorted = true, rows = 0, leaves = tree.leaves([everything])
  while leaves.next(pager) is some(leaf) {
    for reading in leaf {
      if tree.order.key(reading) < previous { is_sorted = false }
      previous = tree.order.key(reading)
    }

    rows += leaf.size
    visit(leaf)
  }

  if not is_sorted or rows != tree.rows() or leaves.pages_read != tree.pages() {
    fail Damaged { problem: "the tree by {tree.order.name} is out of order or miscounted" }
  }
}

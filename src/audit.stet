// Reads a whole database, and checks that its parts agree.
import ./database { Database }
import ./mapping { Band, Mapping }
import ./pager { Damaged, Pager }
import ./range { everything }
import ./reading { Reading }
import ./tree { Column, Link, Node, Tree, read_node }

pub fn check(database: Database) {
  Database { pager, manifest } = database
  uncounted = manifest.mapping.bands.map(band => Band { ..band, rows: 0, exceptions: 0 })
  var recounted = Mapping().with_bands(everything, uncounted)
  var uncovered = List<Reading>(), listed = List<Reading>()
  read_checked(manifest.readings, :speed, pager, leaf => uncovered.append(recounted.admit(leaf)))
  read_checked(manifest.exceptions, :power, pager, leaf => listed.extend(leaf))

  uncovered.sort_by_int(reading => reading.id)
  listed.sort_by_int(reading => reading.id)
  if listed != uncovered {
    fail Damaged { problem: "the exception list doesn't match the readings outside the ranges" }
  }

  if recounted != manifest.mapping { fail Damaged { problem: "a band's counts are wrong" } }
}

fn read_checked(tree: Tree, order: Column, pager: Pager, visit: fn([Reading])) {
  var previous = everything.low, is_sound = tree.order == order
  for link in tree.links(pager) {
    node = read_node(pager, link.address)
    if not sums_up(link, node, order) { is_sound = false }
    :leaf(readings) = node else continue
    for reading in readings {
      if order.key(reading) < previous { is_sound = false }
      previous = order.key(reading)
    }

    visit(readings)
  }

  if not is_sound {
    fail Damaged { problem: "the tree by {tree.order.name} is out of order or miscounted" }
  }
}

// Searches, estimates and inserts believe what a link says without reading its node.
fn sums_up(link: Link, node: Node, order: Column) -> Bool {
  match node {
    :leaf(readings) => link.pages == 1
      and link.rows == readings.size
      and readings.all(reading => link.keys.has(order.key(reading)))
    :branch(children) => children.size > 0
      and link.pages == 1 + children.sum(child => child.pages)
      and link.rows == children.sum(child => child.rows)
      and children.all(child => link.keys.contains(child.keys))
  }
}

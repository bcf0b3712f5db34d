import bytes
import system { FakeDisk }
import ./database { change, create, view }
import ./fixtures { between, commit, reading_of }
import ./range { step }
import ./sample
import ./tree { Link }

with Fs, Disk, FileInfo, FileControl = FakeDisk.new()

const mismatch = "the exception list doesn't match the readings outside the ranges"

table Disagreement | problem: Str {
  lost_exceptions  | mismatch
  stray_exception  | mismatch
  miscounted_band  | "a band's counts are wrong"
  wrong_order      | "the tree by power is out of order or miscounted"
}

fn problem_found() -> Text? {
  view("db", check) catch Damaged(damage) { return damage.problem }
  none
}

test "each way for the parts to disagree is found" {
  create("db", 256)
  _ = commit(sample.readings(400, 1))
  view("db", check)

  disagreement = each(Disagreement.all)
  stray = [reading_of(1, 10, 0)]
  change("db", (edit opened, edit free) => match disagreement {
    :lost_exceptions => opened.manifest.exceptions.root = none
    :stray_exception => opened.manifest.exceptions.add(opened.pager, edit free, stray)
    :miscounted_band => _ = opened.manifest.mapping.admit(stray)
    :wrong_order => opened.manifest.readings.order = :power
  })

  expect problem_found() == disagreement.problem
}

type LinkFault = high_start | low_end | extra_row | extra_page

fn LinkFault.apply(self, edit link: Link) {
  match self {
    :high_start => link.keys.low += step
    :low_end => link.keys.high -= step
    :extra_row => link.rows += 1
    :extra_page => link.pages += 1
  }
}

// A search skips a subtree by its link's keys, so keys that are too narrow would hide readings.
test "a link that's untrue to its leaf or its branch is found" {
  (page_size, is_leaf) = each((256, false), (65_536, true))
  create("db", page_size)
  _ = commit(sample.readings(400, 1))
  expect problem_found() is none

  fault = each(LinkFault.all)
  change("db", (edit opened, edit _free) => {
    edit root = opened.manifest.readings.root else panic("the table has readings")
    expect root.is_leaf() == is_leaf
    fault.apply(edit root)
  })

  expect problem_found() == "the tree by speed is out of order or miscounted"
}

test "a page with the right checksum is still found if it's out of order, or isn't a node" {
  backwards = bytes.encode(Node.leaf([reading_of(1, 9, 0), reading_of(2, 8, 0)]))
  (contents, problem) = each(
    (backwards[..], "the tree by speed is out of order or miscounted"),
    (backwards[..10], "page 0 can't be decoded"),
  )

  create("db", 256)
  change("db", (edit opened, edit free) => {
    address = opened.pager.write(edit free, contents)
    opened.manifest.readings.root = Link { address, keys: between(8, 9), rows: 2, pages: 1 }
  })

  expect problem_found() == problem
}

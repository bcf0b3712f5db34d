import system { FakeDisk }
import ./database { change, create, view }
import ./fixtures { reading_of, sample_batch }
import ./insert

with Fs, Disk, FileInfo, FileControl = FakeDisk.new()

const mismatch = "the exception list doesn't match the readings outside the ranges"

table Fault       | problem: Str {
  lost_exceptions | mismatch
  stray_exception | mismatch
  miscounted_band | "a band's counts are wrong"
  wrong_order     | "the tree by power is out of order or miscounted"
}

test "each way for the parts to disagree is found" {
  create("db", 256)
  change("db", (edit opened, edit free) => insert.add(edit opened, edit free, sample_batch(400, 1)))
  view("db", check)

  fault = each(Fault.all)
  stray = [reading_of(1, 10, 0)]
  change("db", (edit opened, edit free) => match fault {
    :lost_exceptions => opened.manifest.exceptions.root = none
    :stray_exception => opened.manifest.exceptions.update(opened.pager, edit free, stray)
    :miscounted_band => _ = opened.manifest.mapping.admit(stray)
    :wrong_order => opened.manifest.readings.order = :power
  })

  problem = view("db", opened => {
    check(opened)
    ""
  }) catch Damaged(damage) {
    damage.problem
  }

  expect problem == fault.problem
}

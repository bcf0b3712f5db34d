import io
import random
import system { FakeDisk }
import time
import ./fixtures { between, reading_of, whole }
import ./range { everything }

with Fs, Disk, FileInfo, FileControl = FakeDisk.new()

type Speed = Int where 0 <= it <= 20
data Step { added: u8, removed: (Speed, Speed)?, searched: (Speed, Speed) }
type Steps = List<Step> where it.size <= 8

fn Tree.readings_in(self, pager: Pager, keys: Range) -> List<Reading> {
  var found = List<Reading>(), leaves = @leaves([keys])
  while leaves.next(pager) is some(leaf) { found.append(leaf) }
  expect leaves.pages_read == @pages_to_read(pager, [keys])
  found.filter(reading => keys.has(reading.speed))
}

test "a tree agrees with a sorted list, and leaves its last version whole" (
  steps: Steps,
  seed: u8,
) {
  pager = Pager(io.open_to_write("pages"), 256)
  var tree = Tree { order: :speed }, model = List<Reading>(), rng = random.new(seed)
  for at, step in steps {
    old_tree = tree
    old_model = model
    added = List.filled_by(step.added, i => reading_of(at * 256 + i, whole(rng.below(21)), 0))
    removed = step.removed.map(((one, other)) => between(one, other))
    var free = FreePages.all_but(tree.links(pager).map(link => Int(link.address.page)))
    tree.update(pager, edit free, added, removed)

    if removed is some(keys) { model.retain(reading => not keys.has(reading.speed)) }
    model = (model + added).sorted_by(reading => reading.speed)

    searched = between(step.searched.0, step.searched.1)
    expect tree.readings_in(pager, searched) == model.filter(reading => searched.has(reading.speed))
    expect tree.readings_in(pager, everything) == model
    expect tree.rows() == model.size and tree.pages() == tree.links(pager).size
    expect old_tree.readings_in(pager, everything) == old_model
  }
}

test "adding one reading only writes the path to its leaf" {
  pager = Pager(io.open_to_write("pages"), 1024)
  var tree = Tree { order: :speed }, free = FreePages.all_but([])
  tree.update(pager, edit free, List.filled_by(5000, i => reading_of(i, whole(i), 0)))
  pages_before = free.taken.size
  tree.update(pager, edit free, [reading_of(5000, 2500, 0)])
  expect pages_before > 60 and free.taken.size - pages_before <= 5
}

test "pages fill up when many small batches repeat a few keys" {
  pager = Pager(io.open_to_write("pages"), 512)
  readings = List.filled_by(1500, i => reading_of(i, whole(i % 3), 0))
  var at_once = Tree { order: :speed }, bit_by_bit = Tree { order: :speed }
  var free = FreePages.all_but([])
  at_once.update(pager, edit free, readings)
  for batch in readings.chunks(15) { bit_by_bit.update(pager, edit free, copy batch) }
  expect bit_by_bit.pages() <= at_once.pages() * 6 / 5
}

test "the largest readings fit in the smallest pages" {
  pager = Pager(io.open_to_write("pages"), 256)
  largest = Reading {
    id: Int.max_value(),
    turbine: "x".repeat(64),
    time: time.Timestamp.parse("9999-12-31T23:59:59.999999999Z"),
    speed: everything.low,
    power: everything.high,
  }

  var tree = Tree { order: :speed }, free = FreePages.all_but([])
  tree.update(pager, edit free, List.filled(50, largest))
  expect tree.readings_in(pager, everything) == List.filled(50, largest)
}

import random
import system { FakeDisk }
import time
import ./fixtures { between, open_pager, reading_of, whole }
import ./range { IdRange }

with Fs, Disk, FileInfo, FileControl = FakeDisk.new()

type Speed = Int where 0 <= it <= 20
data Step { added: u8, removed: (Speed, Speed)?, searched: (Speed, Speed) }
type Steps = List<Step> where it.size <= 8

fn Tree.readings_in(self, pager: Pager, keys: Range) -> List<Reading> {
  var found = List<Reading>(), leaves = @leaves([keys])
  while leaves.next(pager) is some(leaf) { found.append(leaf) }
  expect leaves.pages_read == @pages_to_read(pager, [keys])
  found.filter(reading => keys.has(reading.speed))
}

test "a tree agrees with a sorted list, and leaves its last version whole" (
  steps: Steps,
  seed: u8,
) {
  pager = open_pager(256)
  var tree = Tree { order: :speed }, model = List<Reading>(), rng = random.new(seed)
  for at, step in steps {
    old_tree = tree
    old_model = model
    added = List.filled_by(step.added, i => reading_of(at * 256 + i, whole(rng.below(21)), 0))
    removed = step.removed.map(((one, other)) => between(one, other))
    var free = FreePages.all_but(tree.links(pager).map(link => Int(link.address.page)))
    if removed is some(keys) { tree.remove_keys(pager, edit free, keys) }
    tree.add(pager, edit free, added)

    if removed is some(keys) { model.retain(reading => not keys.has(reading.speed)) }
    model = (model + added).sorted_by(reading => reading.speed)

    searched = between(step.searched.0, step.searched.1)
    expect tree.readings_in(pager, searched) == model.filter(reading => searched.has(reading.speed))
    expect tree.readings_in(pager, everything) == model
    expect tree.rows() == model.size and tree.pages() == tree.links(pager).size
    expect old_tree.readings_in(pager, everything) == old_model
  }
}

data Removal { added: u8, speeds: (Speed, Speed)?, ids: (u8, u8) }

test "a removal agrees with a sorted list, and leaves the last version whole" (
  steps: [Removal; 5],
  seed: u8,
) {
  pager = open_pager(256)
  var tree = Tree { order: :speed }, model = List<Reading>(), rng = random.new(seed)
  var free = FreePages.all_but([])
  for step in steps {
    added = List.filled_by(step.added, i => {
      Reading { ..reading_of(i, whole(rng.below(21)), 0), turbine: "x".repeat(1 << rng.below(7)) }
    })

    tree.add(pager, edit free, added)
    old_tree = tree
    old_model = (model + added).sorted_by(reading => reading.speed)

    speeds = step.speeds.map(((one, other)) => between(one, other)) else everything
    ids = IdRange { low: min(step.ids.0, step.ids.1), high: max(step.ids.0, step.ids.1) }
    var removed = List<Reading>()
    tree.remove_matches(pager, edit free, Query { speeds, ids }, rows => removed.extend(rows))

    expect removed
      == old_model.filter(row => speeds.has(row.speed) and ids.low <= row.id <= ids.high)
    model = old_model.filter(row => not removed.has(row))
    expect tree.readings_in(pager, everything) == model
    expect tree.rows() == model.size and tree.pages() == tree.links(pager).size
    expect old_tree.readings_in(pager, everything) == old_model
  }
}

test "removing one reading writes its leaf and the branches, and removing none writes nothing" {
  pager = open_pager(1024)
  var tree = Tree { order: :speed }, free = FreePages.all_but([])
  tree.add(pager, edit free, List.filled_by(5000, i => reading_of(i, whole(i), 0)))
  pages_after = free.taken.size + 1 + tree.links(pager).count(link => not link.is_leaf())
  for _ in 0..2 {
    tree.remove_matches(pager, edit free, Query { ids: IdRange { low: 70, high: 70 } }, _ => {})
    expect tree.rows() == 4999 and free.taken.size == pages_after
  }
}

test "pages stay half full, as readings are removed a few at a time" {
  pager = open_pager(512)
  var tree = Tree { order: :speed }, free = FreePages.all_but([]), rng = random.new(1)
  speeds = each(3, 100, 5000)
  readings = List.filled_by(2000, i => reading_of(i, whole(rng.below(speeds)), 0))
  tree.add(pager, edit free, readings)
  for gone in 50..=2000 by 50 {
    tree.remove_matches(
      pager,
      edit free,
      Query { ids: IdRange { low: 0, high: gone - 1 } },
      _ => {},
    )
    var fresh = Tree { order: :speed }
    fresh.add(pager, edit free, copy readings[gone..])
    expect tree.pages() <= 2 * fresh.pages()
  }
}

test "readings that replace a range of keys are packed, however many pages it had" (
  count: u8,
  ends: (u8, u8),
) {
  pager = open_pager(512)
  var tree = Tree { order: :speed }, free = FreePages.all_but([])
  tree.add(pager, edit free, List.filled_by(2560, i => reading_of(i, whole(i / 10), 0)))

  (low, high) = (Int(min(ends.0, ends.1)), Int(max(ends.0, ends.1)))
  added = List.filled_by(count, i => reading_of(i, whole(low + i * (high - low) / count), 0))
  tree.remove_keys(pager, edit free, between(low, high))
  tree.add(pager, edit free, added)

  var fresh = Tree { order: :speed }
  fresh.add(pager, edit free, added)
  leaves = tree.links(pager).count(link => link.is_leaf() and link.overlaps([between(low, high)]))
  expect leaves <= 2 * fresh.pages() + 2
}

test "adding one reading only writes the path to its leaf" {
  pager = open_pager(1024)
  var tree = Tree { order: :speed }, free = FreePages.all_but([])
  tree.add(pager, edit free, List.filled_by(5000, i => reading_of(i, whole(i), 0)))
  pages_before = free.taken.size
  tree.add(pager, edit free, [reading_of(5000, 2500, 0)])
  expect pages_before > 60 and free.taken.size - pages_before <= 5
}

test "pages fill up when many small batches repeat a few keys" {
  pager = open_pager(512)
  readings = List.filled_by(1500, i => reading_of(i, whole(i % 3), 0))
  var at_once = Tree { order: :speed }, bit_by_bit = Tree { order: :speed }
  var free = FreePages.all_but([])
  at_once.add(pager, edit free, readings)
  for batch in readings.chunks(15) { bit_by_bit.add(pager, edit free, copy batch) }
  expect bit_by_bit.pages() <= at_once.pages() * 6 / 5
}

test "the largest readings fit in the smallest pages" {
  pager = open_pager(256)
  largest = Reading {
    id: Int.max_value(),
    turbine: "x".repeat(64),
    time: time.Timestamp.parse("9999-12-31T23:59:59.999999999Z"),
    speed: everything.low,
    power: everything.high,
  }

  var tree = Tree { order: :speed }, free = FreePages.all_but([])
  tree.add(pager, edit free, List.filled(50, largest))
  expect tree.readings_in(pager, everything) == List.filled(50, largest)
}

// The two ways to take readings out of a tree.
//
// Use `remove_keys` to clear a range of keys, as before its readings are replaced. They lie side by
// side, so it only writes the paths to the range's two ends, and it merges no pages.
//
// Use `remove_matches` for whatever a query picks. Those readings can be scattered over all the
// leaves, so what's left is packed across the ends of leaves and of branches, and every branch is
// written again.
part of tree

pub fn Tree.remove_keys(edit self, pager: Pager, edit free: FreePages, keys: Range) {
  claim @order == old @order
  claim every store: Store {
    if succeeds and store.matches_disk() and (old self).is_sound(store) {
      @is_sound(store) and every reading: Reading {
        @contents(store).count_of(reading)
          == if keys.has(@order.key(reading)) {
            0
          } else {
            (old self).contents(store).count_of(reading)
          }
      }
    }
  }

  root = @root else return
  writer = Writer { pager, order: @order }
  left = writer.remove_below(edit free, root, keys)
  @root = writer.write_root(edit free, left)
}

// Returns the subtrees that take the place of `link`'s.
fn Writer.remove_below(self, edit free: FreePages, link: Link, keys: Range) -> List<Link> {
  claim every store: Store {
    if succeeds and store.matches_disk() and store.is_sound(link, @order) {
      store.holds(result, @order, @order.outside(keys, store.below(link)))
    }
  }

  if not keys.overlaps(link.keys) { return [link] }

  match read_node(@pager, link.address) {
    :leaf(readings) => @remove_from_leaf(edit free, readings, keys)
    :branch(children) => @remove_from_branch(edit free, children, keys)
  }
}

fn Writer.remove_from_leaf(
  self,
  edit free: FreePages,
  take readings: List<Reading>,
  keys: Range,
) -> List<Link> {
  claim every store: Store {
    if succeeds and store.matches_disk() {
      store.holds(result, @order, @order.outside(keys, readings))
    }
  }

  readings.retain(reading => not keys.has(@order.key(reading)))

  // They're in order already, but no answer should depend on that.
  readings.sort_by(reading => @order.key(reading))
  @write_leaves(edit free, readings)
}

fn Writer.remove_from_branch(
  self,
  edit free: FreePages,
  children: [Link],
  keys: Range,
) -> List<Link> {
  claim every store: Store {
    if succeeds and store.matches_disk() and store.are_sound(children, @order) {
      store.holds(result, @order, @order.outside(keys, store.below_all(children)))
    }
  }

  var left = List<Link>()
  for child in children { left.append(@remove_below(edit free, child, keys)) }

  if left.size <= 1 { left } else { @write_branches(edit free, left) }
}

// Passes the readings that it removes to `on_removed`, a few at a time.
pub fn Tree.remove_matches(
  edit self,
  pager: Pager,
  edit free: FreePages,
  query: Query,
  on_removed: fn([Reading]),
) {
  claim @order == old @order
  claim every store: Store {
    if succeeds and store.matches_disk() and (old self).is_sound(store) {
      @is_sound(store) and every reading: Reading {
        @contents(store).count_of(reading)
          == if query.matches(reading) { 0 } else { (old self).contents(store).count_of(reading) }
      }
    }
  }

  keys = match @order {
    :speed => query.speeds
    :power => query.powers
  }

  writer = Writer { pager, order: @order }
  var packer = Packer {}, pending = @roots(), has_removed = false
  while pending.pop() is some(link) {
    invariant every store: Store {
      if store.matches_disk() and @is_sound(store) {
        store.are_sound(pending, @order) and store.are_sound(packer.leaves, @order)
      }
    }

    invariant every store: Store {
      if store.matches_disk() and @is_sound(store) {
        every reading: Reading {
          passed = @contents(store).count_of(reading)
            - pending.sum(subtree => store.below(subtree).count_of(reading))
          if query.matches(reading) {
            packer.copies(store, reading) == 0 and (has_removed or passed == 0)
          } else {
            packer.copies(store, reading) == passed
          }
        }
      }
    }

    can_stay = link.is_leaf() and not packer.needs_more(pager.page_size)
    if can_stay and not link.keys.overlaps(keys) {
      packer.keep(writer, edit free, link)
      continue
    }

    match read_node(pager, link.address) {
      :branch(children) => pending.append(children.reversed())
      :leaf(readings) => {
        matches = query.filter(readings)
        if can_stay and matches.is_empty() {
          packer.keep(writer, edit free, link)
        } else {
          packer.add(writer, edit free, readings.filter(reading => not query.matches(reading)))
          on_removed(matches)
          has_removed = true
        }
      }
    }
  }

  if has_removed {
    packer.flush(writer, edit free)
    @root = writer.write_root(edit free, packer.leaves)
  }
}

// The new tree's leaves so far, and then the readings that have no page yet.
type Packer { leaves: List<Link> = [], loose: List<Reading> = [] }

spec fn Packer.copies(self, store: Store, reading: Reading) -> Int {
  store.below_all(@leaves).count_of(reading) + @loose.count_of(reading)
}

// Loose readings are spread evenly over their pages, so writing this many at a time fills them
// well.
const pages_per_flush = 32

// Whether the loose readings would fill under half a page, so that the next leaf should join them.
fn Packer.needs_more(self, page_size: Int) -> Bool {
  0 < @loose.size < page_size / small_item_bytes
    and 2 * bytes.encode(Node.leaf(@loose)).size < page_size
}

fn Packer.keep(edit self, writer: Writer, edit free: FreePages, leaf: Link) {
  @flush(writer, edit free)
  @leaves.push(leaf)
}

fn Packer.add(edit self, writer: Writer, edit free: FreePages, take readings: List<Reading>) {
  @loose.append(readings)
  if @loose.size * small_item_bytes > pages_per_flush * writer.pager.page_size {
    @flush(writer, edit free)
  }
}

fn Packer.flush(edit self, writer: Writer, edit free: FreePages) {
  // They're in order already, but no answer should depend on that.
  @loose.sort_by(reading => writer.order.key(reading))
  @leaves.append(writer.write_leaves(edit free, @loose))
  @loose.clear()
}

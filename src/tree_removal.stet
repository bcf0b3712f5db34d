// Takes readings out of a tree. They can be scattered over all its leaves, so what's left is packed
// across the ends of leaves and of branches, and gets new branches.
part of tree

// Passes the readings that it removes to `on_removed`, a few at a time. Like `update`, it only
// writes to free pages.
pub fn Tree.remove_matches(
  edit self,
  pager: Pager,
  edit free: FreePages,
  query: Query,
  on_removed: fn([Reading]),
) {
  claim @order == old @order
  claim every store: Store {
    if succeeds and store.matches_disk() and (old self).is_sound(store) {
      @is_sound(store) and every reading: Reading {
        @contents(store).count_of(reading)
          == if query.matches(reading) { 0 } else { (old self).contents(store).count_of(reading) }
      }
    }
  }

  keys = match @order {
    :speed => query.speeds
    :power => query.powers
  }

  update = Update { pager, order: @order, removed: none }
  var packer = Packer {}, pending = @roots(), has_removed = false
  while pending.pop() is some(link) {
    invariant every store: Store {
      if store.matches_disk() and @is_sound(store) {
        store.are_sound(pending, @order) and store.are_sound(packer.leaves, @order)
      }
    }

    invariant every store: Store {
      if store.matches_disk() and @is_sound(store) {
        every reading: Reading {
          passed = @contents(store).count_of(reading)
            - pending.sum(subtree => store.below(subtree).count_of(reading))
          if query.matches(reading) {
            packer.copies(store, reading) == 0 and (has_removed or passed == 0)
          } else {
            packer.copies(store, reading) == passed
          }
        }
      }
    }

    can_stay = link.is_leaf() and not packer.needs_more(pager.page_size)
    if can_stay and not link.keys.overlaps(keys) {
      packer.keep(update, edit free, link)
      continue
    }

    match read_node(pager, link.address) {
      :branch(children) => pending.append(children.reversed())
      :leaf(readings) => {
        matches = query.filter(readings)
        if can_stay and matches.is_empty() {
          packer.keep(update, edit free, link)
        } else {
          packer.add(update, edit free, readings.filter(reading => not query.matches(reading)))
          on_removed(matches)
          has_removed = true
        }
      }
    }
  }

  if has_removed {
    packer.flush(update, edit free)
    @root = update.write_root(edit free, packer.leaves)
  }
}

// The new tree's leaves so far, and then the readings that have no page yet.
type Packer { leaves: List<Link> = [], loose: List<Reading> = [] }

spec fn Packer.copies(self, store: Store, reading: Reading) -> Int {
  store.below_all(@leaves).count_of(reading) + @loose.count_of(reading)
}

// Loose readings are spread evenly over their pages, so writing this many at a time fills them
// well.
const pages_per_flush = 32

// Whether the loose readings would fill under half a page, so that the next leaf should join them.
fn Packer.needs_more(self, page_size: Int) -> Bool {
  0 < @loose.size < page_size / small_item_bytes
    and 2 * bytes.encode(Node.leaf(@loose)).size < page_size
}

fn Packer.keep(edit self, update: Update, edit free: FreePages, leaf: Link) {
  @flush(update, edit free)
  @leaves.push(leaf)
}

fn Packer.add(edit self, update: Update, edit free: FreePages, take readings: List<Reading>) {
  @loose.append(readings)
  if @loose.size * small_item_bytes > pages_per_flush * update.pager.page_size {
    @flush(update, edit free)
  }
}

fn Packer.flush(edit self, update: Update, edit free: FreePages) {
  // They're in order already, but no answer should depend on that.
  @loose.sort_by(reading => update.order.key(reading))
  @leaves.append(update.write_leaves(edit free, @loose))
  @loose.clear()
}

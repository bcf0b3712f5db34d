// A copy-on-write B+ tree of readings. The table is one, ordered by speed, and the exception list
// is another, ordered by power. Readings with equal keys stay in the order that they were added.
part tree_removal, tree_model, tree_lemmas

import bytes { Bytes }
import ./pager { Address, Damaged, FreePages, Pager }
import ./query { Query }
import ./range { Measure, Range, any_has, everything }
import ./reading { Reading }

pub type Column = speed | power

pub fn Column.key(self, reading: Reading) -> Measure {
  match self {
    :speed => reading.speed
    :power => reading.power
  }
}

// Points to a node, and sums up its whole subtree, so that most questions about size don't have to
// read it.
pub data Link { address: Address, keys: Range, rows: Int, pages: Int }

pub fn Link.is_leaf(self) -> Bool { @pages == 1 }

fn Link.overlaps(self, ranges: [Range]) -> Bool { ranges.any(range => range.overlaps(@keys)) }

pub type Node = leaf(List<Reading>) | branch(List<Link>)
Node is Bytes { is_saved = true }

claim every node: Node { bytes.try_decode<Node>(bytes.encode(node)) == node }

pub data Tree { order: Column, root: Link? = none }

pub fn Tree.rows(self) -> Int { @root?.rows else 0 }
pub fn Tree.pages(self) -> Int { @root?.pages else 0 }

// Goes through the leaves that may have a key in `ranges`, once each and in order.
pub type Cursor {
  pub readonly order: Column,
  pub readonly ranges: List<Range>,
  pending: List<Link>,  // The next is the last.
  pub readonly pages_read: Int = 0,
}

pub fn Tree.leaves(self, ranges: [Range]) -> Cursor {
  claim result.order == @order and result.ranges == ranges
  claim every store: Store { result.is_sound(store) == @is_sound(store) }
  claim every store: Store {
    every reading: Reading {
      result.copies_left(store, reading) == @contents(store).count_of(reading)
    }
  }

  Cursor { order: @order, ranges, pending: @roots() }
}

pub fn Cursor.next(edit self, pager: Pager) -> List<Reading>? {
  claim @order == old @order and @ranges == old @ranges
  claim if succeeds and result is none { @pending.is_empty() }

  // The leaves that it skips have no key in the ranges, and no leaf is given twice.
  claim every store: Store {
    if succeeds and store.matches_disk() and (old self).is_sound(store) {
      @is_sound(store) and every reading: Reading {
        if any_has(@ranges, @order.key(reading)) {
          (old self).copies_left(store, reading)
            == (result else []).count_of(reading) + @copies_left(store, reading)
        }
      }
    }
  }

  while @pending.pop() is some(link) {
    invariant every store: Store {
      if store.matches_disk() and (old self).is_sound(store) { @is_sound(store) }
    }

    invariant every store: Store {
      if store.matches_disk() and (old self).is_sound(store) {
        every reading: Reading {
          if any_has(@ranges, @order.key(reading)) {
            (old self).copies_left(store, reading) == @copies_left(store, reading)
          }
        }
      }
    }

    if not link.overlaps(@ranges) { continue }
    @pages_read += 1
    match read_node(pager, link.address) {
      :leaf(readings) => return readings
      :branch(children) => @pending.append(children.reversed())
    }
  }

  none
}

// How many pages a cursor would read. This only reads the branches at the ranges' ends.
pub fn Tree.pages_to_read(self, pager: Pager, ranges: [Range]) -> Int {
  var pages = 0, pending = @roots()
  while pending.pop() is some(link) {
    if not link.overlaps(ranges) { continue }
    if ranges.any(range => range.contains(link.keys)) {
      pages += link.pages
    } else {
      pages += 1
      pending.append(link.children(pager))
    }
  }

  pages
}

// The link to every page, with the leaves in order. This reads all the branches, and no leaf.
pub fn Tree.links(self, pager: Pager) -> List<Link> {
  claim every store: Store {
    if succeeds and store.matches_disk() and @is_sound(store) { @is_within(result, store) }
  }

  var links = List<Link>(), pending = @roots()
  while pending.pop() is some(link) {
    invariant if @root is some(root) { links.has(root) or pending.has(root) }
    invariant every store: Store {
      if store.matches_disk() and @is_sound(store) {
        store.are_sound(pending, @order) and every parent in links {
          every child in store.children_of(parent) { links.has(child) or pending.has(child) }
        }
      }
    }

    links.push(link)
    pending.append(link.children(pager).reversed())
  }

  links
}

fn Link.children(self, pager: Pager) -> List<Link> {
  if not @is_leaf() and read_node(pager, @address) is :branch(children) { children } else { [] }
}

fn Tree.roots(self) -> List<Link> {
  if @root is some(root) { [root] } else { [] }
}

pub fn read_node(pager: Pager, address: Address) -> Node {
  claim before bytes.try_decode<Node>(encoded) {
    last Pager.read(address: address) returned checked and encoded == checked
  }

  bytes.try_decode<Node>(pager.read(address))
    else fail Damaged { problem: "page {address.page} can't be decoded" }
}

fn write_node(pager: Pager, edit free: FreePages, node: Node) -> Address {
  pager.write(edit free, bytes.encode(node))
}

// Adding and removing only write to free pages, so a copy of the Tree from before the call can
// still be read. tree_removal.stet has the ways to remove.
pub fn Tree.add(edit self, pager: Pager, edit free: FreePages, take added: List<Reading>) {
  claim @order == old @order
  claim every store: Store {
    if succeeds and store.matches_disk() and (old self).is_sound(store) {
      @is_sound(store) and every reading: Reading {
        @contents(store).count_of(reading)
          == (old self).contents(store).count_of(reading) + added.count_of(reading)
      }
    }
  }

  added.sort_by_int(reading => @order.key(reading).units)
  writer = Writer { pager, order: @order }
  subtrees = if @root is some(root) {
    writer.add_below(edit free, root, added)
  } else {
    writer.write_leaves(edit free, added)
  }

  @root = writer.write_root(edit free, subtrees)
}

// Whether the leaves' bytes fill under two fifths of the pages, leaving one page aside. A leaf that
// splits is half full, so adding readings seldom makes a tree sparse.
pub fn Tree.is_sparse(self, pager: Pager) -> Bool {
  filled = @links(pager).sum(link => if link.is_leaf() { Int(link.address.size) } else { 0 })
  5 * filled < 2 * (@pages() - 1) * pager.page_size
}

// Writes all the readings again, in full pages.
pub fn Tree.repack(edit self, pager: Pager, edit free: FreePages) {
  claim @order == old @order
  claim every store: Store {
    if succeeds and store.matches_disk() and (old self).is_sound(store) {
      @is_sound(store) and is_permutation(@contents(store), (old self).contents(store))
    }
  }

  var readings = List<Reading>(), leaves = @leaves([everything])
  while leaves.next(pager) is some(leaf) {
    invariant leaves.ranges == [everything]
    invariant every store: Store {
      if store.matches_disk() and @is_sound(store) {
        leaves.is_sound(store) and every reading: Reading {
          readings.count_of(reading) + leaves.copies_left(store, reading)
            == @contents(store).count_of(reading)
        }
      }
    }

    readings.append(leaf)
  }

  @root = none
  @add(pager, edit free, readings)
}

// Writes readings and links to free pages, as the nodes of a tree in this order.
type Writer { pager: read Pager, order: Column }

// Joins the subtrees into one, unless there are none.
fn Writer.write_root(self, edit free: FreePages, subtrees: [Link]) -> Link? {
  claim every store: Store {
    if succeeds and store.matches_disk() and store.are_sound(subtrees, @order) {
      store.holds(if result is some(root) { [root] } else { [] }, @order, store.below_all(subtrees))
    }
  }

  var level = copy subtrees
  while level.size > 1 {
    invariant every store: Store {
      if store.matches_disk() and store.are_sound(subtrees, @order) {
        store.holds(level, @order, store.below_all(subtrees))
      }
    }

    level = @write_branches(edit free, level)
  }

  level.first()
}

// Returns the subtrees that take the place of `link`'s.
fn Writer.add_below(self, edit free: FreePages, link: Link, added: [Reading]) -> List<Link> {
  claim every store: Store {
    if succeeds and store.matches_disk() and store.is_sound(link, @order) {
      store.holds(result, @order, store.below(link) + added)
    }
  }

  if added.is_empty() { return [link] }

  match read_node(@pager, link.address) {
    :leaf(readings) => @add_to_leaf(edit free, readings, added)
    :branch(children) => @add_to_branch(edit free, children, added)
  }
}

fn Writer.add_to_leaf(
  self,
  edit free: FreePages,
  take readings: List<Reading>,
  added: [Reading],
) -> List<Link> {
  claim every store: Store {
    if succeeds and store.matches_disk() { store.holds(result, @order, readings + added) }
  }

  readings.extend(added)
  readings.sort_by(reading => @order.key(reading))
  @write_leaves(edit free, readings)
}

fn Writer.add_to_branch(
  self,
  edit free: FreePages,
  children: [Link],
  added: [Reading],
) -> List<Link> {
  claim every store: Store {
    if succeeds
        and store.matches_disk()
        and children.size > 0
        and store.are_sound(children, @order) {
      store.holds(result, @order, store.below_all(children) + added)
    }
  }

  var rewritten = List<Link>(), rest = added
  for at, child in children {
    invariant if at == children.size and at > 0 { rest.is_empty() }
    invariant every store: Store {
      if store.matches_disk() and store.are_sound(children, @order) {
        store.holds_all_but(rewritten, @order, store.below_all(children[..at]) + added, rest)
      }
    }

    share = if children.get(at + 1) is some(next) {
      rest.partition_point(reading => @order.key(reading) < next.keys.low)
    } else {
      rest.size
    }

    rewritten.append(@add_below(edit free, child, rest[..share]))
    rest = rest[share..]
  }

  if rewritten.size <= 1 { rewritten } else { @write_branches(edit free, rewritten) }
}

fn Writer.write_leaves(self, edit free: FreePages, readings: [Reading]) -> List<Link> {
  proved require @order.sorts(readings)
  claim every store: Store {
    if succeeds and store.matches_disk() { store.holds(result, @order, readings) }
  }

  var links = List<Link>(), rest = readings
  while not rest.is_empty() {
    invariant every store: Store {
      if store.matches_disk() { store.holds_all_but(links, @order, readings, rest) }
    }

    capacity = @capacity(rest.size, count => :leaf(rest[..count]))

    // New readings go after their equals, so a page that ends partway through one key's readings
    // may never get another. Such a page is filled now.
    first_key = @order.key(rest[0])
    equals = rest[..capacity].partition_point(reading => @order.key(reading) == first_key)
    count = max(even_share(rest.size, capacity), equals)
    links.push(@write_leaf(edit free, rest[..count]))
    rest = rest[count..]
  }

  links
}

fn Writer.write_leaf(self, edit free: FreePages, readings: [Reading]) -> Link {
  proved require @order.sorts(readings)
  claim every store: Store {
    if succeeds and store.matches_disk() {
      store.is_sound(result, @order) and store.below(result) == readings
    }
  }

  Link {
    address: write_node(@pager, edit free, :leaf(readings)),
    keys: Range { low: @order.key(readings[0]), high: @order.key(readings[readings.size - 1]) },
    rows: readings.size,
    pages: 1,
  }
}

fn Writer.write_branches(self, edit free: FreePages, subtrees: [Link]) -> List<Link> {
  claim every store: Store {
    if succeeds and store.matches_disk() and store.are_sound(subtrees, @order) {
      store.holds(result, @order, store.below_all(subtrees))
    }
  }

  var links = List<Link>(), rest = subtrees
  while not rest.is_empty() {
    invariant every store: Store {
      if store.matches_disk() and store.are_sound(subtrees, @order) {
        store.holds(links + rest, @order, store.below_all(subtrees))
      }
    }

    capacity = @capacity(rest.size, count => :branch(rest[..count]))
    count = even_share(rest.size, capacity)
    links.push(@write_branch(edit free, rest[..count]))
    rest = rest[count..]
  }

  links
}

fn Writer.write_branch(self, edit free: FreePages, children: [Link]) -> Link {
  claim every store: Store {
    if succeeds and store.matches_disk() and store.are_sound(children, @order) {
      store.is_sound(result, @order) and store.below(result) == store.below_all(children)
    }
  } by {
    branch_is_sound(store, result, children, @order)
  }

  // This looks at every child's keys, so that no answer depends on the order that they're in.
  var keys = children[0].keys
  for child in children { keys = keys.span(child.keys) }
  Link {
    address: write_node(@pager, edit free, :branch(children)),
    keys,
    rows: children.sum(child => child.rows),
    pages: 1 + children.sum(child => child.pages),
  }
}

// Hardly any reading is smaller, so the search for a page's capacity starts from this.
const small_item_bytes = 12

// About how many of `available` items fit in a page, and never too many. Items vary in size, so
// this tries nodes of fewer and fewer of them.
fn Writer.capacity(self, available: Int, node_of_first: fn(Int) -> Node) -> Int {
  var count = min(available, @pager.page_size / small_item_bytes)
  loop {
    size = bytes.encode(node_of_first(count)).size
    if size <= @pager.page_size { return count }
    count = count * @pager.page_size / size
  }
}

// The first page's share, when items are spread evenly over as few pages as will hold them.
fn even_share(items: Int, capacity: Int) -> Int { items.ceil_div(items.ceil_div(capacity)) }

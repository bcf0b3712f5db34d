// What a tree holds, in terms that claims can use.
part of tree

// The node that each address stands for. A proof can't see the disk, so the claims are about every
// Store that agrees with the pages that were read and written. An address includes its page's
// checksum, so a page that's reused gets a new one.
pub spec type Store { nodes: SpecMap<Address, Node> }

spec fn Store.node_at(self, address: Address) -> Node { @nodes.get(address) else :leaf([]) }

// The proofs take this as given: an address always reads as the node that was written there.
pub spec fn Store.matches_disk(self) -> Bool {
  (every read_node(_, address) returned node { identical(@node_at(address), node) })
    and every write_node(_, _, node) returned address { identical(@node_at(address), node) }
}

// All the readings in a subtree.
spec fn Store.below(self, link: Link) -> [Reading] {
  decreases (max(link.pages, 0), 1, 0)

  match @node_at(link.address) {
    :leaf(readings) => readings
    :branch(children) => @below_children(link, children)
  }
}

// A sound child has fewer pages than its parent. Leaving out any other makes the recursion end.
spec fn Store.below_children(self, parent: Link, children: [Link]) -> [Reading] {
  decreases (max(parent.pages, 0), 0, children.size)

  last = children.last() else return []
  @below_children(parent, children[..children.size - 1])
    + if 0 < last.pages < parent.pages { @below(last) } else { [] }
}

spec fn Store.below_all(self, links: [Link]) -> [Reading] { links.flat_map(link => @below(link)) }

// Whether this link, and each one below it, is true to the keys and the number of its readings.
spec fn Store.is_sound(self, link: Link, order: Column) -> Bool {
  decreases max(link.pages, 0)

  link.pages > 0
    and link.rows == @below(link).size
    and (every reading in @below(link) { link.keys.has(order.key(reading)) })
    and match @node_at(link.address) {
      :leaf(_) => true
      :branch(children) => children.size > 0
        and every child in children { 0 < child.pages < link.pages and @is_sound(child, order) }
    }
}

spec fn Store.are_sound(self, links: [Link], order: Column) -> Bool {
  every link in links { @is_sound(link, order) }
}

pub spec fn Cursor.is_sound(self, store: Store) -> Bool { store.are_sound(@pending, @order) }

// How many times this reading is in the subtrees that the cursor is yet to reach.
pub spec fn Cursor.copies_left(self, store: Store, reading: Reading) -> Int {
  @pending.sum(link => store.below(link).count_of(reading))
}

pub spec fn Tree.is_sound(self, store: Store) -> Bool {
  if @root is some(root) { store.is_sound(root, @order) } else { true }
}

pub spec fn Tree.contents(self, store: Store) -> [Reading] {
  if @root is some(root) { store.below(root) } else { [] }
}

// Whether these subtrees are sound, and have just these readings between them, in any order.
spec fn Store.holds(self, links: [Link], order: Column, readings: [Reading]) -> Bool {
  @holds_all_but(links, order, readings, [])
}

spec fn Store.holds_all_but(
  self,
  links: [Link],
  order: Column,
  readings: [Reading],
  rest: [Reading],
) -> Bool {
  @are_sound(links, order) and every reading: Reading {
    @below_all(links).count_of(reading) + rest.count_of(reading) == readings.count_of(reading)
  }
}

// The readings whose keys aren't in this range.
spec fn Column.outside(self, keys: Range, readings: [Reading]) -> [Reading] {
  readings.filter(reading => not keys.has(@key(reading)))
}

spec fn Column.sorts(self, readings: [Reading]) -> Bool {
  every j in 0..readings.size {
    every i in 0..j { @key(readings[i]) <= @key(readings[j]) }
  }
}

spec fn Store.children_of(self, link: Link) -> [Link] {
  if @node_at(link.address) is :branch(children) { children } else { [] }
}

// Whether these links include the root, and the children of each that they include.
pub spec fn Tree.is_within(self, links: [Link], store: Store) -> Bool {
  (if @root is some(root) { links.has(root) } else { true }) and every parent in links {
    every child in store.children_of(parent) { links.has(child) }
  }
}

// Whether every node of the tree is on one of these pages.
pub spec fn Tree.lies_on(self, pages: [Int], store: Store) -> Bool {
  if @root is some(root) { store.lies_on(root, pages) } else { true }
}

spec fn Store.lies_on(self, link: Link, pages: [Int]) -> Bool {
  decreases max(link.pages, 0)

  pages.has(link.address.page) and every child in @children_of(link) {
    0 < child.pages < link.pages and @lies_on(child, pages)
  }
}

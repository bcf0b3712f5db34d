// The inductions that the tree's claims need.
part of tree

proof fn no_child_is_left_out(store: Store, parent: Link, children: [Link]) {
  require every child in children { 0 < child.pages < parent.pages }

  claim store.below_children(parent, children) == store.below_all(children)

  if children.size > 0 {
    no_child_is_left_out(store, parent, children[..children.size - 1])
  }
}

proof fn copies_add_up(store: Store, links: [Link], reading: Reading) {
  claim store.below_all(links).count_of(reading)
    == links.sum(link => store.below(link).count_of(reading))
}

proof fn open_link(store: Store, link: Link, order: Column, reading: Reading) {
  require store.is_sound(link, order)

  about store.is_sound(link, order), store.below(link).count_of(reading)

  claim if store.node_at(link.address) is :leaf(readings) { store.below(link) == readings }
  claim if store.node_at(link.address) is :branch(children) {
    store.below(link).count_of(reading)
      == children.sum(child => store.below(child).count_of(reading))
  }

  claim if not link.keys.has(order.key(reading)) { store.below(link).count_of(reading) == 0 }

  if store.node_at(link.address) is :branch(children) {
    no_child_is_left_out(store, link, children)
    copies_add_up(store, children, reading)
  }
}

proof fn branch_is_sound(store: Store, link: Link, children: [Link], order: Column) {
  require store.node_at(link.address) is :branch(written) and written == children
  require children.size > 0 and store.are_sound(children, order)
  require link.rows == children.sum(child => child.rows)
  require link.pages == 1 + children.sum(child => child.pages)
  require every child in children { link.keys.contains(child.keys) }

  claim store.is_sound(link, order) and store.below(link) == store.below_all(children)

  no_child_is_left_out(store, link, children)
  rows_add_up(store, children)
}

proof fn rows_add_up(store: Store, links: [Link]) {
  require every link in links { link.rows == store.below(link).size }

  claim store.below_all(links).size == links.sum(link => link.rows)

  if links.size > 0 { rows_add_up(store, links[..links.size - 1]) }
}

pub proof fn links_reach_every_page(tree: Tree, links: [Link], pages: [Int], store: Store) {
  require tree.is_sound(store) and tree.is_within(links, store)
  require every link in links { pages.has(link.address.page) }

  about tree.is_within(links, store), tree.lies_on(pages, store)

  claim tree.lies_on(pages, store)

  if tree.root is some(root) { links_reach_subtree(tree, links, pages, store, root) }
}

proof fn links_reach_subtree(tree: Tree, links: [Link], pages: [Int], store: Store, top: Link) {
  require store.is_sound(top, tree.order) and tree.is_within(links, store) and links.has(top)
  require every link in links { pages.has(link.address.page) }
  decreases max(top.pages, 0)

  claim store.lies_on(top, pages)

  prove every child in store.children_of(top) { store.lies_on(child, pages) } by {
    links_reach_subtree(tree, links, pages, store, child)
  }
}

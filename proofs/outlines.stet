// A lemma about the outline of a forest.

part of hierarchy

// A node has as many rows as its parent, and so as its root, which has one.
internal proof fn Hierarchy.has_one_row(
  self,
  tree: Tree<Id>,
  rows: [Row<Id>],
  node: Id,
  date: Time,
) {
  require every other: Id {
    tree.roots.count_of(other) == Int(@place(other, date) == :root)
  }

  require every other: Id {
    every parent: Id {
      tree.children(parent).count_of(other) == Int(@place(other, date) == :under(parent))
    }
  }

  require every other: Id { row_count(rows, other) == tree.rows_due(rows, other) }
  decreases @chart.chain(node, date).size
  claim row_count(rows, node) == Int(@is_alive(node, date))

  @chart.chain_step(node, date)
  if @place(node, date) is :under(parent) { @has_one_row(tree, rows, parent, date) }
}

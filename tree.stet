// A hierarchy as it stands on one date.

part of hierarchy

// There may be several roots, or none. Roots and siblings are in the order in which they were first
// added to the hierarchy. A node that was removed for its whole life counts as never added.
pub type Tree<Id: Key + Copy + Owned> { pub readonly roots: List<Id>, branches: Map<Id, List<Id>> }

// One line of an outline. A root's depth is 0.
pub data Row<Id: Key + Copy + Owned> { node: Id, depth: Int }

// The living nodes and their links on a date. This looks at every node.
pub fn Hierarchy.tree_on(self, date: Time) -> Tree<Id> {
  // Each living node is listed once, in its own place, and nothing else is listed.
  claim every node: Id {
    result.roots.count_of(node) == Int(@place(node, date) == :root)
  }

  claim every node: Id {
    every parent: Id {
      result.children(parent).count_of(node) == Int(@place(node, date) == :under(parent))
    }
  }

  var tree = Tree<Id> { roots: [], branches: Map() }
  nodes = @chart.nodes()
  for at, node in nodes {
    invariant every other: Id {
      tree.roots.count_of(other) == Int(nodes[..at].has(other) and @place(other, date) == :root)
    }

    invariant every other: Id {
      every parent: Id {
        tree.children(parent).count_of(other)
          == Int(nodes[..at].has(other) and @place(other, date) == :under(parent))
      }
    }

    match @place(node, date) {
      :absent => {}
      :root => tree.roots.push(node)
      :under(parent) => tree.branches.get_or_insert(parent, []).push(node)
    }
  }

  tree
}

// One node's children on a date, in no particular order, without building the whole tree.
pub fn Hierarchy.children(self, node: Id, date: Time) -> List<Id> {
  claim every child: Id { result.has(child) == (@place(child, date) == :under(node)) }
  claim result.all_distinct(child => child)

  possible = @chart.index.possible_children(node, date, date)
  possible.into_list().into_filtered(child => @is_child(child, node, date))
}

pub fn Tree.children(self, node: Id) -> [Id] {
  if @branches.get(node) is some(children) { children } else { [] }
}

// Every node, each followed by its descendants, as an indented list would show them.
pub fn Tree.outline(self) -> List<Row<Id>> {
  claim every i, row in result { @can_follow(result[..i], row) }
  claim every node: Id { row_count(result, node) == @rows_due(result, node) }

  // This keeps its own stack, so that no tree is too deep for it.
  var rows = List<Row<Id>>(), pending = List<Row<Id>>()
  push_reversed(edit pending, @roots, 0)
  while pending.pop() is some(row) {
    invariant every waiting in pending { @can_follow(rows, waiting) }
    invariant every j in 0..pending.size {
      every i in 0..j { pending[i].depth <= pending[j].depth }
    }

    invariant every node: Id {
      row_count(rows, node) + row_count(pending, node) == @rows_due(rows, node)
    }

    push_reversed(edit pending, @children(row.node), row.depth + 1)
    rows.push(row)
  }

  rows
}

fn push_reversed<Id: Key + Copy + Owned>(edit pending: List<Row<Id>>, nodes: [Id], depth: Int) {
  claim (old pending).is_prefix_of(pending)
  claim every i in old pending.size..pending.size {
    pending[i].depth == depth and nodes.has(pending[i].node)
  }

  claim every node: Id {
    row_count(pending, node) == row_count(old pending, node) + nodes.count_of(node)
  }

  for node in reverse nodes { pending.push(Row { node, depth }) }
}

// After these rows, this one would be indented one step under its parent, or not at all if it's a
// root.
spec fn Tree.can_follow(self, rows: [Row<Id>], row: Row<Id>) -> Bool {
  if heading(rows, row.depth) is some(above) {
    row.depth == above.depth + 1 and @children(above.node).has(row.node)
  } else {
    row.depth == 0 and @roots.has(row.node)
  }
}

// The row that a reader would take for the parent of a next row of this depth.
internal spec fn heading<Id: Key + Copy + Owned>(rows: [Row<Id>], depth: Int) -> Row<Id>? {
  last = try rows.last()
  if last.depth < depth { last } else { heading(rows[..rows.size - 1], depth) }
}

internal spec fn row_count<Id: Key + Copy + Owned>(rows: [Row<Id>], node: Id) -> Int {
  rows.count(row => row.node == node)
}

// A node is due a row if it's a root, and one for each row that its parent has.
internal spec fn Tree.rows_due(self, rows: [Row<Id>], node: Id) -> Int {
  @roots.count_of(node) + rows.sum(row => @children(row.node).count_of(node))
}

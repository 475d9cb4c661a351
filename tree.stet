// A hierarchy as it stands on one date.

part of hierarchy

// There may be several roots, or none. Roots and siblings are in the order in which they were first
// added to the hierarchy. A node that was removed for its whole life counts as never added.
pub type Tree<Id: Key + Copy + Owned> { pub readonly roots: List<Id>, branches: Map<Id, List<Id>> }

// One line of an outline. A root's depth is 0.
pub data Row<Id: Key + Copy + Owned> { node: Id, depth: Int }

// The living nodes and their links on a date. This looks at every node.
pub fn Hierarchy.tree_on(self, date: Time) -> Tree<Id> {
  // Each living node is listed once, in its own place, and nothing else is listed.
  claim every node: Id {
    result.roots.count_of(node) == Int(@place(node, date) == :root)
  }

  claim every node: Id {
    every parent: Id {
      result.children(parent).count_of(node) == Int(@place(node, date) == :under(parent))
    }
  }

  var tree = Tree<Id> { roots: [], branches: Map() }
  nodes = @chart.nodes()
  for at, node in nodes {
    invariant every other: Id {
      tree.roots.count_of(other) == Int(nodes[..at].has(other) and @place(other, date) == :root)
    }

    invariant every other: Id {
      every parent: Id {
        tree.children(parent).count_of(other)
          == Int(nodes[..at].has(other) and @place(other, date) == :under(parent))
      }
    }

    match @place(node, date) {
      :absent => {}
      :root => tree.roots.push(node)
      :under(parent) => tree.branches.get_or_insert(parent, []).push(node)
    }
  }

  tree
}

// One node's children on a date, in no particular order, without building the whole tree.
pub fn Hierarchy.children(self, node: Id, date: Time) -> List<Id> {
  claim every child: Id { result.has(child) == (@place(child, date) == :under(node)) }
  claim result.all_distinct(child => child)

  possible = @chart.possible_children.get(node) else return []
  possible.keys().filter(child => @is_child(child, node, date))
}

pub fn Tree.children(self, node: Id) -> [Id] {
  if @branches.get(node) is some(children) { children } else { [] }
}

// Every node, each followed by its descendants, as an indented list would show them.
pub fn Tree.outline(self) -> List<Row<Id>> {
  // This keeps its own stack, so that no tree is too deep for it.
  var rows = List<Row<Id>>(), pending = List<Row<Id>>()
  for root in reverse @roots { pending.push(Row { node: root, depth: 0 }) }
  while pending.pop() is some(row) {
    for child in reverse @children(row.node) {
      pending.push(Row { node: child, depth: row.depth + 1 })
    }

    rows.push(row)
  }

  rows
}

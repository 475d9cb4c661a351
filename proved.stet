// Claims about several calls. Nothing runs these functions.

import ./hierarchy { Hierarchy, Row, heading, row_count }

// A hierarchy's own links and merges always load, and give each node the place and the successor
// that it had on every date.
pub fn save_and_load<Id: Key + Copy + Owned, Time: Ordered + Copy + Owned>(
  saved: Hierarchy<Id, Time>,
) -> Hierarchy<Id, Time> {
  claim succeeds and every node: Id {
    every date: Time { result.place(node, date) == saved.place(node, date) }
  }

  claim succeeds and every node: Id {
    every date: Time { result.successor(node, date) == saved.successor(node, date) }
  }

  links = saved.links()
  merges = saved.merges()
  loaded = Hierarchy.from_links(links, merges)
  prove every node: Id {
    every date: Time {
      loaded.spec_successor(node, date) == saved.spec_successor(node, date)
    }
  } by {
    saved.has_same_successor(loaded, links, merges, node, date)
  }

  loaded
}

// A date's outline has each living node once, indented one step under its parent, and no other.
pub fn outline_on<Id: Key + Copy + Owned, Time: Ordered + Copy + Owned>(
  org: Hierarchy<Id, Time>,
  date: Time,
) -> List<Row<Id>> {
  claim every node: Id { row_count(result, node) == Int(org.is_alive(node, date)) }
  claim every i, row in result {
    if heading(result[..i], row.depth) is some(above) {
      row.depth == above.depth + 1 and org.place(row.node, date) == :under(above.node)
    } else {
      row.depth == 0 and org.place(row.node, date) == :root
    }
  }

  tree = org.tree_on(date)
  rows = tree.outline()
  prove every node: Id { row_count(rows, node) == Int(org.is_alive(node, date)) } by {
    org.has_one_row(tree, rows, node, date)
  }

  rows
}

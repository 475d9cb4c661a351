// Claims about several calls. Nothing runs these functions.

import ./hierarchy { Hierarchy }

// A hierarchy's own links always load, and put each node where it was on every date.
pub fn save_and_load<Id: Key + Copy + Owned, Time: Ordered + Copy + Owned>(
  saved: Hierarchy<Id, Time>,
) -> Hierarchy<Id, Time> {
  claim succeeds and every node: Id {
    every date: Time { result.place(node, date) == saved.place(node, date) }
  }

  Hierarchy.from_links(saved.links())
}

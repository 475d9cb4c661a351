// What a list of links says, and what can be wrong with one. These are terms for claims, and none
// is compiled.

part of hierarchy

spec fn Link.is_about(self, node: Id, date: Time) -> Bool { @node == node and @period.has(date) }

// The chart has the node where this link says, throughout its period.
spec fn Link.is_in(self, chart: Chart<Id, Time>) -> Bool {
  every date: Time {
    if @period.has(date) { chart.place(@node, date) == place_under(@parent) }
  }
}

spec fn is_listed<Id: Key + Copy + Owned, Time: Ordered + Copy + Owned>(
  links: [Link<Id, Time>],
  node: Id,
  date: Time,
) -> Bool {
  any link in links { link.is_about(node, date) }
}

// The chart has all of these links, and nothing else.
spec fn is_chart_of<Id: Key + Copy + Owned, Time: Ordered + Copy + Owned>(
  chart: Chart<Id, Time>,
  links: [Link<Id, Time>],
) -> Bool {
  (every link in links { link.is_in(chart) }) and every node: Id {
    every date: Time {
      if chart.place(node, date) != :absent { is_listed(links, node, date) }
    }
  }
}

// No node has two links on one date.
spec fn never_overlap<Id: Key + Copy + Owned, Time: Ordered + Copy + Owned>(
  links: [Link<Id, Time>],
) -> Bool {
  every j in 0..links.size {
    every i in 0..j {
      every date: Time {
        not (links[i].period.has(date) and links[j].is_about(links[i].node, date))
      }
    }
  }
}

// Each link ends by the time that a later one starts, and they only touch if their parents differ.
spec fn are_successive<Id: Key + Copy + Owned, Time: Ordered + Copy + Owned>(
  links: [Link<Id, Time>],
) -> Bool {
  every j in 0..links.size {
    every i in 0..j {
      links[i].period.end is some(end)
        and (end < links[j].period.start
          or (end == links[j].period.start and links[i].parent != links[j].parent))
    }
  }
}

spec fn is_listed_under<Id: Key + Copy + Owned, Time: Ordered + Copy + Owned>(
  links: [Link<Id, Time>],
  node: Id,
  parent: Id,
  date: Time,
) -> Bool {
  any link in links { link.is_about(node, date) and link.parent == parent }
}

spec fn is_linked_path<Id: Key + Copy + Owned, Time: Ordered + Copy + Owned>(
  links: [Link<Id, Time>],
  path: [Id],
  date: Time,
) -> Bool {
  every i in 1..path.size { is_listed_under(links, path[i - 1], path[i], date) }
}

// Following that date's links up from `start` reaches `end`, if that isn't `start` itself.
spec fn lead_up<Id: Key + Copy + Owned, Time: Ordered + Copy + Owned>(
  links: [Link<Id, Time>],
  start: Id,
  end: Id,
  date: Time,
) -> Bool {
  any path: List<Id> {
    path.first() == start and path.has(end) and is_linked_path(links, path, date)
  }
}

// The links themselves have this fault, on every date of the refusal's period.
spec fn is_true_of_links<Id: Key + Copy + Owned, Time: Ordered + Copy + Owned>(
  refused: Refusal<Id, Time>,
  links: [Link<Id, Time>],
) -> Bool {
  every date: Time {
    if refused.period.has(date) { have_fault(links, refused.reason, date) }
  }
}

spec fn have_fault<Id: Key + Copy + Owned, Time: Ordered + Copy + Owned>(
  links: [Link<Id, Time>],
  reason: Reason<Id>,
  date: Time,
) -> Bool {
  match reason {
    :already_alive(node) => any j in 0..links.size {
      links[j].is_about(node, date) and is_listed(links[..j], node, date)
    }
    :orphan(child, parent) =>
      is_listed_under(links, child, parent, date) and not is_listed(links, parent, date)
    :cycle(node, parent) =>
      is_listed_under(links, node, parent, date) and lead_up(links, parent, node, date)
    :not_alive(_) | :already_merged(_) | :merge_cycle(_, _) => false
  }
}

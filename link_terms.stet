// What a list of links says. These are terms for claims, and none is compiled.

part of hierarchy

spec fn Link.is_about(self, node: Id, date: Time) -> Bool { @node == node and @period.has(date) }

// The chart has the node where this link says, throughout its period.
spec fn Link.is_in(self, chart: Chart<Id, Time>) -> Bool {
  every date: Time {
    if @period.has(date) { chart.place(@node, date) == place_under(@parent) }
  }
}

spec fn is_listed<Id: Key + Copy + Owned, Time: Ordered + Copy + Owned>(
  links: [Link<Id, Time>],
  node: Id,
  date: Time,
) -> Bool {
  any link in links { link.is_about(node, date) }
}

// The chart has all of these links, and nothing else.
spec fn is_chart_of<Id: Key + Copy + Owned, Time: Ordered + Copy + Owned>(
  chart: Chart<Id, Time>,
  links: [Link<Id, Time>],
) -> Bool {
  (every link in links { link.is_in(chart) }) and every node: Id {
    every date: Time {
      if chart.place(node, date) != :absent { is_listed(links, node, date) }
    }
  }
}

// No node has two links on one date.
spec fn never_overlap<Id: Key + Copy + Owned, Time: Ordered + Copy + Owned>(
  links: [Link<Id, Time>],
) -> Bool {
  every j in 0..links.size {
    every i in 0..j {
      every date: Time {
        not (links[i].period.has(date) and links[j].is_about(links[i].node, date))
      }
    }
  }
}

// Each link ends by the time that a later one starts, and they only touch if their parents differ.
spec fn are_successive<Id: Key + Copy + Owned, Time: Ordered + Copy + Owned>(
  links: [Link<Id, Time>],
) -> Bool {
  every j in 0..links.size {
    every i in 0..j {
      links[i].period.end is some(end)
        and (end < links[j].period.start
          or (end == links[j].period.start and links[i].parent != links[j].parent))
    }
  }
}

// Each node is where one of the links says, or if none is about it, where it was before.
spec fn has_written<Id: Key + Copy + Owned, Time: Ordered + Copy + Owned>(
  chart: Chart<Id, Time>,
  before: Chart<Id, Time>,
  links: [Link<Id, Time>],
) -> Bool {
  every node: Id {
    every date: Time {
      if is_listed(links, node, date) {
        any link in links {
          link.is_about(node, date) and chart.place(node, date) == place_under(link.parent)
        }
      } else {
        chart.place(node, date) == before.place(node, date)
      }
    }
  }
}

// Merges as the links of the chart that holds them.
spec fn as_links<Id: Key + Copy + Owned, Time: Ordered + Copy + Owned>(
  merges: [Merge<Id, Time>],
) -> [Link<Id, Time>] {
  merges.map(merge => Link<Id, Time> {
    node: merge.source,
    parent: merge.target,
    period: merge.period,
  })
}

// It has all of these links and merges, and no others, and none is listed twice for any date.
spec fn Hierarchy.is_saved_as(self, links: [Link<Id, Time>], merges: [Merge<Id, Time>]) -> Bool {
  is_chart_of(@chart, links)
    and never_overlap(links)
    and is_chart_of(@merged, as_links(merges))
    and never_overlap(as_links(merges))
}

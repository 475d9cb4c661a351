// What can be wrong with the links and merges that are given to a load, and what a hierarchy has
// while it's partly loaded. These are terms for claims,
// and none is compiled.

part of hierarchy

// The links themselves have this fault, on every date of the refusal's period.
spec fn is_true_of_links<Id: Key + Copy + Owned, Time: Ordered + Copy + Owned>(
  refused: Refusal<Id, Time>,
  links: [Link<Id, Time>],
) -> Bool {
  every date: Time {
    if refused.period.has(date) { have_fault(links, refused.reason, date) }
  }
}

spec fn have_fault<Id: Key + Copy + Owned, Time: Ordered + Copy + Owned>(
  links: [Link<Id, Time>],
  reason: Reason<Id>,
  date: Time,
) -> Bool {
  match reason {
    :already_alive(node) => any j in 0..links.size {
      links[j].is_about(node, date) and is_listed(links[..j], node, date)
    }
    :orphan(child, parent) =>
      is_listed_under(links, child, parent, date) and not is_listed(links, parent, date)
    :cycle(node, parent) =>
      is_listed_under(links, node, parent, date) and lead_up(links, parent, node, date)
    :not_alive(_) | :already_merged(_) | :merge_cycle(_, _) => false
  }
}

// The merges have this fault, on every date of the refusal's period.
spec fn is_true_of_merges<Id: Key + Copy + Owned, Time: Ordered + Copy + Owned>(
  refused: Refusal<Id, Time>,
  links: [Link<Id, Time>],
  merges: [Link<Id, Time>],
) -> Bool {
  every date: Time {
    if refused.period.has(date) {
      have_merge_fault(merges, refused.reason, date)
        and if refused.reason is :already_alive(source) { is_listed(links, source, date) }
    }
  }
}

// This is the merges' share of a fault, so it leaves out whether a source is alive.
spec fn have_merge_fault<Id: Key + Copy + Owned, Time: Ordered + Copy + Owned>(
  merges: [Link<Id, Time>],
  reason: Reason<Id>,
  date: Time,
) -> Bool {
  match reason {
    :already_alive(source) => is_listed(merges, source, date)
    :already_merged(source) => have_fault(merges, :already_alive(source), date)
    :merge_cycle(source, target) => have_fault(merges, :cycle(source, target), date)
    :not_alive(_) | :orphan(_, _) | :cycle(_, _) => false
  }
}

spec fn is_listed_under<Id: Key + Copy + Owned, Time: Ordered + Copy + Owned>(
  links: [Link<Id, Time>],
  node: Id,
  parent: Id,
  date: Time,
) -> Bool {
  any link in links { link.is_about(node, date) and link.parent == parent }
}

spec fn is_linked_path<Id: Key + Copy + Owned, Time: Ordered + Copy + Owned>(
  links: [Link<Id, Time>],
  path: [Id],
  date: Time,
) -> Bool {
  every i in 1..path.size { is_listed_under(links, path[i - 1], path[i], date) }
}

// Following that date's links up from `start` reaches `end`, if that isn't `start` itself.
spec fn lead_up<Id: Key + Copy + Owned, Time: Ordered + Copy + Owned>(
  links: [Link<Id, Time>],
  start: Id,
  end: Id,
  date: Time,
) -> Bool {
  any path: List<Id> {
    path.first() == start and path.has(end) and is_linked_path(links, path, date)
  }
}

// It has each position in a list of this size once, and nothing else.
spec fn is_reordering(order: [Int], size: Int) -> Bool {
  (every position: Int { order.has(position) == (0 <= position < size) })
    and order.all_distinct(position => position)
}

spec fn Hierarchy.has_no_merges(self) -> Bool {
  every node: Id {
    every date: Time { @merged.place(node, date) == :absent }
  }
}

// The place that this stage gives a link's node.
spec fn Link.place_in(self, stage: Stage) -> Place<Id> {
  match stage {
    :lives => :root
    :merges => place_under(@parent)
  }
}

// A node's place in the chart that this stage fills.
spec fn Hierarchy.place_in(self, stage: Stage, node: Id, date: Time) -> Place<Id> {
  match stage {
    :lives => @chart.place(node, date)
    :merges => @merged.place(node, date)
  }
}

spec fn Hierarchy.is_ready_for(self, stage: Stage, links: [Link<Id, Time>]) -> Bool {
  match stage {
    :lives => @has_no_merges()
    :merges => every link in links { link.parent is not none }
  }
}

spec fn Hierarchy.keeps_other_chart(self, stage: Stage, before: Hierarchy<Id, Time>) -> Bool {
  match stage {
    :lives => @has_no_merges()
    :merges => identical(@chart, before.chart)
  }
}

// The stage's chart has the links at these positions, and nothing else.
spec fn Hierarchy.has_entered(self, stage: Stage, links: [Link<Id, Time>], taken: [Int]) -> Bool {
  opaque
  (every i, link in links {
    every date: Time {
      if taken.has(i) and link.period.has(date) {
        @place_in(stage, link.node, date) == link.place_in(stage)
      }
    }
  })
    and every node: Id {
      every date: Time {
        if @place_in(stage, node, date) != :absent { is_listed_among(links, taken, node, date) }
      }
    }
}

spec fn Hierarchy.has_entered_all(self, stage: Stage, links: [Link<Id, Time>]) -> Bool {
  match stage {
    :lives => every node: Id {
      every date: Time {
        @place(node, date) == if is_listed(links, node, date) { :root } else { :absent }
      }
    }
    :merges => is_chart_of(@merged, links)
  }
}

spec fn is_listed_among<Id: Key + Copy + Owned, Time: Ordered + Copy + Owned>(
  links: [Link<Id, Time>],
  taken: [Int],
  node: Id,
  date: Time,
) -> Bool {
  any i, link in links { taken.has(i) and link.is_about(node, date) }
}

spec fn never_overlap_among<Id: Key + Copy + Owned, Time: Ordered + Copy + Owned>(
  links: [Link<Id, Time>],
  taken: [Int],
) -> Bool {
  every j in 0..links.size {
    every i in 0..j {
      every date: Time {
        if taken.has(i) and taken.has(j) {
          not (links[i].period.has(date) and links[j].is_about(links[i].node, date))
        }
      }
    }
  }
}

// It has the lifetimes that the links give, and some of the parents.
spec fn Hierarchy.is_part_of(self, links: [Link<Id, Time>]) -> Bool {
  every node: Id {
    every date: Time {
      @is_alive(node, date) == is_listed(links, node, date)
        and if @place(node, date) is :under(parent) { is_listed_under(links, node, parent, date) }
    }
  }
}

// The links that this stage was given have this fault on this date.
spec fn Hierarchy.has_fault_in(
  self,
  stage: Stage,
  links: [Link<Id, Time>],
  reason: Reason<Id>,
  date: Time,
) -> Bool {
  match stage {
    :lives => have_fault(links, reason, date)
    :merges => have_merge_fault(links, reason, date)
      and if reason is :already_alive(source) { @is_alive(source, date) }
  }
}

// On this date and for this reason, the node can't be given a merge into the target or, if there's
// none, a life.
spec fn Hierarchy.clashes_with(
  self,
  node: Id,
  target: Id?,
  reason: Reason<Id>,
  date: Time,
) -> Bool {
  match reason {
    :already_alive(named) => named == node and @is_alive(node, date)
    :already_merged(named) => named == node and target is not none and @holds(:merged(node), date)
    :merge_cycle(named, into) => named == node
      and into == target
      and not @is_alive(node, date)
      and @holds(:ends_within(into, node), date)
    :not_alive(_) | :orphan(_, _) | :cycle(_, _) => false
  }
}

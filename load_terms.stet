// What can be wrong with the links and merges that are given to a load. These are terms for claims,
// and none is compiled.

part of hierarchy

// The links themselves have this fault, on every date of the refusal's period.
spec fn is_true_of_links<Id: Key + Copy + Owned, Time: Ordered + Copy + Owned>(
  refused: Refusal<Id, Time>,
  links: [Link<Id, Time>],
) -> Bool {
  every date: Time {
    if refused.period.has(date) { have_fault(links, refused.reason, date) }
  }
}

spec fn have_fault<Id: Key + Copy + Owned, Time: Ordered + Copy + Owned>(
  links: [Link<Id, Time>],
  reason: Reason<Id>,
  date: Time,
) -> Bool {
  match reason {
    :already_alive(node) => any j in 0..links.size {
      links[j].is_about(node, date) and is_listed(links[..j], node, date)
    }
    :orphan(child, parent) =>
      is_listed_under(links, child, parent, date) and not is_listed(links, parent, date)
    :cycle(node, parent) =>
      is_listed_under(links, node, parent, date) and lead_up(links, parent, node, date)
    :not_alive(_) | :already_merged(_) | :merge_cycle(_, _) => false
  }
}

// The merges have this fault, on every date of the refusal's period.
spec fn is_true_of_merges<Id: Key + Copy + Owned, Time: Ordered + Copy + Owned>(
  refused: Refusal<Id, Time>,
  links: [Link<Id, Time>],
  merges: [Link<Id, Time>],
) -> Bool {
  every date: Time {
    if refused.period.has(date) {
      have_merge_fault(merges, refused.reason, date)
        and if refused.reason is :already_alive(source) { is_listed(links, source, date) }
    }
  }
}

// This is the merges' share of a fault, so it leaves out whether a source is alive.
spec fn have_merge_fault<Id: Key + Copy + Owned, Time: Ordered + Copy + Owned>(
  merges: [Link<Id, Time>],
  reason: Reason<Id>,
  date: Time,
) -> Bool {
  match reason {
    :already_alive(source) => is_listed(merges, source, date)
    :already_merged(source) => have_fault(merges, :already_alive(source), date)
    :merge_cycle(source, target) => have_fault(merges, :cycle(source, target), date)
    :not_alive(_) | :orphan(_, _) | :cycle(_, _) => false
  }
}

// A saved merge can't be added to this hierarchy for this reason, on this date of its period.
spec fn Hierarchy.clashes_with(
  self,
  merge: Merge<Id, Time>,
  reason: Reason<Id>,
  date: Time,
) -> Bool {
  merge.period.has(date) and match reason {
    :already_alive(source) => source == merge.source and @is_alive(source, date)
    :already_merged(source) => source == merge.source and @holds(:merged(source), date)
    :merge_cycle(source, target) => source == merge.source
      and target == merge.target
      and not @is_alive(source, date)
      and @holds(:ends_within(target, source), date)
    :not_alive(_) | :orphan(_, _) | :cycle(_, _) => false
  }
}

spec fn is_listed_under<Id: Key + Copy + Owned, Time: Ordered + Copy + Owned>(
  links: [Link<Id, Time>],
  node: Id,
  parent: Id,
  date: Time,
) -> Bool {
  any link in links { link.is_about(node, date) and link.parent == parent }
}

spec fn is_linked_path<Id: Key + Copy + Owned, Time: Ordered + Copy + Owned>(
  links: [Link<Id, Time>],
  path: [Id],
  date: Time,
) -> Bool {
  every i in 1..path.size { is_listed_under(links, path[i - 1], path[i], date) }
}

// Following that date's links up from `start` reaches `end`, if that isn't `start` itself.
spec fn lead_up<Id: Key + Copy + Owned, Time: Ordered + Copy + Owned>(
  links: [Link<Id, Time>],
  start: Id,
  end: Id,
  date: Time,
) -> Bool {
  any path: List<Id> {
    path.first() == start and path.has(end) and is_linked_path(links, path, date)
  }
}

// A plain model of a hierarchy, written from the spec: a whole tree for each of a few dates. It
// makes a change, and then looks at every node on every date to see whether that broke anything.

import hierarchy { Credit, Hierarchy, Period, Place, Reason, Refusal, Row }
import random

pub const node_count = 6
pub const date_count = 8

// Nothing changes after the last date, so that stands for all the time to come.
pub type Date = Int where 0 <= it < date_count
pub type Node = Int where 0 <= it < node_count

pub type Change =
  | add(Node, Node?, Period<Date>)
  | move(Node, Node?, Date)
  | move_during(Node, Node?, Period<Date>)
  | remove(Node, Period<Date>)
  | merge(Node, Node, Date)

pub type SmallOrg = Hierarchy<Node, Date>

// The refusals that would be right for a change.
pub data Refused { allowed: List<Refusal<Node, Date>> }

pub data Model {
  // Each node's place, by date and then by node.
  places: List<List<Place<Node>>>,
  // What each node is merged into, in the same way.
  targets: List<List<Node?>>,
  // The nodes that are alive on any date, in the order in which they came to be.
  order: List<Node> = [],
}

pub fn Model.new() -> Model {
  Model {
    places: List.filled(date_count, List.filled(node_count, Place<Node>.absent)),
    targets: List.filled(date_count, List<Node?>.filled(node_count, none)),
  }
}

pub fn Model.is_alive(self, node: Node, date: Date) -> Bool { @places[date][node] != :absent }

pub fn Model.nodes_at(self, place: Place<Node>, date: Date) -> List<Node> {
  @order.filter(node => @places[date][node] == place)
}

// The nodes at a place, each followed by its descendants.
pub fn Model.outline(self, place: Place<Node>, depth: Int, date: Date) -> List<Row<Node>> {
  var rows = List<Row<Node>>()
  for node in @nodes_at(place, date) {
    rows.push(Row { node, depth })
    rows.append(@outline(:under(node), depth + 1, date))
  }

  rows
}

// This gives up after as many steps as there are nodes, which only happens in a loop.
pub fn Model.ancestors(self, node: Node, date: Date) -> List<Node> {
  var found = List<Node>(), current = node
  while found.size < node_count and @places[date][current] is :under(parent) {
    found.push(parent)
    current = parent
  }

  found
}

pub fn Model.chain(self, node: Node, date: Date) -> List<Node> {
  if @is_alive(node, date) { [node].list() + @ancestors(node, date) } else { [] }
}

// The nodes that one is merged into, directly or through others. It gives up as `ancestors` does.
pub fn Model.merged_into(self, node: Node, date: Date) -> List<Node> {
  var found = List<Node>(), current = node
  while found.size < node_count and @targets[date][current] is some(target) {
    found.push(target)
    current = target
  }

  found
}

pub fn Model.successor(self, node: Node, date: Date) -> Node? {
  if @is_alive(node, date) { node } else { @successor(try @targets[date][node], date) }
}

pub fn Model.credited(self, node: Node, date: Date, credit: Credit<Date>) -> List<Node> {
  match credit {
    :then => @chain(@successor(node, date) else return [], date)
    :on(chosen) => @chain(@successor(node, chosen) else return [], chosen)
    :on_or_inherited(chosen) => {
      for above in [node].list() + @credited(node, date, :then) {
        if @successor(above, chosen) is some(successor) { return @chain(successor, chosen) }
      }

      []
    }
  }
}

// The unbroken runs of dates that pass a test.
pub fn runs(passes: fn(Date) -> Bool) -> List<Period<Date>> {
  var found = List<Period<Date>>()
  for start in 0..date_count {
    if not passes(start) or (start > 0 and passes(start - 1)) { continue }
    var end = start + 1
    while end < date_count and passes(end) { end += 1 }
    found.push(Period { start, end: Date.of(end) })
  }

  found
}

pub fn random_period(edit rng: random.Rng) -> Period<Date> {
  start: Date = rng.below(date_count)
  Period { start, end: Date.of(start + 1 + rng.below(date_count)) }
}

// What kind of refusal this is, so that a test can check that its random input met every kind.
pub fn kind_of(reason: Reason<Node>) -> Text {
  match reason {
    :already_alive(_) => "already alive"
    :already_merged(_) => "already merged"
    :not_alive(_) => "not alive"
    :orphan(_, _) => "orphan"
    :cycle(node, parent) => if node == parent { "own parent" } else { "loop" }
    :merge_cycle(source, target) => if source == target { "own target" } else { "merge loop" }
  }
}

fn is_in(period: Period<Date>, date: Date) -> Bool {
  period.start <= date < (period.end else date_count)
}

fn refuse(reason: Reason<Node>, applies: fn(Date) -> Bool) {
  if runs(applies).first() is some(period) {
    fail Refused { allowed: [Refusal { reason, period }] }
  }
}

pub fn Model.apply(edit self, change: Change) {
  match change {
    :add(node, parent, period) => {
      refuse(:already_alive(node), date => is_in(period, date) and @is_alive(node, date))
      @put_under(node, parent, period)
    }
    :move(node, parent, start) => {
      var end = start + 1
      while end < date_count and @stays_or_passes_on(node, end - 1, end) { end += 1 }
      @apply(:move_during(node, parent, Period { start, end: Date.of(end) }))
    }
    :move_during(node, parent, period) => {
      refuse(:not_alive(node), date => is_in(period, date) and not @is_alive(node, date))
      @put_under(node, parent, period)
    }
    :remove(node, period) => {
      if runs(date => is_in(period, date) and @is_alive(node, date)).is_empty() {
        refuse(:not_alive(node), date => is_in(period, date))
      }

      @write(node, none, period, _ => :absent)
    }
    :merge(source, target, start) => @merge(source, target, start)
  }
}

// From one date to the next, the node keeps its place or goes to its parent's successor.
fn Model.stays_or_passes_on(self, node: Node, eve: Date, date: Date) -> Bool {
  if @places[date][node] == @places[eve][node] { return true }
  @places[eve][node] is :under(before)
    and @places[date][node] is :under(after)
    and @successor(before, date) == after
}

fn Model.put_under(edit self, node: Node, parent: Node?, period: Period<Date>) {
  some(named) = parent else return @write(node, none, period, _ => :root)
  successors = List.filled_by(date_count, date => @successor(named, date))
  refuse(:orphan(node, named), date => is_in(period, date) and successors[date] is none)
  @write(node, named, period, date => :under(successors[date] else panic("that's an orphan")))
}

fn Model.merge(edit self, source: Node, target: Node, start: Date) {
  if not @is_alive(source, start) {
    refuse(:not_alive(source), date => date >= start and not @is_alive(source, date))
  }

  var end = start + 1
  while end < date_count {
    is_next_life = @is_alive(source, end) and not @is_alive(source, end - 1)
    if is_next_life or @targets[end][source] is not none { break }
    end += 1
  }

  period = Period<Date> { start, end: Date.of(end) }
  if source == target {
    refuse(:merge_cycle(source, target), date => is_in(period, date))
  }

  if not @is_alive(target, start) {
    refuse(:not_alive(target), date => is_in(period, date) and not @is_alive(target, date))
  }

  var orphans = List<Refusal<Node, Date>>()
  for child in 0..node_count {
    stretches = runs(date => {
      is_in(period, date)
        and @places[date][child] == :under(source)
        and @successor(target, date) is none
    })

    for stretch in stretches {
      orphans.push(Refusal { reason: :orphan(child, target), period: stretch })
    }
  }

  refuse_earliest(orphans)
  refuse(:merge_cycle(source, target), date => {
    reached = [target].list() + @merged_into(target, date)
    is_in(period, date)
      and reached.any(node => node == source or @ancestors(node, date).has(source))
  })

  for date in start..end {
    for child in @nodes_at(:under(source), date) {
      @places[date][child] = :under(@successor(target, date) else panic("that's an orphan"))
    }

    @places[date][source] = :absent
    @targets[date][source] = target
  }

  @forget_if_never_alive(source)
}

// Several children may be orphaned on the same date, and then any of them may be named.
fn refuse_earliest(orphans: [Refusal<Node, Date>]) {
  if orphans.map(orphan => orphan.period.start).min() is some(earliest) {
    fail Refused { allowed: orphans.filter(orphan => orphan.period.start == earliest) }
  }
}

fn Model.forget_if_never_alive(edit self, node: Node) {
  if runs(date => @is_alive(node, date)).is_empty() { @order.retain(other => other != node) }
}

// `named` is the parent that the change gave, if it gave one.
fn Model.write(
  edit self,
  node: Node,
  named: Node?,
  period: Period<Date>,
  place_on: fn(Date) -> Place<Node>,
) {
  var next = self
  for date in period.start..(period.end else date_count) {
    next.places[date][node] = place_on(date)
    next.targets[date][node] = none
  }

  refuse_earliest(next.orphans())
  if named is some(parent) {
    refuse(:cycle(node, parent), date => next.ancestors(node, date).has(node))
  }

  next.order.push_unique(node)
  next.forget_if_never_alive(node)
  self = next
}

fn Model.orphans(self) -> List<Refusal<Node, Date>> {
  var found = List<Refusal<Node, Date>>()
  for child in 0..node_count {
    for parent in 0..node_count {
      periods = runs(date => @places[date][child] == :under(parent) and not @is_alive(parent, date))
      for period in periods {
        found.push(Refusal { reason: :orphan(child, parent), period })
      }
    }
  }

  found
}

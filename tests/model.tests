// A plain model of a hierarchy, written from the spec: a whole tree for each of a few dates. It
// makes a change, and then looks at every node on every date to see whether that broke anything.

import hierarchy { Credit, Hierarchy, Period, Place, Reason, Refusal, Row }

pub const node_count = 6
pub const date_count = 8

// Nothing changes after the last date, so that stands for all the time to come.
pub type Date = Int where 0 <= it < date_count
pub type Node = Int where 0 <= it < node_count

pub type Change =
  | add(Node, Node?, Period<Date>)
  | move(Node, Node?, Date)
  | move_during(Node, Node?, Period<Date>)
  | remove(Node, Period<Date>)

pub type Org = Hierarchy<Node, Date>

// The refusals that would be right for a change.
pub data Refused { allowed: List<Refusal<Node, Date>> }

pub data Model {
  // Each node's place, by date and then by node.
  places: List<List<Place<Node>>>,
  // The nodes that are alive on any date, in the order in which they came to be.
  order: List<Node> = [],
}

pub fn Model.new() -> Model {
  Model { places: List.filled(date_count, List.filled(node_count, Place<Node>.absent)) }
}

pub fn Model.is_alive(self, node: Node, date: Date) -> Bool { @places[date][node] != :absent }

pub fn Model.nodes_at(self, place: Place<Node>, date: Date) -> List<Node> {
  @order.filter(node => @places[date][node] == place)
}

// The nodes at a place, each followed by its descendants.
pub fn Model.outline(self, place: Place<Node>, depth: Int, date: Date) -> List<Row<Node>> {
  var rows = List<Row<Node>>()
  for node in @nodes_at(place, date) {
    rows.push(Row { node, depth })
    rows.append(@outline(:under(node), depth + 1, date))
  }

  rows
}

// This gives up after as many steps as there are nodes, which only happens in a loop.
pub fn Model.ancestors(self, node: Node, date: Date) -> List<Node> {
  var found = List<Node>(), current = node
  while found.size < node_count and @places[date][current] is :under(parent) {
    found.push(parent)
    current = parent
  }

  found
}

pub fn Model.chain(self, node: Node, date: Date) -> List<Node> {
  if @is_alive(node, date) { [node].list() + @ancestors(node, date) } else { [] }
}

pub fn Model.credited(self, node: Node, date: Date, credit: Credit<Date>) -> List<Node> {
  match credit {
    :then => @chain(node, date)
    :on(chosen) => @chain(node, chosen)
    :on_or_inherited(chosen) => {
      for heir in [node].list() + @ancestors(node, date) {
        if @is_alive(heir, chosen) { return @chain(heir, chosen) }
      }

      []
    }
  }
}

// The unbroken runs of dates that pass a test.
pub fn runs(passes: fn(Date) -> Bool) -> List<Period<Date>> {
  var found = List<Period<Date>>()
  for start in 0..date_count {
    if not passes(start) or (start > 0 and passes(start - 1)) { continue }
    var end = start + 1
    while end < date_count and passes(end) { end += 1 }
    found.push(Period { start, end: Date.of(end) })
  }

  found
}

fn is_in(period: Period<Date>, date: Date) -> Bool {
  period.start <= date < (period.end else date_count)
}

fn refuse(reason: Reason<Node>, applies: fn(Date) -> Bool) {
  if runs(applies).first() is some(period) {
    fail Refused { allowed: [Refusal { reason, period }] }
  }
}

pub fn Model.apply(edit self, change: Change) {
  match change {
    :add(node, parent, period) => {
      refuse(:already_alive(node), date => is_in(period, date) and @is_alive(node, date))
      if parent == node { refuse(:orphan(node, node), date => is_in(period, date)) }
      @write(node, period, if parent is some(above) { :under(above) } else { :root })
    }
    :move(node, parent, start) => {
      same = runs(date => date >= start and @places[date][node] == @places[start][node])
      @apply(:move_during(node, parent, same[0]))
    }
    :move_during(node, parent, period) => {
      refuse(:not_alive(node), date => is_in(period, date) and not @is_alive(node, date))
      @write(node, period, if parent is some(above) { :under(above) } else { :root })
    }
    :remove(node, period) => {
      if runs(date => is_in(period, date) and @is_alive(node, date)).is_empty() {
        refuse(:not_alive(node), date => is_in(period, date))
      }

      @write(node, period, :absent)
    }
  }
}

fn Model.write(edit self, node: Node, period: Period<Date>, place: Place<Node>) {
  var next = self
  for date in period.start..(period.end else date_count) { next.places[date][node] = place }

  // Several children may be orphaned on the same date, and then any of them may be named.
  orphans = next.orphans()
  if orphans.map(orphan => orphan.period.start).min() is some(earliest) {
    fail Refused { allowed: orphans.filter(orphan => orphan.period.start == earliest) }
  }

  if place is :under(parent) {
    refuse(:cycle(node, parent), date => next.ancestors(node, date).has(node))
  }

  next.order.push_unique(node)
  if runs(date => next.is_alive(node, date)).is_empty() {
    next.order.retain(other => other != node)
  }

  self = next
}

fn Model.orphans(self) -> List<Refusal<Node, Date>> {
  var found = List<Refusal<Node, Date>>()
  for child in 0..node_count {
    for parent in 0..node_count {
      periods = runs(date => @places[date][child] == :under(parent) and not @is_alive(parent, date))
      for period in periods {
        found.push(Refusal { reason: :orphan(child, parent), period })
      }
    }
  }

  found
}

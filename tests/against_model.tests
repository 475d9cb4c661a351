import hierarchy { Credit, Fact, Period, Unplaced }
import random
import ./model {
  Change, Date, Model, Node, SmallOrg, date_count, kind_of, node_count, random_period, runs,
}

test "any changes have the same effects as in the model" (changes: List<Change>) {
  var org = SmallOrg.new(), plain = Model.new()
  for change in changes { _ = apply_to_both(edit org, edit plain, change) }
  expect_same(org, plain)
}

// A short generated list seldom builds a tree that's deep enough for an indirect loop.
test "long runs of changes have the same effects as in the model" {
  var outcomes = Set<Text>()
  for seed in 0..20 {
    var rng = random.new(seed), org = SmallOrg.new(), plain = Model.new()
    for _ in 0..150 {
      outcomes.add(apply_to_both(edit org, edit plain, random_change(edit rng)))
      expect_same(org, plain)
    }
  }

  expect outcomes == Set.of([
    "made", "already alive", "not alive", "orphan", "own parent", "loop", "own target",
    "merge loop",
  ])
}

// Random changes leave few nodes alive together, so most of their merges are refused at once.
test "merges in a full tree have the same effects as in the model" {
  var outcomes = Set<Text>()
  for seed in 0..300 {
    var rng = random.new(seed), org = SmallOrg.new(), plain = Model.new()
    fill(edit org, edit plain, edit rng)
    for _ in 0..15 {
      _ = apply_to_both(edit org, edit plain, random_change(edit rng))
      outcomes.add(apply_to_both(edit org, edit plain, random_merge(edit rng)))
    }

    expect_same(org, plain)
  }

  expect outcomes == Set.of(["made", "not alive", "orphan", "own target", "merge loop"])
}

test "adds and moves under merged parents have the same effects as in the model" {
  var outcomes = Set<Text>()
  for seed in 0..200 {
    var rng = random.new(seed), org = SmallOrg.new(), plain = Model.new()
    fill(edit org, edit plain, edit rng)
    for _ in 0..4 {
      _ = apply_to_both(edit org, edit plain, random_merge(edit rng))
    }

    for _ in 0..20 {
      change = random_change(edit rng)
      is_followed = names_merged_parent(change, plain)
      outcome = apply_to_both(edit org, edit plain, change)
      if is_followed { outcomes.add(outcome) }
      if is_followed and outcome == "made" { expect_same(org, plain) }
    }
  }

  expect outcomes == Set.of(["made", "already alive", "not alive", "orphan", "loop"])
}

test "any facts have the same totals as in the model" (
  seed: u8,
  drawn: List<(Node, Date, i32)>,
  credit: Credit<Date>,
) {
  var rng = random.new(seed), org = SmallOrg.new(), plain = Model.new()
  for _ in 0..40 {
    _ = apply_to_both(edit org, edit plain, random_change(edit rng))
  }

  facts = drawn.map(((node, date, amount)) => Fact { node, date, amount: Int(amount) })
  if facts.find_where(fact => plain.credited(fact.node, fact.date, credit).is_empty()) is some(at) {
    looked_at = match credit {
      :then => facts[at].date
      :on(chosen) => chosen
      :on_or_inherited(chosen) => if plain.successor(facts[at].node, facts[at].date) is none {
        facts[at].date
      } else {
        chosen
      }
    }

    expect org.totals(facts, credit) fails Unplaced { index, node, date }
      and (index, node, date) == (at, facts[at].node, looked_at)
  }

  placed = facts.filter(fact => not plain.credited(fact.node, fact.date, credit).is_empty())
  totals = org.totals(placed, credit)
  for node in 0..node_count {
    below = placed.filter(fact => plain.credited(fact.node, fact.date, credit).has(node))
    own = below.filter(fact => plain.credited(fact.node, fact.date, credit)[0] == node)
    expect totals.total(node) == below.sum(fact => fact.amount)
    expect totals.own(node) == own.sum(fact => fact.amount)
    expect totals.nodes().has(node) == not below.is_empty()
  }

  expect totals.nodes().sum(node => totals.own(node)) == placed.sum(fact => fact.amount)
}

test "a hierarchy is rebuilt from its links and merges, in any order" (seed: u8) {
  var rng = random.new(seed), org = SmallOrg.new(), plain = Model.new()
  for _ in 0..40 {
    _ = apply_to_both(edit org, edit plain, random_change(edit rng))
  }

  var links = org.links(), merges = org.merges()
  loaded = SmallOrg.from_links(links, merges)
  expect loaded.links() == links and loaded.merges() == merges
  rng.shuffle(edit links)
  rng.shuffle(edit merges)

  // The nodes take the order of their first links.
  plain.order = Set.of(links.map(link => link.node)).keys()
  expect_same(SmallOrg.from_links(links, merges), plain)
}

test "a save and a load before each change make no difference" (seed: u8) {
  var rng = random.new(seed), kept = SmallOrg.new(), reloaded = SmallOrg.new()
  for _ in 0..40 {
    change = random_change(edit rng)
    reloaded = SmallOrg.from_links(reloaded.links(), reloaded.merges())
    apply(edit kept, change) catch _ {}
    apply(edit reloaded, change) catch _ {}
    expect reloaded.links() == kept.links() and reloaded.merges() == kept.merges()
  }
}

// Adds every node for all time, each as a root or under an earlier one.
fn fill(edit org: SmallOrg, edit plain: Model, edit rng: random.Rng) {
  for node in 0..node_count {
    parent = Node.of(rng.below(node + 1) - 1)
    _ = apply_to_both(edit org, edit plain, :add(node, parent, Period<Date>.since(0)))
  }
}

fn names_merged_parent(change: Change, plain: Model) -> Bool {
  match change {
    :add(_, some(parent), period) | :move_during(_, some(parent), period) =>
      not runs(date => period.has(date) and plain.targets[date][parent] is not none).is_empty()
    :move(_, some(parent), date) => plain.targets[date][parent] is not none
    else => false
  }
}

fn random_change(edit rng: random.Rng) -> Change {
  node: Node = rng.below(node_count)
  parent = Node.of(rng.below(node_count + 1))
  period = random_period(edit rng)
  match rng.below(10) {
    0..=2 => :add(node, parent, period)
    3..=4 => :move(node, parent, period.start)
    5..=6 => :move_during(node, parent, period)
    7 => :remove(node, period)
    else => random_merge(edit rng)
  }
}

fn random_merge(edit rng: random.Rng) -> Change {
  :merge(rng.below(node_count), rng.below(node_count), rng.below(date_count))
}

// Returns what kind of outcome the change had.
fn apply_to_both(edit org: SmallOrg, edit plain: Model, change: Change) -> Text {
  plain.apply(change) catch expected {
    apply(edit org, change) catch refusal {
      expect expected.allowed.has(refusal)
      return kind_of(refusal.reason)
    }

    panic("a change was made that the model refuses")
  }

  apply(edit org, change)
  "made"
}

fn apply(edit org: SmallOrg, change: Change) {
  match change {
    :add(node, parent, period) => org.add(node, parent, period)
    :move(node, parent, date) => org.move(node, parent, date)
    :move_during(node, parent, period) => org.move_during(node, parent, period)
    :remove(node, period) => org.remove(node, period)
    :merge(source, target, date) => org.merge(source, target, date)
  }
}

fn expect_same(org: SmallOrg, plain: Model) {
  for date in 0..date_count { expect_same_tree(org, plain, date) }
  merges = org.merges()
  for node in 0..node_count {
    expect org.lifetime(node) == runs(date => plain.is_alive(node, date))
    for date in 0..date_count {
      expect org.place(node, date) == plain.places[date][node]
      expect org.chain(node, date) == plain.chain(node, date)
      expect not plain.merged_into(node, date).has(node)
      expect org.successor(node, date) == plain.successor(node, date)
    }

    for above in 0..node_count {
      expect org.periods_under(node, above) == runs(date => plain.ancestors(node, date).has(above))
      into = merges.filter(merge => merge.source == node and merge.target == above)
      expect into.map(merge => merge.period) == runs(date => plain.targets[date][node] == above)
    }
  }
}

fn expect_same_tree(org: SmallOrg, plain: Model, date: Date) {
  tree = org.tree_on(date)
  expect tree.roots == plain.nodes_at(:root, date)
  for node in 0..node_count {
    expect tree.children(node) == plain.nodes_at(:under(node), date)
    expect org.children(node, date).sorted() == plain.nodes_at(:under(node), date).sorted()
  }

  expect tree.outline() == plain.outline(:root, 0, date)

  // Reading the outline's indentation back gives each living node's chain, once.
  var path = List<Node>(), listed = Set<Node>()
  for row in tree.outline() {
    path.truncate(row.depth)
    path.push(row.node)
    expect path.size == row.depth + 1 and path.reversed() == plain.chain(row.node, date)
    expect listed.add(row.node)
  }

  expect listed.size == plain.places[date].count(place => place != :absent)
}

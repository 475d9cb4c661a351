// Adds up dated facts under their nodes' ancestors.

part of hierarchy

// An amount is any number, such as an Int or a Decimal, or a Duration. It may be negative.
pub data Fact<Id: Key + Copy + Owned, Time: Ordered + Copy + Owned, Amount: Addable> {
  node: Id,
  date: Time,
  amount: Amount,
}

// Which living node gets the credit for a fact, along with its ancestors.
pub type Credit<Time: Ordered + Copy + Owned> =
  // Its node's successor on the fact's own date.
  | then
  // Its node's successor on this date, whatever the fact's own date is.
  | on(Time)
  // The same, but if there's none, the fact passes up the chain that `then` would give it, to the
  // first node that has a successor on this date, and that successor gets it.
  | on_or_inherited(Time)

// A fact has no chain to be counted under, because its node has no successor on this date. With
// inheritance, that's the fact's own date if the node has none then, and otherwise the chosen date.
// The index is the fact's position in the list.
pub data Unplaced<Id: Key + Copy + Owned, Time: Ordered + Copy + Owned> {
  index: Int,
  node: Id,
  date: Time,
}

Unplaced<Id: Key + Copy + Owned + Shown, Time: Ordered + Copy + Owned + Shown> is Shown {
  fn text(self) -> Text {
    "fact {@index} can't be counted, as {@node} isn't alive on {@date}"
  }
}

pub type Totals<Id: Key + Copy + Owned, Amount: Addable> {
  own_amounts: Map<Id, Amount>,
  total_amounts: Map<Id, Amount>,
}

// The sum of the facts that were credited to the node itself, and not through a descendant.
pub fn Totals.own(self, node: Id) -> Amount { @own_amounts.get(node) else 0 }

// The sum of the facts that were credited to the node or to anything under it.
pub fn Totals.total(self, node: Id) -> Amount { @total_amounts.get(node) else 0 }

// The nodes that were credited with any fact, even if their total is 0.
pub fn Totals.nodes(self) -> List<Id> {
  claim every node: Id { result.count_of(node) == Int(@is_credited(node)) }

  @total_amounts.keys()
}

spec fn Totals.is_credited(self, node: Id) -> Bool { @total_amounts.has(node) }

// Counts each fact under the one chain that `credited_chain` gives it, and fails at the first that
// has none. The facts can be in any order. They're added with `+`, so it panics if a running sum of
// integers, Decimals or Durations overflows.
pub fn Hierarchy.totals<Id: Key + Copy + Owned, Time: Ordered + Copy + Owned, Amount: Addable>(
  self,
  facts: [Fact<Id, Time, Amount>],
  credit: Credit<Time>,
) -> Totals<Id, Amount> fails Unplaced<Id, Time> {
  claim succeeds == every fact in facts { @credited(fact.node, fact.date, credit).size > 0 }

  // The refusal names the first fact that has no chain.
  claim if fails unplaced {
    facts.get(unplaced.index) is some(fact)
      and unplaced.node == fact.node
      and unplaced.date == @spec_unplaced_date(fact.node, fact.date, credit)
      and @credited(fact.node, fact.date, credit).size == 0
      and every index, earlier in facts {
        if index < unplaced.index { @credited(earlier.node, earlier.date, credit).size > 0 }
      }
  }

  // The date is never one that's blameless: the node has no successor then, and with inheritance
  // it's only the chosen date if the fact had a chain of its own to pass up.
  claim if fails unplaced {
    facts.get(unplaced.index) is some(fact)
      and not @has_successor(fact.node, unplaced.date)
      and if credit is :on_or_inherited(_) and unplaced.date != fact.date {
        @credited(fact.node, fact.date, :then).size > 0
      }
  }

  claim if succeeds {
    every node: Id {
      result.is_credited(node) == @is_any_credited(facts, credit, node)
    }
  }

  claim if succeeds {
    every node: Id {
      result.total(node) == facts.sum(fact => {
        if @credited(fact.node, fact.date, credit).has(node) { fact.amount } else { 0 }
      })
    }
  }

  claim if succeeds {
    every node: Id {
      result.own(node) == facts.sum(fact => {
        if @credited(fact.node, fact.date, credit).first() == node { fact.amount } else { 0 }
      })
    }
  }

  var sums = Totals<Id, Amount> { own_amounts: Map(), total_amounts: Map() }
  for index, fact in facts {
    invariant every earlier in facts[..index] {
      @credited(earlier.node, earlier.date, credit).size > 0
    }

    invariant every node: Id {
      sums.total(node) == facts[..index].sum(earlier => {
        if @credited(earlier.node, earlier.date, credit).has(node) { earlier.amount } else { 0 }
      })
    }

    invariant every node: Id {
      sums.own(node) == facts[..index].sum(earlier => {
        if @credited(earlier.node, earlier.date, credit).first() == node {
          earlier.amount
        } else {
          0
        }
      })
    }

    invariant every node: Id {
      sums.is_credited(node) == @is_any_credited(facts[..index], credit, node)
    }

    nodes = @credited_chain(fact.node, fact.date, credit)
    if nodes.is_empty() {
      fail Unplaced { index, node: fact.node, date: @unplaced_date(fact.node, fact.date, credit) }
    }

    sums.add(nodes, fact.amount)
  }

  prove facts[..facts.size] == facts
  sums
}

// The date that a refusal gives for a fact that has no chain. With inheritance, a fact starts from
// the chain of its own date, so that date is to blame if its node had no successor then.
fn Hierarchy.unplaced_date(self, node: Id, date: Time, credit: Credit<Time>) -> Time {
  claim result == @spec_unplaced_date(node, date, credit)

  if credit is :on_or_inherited(_) and @successor(node, date) is none { return date }
  credit.tree_date(date)
}

// Counts an amount under one chain.
fn Totals.add(edit self, chain: [Id], amount: Amount) {
  proved require chain.size > 0 and chain.all_distinct(node => node)
  claim every node: Id {
    @total(node) == (old self).total(node) + if chain.has(node) { amount } else { 0 }
  }

  claim every node: Id {
    @own(node) == (old self).own(node) + if chain[0] == node { amount } else { 0 }
  }

  claim every node: Id {
    @is_credited(node) == ((old self).is_credited(node) or chain.has(node))
  }

  add_to(edit @own_amounts.get_or_insert(chain[0], 0), amount)
  for at, above in chain {
    invariant every node: Id {
      @total(node) == (old self).total(node) + if chain[..at].has(node) { amount } else { 0 }
    }

    invariant every node: Id {
      @is_credited(node) == ((old self).is_credited(node) or chain[..at].has(node))
    }

    add_to(edit @total_amounts.get_or_insert(above, 0), amount)
  }
}

// A Duration's `+` quietly stops at its limit, so this makes it panic, as an integer's does.
fn add_to<Amount: Addable>(edit total: Amount, amount: Amount) {
  sum = total + amount

  // A float's sum may be inexact too, but only a Duration at its limit gains 0 by being doubled.
  if sum - amount != total and (sum + sum) - sum == 0 {
    panic("a total of Durations is beyond their limit of about 36,000 years")
  }

  total = sum
}

// The nodes that a fact about this node and date counts toward, from the lowest up to a root. It's
// empty if the fact can't be placed.
pub fn Hierarchy.credited_chain(self, node: Id, date: Time, credit: Credit<Time>) -> List<Id> {
  claim result == @credited(node, date, credit)

  // Whatever the rule picks, it's one whole chain of one date's tree, with no node in it twice.
  claim if result.first() is some(lowest) { result == @chart.chain(lowest, credit.tree_date(date)) }
  claim result.all_distinct(above => above)
  claim if result.is_empty() { not @is_alive(node, credit.tree_date(date)) }

  tree_date = credit.tree_date(date)
  nodes = @successor_chain(node, tree_date)
  if nodes.is_empty() and credit is :on_or_inherited(_) {
    ancestors = @successor_chain(node, date)
    nearest =
      ancestors.first_where(above => @successor(above, tree_date) is not none) else return []
    return @successor_chain(nearest, tree_date)
  }

  nodes
}

// The chain of a node's successor, which is empty if it has none.
fn Hierarchy.successor_chain(self, node: Id, date: Time) -> List<Id> {
  @chain(@end_of_merges(node, date), date)
}

// The date of the tree that a fact is counted in.
fn Credit.tree_date(self, fact_date: Time) -> Time {
  match self {
    :then => fact_date
    :on(date) | :on_or_inherited(date) => date
  }
}

// The rule for crediting a fact, which `credited_chain` is proved to follow.
spec fn Hierarchy.credited(self, node: Id, date: Time, credit: Credit<Time>) -> [Id] {
  opaque
  match credit {
    :then => @spec_successor_chain(node, date)
    :on(chosen) => @spec_successor_chain(node, chosen)
    :on_or_inherited(chosen) => {
      if @has_successor(node, chosen) { return @spec_successor_chain(node, chosen) }
      then = @spec_successor_chain(node, date)
      nearest = then.find_where(above => @has_successor(above, chosen)) else return []
      @spec_successor_chain(then[nearest], chosen)
    }
  }
}

spec fn Hierarchy.spec_unplaced_date(self, node: Id, date: Time, credit: Credit<Time>) -> Time {
  match credit {
    :then => date
    :on(chosen) => chosen
    :on_or_inherited(chosen) => if @has_successor(node, date) { chosen } else { date }
  }
}

spec fn Hierarchy.spec_successor_chain(self, node: Id, date: Time) -> [Id] {
  claim (result.size > 0) == @has_successor(node, date) by {
    // Only a living node has a chain.
    @chart.chain_step(@merged.trail_end(node, date), date)
  }

  @chart.chain(@merged.trail_end(node, date), date)
}

spec fn Hierarchy.is_any_credited<Id: Key + Copy + Owned, Time: Ordered + Copy + Owned, Amount: Addable>(
  self,
  facts: [Fact<Id, Time, Amount>],
  credit: Credit<Time>,
  node: Id,
) -> Bool {
  facts.count(fact => @credited(fact.node, fact.date, credit).has(node)) > 0
}

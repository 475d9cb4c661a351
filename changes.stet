// The calls that change a hierarchy. Each checks its whole period before it writes anything.

part of hierarchy

// Brings a node to life for a period, under a parent or, if that's none, as a root. A node may be
// added again for any period when it isn't alive.
pub fn Hierarchy.add(edit self, node: Id, parent: Id?, period: Period<Time>)
    fails Refusal<Id, Time> {
  @refuse_if(:alive(node), period, :already_alive(node))
  if parent is some(above) { @refuse_if(:absent(above), period, :orphan(node, above)) }

  @histories.get_or_insert(node, History.new()).set(period, place_under(parent))
}

fn Hierarchy.refuse_if(
  self,
  condition: Condition<Id>,
  within: Period<Time>,
  take reason: Reason<Id>,
) fails Refusal<Id, Time> {
  if @periods_when(condition, within).first() is some(period) { fail Refusal { reason, period } }
}

fn place_under<Id: Key + Copy + Owned>(parent: Id?) -> Place<Id> {
  if parent is some(above) { :under(above) } else { :root }
}

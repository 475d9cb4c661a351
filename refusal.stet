// Why a change to a hierarchy wasn't made.

part of hierarchy

// The reason holds on every date of the period, which lies within the period of the change. If it
// holds during several, this is the whole of the first.
pub data Refusal<Id: Key + Copy + Owned, Time: Ordered + Copy + Owned> {
  reason: Reason<Id>,
  period: Period<Time>,
}

pub type Reason<Id: Key + Copy + Owned> =
  // The node that was to be added, or the source of a merge that was to be loaded, is alive
  // already.
  | already_alive(Id)
  // The source of a merge that was to be loaded has another.
  | already_merged(Id)
  // The node that was to be changed, or merged into, isn't alive.
  | not_alive(Id)
  // This child, which comes first, would be under this parent while the parent isn't alive, with
  // no successor that could take the child.
  | orphan(Id, Id)
  // This node, which comes first, would be under itself by way of this new parent, or of its
  // successor.
  | cycle(Id, Id)
  // This source, which comes first, would be merged into itself or into something under it, by way
  // of this target.
  | merge_cycle(Id, Id)

Refusal<Id: Key + Copy + Owned + Shown, Time: Ordered + Copy + Owned + Shown> is Shown {
  fn text(self) -> Text {
    match @reason {
      :already_alive(node) => "{node} is already alive {@period}"
      :already_merged(node) => "{node} is already merged {@period}"
      :not_alive(node) => "{node} isn't alive {@period}"
      :cycle(node, parent) => "moving {node} under {parent} would form a loop {@period}"
      :merge_cycle(source, target) => "merging {source} into {target} would form a loop {@period}"
      :orphan(child, parent) => "{child} would be left without its parent {parent} {@period}"
    }
  }
}

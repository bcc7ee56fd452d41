// Joins ropes. Short pieces are merged, and the tree is balanced every so often.
part of rope

// Text up to this size is copied instead, so that a rope isn't a node for each character.
const max_copied = 256

// Balancing copies a path through the tree, so it waits until it can do this many joins at once.
const max_unbalanced = 64

// Returns none if the size would overflow, which a string that keeps doubling soon does.
pub fn Ropes.join(edit self, left: Rope, right: Rope) -> Rope? {
  if Size.of(left.size() + right.size()) is none { return none }
  if left.size() == 0 { return right }
  if right.size() == 0 { return left }
  if @twin_of(left) is some(twin) { return @join(twin, right) }
  if @twin_of(right) is some(twin) { return @join(left, twin) }

  // Two levels reach both ends of a string that grows at each in turn.
  if @merged(left, right, levels: 2) is some(rope) { return rope }
  if left.node.unbalanced + right.node.unbalanced < max_unbalanced { return @pair(left, right) }
  @pair(@balanced(left), @balanced(right))
}

// Joins by copying the two pieces that meet, if they're short and at most `levels` deep.
fn Ropes.merged(edit self, left: Rope, right: Rope, levels: Int) -> Rope? {
  if levels < 0 { return none }
  match (left.node.shape, right.node.shape) {
    (:piece(start), :piece(end)) if start.size + end.size <= max_copied => @piece(start + end)
    (:pair(rest, last), :piece(_)) => @pair(rest, try @merged(last, right, levels - 1))
    (:piece(_), :pair(first, rest)) => @pair(try @merged(left, first, levels - 1), rest)
    else => none
  }
}

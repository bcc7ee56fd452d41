// Rebuilds a rope with the same text and a shallow tree.
part of rope

fn Ropes.balanced(edit self, rope: Rope) -> Rope {
  var parts = List<Rope>()
  rope.add_balanced_parts(edit parts)
  @join_all(parts)
}

fn Rope.add_balanced_parts(self, edit parts: List<Rope>) {
  if @node.unbalanced > 0 and @node.shape is :pair(left, right) {
    left.add_balanced_parts(edit parts)
    right.add_balanced_parts(edit parts)
  } else {
    parts.push(self)
  }
}

// Halving lets the short parts meet each other before they meet a tall one.
fn Ropes.join_all(edit self, parts: [Rope]) -> Rope {
  if parts.size == 1 { return parts[0] }
  half = parts.size / 2
  @join_balanced(@join_all(parts[..half]), @join_all(parts[half..]))
}

// Joins two balanced ropes into a third, as AVL trees are joined.
fn Ropes.join_balanced(edit self, left: Rope, right: Rope) -> Rope {
  if left.towers_over(right) and left.node.shape is :pair(rest, last) {
    @rotated(rest, @join_balanced(last, right))
  } else if right.towers_over(left) and right.node.shape is :pair(first, rest) {
    @rotated(@join_balanced(left, first), rest)
  } else {
    @pair(left, right)
  }
}

// Does the same for two whose heights differ by at most two.
fn Ropes.rotated(edit self, left: Rope, right: Rope) -> Rope {
  if left.towers_over(right) and left.node.shape is :pair(outer, inner) {
    if inner.height() > outer.height() and inner.node.shape is :pair(start, end) {
      return @pair(@pair(outer, start), @pair(end, right))
    }

    @pair(outer, @pair(inner, right))
  } else if right.towers_over(left) and right.node.shape is :pair(inner, outer) {
    if inner.height() > outer.height() and inner.node.shape is :pair(start, end) {
      return @pair(@pair(left, start), @pair(end, outer))
    }

    @pair(@pair(left, inner), outer)
  } else {
    @pair(left, right)
  }
}

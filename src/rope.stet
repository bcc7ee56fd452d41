// A string that shares its text with the strings it was joined from. So a join takes little time
// and memory, however long they are. Its tree is kept shallow, so any part of it is quick to reach.

// Text up to this size is copied instead, so that a rope isn't a node for each character.
const max_copied = 256

// Balancing copies a path through the tree, so it waits until it can do this many joins at once.
const max_unbalanced = 16

pub type Rope { node: Frozen<Node> }

// A rope is balanced if the heights in each of its pairs differ by at most one. `unbalanced` counts
// the pairs, at the top of this one, that aren't balanced ropes.
data Node { shape: Shape, size: Size, height: u8 = 0, unbalanced: u8 = 0 }

type Shape = piece(Text) | pair(left: Rope, right: Rope)

// Ropes of different shapes can hold the same text.
pub Rope is Equal {
  fn equals(self, other: Rope) -> Bool { @size() == other.size() and @text() == other.text() }
}

pub fn Rope.new(take text: Text) -> Rope {
  Rope { node: Frozen.of(Node { size: text.size, shape: :piece(text) }) }
}

fn Rope.size(self) -> Size { @node.size }
fn Rope.height(self) -> Int { @node.height }
fn Rope.towers_over(self, other: Rope) -> Bool { @height() > other.height() + 1 }

pub fn Rope.text(self) -> Text {
  var text = ""
  text.reserve(@size())
  @add_text(edit text)
  text
}

fn Rope.add_text(self, edit text: Text) {
  match @node.shape {
    :piece(piece) => text.add(piece)
    :pair(left, right) => {
      left.add_text(edit text)
      right.add_text(edit text)
    }
  }
}

// Returns none if the size would overflow, which a string that keeps doubling soon does.
pub fn join(left: Rope, right: Rope) -> Rope? {
  if Size.of(left.size() + right.size()) is none { return none }
  if left.size() == 0 { return right }
  if right.size() == 0 { return left }

  // Two levels reach both ends of a string that grows at each in turn.
  if merged(left, right, levels: 2) is some(rope) { return rope }
  if left.node.unbalanced + right.node.unbalanced < max_unbalanced { return pair(left, right) }
  pair(balanced(left), balanced(right))
}

fn pair(left: Rope, right: Rope) -> Rope {
  below = left.node.unbalanced + right.node.unbalanced
  is_balanced = below == 0 and not left.towers_over(right) and not right.towers_over(left)
  node = Node {
    shape: :pair(left, right),
    size: left.size() + right.size(),
    height: max(left.node.height, right.node.height) + 1,
    unbalanced: if is_balanced { 0 } else { below + 1 },
  }

  Rope { node: Frozen.of(node) }
}

// Joins by copying the two pieces that meet, if they're short and at most `levels` deep.
fn merged(left: Rope, right: Rope, levels: Int) -> Rope? {
  if levels < 0 { return none }
  match (left.node.shape, right.node.shape) {
    (:piece(start), :piece(end)) if start.size + end.size <= max_copied => Rope(start + end)
    (:pair(rest, last), :piece(_)) => pair(rest, try merged(last, right, levels - 1))
    (:piece(_), :pair(first, rest)) => pair(try merged(left, first, levels - 1), rest)
    else => none
  }
}

fn balanced(rope: Rope) -> Rope {
  var parts = List<Rope>()
  rope.add_balanced_parts(edit parts)
  join_all(parts)
}

fn Rope.add_balanced_parts(self, edit parts: List<Rope>) {
  if @node.unbalanced > 0 and @node.shape is :pair(left, right) {
    left.add_balanced_parts(edit parts)
    right.add_balanced_parts(edit parts)
  } else {
    parts.push(self)
  }
}

// Halving lets the short parts meet each other before they meet a tall one.
fn join_all(parts: [Rope]) -> Rope {
  if parts.size == 1 { return parts[0] }
  half = parts.size / 2
  join_balanced(join_all(parts[..half]), join_all(parts[half..]))
}

// Joins two balanced ropes into a third, as AVL trees are joined.
fn join_balanced(left: Rope, right: Rope) -> Rope {
  if left.towers_over(right) and left.node.shape is :pair(rest, last) {
    rotated(rest, join_balanced(last, right))
  } else if right.towers_over(left) and right.node.shape is :pair(first, rest) {
    rotated(join_balanced(left, first), rest)
  } else {
    pair(left, right)
  }
}

// Does the same for two whose heights differ by at most two.
fn rotated(left: Rope, right: Rope) -> Rope {
  if left.towers_over(right) and left.node.shape is :pair(outer, inner) {
    if inner.height() > outer.height() and inner.node.shape is :pair(start, end) {
      return pair(pair(outer, start), pair(end, right))
    }

    pair(outer, pair(inner, right))
  } else if right.towers_over(left) and right.node.shape is :pair(inner, outer) {
    if inner.height() > outer.height() and inner.node.shape is :pair(start, end) {
      return pair(pair(left, start), pair(end, outer))
    }

    pair(pair(left, inner), outer)
  } else {
    pair(left, right)
  }
}

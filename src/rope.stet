// A string that shares its text with the strings it was joined from. So a join takes little time
// and memory, however long they are. Its tree is kept shallow, so any part of it is quick to reach.

// Text up to this size is copied instead, so that a rope isn't a node for each character.
const max_copied = 256

// Balancing copies a path through the tree, so it waits until it can do this many joins at once.
const max_unbalanced = 64

// Fewer bytes than this are just compared again.
const min_remembered = 4096

// Verdicts outlive their ropes, so they're all forgotten when there are this many.
const max_verdicts = 100_000

pub type Rope { node: Frozen<Node> }

// Each node has its own `id`, which is positive unless it's a literal's.
//
// A rope is balanced if the heights in each of its pairs differ by at most one. `unbalanced` counts
// the pairs, at the top of this one, that aren't balanced ropes.
data Node { id: Int, shape: Shape, size: Size, height: u8 = 0, unbalanced: u8 = 0 }

type Shape = piece(Text) | pair(left: Rope, right: Rope)

// Ropes of different shapes can hold the same text. This copies both, so a run uses `are_equal`.
pub Rope is Equal {
  fn equals(self, other: Rope) -> Bool { @size() == other.size() and @text() == other.text() }
}

// `at` is where the literal is written, which tells it from all the others.
pub fn Rope.literal(take text: Text, at: Size) -> Rope { piece(text, id: -at) }

fn piece(take text: Text, id: Int) -> Rope {
  Rope { node: Frozen.of(Node { id, size: text.size, shape: :piece(text) }) }
}

fn Rope.size(self) -> Size { @node.size }
fn Rope.height(self) -> Int { @node.height }
fn Rope.towers_over(self, other: Rope) -> Bool { @height() > other.height() + 1 }

pub fn Rope.text(self) -> Text {
  var text = ""
  text.reserve(@size())
  @add_text(edit text)
  text
}

fn Rope.add_text(self, edit text: Text) {
  match @node.shape {
    :piece(piece) => text.add(piece)
    :pair(left, right) => {
      left.add_text(edit text)
      right.add_text(edit text)
    }
  }
}

// Makes and compares the ropes of one run. It mustn't be given another run's ropes, or literals
// from two texts, as their ids would clash with its own.
pub type Ropes { made: Int = 0, verdicts: Map<Overlap, Bool> = Map(), twin: Twin? = none }

// The last long rope that was found equal to another, whose place it takes in joins. What's built
// from the two then shares its parts. There's only one, since it keeps its rope alive.
data Twin { rope: Rope, replaces: Int }

// The ids of two ropes, of which the second begins `shift` bytes after the first.
data Overlap { first: Int, second: Int, shift: Int }

pub fn Ropes.new() -> Ropes { Ropes {} }

fn Ropes.new_id(edit self) -> Int {
  @made += 1
  @made
}

pub fn Ropes.piece(edit self, take text: Text) -> Rope { piece(text, @new_id()) }

pub fn Ropes.are_equal(edit self, first: Rope, second: Rope) -> Bool {
  if first.size() != second.size() or not @agree(first, second, shift: 0) { return false }
  if first.size() >= min_remembered and first.node.id != second.node.id {
    @twin = Twin { rope: first, replaces: second.node.id }
  }

  true
}

fn Ropes.twin_of(self, rope: Rope) -> Rope? {
  if @twin is some(twin) and twin.replaces == rope.node.id { twin.rope } else { none }
}

// Whether two ropes have the same bytes where they overlap. It stops at the first difference, and
// skips the parts that they share or that have been compared before.
fn Ropes.agree(edit self, first: Rope, second: Rope, shift: Int) -> Bool {
  start = max(shift, 0)
  end = min(first.size(), shift + second.size())
  if start >= end or (first.node.id == second.node.id and shift == 0) { return true }

  overlap = Overlap { first: first.node.id, second: second.node.id, shift }
  is_long = end - start >= min_remembered
  if is_long and @verdicts.get(overlap) is some(known) { return known }

  // Splitting the longer one keeps a part whole until it meets its twin in the other rope.
  verdict = match (first.node.shape, second.node.shape) {
    (:piece(one), :piece(other)) => one.bytes[start..end] == other.bytes[start - shift..end - shift]
    (:pair(_, _), :pair(_, _)) if first.size() < second.size() =>
      return @agree(second, first, -shift)
    (:piece(_), :pair(_, _)) => return @agree(second, first, -shift)
    (:pair(left, right), _) =>
      @agree(left, second, shift) and @agree(right, second, shift - left.size())
  }

  if is_long {
    if @verdicts.size == max_verdicts { @verdicts.clear() }
    @verdicts[overlap] = verdict
  }

  verdict
}

// Returns none if the size would overflow, which a string that keeps doubling soon does.
pub fn Ropes.join(edit self, left: Rope, right: Rope) -> Rope? {
  if Size.of(left.size() + right.size()) is none { return none }
  if left.size() == 0 { return right }
  if right.size() == 0 { return left }
  if @twin_of(left) is some(twin) { return @join(twin, right) }
  if @twin_of(right) is some(twin) { return @join(left, twin) }

  // Two levels reach both ends of a string that grows at each in turn.
  if @merged(left, right, levels: 2) is some(rope) { return rope }
  if left.node.unbalanced + right.node.unbalanced < max_unbalanced { return @pair(left, right) }
  @pair(@balanced(left), @balanced(right))
}

fn Ropes.pair(edit self, left: Rope, right: Rope) -> Rope {
  below = left.node.unbalanced + right.node.unbalanced
  is_balanced = below == 0 and not left.towers_over(right) and not right.towers_over(left)
  node = Node {
    id: @new_id(),
    shape: :pair(left, right),
    size: left.size() + right.size(),
    height: max(left.node.height, right.node.height) + 1,
    unbalanced: if is_balanced { 0 } else { below + 1 },
  }

  Rope { node: Frozen.of(node) }
}

// Joins by copying the two pieces that meet, if they're short and at most `levels` deep.
fn Ropes.merged(edit self, left: Rope, right: Rope, levels: Int) -> Rope? {
  if levels < 0 { return none }
  match (left.node.shape, right.node.shape) {
    (:piece(start), :piece(end)) if start.size + end.size <= max_copied => @piece(start + end)
    (:pair(rest, last), :piece(_)) => @pair(rest, try @merged(last, right, levels - 1))
    (:piece(_), :pair(first, rest)) => @pair(try @merged(left, first, levels - 1), rest)
    else => none
  }
}

fn Ropes.balanced(edit self, rope: Rope) -> Rope {
  var parts = List<Rope>()
  rope.add_balanced_parts(edit parts)
  @join_all(parts)
}

fn Rope.add_balanced_parts(self, edit parts: List<Rope>) {
  if @node.unbalanced > 0 and @node.shape is :pair(left, right) {
    left.add_balanced_parts(edit parts)
    right.add_balanced_parts(edit parts)
  } else {
    parts.push(self)
  }
}

// Halving lets the short parts meet each other before they meet a tall one.
fn Ropes.join_all(edit self, parts: [Rope]) -> Rope {
  if parts.size == 1 { return parts[0] }
  half = parts.size / 2
  @join_balanced(@join_all(parts[..half]), @join_all(parts[half..]))
}

// Joins two balanced ropes into a third, as AVL trees are joined.
fn Ropes.join_balanced(edit self, left: Rope, right: Rope) -> Rope {
  if left.towers_over(right) and left.node.shape is :pair(rest, last) {
    @rotated(rest, @join_balanced(last, right))
  } else if right.towers_over(left) and right.node.shape is :pair(first, rest) {
    @rotated(@join_balanced(left, first), rest)
  } else {
    @pair(left, right)
  }
}

// Does the same for two whose heights differ by at most two.
fn Ropes.rotated(edit self, left: Rope, right: Rope) -> Rope {
  if left.towers_over(right) and left.node.shape is :pair(outer, inner) {
    if inner.height() > outer.height() and inner.node.shape is :pair(start, end) {
      return @pair(@pair(outer, start), @pair(end, right))
    }

    @pair(outer, @pair(inner, right))
  } else if right.towers_over(left) and right.node.shape is :pair(inner, outer) {
    if inner.height() > outer.height() and inner.node.shape is :pair(start, end) {
      return @pair(@pair(left, start), @pair(end, outer))
    }

    @pair(@pair(left, inner), outer)
  } else {
    @pair(left, right)
  }
}

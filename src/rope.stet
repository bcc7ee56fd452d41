// A string that shares its text with the strings it was joined from. So a join takes a bounded
// amount of time and memory, however long they are.

// Text up to this size is copied instead, so that a rope isn't a node for each character.
const max_copied = 256

pub type Rope { node: Frozen<Node> }

type Node = piece(Text) | pair(left: Rope, right: Rope, size: Size)

// Ropes of different shapes can hold the same text.
pub Rope is Equal {
  fn equals(self, other: Rope) -> Bool { @size() == other.size() and @text() == other.text() }
}

pub fn Rope.new(take text: Text) -> Rope { Rope { node: Frozen.of(:piece(text)) } }

fn Rope.size(self) -> Size {
  match @node {
    :piece(text) => text.size
    :pair(_, _, size) => size
  }
}

// A rope may be millions of nodes deep, so this doesn't recurse.
pub fn Rope.text(self) -> Text {
  var text = "", pending: List<Rope> = [self]
  text.reserve(@size())
  while pending.pop() is some(rope) {
    match rope.node {
      :piece(piece) => text.add(piece)
      :pair(left, right, _) => {
        pending.push(right)
        pending.push(left)
      }
    }
  }

  text
}

// Returns none if the size would overflow, which a string that keeps doubling soon does.
pub fn join(left: Rope, right: Rope) -> Rope? {
  if Size.of(left.size() + right.size()) is none { return none }
  if left.size() == 0 { return right }
  if right.size() == 0 { return left }

  // Two levels reach both ends of a string that grows at each in turn.
  merged(left, right, levels: 2) else pair(left, right)
}

fn pair(left: Rope, right: Rope) -> Rope {
  Rope { node: Frozen.of(:pair(left, right, left.size() + right.size())) }
}

// Joins by copying the two pieces that meet, if they're short and at most `levels` deep.
fn merged(left: Rope, right: Rope, levels: Int) -> Rope? {
  if levels < 0 { return none }
  match (left.node, right.node) {
    (:piece(start), :piece(end)) if start.size + end.size <= max_copied => Rope(start + end)
    (:pair(rest, last, _), :piece(_)) => pair(rest, try merged(last, right, levels - 1))
    (:piece(_), :pair(first, rest, _)) => pair(try merged(left, first, levels - 1), rest)
    else => none
  }
}

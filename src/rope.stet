// A string that shares its text with the strings it was joined from. So a join takes little time
// and memory, however long they are. Its tree is kept shallow, so any part of it is quick to reach.
part rope/joining, rope/balancing, rope/comparing

pub type Rope { node: Frozen<Node> }

// Each node has its own `id`, which is positive unless it's a literal's.
//
// A rope is balanced if the heights in each of its pairs differ by at most one. `unbalanced` counts
// the pairs, at the top of this one, that aren't balanced ropes.
data Node { id: Int, shape: Shape, size: Size, height: u8 = 0, unbalanced: u8 = 0 }

type Shape = piece(Text) | pair(left: Rope, right: Rope)

// Ropes of different shapes can hold the same text. This copies both, so a run uses `are_equal`.
pub Rope is Equal {
  fn equals(self, other: Rope) -> Bool { @size() == other.size() and @text() == other.text() }
}

// `at` is where the literal is written, which tells it from all the others.
pub fn Rope.literal(take text: Text, at: Size) -> Rope { piece(text, id: -at) }

fn piece(take text: Text, id: Int) -> Rope {
  Rope { node: Frozen.of(Node { id, size: text.size, shape: :piece(text) }) }
}

fn Rope.size(self) -> Size { @node.size }
fn Rope.height(self) -> Int { @node.height }
fn Rope.towers_over(self, other: Rope) -> Bool { @height() > other.height() + 1 }

pub fn Rope.text(self) -> Text {
  var text = ""
  text.reserve(@size())
  @add_text(edit text)
  text
}

fn Rope.add_text(self, edit text: Text) {
  match @node.shape {
    :piece(piece) => text.add(piece)
    :pair(left, right) => {
      left.add_text(edit text)
      right.add_text(edit text)
    }
  }
}

// Makes and compares the ropes of one run. It mustn't be given another run's ropes, or literals
// from two texts, as their ids would clash with its own.
pub type Ropes {
  made: Int = 0,
  verdicts: Map<Overlap, Bool> = Map(),  // This and `twin` are what comparing remembers.
  twin: Twin? = none,
}

pub fn Ropes.new() -> Ropes { Ropes {} }

fn Ropes.new_id(edit self) -> Int {
  @made += 1
  @made
}

pub fn Ropes.piece(edit self, take text: Text) -> Rope { piece(text, @new_id()) }

fn Ropes.pair(edit self, left: Rope, right: Rope) -> Rope {
  below = left.node.unbalanced + right.node.unbalanced
  is_balanced = below == 0 and not left.towers_over(right) and not right.towers_over(left)
  node = Node {
    id: @new_id(),
    shape: :pair(left, right),
    size: left.size() + right.size(),
    height: max(left.node.height, right.node.height) + 1,
    unbalanced: if is_balanced { 0 } else { below + 1 },
  }

  Rope { node: Frozen.of(node) }
}

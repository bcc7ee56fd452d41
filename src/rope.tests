import random

fn joined(left: Rope, right: Rope) -> Rope { join(left, right) else panic("these are short") }

test "ropes hold and compare as plain texts do, whichever are joined" (seed: Int) {
  var rng = random.new(seed), ropes = List<Rope>(), texts = List<Text>()
  for size in [0, 1, 2, max_copied / 2, max_copied - 1, max_copied, max_copied + 1] {
    text = List.filled_by(size, _ => "{rng.below(10)}").join("")
    ropes.push(Rope(text))
    texts.push(text)
  }

  for _ in 0..40 {
    left = rng.below(ropes.size)
    right = rng.below(ropes.size)
    ropes.push(joined(ropes[left], ropes[right]))
    texts.push(texts[left] + texts[right])
  }

  for at, rope in ropes {
    expect rope.text() == texts[at]
    expect rope == Rope(texts[at])
    expect ropes.map(other => other == rope) == texts.map(other => other == texts[at])
  }
}

test "a very deep rope can be read, compared and dropped" {
  piece = "é".repeat(max_copied / 2)
  shared_piece = Rope(piece)
  var rope = Rope("")
  for _ in 0..200_000 { rope = joined(rope, shared_piece) }
  expect rope == Rope(piece.repeat(200_000))
}

fn Rope.piece_count(self) -> Int {
  if @node is :pair(left, right, _) { left.piece_count() + right.piece_count() } else { 1 }
}

test "a rope that grows by characters has few pieces, so it's quick to read" {
  (before, after) = each(("", ")"), ("(", ""), ("(", ")"), ("(", ")))"))
  var rope = Rope("")
  for _ in 0..10_000 { rope = joined(joined(Rope(before), rope), Rope(after)) }
  expect rope.piece_count() <= rope.size() / 100
}

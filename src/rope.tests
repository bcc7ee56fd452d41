import random

fn joined(left: Rope, right: Rope) -> Rope { join(left, right) else panic("these are short") }

test "ropes hold and compare as plain texts do, whichever are joined" (seed: Int) {
  var rng = random.new(seed), ropes = List<Rope>(), texts = List<Text>()
  for size in [0, 1, 2, max_copied / 2, max_copied - 1, max_copied, max_copied + 1] {
    text = List.filled_by(size, _ => "{rng.below(10)}").join("")
    ropes.push(Rope(text))
    texts.push(text)
  }

  for _ in 0..40 {
    left = rng.below(ropes.size)
    right = rng.below(ropes.size)
    ropes.push(joined(ropes[left], ropes[right]))
    texts.push(texts[left] + texts[right])
  }

  for at, rope in ropes {
    expect rope.text() == texts[at]
    expect rope == Rope(texts[at])
    expect ropes.map(other => other == rope) == texts.map(other => other == texts[at])
  }
}

test "a rope of very many joins can be read, compared and dropped" {
  piece = "é".repeat(max_copied / 2)
  shared_piece = Rope(piece)
  var rope = Rope("")
  for _ in 0..200_000 { rope = joined(rope, shared_piece) }
  expect rope == Rope(piece.repeat(200_000))
}

fn Rope.piece_count(self) -> Int {
  if @node.shape is :pair(left, right) { left.piece_count() + right.piece_count() } else { 1 }
}

test "a rope that grows by characters has few pieces, so it's quick to read" {
  (before, after) = each(("", ")"), ("(", ""), ("(", ")"), ("(", ")))"))
  var rope = Rope("")
  for _ in 0..10_000 { rope = joined(joined(Rope(before), rope), Rope(after)) }
  expect rope.piece_count() <= rope.size() / 100
}

test "a rope stays shallow and keeps its text, in whatever order it's joined" (seed: Int) {
  var rng = random.new(seed), rope = Rope(""), text = ""
  append_rate = [0.0, 0.1, 0.5, 0.9, 1.0][rng.below(5)]
  for turn in 0..200 {
    var part = Rope("")
    for at in 0..=rng.below(if rng.chance(0.1) { 20 } else { 1 }) {
      part = joined(part, Rope("{turn} {at}".pad_end(max_copied)))
    }

    is_appended = rng.chance(append_rate)
    rope = if is_appended { joined(rope, part) } else { joined(part, rope) }
    text = if is_appended { text + part.text() } else { part.text() + text }

    // A balanced rope at least doubles its pieces with every two levels.
    expect 2.pow(max(rope.height() - max_unbalanced, 0) / 2) <= text.size / max_copied
  }

  expect rope.text() == text
  expect balanced(rope).node.unbalanced == 0
}

import random

fn Ropes.joined(edit self, left: Rope, right: Rope) -> Rope {
  @join(left, right) else panic("these are short")
}

test "ropes hold and compare as plain texts do, whichever are joined" (seed: Int) {
  var run = Ropes()
  var rng = random.new(seed), ropes = List<Rope>(), texts = List<Text>()
  for size in [0, 1, 2, max_copied / 2, max_copied - 1, max_copied, max_copied + 1] {
    text = List.filled_by(size, _ => "{rng.below(10)}").join("")
    ropes.push(run.piece(text))
    texts.push(text)
  }

  for _ in 0..40 {
    left = rng.below(ropes.size)
    right = rng.below(ropes.size)
    ropes.push(run.joined(ropes[left], ropes[right]))
    texts.push(texts[left] + texts[right])
  }

  for at, rope in ropes {
    expect rope.text() == texts[at]
    expect rope == run.piece(texts[at])
    expect ropes.map(other => other == rope) == texts.map(other => other == texts[at])
    expect run.are_equal(rope, run.piece(texts[at]))
    expect ropes.map(other => run.are_equal(other, rope)) == texts.map(other => other == texts[at])
  }
}

test "a rope of very many joins can be read, compared and dropped" {
  var run = Ropes()
  piece = "é".repeat(max_copied / 2)
  shared_piece = run.piece(piece)
  var rope = run.piece("")
  for _ in 0..200_000 { rope = run.joined(rope, shared_piece) }
  expect rope == run.piece(piece.repeat(200_000))
  expect run.are_equal(rope, run.piece(piece.repeat(200_000)))
}

fn Rope.piece_count(self) -> Int {
  if @node.shape is :pair(left, right) { left.piece_count() + right.piece_count() } else { 1 }
}

test "a rope that grows by characters has few pieces, so it's quick to read" {
  var run = Ropes()
  (before, after) = each(("", ")"), ("(", ""), ("(", ")"), ("(", ")))"))
  var rope = run.piece("")
  for _ in 0..10_000 {
    rope = run.joined(run.joined(run.piece(before), rope), run.piece(after))
  }

  expect rope.piece_count() <= rope.size() / 100
}

test "a rope stays shallow and keeps its text, in whatever order it's joined" (seed: Int) {
  var run = Ropes()
  var rng = random.new(seed), rope = run.piece(""), text = ""
  append_rate = [0.0, 0.1, 0.5, 0.9, 1.0][rng.below(5)]
  for turn in 0..200 {
    var part = run.piece("")
    for at in 0..=rng.below(if rng.chance(0.1) { 20 } else { 1 }) {
      part = run.joined(part, run.piece("{turn} {at}".pad_end(max_copied)))
    }

    is_appended = rng.chance(append_rate)
    rope = if is_appended { run.joined(rope, part) } else { run.joined(part, rope) }
    text = if is_appended { text + part.text() } else { part.text() + text }

    // A balanced rope at least doubles its pieces with every two levels.
    expect 2.pow(max(rope.height() - max_unbalanced, 0) / 2) <= text.size / max_copied
  }

  expect rope.text() == text
  expect run.balanced(rope).node.unbalanced == 0
}

// Builds a text by random joins, and often reuses a rope that already holds a part of it.
fn Ropes.build(edit self, text: Str, edit rng: random.Rng, edit built: Map<Text, Rope>) -> Rope {
  if rng.chance(0.7) and built.get(text) is some(rope) { return rope }
  start = text.first_bytes(if rng.chance(0.7) { text.size / 2 } else { rng.below(text.size + 1) })
  if text.size <= max_copied or rng.chance(0.1) { return @piece(text) }

  left = @build(start, edit rng, edit built)
  right = @build(text[start.size..], edit rng, edit built)
  built[text] = @joined(left, right)
  built[text]
}

test "long ropes that are nearly the same compare exactly, whatever was compared before" (
  seed: Int,
) {
  var run = Ropes(), rng = random.new(seed), built = Map<Text, Rope>()

  // The texts repeat, so the same two parts meet at shifts where they agree and where they don't.
  count = 2 * min_remembered
  places = [0, 1, rng.below(count), count / 2, count - 1, count]
  texts = (places[..] + places).map(at => "{"aé".repeat(at)}!{"aé".repeat(count - at)}")
  ropes = texts.map(text => run.build(text, edit rng, edit built))
  for _ in 0..100 {
    (one, other) = (rng.below(ropes.size), rng.below(ropes.size))
    expect run.are_equal(ropes[one], ropes[other]) == (texts[one] == texts[other])

    extra = ["aé", "a", "!"][rng.below(3)]
    piece = run.piece(extra)
    (before, after) = (run.joined(piece, ropes[one]), run.joined(ropes[other], piece))
    expect (before.text(), after.text()) == (extra + texts[one], texts[other] + extra)
    expect run.are_equal(before, after) == (extra + texts[one] == texts[other] + extra)
  }
}

test "verdicts don't pile up" {
  var run = Ropes()
  long = run.piece("x".repeat(min_remembered))
  for _ in 0..=max_verdicts {
    (one, other) = (run.joined(long, long), run.joined(long, long))
    expect run.are_equal(one, other)
  }

  expect run.verdicts.size < max_verdicts
}

// Compares ropes without copying them, and remembers enough that comparing them again is quick.
part of rope

// Fewer bytes than this are just compared again.
const min_remembered = 4096

// Verdicts outlive their ropes, so they're all forgotten when there are this many.
const max_verdicts = 100_000

// The ids of two ropes, of which the second begins `shift` bytes after the first.
data Overlap { first: Int, second: Int, shift: Int }

// The last long rope that was found equal to another, whose place it takes in joins. What's built
// from the two then shares its parts. There's only one, since it keeps its rope alive.
data Twin { rope: Rope, replaces: Int }

pub fn Ropes.are_equal(edit self, first: Rope, second: Rope) -> Bool {
  if first.size() != second.size() or not @agree(first, second, shift: 0) { return false }
  if first.size() >= min_remembered and first.node.id != second.node.id {
    @twin = Twin { rope: first, replaces: second.node.id }
  }

  true
}

fn Ropes.twin_of(self, rope: Rope) -> Rope? {
  if @twin is some(twin) and twin.replaces == rope.node.id { twin.rope } else { none }
}

// Whether two ropes have the same bytes where they overlap. It stops at the first difference, and
// skips the parts that they share or that have been compared before.
fn Ropes.agree(edit self, first: Rope, second: Rope, shift: Int) -> Bool {
  start = max(shift, 0)
  end = min(first.size(), shift + second.size())
  if start >= end or (first.node.id == second.node.id and shift == 0) { return true }

  overlap = Overlap { first: first.node.id, second: second.node.id, shift }
  is_long = end - start >= min_remembered
  if is_long and @verdicts.get(overlap) is some(known) { return known }

  // Splitting the longer one keeps a part whole until it meets the same part in the other rope.
  verdict = match (first.node.shape, second.node.shape) {
    (:piece(one), :piece(other)) => one.bytes[start..end] == other.bytes[start - shift..end - shift]
    (:pair(_, _), :pair(_, _)) if first.size() < second.size() =>
      return @agree(second, first, -shift)
    (:piece(_), :pair(_, _)) => return @agree(second, first, -shift)
    (:pair(left, right), _) =>
      @agree(left, second, shift) and @agree(right, second, shift - left.size())
  }

  if is_long {
    if @verdicts.size == max_verdicts { @verdicts.clear() }
    @verdicts[overlap] = verdict
  }

  verdict
}

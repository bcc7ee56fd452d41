// Follows links between functions, at a cost that depends only on the ones that it reaches.
import ./usage { FunctionId }

// Returns `first`, and all that `next` leads to from there without going through `except`.
pub fn spread(
  first: [FunctionId],
  next: fn(FunctionId) -> List<FunctionId>,
  except: FunctionId? = none,
) -> Set<FunctionId> {
  var found = Set.of(first.filter(id => id != except)), pending = found.keys()
  while pending.pop() is some(id) {
    for other in next(id) {
      if other != except and found.add(other) { pending.push(other) }
    }
  }

  found
}

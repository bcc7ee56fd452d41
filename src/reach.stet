// Follows links between functions, at a cost that depends only on the ones that it reaches.
import ./usage { FunctionId }

// Returns `first`, and all that `next` leads to from there without going through `except`.
pub fn spread(
  take first: List<FunctionId>,
  next: fn(FunctionId) -> List<FunctionId>,
  except: FunctionId? = none,
) -> Set<FunctionId> {
  var found = Set<FunctionId>(), pending = first
  while pending.pop() is some(id) {
    if id != except and found.add(id) { pending.append(next(id)) }
  }

  found
}

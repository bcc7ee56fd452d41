// Follows links between functions, at a cost that depends only on the ones that it reaches.
import ./usage { FunctionId }

// Returns `first`, and all that `next` leads to from there without going through `except`.
pub fn spread(
  first: [FunctionId],
  next: pure fn(FunctionId) -> List<FunctionId>,
  except: FunctionId? = none,
) -> Set<FunctionId> {
  claim every id in first { id == except or result.has(id) }
  claim every id in result {
    (if next(id) returns ids { has_all(result, ids, except) })
  }

  var found = Set.of(first.filter(id => id != except)), pending = found.keys()
  while pending.pop() is some(id) {
    invariant every each in found {
      pending.has(each) or (if next(each) returns ids { has_all(found, ids, except) })
    }

    others = next(id)
    for at, other in others {
      invariant has_all(found, others[..at], except)
      invariant every each in found {
        each == id
          or pending.has(each)
          or (if next(each) returns ids { has_all(found, ids, except) })
      }

      if other != except and found.add(other) { pending.push(other) }
    }
  }

  found
}

spec fn has_all(found: Set<FunctionId>, ids: [FunctionId], except: FunctionId?) -> Bool {
  every id in ids { id == except or found.has(id) }
}

// How far a function is from where a search began, and the function that it was reached by.
pub data Route { steps: Int, via: FunctionId? }

// Returns `first`, and all that `next` leads to from there, with the nearest first.
pub fn shortest_routes(
  first: [FunctionId],
  next: pure fn(FunctionId) -> List<FunctionId>,
) -> Map<FunctionId, Route> {
  var routes = Map.of(first, id => (id, Route { steps: 0, via: none }))
  var found = routes.keys(), done = 0
  while done < found.size {
    id = found[done]
    done += 1
    for other in next(id) {
      if routes.has(other) { continue }
      routes[other] = Route { steps: routes[id].steps + 1, via: id }
      found.push(other)
    }
  }

  routes
}

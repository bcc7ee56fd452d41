import random

// An object counts as one word, and so does each of its variables or fields.
fn words(object: Object) -> Int {
  if object is :scope(Scope { variables, .. }) { return 1 + variables.size }
  if object is :record(fields) { 1 + fields.size } else { 1 }
}

fn sample_object(names: [Text], is_scope: Bool) -> Object {
  from names

  if not is_scope { return :record(Map.of(names, name => (name[..], Value.nil))) }
  var scope = Scope { parent: none, variables: Map() }
  for name in names { scope.variables[name] = none }
  :scope(scope)
}

test "whatever the objects' sizes, garbage and the collector's work stay in proportion" (
  seed: Int,
) {
  names = List.filled_by(400, number => "v{number}")
  var rng = random.new(seed), memory = Memory(), roots = List<Address>()
  var in_use = 0, allocated = 0, work = 0

  // Each phase makes objects of one size, and keeps them all or drops them all.
  for _ in 0..8 {
    width = [0, 1, 20, names.size][rng.below(4)]
    object = sample_object(names[..width], is_scope: rng.chance(0.5))
    is_kept = rng.chance(0.3)
    for _ in 0..rng.below(if width <= 1 { 2000 } else if is_kept { 20 } else { 200 }) {
      address = memory.allocate(object)
      allocated += 1 + width
      if is_kept {
        roots.push(address)
        in_use += 1 + width
      }

      if memory.wants_collection() {
        expect memory.objects.sum(words) <= 8 * in_use + 1000
        work += memory.capacity() + in_use
        memory.collect(roots, held: [])
      }
    }
  }

  expect work <= 8 * allocated
}

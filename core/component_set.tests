import ./helpers { set_of }

fn members(take set: ComponentSet) -> List<ComponentId> {
  var ids = List<ComponentId>()
  while set.pop() is some(id) { ids.push(id) }
  ids
}

expect members(set_of([255, 64, 0, 63, 128, 64])) == [0, 63, 64, 128, 255]

test "a set agrees with a plain list" (left: List<ComponentId>, right: List<ComponentId>) {
  expect set_of(left).has_all(set_of(right)) == right.all(id => left.has(id))

  var set = set_of(left).union(set_of(right))
  expect members(set) == Set.of(left + right).keys().sorted()

  for id in right { set.remove(id) }
  for id in 0..256 {
    expect set.has(u8(id)) == (left.has(u8(id)) and not right.has(u8(id)))
  }
}

test "two sets overlap exactly if they share a member" (a: List<u8>, b: List<u8>) {
  expect set_of(a).has_any(set_of(b)) == a.any(id => b.has(id))
}

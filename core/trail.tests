import ./helpers { set_of }

const cart: ComponentId = 0
const tax: ComponentId = 200
const old_tax = CopyId { component: tax, version: 1 }
const new_tax = CopyId { component: tax, version: 2 }

test "a request keeps its version for as long as any call could return to it" {
  var trail = Trail(set_of([cart, tax]))
  trail.open(set_of([tax]))
  expect trail.route(old_tax) == Route { to: old_tax, is_first_visit: true }
  expect trail.close(set_of([tax])) == []

  for _ in 0..2 {
    trail.open(set_of([tax]))
    expect trail.route(new_tax) == Route { to: old_tax, is_first_visit: false }
  }

  expect trail.close(set_of([cart, tax])) == []
  expect trail.close(set_of([tax])) == [] and not trail.is_finished()
  expect trail.close(set_of([tax])) == [old_tax] and trail.is_finished()
}

test "a request lets go of a copy before it ends" {
  var trail = Trail(set_of([cart, tax]))
  _ = trail.route(old_tax)
  trail.open(set_of([cart]))
  expect trail.close(set_of([cart, tax])) == [old_tax] and not trail.is_finished()
}

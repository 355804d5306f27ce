import ./helpers { set_of }

const cart: ComponentId = 0
const tax: ComponentId = 200
const old_tax = CopyId { component: tax, version: 1 }
const new_tax = CopyId { component: tax, version: 2 }

test "a request keeps its version for as long as any call could return to it" {
  var trail = Trail(set_of([cart, tax]))
  trail.open(set_of([tax]))
  expect trail.route(old_tax) == Route { to: old_tax, is_new_pin: true }
  expect trail.close(set_of([tax])) == []

  for _ in 0..2 {
    trail.open(set_of([tax]))
    expect trail.route(new_tax) == Route { to: old_tax, is_new_pin: false }
  }

  expect trail.close(set_of([cart, tax])) == []
  expect trail.close(set_of([tax])) == [] and not trail.is_finished()
  expect trail.close(set_of([tax])) == [old_tax] and trail.is_finished()
}

test "a request lets go of a copy before it ends" {
  var trail = Trail(set_of([cart, tax]))
  _ = trail.route(old_tax)
  trail.open(set_of([cart]))
  expect trail.close(set_of([cart, tax])) == [old_tax] and not trail.is_finished()
}

const pricing: ComponentId = 70
const old_pricing = CopyId { component: pricing, version: 1 }
const old_cart = CopyId { component: cart, version: 1 }

test "a request that has left a component for good is still held by a release of it" {
  var trail = Trail(set_of([cart, pricing, tax]))
  _ = trail.route(old_pricing)
  trail.open(set_of([cart, tax]))
  expect trail.close(set_of([cart, pricing, tax])) == [old_pricing]

  expect trail.hold([old_pricing, old_tax]) == [old_tax]
  expect trail.route(new_tax) == Route { to: old_tax, is_new_pin: false }
  expect trail.close(set_of([cart, tax])) == [old_tax]
}

test "a release holds no request that's new to its components, and none to what it can't reach" {
  var trail = Trail(set_of([cart, tax]))
  _ = trail.route(old_cart)
  expect trail.hold([old_pricing, old_tax]) == []
  expect trail.hold([old_cart, old_pricing]) == []
  expect trail.route(new_tax) == Route { to: new_tax, is_new_pin: true }
}

test "a hold counts as a use in a later release, until it ends" {
  var trail = Trail(set_of([cart, pricing, tax]))
  _ = trail.route(old_cart)
  expect trail.hold([old_cart, old_tax]) == [old_tax]

  has_ended = each(false, true)
  if has_ended {
    trail.open(set_of([cart, pricing]))
    expect trail.close(set_of([cart, pricing, tax])) == [old_tax]
  }

  expect trail.hold([new_tax, old_pricing]) == if has_ended { [] } else { [old_pricing] }
}

test "a request that's moved stays on the newer copy, and lets go of that one" {
  var trail = Trail(set_of([tax]))
  _ = trail.route(old_tax)
  expect trail.may_move(tax, set_of([]))

  trail.move(old_tax, new_tax)
  expect trail.route(CopyId { ..new_tax, version: 3 }) == Route { to: new_tax, is_new_pin: false }
  expect trail.close(set_of([tax])) == [new_tax]
}

test "a request can't move once a call has been read there, even if a later one hasn't" {
  var trail = Trail(set_of([cart, tax]))
  _ = trail.route(old_cart)
  _ = trail.route(old_tax)
  trail.settle(tax)
  _ = trail.route(new_tax)
  expect not trail.may_move(tax, set_of([])) and trail.may_move(cart, set_of([]))
}

test "a request can't move from a copy that it's held to, or past a release that it's tied to" {
  var trail = Trail(set_of([cart, pricing, tax]))
  _ = trail.route(old_pricing)
  expect trail.may_move(pricing, set_of([tax]))

  expect trail.hold([old_pricing, old_tax]) == [old_tax]
  expect not trail.may_move(pricing, set_of([tax])) and trail.may_move(pricing, set_of([cart]))

  _ = trail.route(new_tax)
  expect not trail.may_move(tax, set_of([]))
}

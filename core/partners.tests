import ./helpers { set_of }

const cart: ComponentId = 0
const pricing: ComponentId = 70
const tax: ComponentId = 200

fn copy_of(component: ComponentId, version: Int) -> CopyId { CopyId { component, version } }

test "a copy's partners are the others in each release that came after it" {
  var partners = Partners()
  partners.add_release([copy_of(tax, 2), copy_of(pricing, 7)])
  partners.add_release([copy_of(cart, 2), copy_of(tax, 3)])
  partners.add_release([copy_of(tax, 4)])

  expect partners.since(copy_of(tax, 1)) == set_of([cart, pricing])
  expect partners.since(copy_of(tax, 2)) == set_of([cart])
  expect partners.since(copy_of(tax, 3)) == set_of([])
  expect partners.since(copy_of(pricing, 6)) == set_of([tax])
  expect partners.since(copy_of(pricing, 7)) == set_of([])
}

test "a pair that's released again is a pair for the copies in between" {
  var partners = Partners()
  expect partners.since(copy_of(tax, 1)) == set_of([])
  for version in 2..=3 {
    partners.add_release([copy_of(tax, version), copy_of(pricing, version)])
  }

  expect partners.since(copy_of(tax, 2)) == set_of([pricing])
}

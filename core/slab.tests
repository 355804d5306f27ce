test "a vacant slot is used again, and the others keep their values" {
  var slab = Slab<Text>.new()
  cart = slab.insert("cart")
  tax = slab.insert("tax")
  expect slab.remove(cart) == "cart"
  expect slab.insert("shipping") == cart

  slab.at(tax).add("es")
  expect slab.remove(tax) == "taxes" and not slab.is_empty()
  expect slab.remove(cart) == "shipping" and slab.is_empty()
}

type Content = vacant | live | garbage

test "sweeps come to all of the garbage, in any slab, and to nothing else" (
  contents: List<Content>,
) {
  var slab = Slab<Content>.new()
  for content in contents { _ = slab.insert(content) }
  for slot, content in contents {
    if content is :vacant { _ = slab.remove(slot) }
  }

  for _ in 0..contents.size { slab.sweep(content => content is :garbage) }
  expect slab.slots == contents.map(content => if content is :live { some(content) } else { none })
}

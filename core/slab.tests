test "a vacant slot is used again, and the others keep their values" {
  var slab = Slab<Text>.new()
  cart = slab.insert("cart")
  tax = slab.insert("tax")
  expect slab.remove(cart) == "cart"
  expect slab.insert("shipping") == cart

  slab.at(tax).add("es")
  expect slab.remove(tax) == "taxes" and not slab.is_empty()
  expect slab.remove(cart) == "shipping" and slab.is_empty()
}

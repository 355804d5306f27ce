test "a vacant slot is used again, and the others keep their values" {
  var slab = Slab<Text>.new()
  cart = slab.insert("cart")
  tax = slab.insert("tax")
  expect slab.remove(cart) == "cart"
  expect slab.insert("shipping") == cart

  slab.in_slot(tax).add("es")
  expect slab.remove(tax) == "taxes" and not slab.is_empty()
  expect slab.remove(cart) == "shipping" and slab.is_empty()
}

type Content = vacant | live | garbage

test "sweeps come to all of the garbage, in any slab, and to nothing else" (
  contents: List<Content>,
) {
  var slab = Slab<Content>.new()
  for content in contents { _ = slab.insert(content) }
  for slot, content in contents {
    if content is :vacant { _ = slab.remove(slot) }
  }

  for _ in 0..contents.size { slab.sweep(content => content is :garbage) }
  expect slab.count() == contents.count(content => content is :live)
  for slot, content in contents {
    expect if content is :live { slab.in_slot(slot) is :live } else { not slab.has(slot) }
  }
}

// Fills a slab, and then empties all but every hundredth slot. Each value is the slot that it's in.
fn pass_a_peak(edit slab: Slab<Int>) -> List<Size> {
  filled = List.filled_by(2000, _ => slab.insert(-1))
  for slot in filled { slab.in_slot(slot) = slot }
  for slot in filled {
    if slot % 100 != 99 { expect slab.remove(slot) == slot }
  }

  filled.filter(slot => slot % 100 == 99)
}

test "values that outlast one peak after another keep their slots, and little else is kept" {
  var slab = Slab<Int>.new(), kept = List<Size>()
  for _ in 0..3 {
    kept.append(pass_a_peak(edit slab))
    expect slab.slots_where(_ => true).sorted() == kept and slab.count() == kept.size
    expect kept.all(slot => slab.has(slot) and slab.in_slot(slot) == slot)
    expect slab.values.size < 1000 and not slab.has(0)
  }

  for _ in 0..kept.size { slab.sweep(value => value != 99) }
  expect slab.remove(99) == 99 and slab.is_empty()
}

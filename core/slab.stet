// Values in slots, which are used again once they're empty. Callers know a value only by
// its *slot*, which never changes. Inside, it's at a *position* in a list. After a peak, the few
// values that are left are packed into a shorter list, where they have new positions and the same
// slots.

import ./numbering { Numbering }
import ./spare_room

const positions_per_sweep = 4

pub type Slab<T: Owned> {
  values: List<T?>,
  numbering: Numbering,
  // The empty positions that will be used again.
  reusable: List<Size>,
  // How many of the packed positions are empty. They're slower to find, so they aren't used again.
  packed_gaps: Size,
  // The position that `sweep` looked at last.
  last_swept: Size,
}
  // Each empty position is counted as a gap or is listed as reusable once, and no other is.
  claim every position in @reusable { position < @values.size and @values[position] is none }
  claim every later in 0..@reusable.size {
    every earlier in 0..later { @reusable[earlier] != @reusable[later] }
  }
  claim @reusable.size + @packed_gaps == @values.count(value => value is none)

  // Whatever it held before, its room is in proportion to what it holds now.
  claim not spare_room.is_excessive(@values.size - @reusable.size - @packed_gaps, @values.size)

  claim @numbering.packed.size <= @values.size
  claim @numbering.first_unpacked + @values.size - @numbering.packed.size - 1 <= Size.largest()

pub fn Slab.new() -> Slab<T> {
  claim result.slots().is_empty()

  Slab { values: [], numbering: Numbering([], 0), reusable: [], packed_gaps: 0, last_swept: 0 }
}

// What each slot holds, for every slot that there has been.
pub spec fn Slab.slots(self) -> [T?] { spread(@values, @numbering) }

pub spec fn Slab.get(self, slot: Int) -> T? {
  if 0 <= slot < @slots().size { @slots()[slot] } else { none }
}

spec fn spread<T: Owned>(values: [T?], numbering: Numbering) -> [T?] {
  opaque

  claim result.size == max(numbering.first_unpacked + values.size - numbering.packed.size, 0)

  size = max(numbering.first_unpacked + values.size - numbering.packed.size, 0)
  range_list(0, size).map(slot => stored(values, numbering, slot))
}

spec fn stored<T: Owned>(values: [T?], numbering: Numbering, slot: Int) -> T? {
  if numbering.position_of(slot) is some(position) and position < values.size {
    values[position]
  } else {
    none
  }
}

proof fn is_stored<T: Owned>(slab: Slab<T>, slot: Int) {
  claim identical(slab.get(slot), stored(slab.values, slab.numbering, slot))
}

// An edit at one position changes that position's slot, and no other. `in_slot` lends a place and
// so can't claim this of its callers' edits, but `about` has the prover apply it to each of them.
proof fn edit_changes_one_slot<T: Owned>(
  values: [T?],
  numbering: Numbering,
  position: Size,
  value: T?,
) {
  require numbering.packed.size <= values.size, position < values.size

  about spread(values.with_item_at(position, value), numbering)
  claim identical(
    spread(values.with_item_at(position, value), numbering),
    spread(values, numbering).with_item_at(numbering.slot_of(position), value),
  )
}

pub fn Slab.has(self, slot: Size) -> Bool {
  claim result == (@get(slot) is not none)

  @numbering.position(slot) is some(position)
    and position < @values.size
    and @values[position] is not none
}

pub fn Slab.count(self) -> Int {
  claim result == @values.count(value => value is not none)

  @values.size - @reusable.size - @packed_gaps
}

pub fn Slab.is_empty(self) -> Bool {
  claim result == every value in @slots() { value is none }

  prove every position, value in @values { identical(@get(@numbering.slot_of(position)), value) }

  @count() == 0
}

// Lists the slots whose values pass a test.
pub fn Slab.slots_where(self, test: fn(T) -> Bool) -> List<Size> {
  claim every slot: Size {
    result.count_of(slot) == Int(@get(slot) is some(value) and test(value))
  }

  var found = List<Size>()
  for done, each in @values {
    invariant every slot: Size {
      found.count_of(slot) == Int(
        @numbering.position_of(slot) is some(position)
          and position < done
          and @values[position] is some(value)
          and test(value)
      )
    }

    if each is some(value) and test(value) { found.push(@numbering.slot(done)) }
  }

  found
}

// Stores a value, and returns its slot.
pub fn Slab.insert(edit self, take value: T) -> Size {
  claim (old self).get(result) is none and identical(@get(result), some(old value))
  claim identical(
    @slots(),
    if result == (old @slots()).size {
      old @slots() + [some(old value)]
    } else {
      (old @slots()).with_item_at(result, some(old value))
    },
  )

  position = @reusable.pop() else {
    @values.push(none)
    prove identical(spread(@values, @numbering), old @slots() + [none])
    @values.size - 1
  }

  proof is_stored(old self, @numbering.slot_of(position))
  proof edit_changes_one_slot(@values, @numbering, position, some(value))
  @values[position] = value
  @numbering.slot(position)
}

pub fn Slab.in_slot(self, slot: Size) -> edit T {
  @values[@position(slot)] else panic("the slot is in use")
}

fn Slab.position(self, slot: Size) -> Size {
  claim @numbering.position_of(slot) == result
  claim if result < @values.size {
    slot < @slots().size and identical(@slots()[slot], @values[result])
  }

  proof is_stored(self, slot)
  @numbering.position(slot) else panic("the slot is in use")
}

pub fn Slab.remove(edit self, slot: Size) -> T {
  claim identical((old self).get(slot), some(result))
  claim identical(@slots(), (old @slots()).with_item_at(slot, none))

  position = @position(slot)
  value = @values[position].take() else panic("the slot is in use")
  if position < @numbering.packed.size { @packed_gaps += 1 } else { @reusable.push(position) }

  held = @values.size - @reusable.size - @packed_gaps
  if spare_room.is_excessive(held, @values.size) {
    @reusable = []
    @packed_gaps = 0
    pack(edit @values, edit @numbering, held)
  }

  value
}

// Closes the gaps between the values, and frees the rest of the list. `held` is how many values
// there are. They keep their slots, and later ones get slots beyond any that has been used.
fn pack<T: Owned>(edit values: List<T?>, edit numbering: Numbering, held: Size) {
  proved require numbering.packed.size <= values.size
  claim identical(spread(values, numbering), spread(old values, old numbering))
  claim numbering.packed.size == values.size and every value in values { value is not none }

  first_unpacked = numbering.slot(values.size)
  var packed = List<Size>()
  packed.reserve_exact(held)
  for done, value in values {
    invariant numbering.are_rising_to(packed, done)
    invariant packed.size == values[..done].count(each => each is not none)
    invariant identical(
      packed.map(slot => stored(values, numbering, slot)),
      values[..done].filter(each => each is not none),
    )
    invariant every position in 0..done {
      values[position] is none or packed.has(numbering.slot_of(position))
    }

    if value is not none { packed.push(numbering.slot(done)) }
  }

  values.retain(value => value is not none)
  values.shrink_to_fit()
  numbering = Numbering(packed, first_unpacked)
  prove every slot: Int {
    identical(stored(values, numbering, slot), stored(old values, old numbering, slot))
  }
}

// Looks at the next few positions for garbage to remove. Calling it before each insert keeps the
// garbage in proportion to the most that the slab has held, and frees all of it in time, with no
// long pause.
pub fn Slab.sweep(edit self, is_garbage: fn(T) -> Bool) {
  for _ in 0..min(positions_per_sweep, @values.size) {
    if @values.is_empty() { return }

    @last_swept = (@last_swept + 1) % @values.size
    if @values[@last_swept] is some(value) and is_garbage(value) {
      slot = @numbering.slot(@last_swept)
      prove identical(@get(slot), some(value))
      _ = @remove(slot)
    }
  }
}

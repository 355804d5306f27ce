// Values in numbered slots, which are used again once they're vacant. After a peak, the few values
// that are left are packed into a shorter list, and keep their numbers.

import ./numbering { Numbering }
import ./spare_room

const slots_per_sweep = 4

pub type Slab<T: Owned> {
  values: List<T?>,
  numbering: Numbering,
  // The empty positions that will be used again.
  vacant: List<Size>,
  // How many won't be. Those that were packed are slower to find, so new values don't go there.
  spent: Size,
  last_swept: Size,
}
  // Each empty position is spent or is listed as vacant once, and no other is.
  claim every at in @vacant { at < @values.size and @values[at] is none }
  claim every later in 0..@vacant.size {
    every earlier in 0..later { @vacant[earlier] != @vacant[later] }
  }
  claim @vacant.size + @spent == @values.count(value => value is none)

  // Whatever it held before, its room is in proportion to what it holds now.
  claim not spare_room.is_excessive(@values.size - @vacant.size - @spent, @values.size)

  claim @numbering.carried.size <= @values.size
  claim @numbering.first + @values.size - @numbering.carried.size - 1 <= Size.largest()

pub fn Slab.new() -> Slab<T> {
  claim result.slots().is_empty()

  Slab { values: [], numbering: Numbering([], 0), vacant: [], spent: 0, last_swept: 0 }
}

// Every slot that there has been, by its number.
pub spec fn Slab.slots(self) -> [T?] { spread(@values, @numbering) }

pub spec fn Slab.get(self, slot: Int) -> T? {
  if 0 <= slot < @slots().size { @slots()[slot] } else { none }
}

spec fn spread<T: Owned>(values: [T?], numbering: Numbering) -> [T?] {
  opaque

  claim result.size == max(numbering.first + values.size - numbering.carried.size, 0)

  size = max(numbering.first + values.size - numbering.carried.size, 0)
  range_list(0, size).map(slot => stored(values, numbering, slot))
}

spec fn stored<T: Owned>(values: [T?], numbering: Numbering, slot: Int) -> T? {
  if numbering.position_of(slot) is some(at) and at < values.size { values[at] } else { none }
}

proof fn is_stored<T: Owned>(slab: Slab<T>, slot: Int) {
  claim identical(slab.get(slot), stored(slab.values, slab.numbering, slot))
}

proof fn spread_edit<T: Owned>(values: [T?], numbering: Numbering, at: Size, value: T?) {
  require numbering.carried.size <= values.size, at < values.size
  claim identical(
    spread(values.with_item_at(at, value), numbering),
    spread(values, numbering).with_item_at(numbering.number_of(at), value),
  )
}

// After an edit through `at`, this says what has become of the slots.
pub proof fn Slab.has_edited(self, before: Slab<T>, slot: Size) {
  require identical(@numbering, before.numbering) and @values.size == before.values.size
  require @numbering.position_of(slot) is some(at)
    and at < @values.size
    and identical(@values, before.values.with_item_at(at, @values[at]))
  claim @numbering.position_of(slot) is some(at)
    and identical(@slots(), before.slots().with_item_at(slot, @values[at]))
}

pub fn Slab.has(self, slot: Size) -> Bool {
  claim result == (@get(slot) is not none)

  @numbering.position(slot) is some(at) and at < @values.size and @values[at] is not none
}

pub fn Slab.count(self) -> Int {
  claim result == @values.count(value => value is not none)

  @values.size - @vacant.size - @spent
}

pub fn Slab.is_empty(self) -> Bool {
  claim result == every value in @slots() { value is none }

  prove every at, value in @values { identical(@get(@numbering.number_of(at)), value) }

  @count() == 0
}

// Lists the slots whose values pass a test.
pub fn Slab.slots_where(self, test: fn(T) -> Bool) -> List<Size> {
  claim every slot: Size {
    result.count_of(slot) == Int(@get(slot) is some(value) and test(value))
  }

  var found = List<Size>()
  for done, each in @values {
    invariant every slot: Size {
      found.count_of(slot) == Int(
        @numbering.position_of(slot) is some(at)
          and at < done
          and @values[at] is some(value)
          and test(value)
      )
    }

    if each is some(value) and test(value) { found.push(@numbering.number(done)) }
  }

  found
}

// Stores a value, and returns its slot.
pub fn Slab.insert(edit self, take value: T) -> Size {
  claim (old self).get(result) is none and identical(@get(result), some(old value))
  claim identical(
    @slots(),
    if result == (old @slots()).size {
      old @slots() + [some(old value)]
    } else {
      (old @slots()).with_item_at(result, some(old value))
    },
  )

  at = @vacant.pop() else {
    @values.push(none)
    prove identical(spread(@values, @numbering), old @slots() + [none])
    @values.size - 1
  }

  proof is_stored(old self, @numbering.number_of(at))
  proof spread_edit(@values, @numbering, at, some(value))
  @values[at] = value
  @numbering.number(at)
}

pub fn Slab.at(self, slot: Size) -> edit T {
  @values[@position(slot)] else panic("the slot is in use")
}

fn Slab.position(self, slot: Size) -> Size {
  claim @numbering.position_of(slot) == result
  claim if result < @values.size {
    slot < @slots().size and identical(@slots()[slot], @values[result])
  }

  proof is_stored(self, slot)
  @numbering.position(slot) else panic("the slot is in use")
}

pub fn Slab.remove(edit self, slot: Size) -> T {
  claim identical((old self).get(slot), some(result))
  claim identical(@slots(), (old @slots()).with_item_at(slot, none))

  at = @position(slot)
  value = @values[at].take() else panic("the slot is in use")
  proof spread_edit(old @values, @numbering, at, none)
  if at < @numbering.carried.size { @spent += 1 } else { @vacant.push(at) }

  held = @values.size - @vacant.size - @spent
  if spare_room.is_excessive(held, @values.size) {
    @vacant = []
    @spent = 0
    pack(edit @values, edit @numbering, held)
  }

  value
}

// Moves the values to a list that has no other room. `held` is how many there are.
fn pack<T: Owned>(edit values: List<T?>, edit numbering: Numbering, held: Size) {
  proved require numbering.carried.size <= values.size
  claim identical(spread(values, numbering), spread(old values, old numbering))
  claim numbering.carried.size == values.size and every value in values { value is not none }

  first = numbering.number(values.size)
  var carried = List<Size>()
  carried.reserve_exact(held)
  for done, value in values {
    invariant numbering.are_rising_to(carried, done)
    invariant carried.size == values[..done].count(each => each is not none)
    invariant identical(
      carried.map(slot => stored(values, numbering, slot)),
      values[..done].filter(each => each is not none),
    )
    invariant every at in 0..done { values[at] is none or carried.has(numbering.number_of(at)) }

    if value is not none { carried.push(numbering.number(done)) }
  }

  values.retain(value => value is not none)
  values.shrink_to_fit()
  numbering = Numbering(carried, first)
  prove every slot: Int {
    identical(stored(values, numbering, slot), stored(old values, old numbering, slot))
  }
}

// Looks in the next few slots for garbage to remove. Calling it before each insert keeps the
// garbage in proportion to the most that the slab has held, and frees all of it in time, with no
// long pause.
pub fn Slab.sweep(edit self, is_garbage: fn(T) -> Bool) {
  for _ in 0..min(slots_per_sweep, @values.size) {
    if @values.is_empty() { return }

    @last_swept = (@last_swept + 1) % @values.size
    if @values[@last_swept] is some(value) and is_garbage(value) {
      slot = @numbering.number(@last_swept)
      prove identical(@get(slot), some(value))
      _ = @remove(slot)
    }
  }
}

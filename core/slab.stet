// Values in numbered slots, which are used again once they're vacant.

const slots_per_sweep = 4

pub type Slab<T: Owned> { pub readonly slots: List<T?>, vacant: List<Size>, last_swept: Size }
  // Each empty slot is listed as vacant once, and no other is.
  claim every slot in @vacant { slot < @slots.size and @slots[slot] is none }
  claim every later in 0..@vacant.size {
    every earlier in 0..later { @vacant[earlier] != @vacant[later] }
  }
  claim @vacant.size == @slots.count(value => value is none)

pub fn Slab.new() -> Slab<T> { Slab { slots: [], vacant: [], last_swept: 0 } }

pub spec fn Slab.get(self, slot: Int) -> T? {
  if 0 <= slot < @slots.size { @slots[slot] } else { none }
}

pub fn Slab.count(self) -> Int {
  claim result == @slots.count(value => value is not none)

  @slots.size - @vacant.size
}

pub fn Slab.is_empty(self) -> Bool {
  claim result == every value in @slots { value is none }

  @count() == 0
}

// Stores a value, and returns its slot.
pub fn Slab.insert(edit self, take value: T) -> Size {
  claim (old self).get(result) is none and identical(@get(result), some(old value))
  claim identical(
    @slots,
    if result == old @slots.size {
      old @slots + [some(old value)]
    } else {
      (old @slots).with_item_at(result, some(old value))
    },
  )

  slot = @vacant.pop() else {
    @slots.push(none)
    @slots.size - 1
  }

  @slots[slot] = value
  slot
}

pub fn Slab.at(self, slot: Size) -> edit T { @slots[slot] else panic("the slot is in use") }

pub fn Slab.remove(edit self, slot: Size) -> T {
  claim identical((old self).get(slot), some(result))
  claim identical(@slots, (old @slots).with_item_at(slot, none))

  value = @slots[slot].take() else panic("the slot is in use")
  @vacant.push(slot)
  value
}

// Looks in the next few slots for garbage to remove. Calling it before each insert keeps the
// garbage in proportion to the most that the slab has held, and frees all of it in time, with no
// long pause.
pub fn Slab.sweep(edit self, is_garbage: fn(T) -> Bool) {
  for _ in 0..min(slots_per_sweep, @slots.size) {
    @last_swept = (@last_swept + 1) % @slots.size
    if @slots[@last_swept] is some(value) and is_garbage(value) { _ = @remove(@last_swept) }
  }
}

// Values in numbered slots, which are used again once they're vacant.

const slots_per_sweep = 4

pub type Slab<T: Owned> { slots: List<T?>, vacant: List<Size>, last_swept: Size }

pub fn Slab.new() -> Slab<T> { Slab { slots: [], vacant: [], last_swept: 0 } }

pub fn Slab.count(self) -> Int { @slots.size - @vacant.size }

pub fn Slab.is_empty(self) -> Bool { @count() == 0 }

// Stores a value, and returns its slot.
pub fn Slab.insert(edit self, take value: T) -> Size {
  slot = @vacant.pop() else {
    @slots.push(none)
    @slots.size - 1
  }

  @slots[slot] = value
  slot
}

pub fn Slab.at(self, slot: Size) -> edit T { @slots[slot] else panic("the slot is in use") }

pub fn Slab.remove(edit self, slot: Size) -> T {
  value = @slots[slot].take() else panic("the slot is in use")
  @vacant.push(slot)
  value
}

// If the next insert would need a new slot, looks in a few of the old ones for garbage to remove.
// Calling it before each insert keeps the garbage in proportion to the rest, with no long pause.
pub fn Slab.sweep(edit self, is_garbage: fn(T) -> Bool) {
  if not @vacant.is_empty() { return }

  for _ in 0..min(slots_per_sweep, @slots.size) {
    @last_swept = (@last_swept + 1) % @slots.size
    if is_garbage(@at(@last_swept)) { _ = @remove(@last_swept) }
  }
}

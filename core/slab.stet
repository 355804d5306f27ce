// Values in numbered slots, which are used again once they're vacant.

pub type Slab<T: Owned> { slots: List<T?>, vacant: List<Size> }

pub fn Slab.new() -> Slab<T> { Slab { slots: [], vacant: [] } }

pub fn Slab.is_empty(self) -> Bool { @vacant.size == @slots.size }

// Stores a value, and returns its slot.
pub fn Slab.insert(edit self, take value: T) -> Size {
  slot = @vacant.pop() else {
    @slots.push(none)
    @slots.size - 1
  }

  @slots[slot] = value
  slot
}

pub fn Slab.at(self, slot: Size) -> edit T { @slots[slot] else panic("the slot is in use") }

pub fn Slab.remove(edit self, slot: Size) -> T {
  value = @slots[slot].take() else panic("the slot is in use")
  @vacant.push(slot)
  value
}

// Values in numbered slots, which are used again once they're vacant.
//
// The slots are a list, for speed. After a peak, that list is dropped and a new one is begun, with
// higher numbers. The few values that were still in it keep their numbers, in a map.

import ./elastic_map { ElasticMap }
import ./spare_room

const slots_per_sweep = 4

pub type Slab<T: Owned> {
  // The slots from `first` on.
  recent: List<T?>,
  first: Size,
  // The positions in `recent` that are empty.
  vacant: List<Size>,
  leftovers: ElasticMap<Size, T>,
  last_swept: Size,
}
  // Each empty position is listed as vacant once, and no other is.
  claim every at in @vacant { at < @recent.size and @recent[at] is none }
  claim every later in 0..@vacant.size {
    every earlier in 0..later { @vacant[earlier] != @vacant[later] }
  }
  claim @vacant.size == @recent.count(value => value is none)

  claim every slot, _ in @leftovers.entries { slot < @first }

  // Whatever it held before, its room is in proportion to what it holds now.
  claim not spare_room.is_excessive(@recent.size - @vacant.size, @recent.size)

pub fn Slab.new() -> Slab<T> {
  Slab { recent: [], first: 0, vacant: [], leftovers: ElasticMap(), last_swept: 0 }
}

// Every slot that there has been, by its number.
pub spec fn Slab.slots(self) -> [T?] {
  range_list(0, @first).map(slot => @leftovers.entries.get(slot)) + @recent
}

pub spec fn Slab.get(self, slot: Int) -> T? {
  if 0 <= slot < @slots().size { @slots()[slot] } else { none }
}

pub fn Slab.has(self, slot: Size) -> Bool {
  if slot < @first { @leftovers.has(slot) } else { @recent.get(slot - @first) is some(some(_)) }
}

pub fn Slab.count(self) -> Int { @recent.size - @vacant.size + @leftovers.entries.size }

pub fn Slab.is_empty(self) -> Bool { @count() == 0 }

// Lists the slots whose values pass a test, in no particular order.
pub fn Slab.slots_where(self, test: fn(T) -> Bool) -> List<Size> {
  var found =
    @leftovers.entries.filter_map((slot, value) => if test(value) { some(slot) } else { none })
  for at, slot in @recent {
    if slot is some(value) and test(value) { found.push(@first + at) }
  }

  found
}

// Stores a value, and returns its slot.
pub fn Slab.insert(edit self, take value: T) -> Size {
  at = @vacant.pop() else {
    @recent.push(none)
    @recent.size - 1
  }

  @recent[at] = value
  @first + at
}

pub fn Slab.at(self, slot: Size) -> edit T {
  if slot < @first { return @leftovers.get(slot) else panic("the slot is in use") }
  @recent[slot - @first] else panic("the slot is in use")
}

pub fn Slab.remove(edit self, slot: Size) -> T {
  if slot < @first {
    return @leftovers.remove(slot) else panic("the slot is in use")
  }

  value = @recent[slot - @first].take() else panic("the slot is in use")
  @vacant.push(slot - @first)
  held = @recent.size - @vacant.size
  if spare_room.is_excessive(held, @recent.size) {
    @vacant = []
    @leftovers.reserve(held)
    for each in take replace(edit @recent, []) {
      if take each is some(left) { @leftovers.put(@first, left) }
      @first += 1
    }
  }

  value
}

// Looks in the next few slots for garbage to remove. Calling it before each insert keeps the
// garbage in proportion to the most that the slab has held, and frees all of it in time, with no
// long pause.
pub fn Slab.sweep(edit self, is_garbage: fn(T) -> Bool) {
  for _ in 0..slots_per_sweep {
    positions = @recent.size + @leftovers.entries.size
    if positions == 0 { return }

    @last_swept = (@last_swept + 1) % positions
    slot = if @last_swept < @recent.size {
      @first + @last_swept
    } else {
      @leftovers.entries.key_at(@last_swept - @recent.size)
    }

    if @has(slot) and is_garbage(@at(slot)) { _ = @remove(slot) }
  }
}

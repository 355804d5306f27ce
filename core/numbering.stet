// Which slot each position in a slab's list stands for. A *slot* is the name that a value keeps for
// as long as it's in the slab. Its *position* is where it is in the list, and changes if that's
// packed.
//
// Packing leaves just the values that are in use, at the front of the list, and their slots are
// listed here. New values go after them, and get slots that have never been used:
//
//     position   0    1    2    3    4
//     slot       99   199  2000 2001 2002
//                `packed`  from `first_unpacked` on

pub type Numbering {
  // The slots of the first positions, whose values were there when the list was last packed.
  pub readonly packed: List<Size>,
  // The slot of the position after those. The rest count up from it.
  pub readonly first_unpacked: Size,
}
  claim are_rising(@packed, @first_unpacked)

pub spec fn are_rising(slots: [Size], end: Int) -> Bool {
  (every slot in slots { slot < end }) and every later in 0..slots.size {
    every earlier in 0..later { slots[earlier] < slots[later] }
  }
}

pub fn Numbering.new(take packed: List<Size>, first_unpacked: Size) -> Numbering {
  proved require are_rising(packed, first_unpacked)

  Numbering { packed, first_unpacked }
}

pub spec fn Numbering.slot_of(self, position: Int) -> Int {
  if 0 <= position < @packed.size {
    @packed[position]
  } else {
    @first_unpacked + position - @packed.size
  }
}

pub spec fn Numbering.position_of(self, slot: Int) -> Int? {
  opaque

  claim if result is some(position) { position >= 0 and @slot_of(position) == slot }
  claim every position: Size {
    if @slot_of(position) == slot { result == position }
  }

  if slot >= @first_unpacked { return slot - @first_unpacked + @packed.size }
  @packed.find_where(each => each == slot)
}

pub fn Numbering.slot(self, position: Size) -> Size {
  claim result == @slot_of(position)

  if position < @packed.size {
    @packed[position]
  } else {
    @first_unpacked + position - @packed.size
  }
}

// It's none for a slot that was empty when the list was last packed.
pub fn Numbering.position(self, slot: Size) -> Size? {
  claim result == @position_of(slot)

  if slot >= @first_unpacked { return slot - @first_unpacked + @packed.size }
  position = @packed.partition_point(each => each < slot)
  if @packed.get(position) == slot { position } else { none }
}

// Whether these slots rise, and all come before that of a position.
pub spec fn Numbering.are_rising_to(self, slots: [Size], position: Int) -> Bool {
  are_rising(slots, @slot_of(position))
}

// Gives each position in a list a number, which a value can keep when the list is packed.

pub type Numbering {
  // The numbers of the first positions, whose values were there before it was last packed.
  pub readonly carried: List<Size>,
  // The later positions are numbered on from this.
  pub readonly first: Size,
}
  claim are_rising(@carried, @first)

pub spec fn are_rising(numbers: [Size], end: Int) -> Bool {
  (every number in numbers { number < end }) and every later in 0..numbers.size {
    every earlier in 0..later { numbers[earlier] < numbers[later] }
  }
}

pub fn Numbering.new(take carried: List<Size>, first: Size) -> Numbering {
  proved require are_rising(carried, first)

  Numbering { carried, first }
}

pub spec fn Numbering.number_of(self, at: Int) -> Int {
  if 0 <= at < @carried.size { @carried[at] } else { @first + at - @carried.size }
}

pub spec fn Numbering.position_of(self, number: Int) -> Int? {
  opaque

  claim if result is some(at) { at >= 0 and @number_of(at) == number }
  claim every at: Size {
    if @number_of(at) == number { result == at }
  }

  if number >= @first { return number - @first + @carried.size }
  @carried.find_where(each => each == number)
}

pub fn Numbering.number(self, at: Size) -> Size {
  claim result == @number_of(at)

  if at < @carried.size { @carried[at] } else { @first + at - @carried.size }
}

pub fn Numbering.position(self, number: Size) -> Size? {
  claim result == @position_of(number)

  if number >= @first { return number - @first + @carried.size }
  at = @carried.partition_point(each => each < number)
  if @carried.get(at) == number { at } else { none }
}

// Whether these numbers rise, and are all below that of a position.
pub spec fn Numbering.are_rising_to(self, numbers: [Size], at: Int) -> Bool {
  are_rising(numbers, @number_of(at))
}

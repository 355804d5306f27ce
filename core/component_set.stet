// Sets of components, as four words of bits, so that tracking a request allocates nothing for them.

// A component's position in the graph. Each needs a thread, and there are fewer than 256 of those.
pub type ComponentId = u8

pub type ComponentSet { words: [u64; 4] }

pub fn ComponentSet.new() -> ComponentSet {
  claim every id: ComponentId { not result.has(id) }

  ComponentSet { words: [0; 4] }
}

pub fn ComponentSet.has(self, id: ComponentId) -> Bool { (@words[id / 64] & bit_of(id)) != 0 }

pub fn ComponentSet.add(edit self, id: ComponentId) { @words[id / 64] |= bit_of(id) }

pub fn ComponentSet.remove(edit self, id: ComponentId) { @words[id / 64] &= ~bit_of(id) }

pub fn ComponentSet.union(self, other: ComponentSet) -> ComponentSet {
  claim every id: ComponentId { result.has(id) == (@has(id) or other.has(id)) }

  [a, b, c, d] = @words
  [e, f, g, h] = other.words
  ComponentSet { words: [a | e, b | f, c | g, d | h] }
}

pub fn ComponentSet.has_all(self, other: ComponentSet) -> Bool {
  claim if result {
    every id: ComponentId { @has(id) or not other.has(id) }
  }

  @union(other) == self
}

// Visits the members in ascending order.
pub fn ComponentSet.each(self, visit: fn(ComponentId)) {
  for at, word in @words {
    var rest = word
    while rest != 0 {
      visit(ComponentId(at * 64 + Int(rest.trailing_zeros())))
      rest &= rest - 1
    }
  }
}

fn bit_of(id: ComponentId) -> u64 { u64(1) << (id % 64) }

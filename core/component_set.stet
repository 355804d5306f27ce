// Sets of components, as four words of bits, so that tracking a request allocates nothing for them.

// A component's position in the graph. Each needs a thread, and there are fewer than 256 of those.
pub type ComponentId = u8

pub type ComponentSet { words: [u64; 4] }

pub fn ComponentSet.new() -> ComponentSet {
  claim every id: ComponentId { not result.has(id) }

  ComponentSet { words: [0; 4] }
}

pub fn ComponentSet.has(self, id: ComponentId) -> Bool { (@words[id / 64] & bit_of(id)) != 0 }

pub fn ComponentSet.add(edit self, id: ComponentId) {
  claim every other: ComponentId { @has(other) == (other == id or (old self).has(other)) }

  @words[id / 64] |= bit_of(id)
}

pub fn ComponentSet.remove(edit self, id: ComponentId) {
  claim every other: ComponentId { @has(other) == (other != id and (old self).has(other)) }

  @words[id / 64] &= ~bit_of(id)
}

pub fn ComponentSet.union(self, other: ComponentSet) -> ComponentSet {
  claim every id: ComponentId { result.has(id) == (@has(id) or other.has(id)) }

  [a, b, c, d] = @words
  [e, f, g, h] = other.words
  ComponentSet { words: [a | e, b | f, c | g, d | h] }
}

pub fn ComponentSet.has_all(self, other: ComponentSet) -> Bool {
  claim if result {
    every id: ComponentId { @has(id) or not other.has(id) }
  }

  @union(other) == self
}

pub fn ComponentSet.has_any(self, other: ComponentSet) -> Bool {
  claim result == any id: ComponentId { @has(id) and other.has(id) }

  [a, b, c, d] = @words
  [e, f, g, h] = other.words
  ((a & e) | (b & f) | (c & g) | (d & h)) != 0
}

// Removes the lowest member, and returns it.
pub fn ComponentSet.pop(edit self) -> ComponentId? {
  claim if result is some(id) {
    (old self).has(id)
  } else {
    every id: ComponentId { not (old self).has(id) }
  }

  claim every id: ComponentId { @has(id) == ((old self).has(id) and result != id) }

  at = try @words.find_where(word => word != 0)
  id = ComponentId(at * 64 + Int(@words[at].trailing_zeros()))
  @remove(id)
  id
}

fn bit_of(id: ComponentId) -> u64 { u64(1) << (id % 64) }

// A Map whose memory follows what it holds now, and not the most that it has ever held.

import ./spare_room

pub type ElasticMap<K: Key + Copy + Owned, V: Owned> {
  pub readonly entries: Map<K, V>,
  // The most entries that it has had since it last shrank.
  peak: Size,
}
  claim not spare_room.is_excessive(@entries.size, @peak)

pub fn ElasticMap.new() -> ElasticMap<K, V> { ElasticMap { entries: Map(), peak: 0 } }

pub fn ElasticMap.has(self, key: K) -> Bool { @entries.has(key) }

pub fn ElasticMap.get(self, key: K) -> edit V? { @entries.get(key) }

pub fn ElasticMap.put(edit self, key: K, take value: V) {
  @entries[key] = value
  @peak = max(@peak, @entries.size)
}

// Like a Map's `swap_remove`, this doesn't keep the order.
pub fn ElasticMap.remove(edit self, key: K) -> ignorable V? {
  value = @entries.swap_remove(key)
  if spare_room.is_excessive(@entries.size, @peak) {
    @entries.shrink_to_fit()
    @peak = @entries.size
  }

  value
}

// A queue that keeps its items in small chunks, and frees each as it empties it. So its memory
// follows what it holds, and it never needs room for its items twice, as a Deque does to grow.

import ./spare_room

// Blocks come in a few sizes. With 32, items of just over a kilobyte would waste a fifth of each.
const chunk_size = 31

pub type ChunkedQueue<T: Owned> {
  // A short queue uses only this chunk, and so allocates nothing.
  front: Deque<T>,
  later: Deque<Deque<T>>,
  // The most chunks that `later` has had since it last shrank.
  peak: Size,
  pub readonly size: Size,
}
  claim @size == @items().size
  claim not spare_room.is_excessive(@later.size, @peak)

  // Only an empty queue has an empty chunk.
  claim @later.is_empty() or not @front.is_empty()
  claim every chunk in @later.items() { not chunk.is_empty() }

pub fn ChunkedQueue.new() -> ChunkedQueue<T> {
  claim result.items().is_empty()

  ChunkedQueue { front: Deque(), later: Deque(), peak: 0, size: 0 }
}

pub spec fn ChunkedQueue.items(self) -> [T] { @front.items() + items_in(@later.items()) }

spec fn items_in<T: Owned>(chunks: [Deque<T>]) -> [T] { chunks.flat_map(chunk => chunk.items()) }

proof fn last_comes_last<T: Owned>(chunks: [Deque<T>]) {
  claim if chunks.last() is some(last) {
    identical(items_in(chunks), items_in(chunks[..chunks.size - 1]) + last.items())
  }
}

pub fn ChunkedQueue.is_empty(self) -> Bool { @size == 0 }

pub fn ChunkedQueue.first(self) -> read T? { @front.first() }

pub fn ChunkedQueue.push(edit self, take item: T) {
  claim identical(@items(), old @items() + [old item])

  edit last = @later.last() else @front
  if last.size < chunk_size {
    last.push_back(item)
    prove if not @later.is_empty() {
      identical(items_in(@later.items()), items_in(old @later.items()) + [old item])
    } by {
      last_comes_last(@later.items())
      prove identical(@later.items()[..@later.size - 1], (old @later.items())[..@later.size - 1])
    }
  } else {
    var chunk = Deque<T>()
    chunk.reserve(chunk_size)
    chunk.push_back(item)
    @later.push_back(chunk)
    @peak = max(@peak, @later.size)
  }

  @size += 1
}

pub fn ChunkedQueue.pop(edit self) -> T? {
  claim if result is some(item) {
    identical(old @items(), [item] + @items())
  } else {
    (old @items()).is_empty() and identical(self, old self)
  }

  item = try @front.pop_front()
  @size -= 1
  if @front.is_empty() and take @later.pop_front() is some(chunk) {
    @front = chunk
    if spare_room.is_excessive(@later.size, @peak) {
      @later.shrink_to_fit()
      @peak = @later.size
    }
  }

  item
}

// Moves another queue's chunks to the back of this one, and leaves the items where they are.
pub fn ChunkedQueue.append(edit self, take other: ChunkedQueue<T>) {
  claim identical(@items(), old @items() + (old other).items())

  if @is_empty() {
    self = other
  } else if not other.is_empty() {
    ChunkedQueue { front, later, size, .. } = take other
    @later.push_back(front)
    push_all(edit @later, later.into_list())
    @peak = max(@peak, @later.size)
    @size += size
  }
}

fn push_all<T: Owned>(edit deque: Deque<T>, take more: List<T>) {
  claim identical(deque.items(), (old deque).items() + old more)

  for item in take more { deque.push_back(item) }
}

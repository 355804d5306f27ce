// Bursts can be long enough to need many chunks, and to have the list of them shrunk.
type Step = push(u16) | pop(u16) | append(u8)

test "it gives the same items as a Deque, whatever the bursts" (steps: List<Step>) {
  var queue = ChunkedQueue<Int>.new(), model = Deque<Int>(), next = 0
  for step in steps.first_items(6) {
    match step {
      :push(count) => for _ in 0..count {
        queue.push(next)
        model.push_back(next)
        next += 1
      }
      :append(count) => {
        var other = ChunkedQueue<Int>.new()
        for item in 0..count {
          other.push(-item)
          model.push_back(-item)
        }

        queue.append(other)
      }
      :pop(count) => for _ in 0..count { expect queue.pop() == model.pop_front() }
    }

    expect queue.size == model.size and queue.first() == model.first()
  }
}

// What the process's memory limit leaves room for. A simulation has no limit.

import bytes
import runtime as process

const small_value = 64 << 10

pub fn is_limited() -> Bool { process.read(:memory_limit) is not none }

// A pool's tasks can be stopped from three quarters of the limit on.
pub fn is_short() -> Bool {
  process.read(:memory) is some(used)
    and process.read(:memory_limit) is some(limit)
    and used >= limit / 4 * 3
}

// Whether a worker could take over a value that's already in memory, and not be stopped for it.
//
// Stet stops any task once 15/16 of the limit is in use, and a large one a little sooner. This
// leaves a margin on both, since a value of many parts is larger once it has moved.
pub fn has_room_for<T: Owned>(value: T) -> Bool {
  if not is_short() { return true }

  used = process.read(:memory) else return true
  limit = process.read(:memory_limit) else return true
  if used > limit / 64 * 59 { return false }

  // This visits all of the value, so it comes last.
  size = bytes.memory_size(value) else return false
  size <= small_value
    or used + size / 2 <= limit / 64 * 57
    // If little else is in use, there's nothing to wait for.
    or used - size <= limit / 16
}

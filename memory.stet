// What the process's memory limit leaves room for. A simulation has no limit.

import bytes
import runtime as process

// When a worker may take a letter from its mailbox. It's `if_room` until a shortage lasts.
pub type Taking = if_room | regardless

const small_value = 64 << 10

// From here on, a pool's tasks can be stopped.
fn shortage_level(limit: Int) -> Int { limit / 4 * 3 }

// Stet stops any task once 15/16 of the limit is in use. This leaves a margin on that.
fn ceiling_for_any_worker(limit: Int) -> Int { limit / 64 * 59 }

// It stops a large task a little sooner, and a value of many parts is larger once it has moved.
fn ceiling_for_a_large_worker(limit: Int) -> Int { limit / 64 * 57 }

// If no more than this is in use beside a value, waiting wouldn't make room for it.
fn too_little_to_wait_for(limit: Int) -> Int { limit / 16 }

// Returns `time` if there's a limit, and otherwise `forever`. A timer that's only for memory goes
// through this, or a simulation would spend its long sleeps on it.
pub fn if_limited(time: Duration) -> Duration {
  if process.read(:memory_limit) is none { forever } else { time }
}

pub fn is_short() -> Bool {
  process.read(:memory) is some(used)
    and process.read(:memory_limit) is some(limit)
    and used >= shortage_level(limit)
}

// Whether a new worker, which has no letter yet, could start and not be stopped.
pub fn has_room_for_a_worker() -> Bool { has_room_for(()) }

// Whether a worker could take over a value that's already in memory, and not be stopped for it.
pub fn has_room_for<T: Owned>(value: T) -> Bool {
  if not is_short() { return true }

  used = process.read(:memory) else return true
  limit = process.read(:memory_limit) else return true
  if used > ceiling_for_any_worker(limit) { return false }

  // This visits all of the value, so it comes last.
  size = bytes.memory_size(value) else return false
  size <= small_value
    or used + size / 2 <= ceiling_for_a_large_worker(limit)
    or used - size <= too_little_to_wait_for(limit)
}

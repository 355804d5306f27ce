// Helpers that the checks and benchmarks on real threads share.

import runtime as process
import tasks

// Anything that takes this long has been held up.
pub const patience = 60s

pub fn check(title: Str, holds: Bool) {
  Console.print("{if holds { "ok" } else { "FAILED" }}: {title}")
  if not holds { panic("a check failed") }
}

pub fn pause(time: Duration) {
  if tasks.sleep(time) is not :woke { panic("a pause was cut short") }
}

pub fn poll_until(is_ready: fn() -> Bool) {
  tasks.limit_waits(patience, () => {
    while not is_ready() { pause(1ms) }
  })
}

// This never waits, so it holds its thread throughout.
pub fn compute_until(is_done: fn() -> Bool) {
  start = Clock.monotonic()
  while not is_done() {
    if Clock.monotonic() - start > patience { panic("the computation held up the checks") }
  }
}

pub fn compute_for(time: Duration) {
  end = Clock.monotonic() + time
  compute_until(() => Clock.monotonic() >= end)
}

pub fn memory_in_use() -> Int { process.read(:memory) else panic("a built program can tell") }

// Uses up `size` bytes for as long as `work` takes.
pub fn with_memory_held<E>(size: Int, work: fn() fails E) fails E {
  // Zeros needn't be written, which on a busy machine could make a brief shortage a long one.
  ballast = List.filled(size, u8(0))
  work()

  // This keeps them from being freed sooner.
  if ballast.first() is some(byte) and byte != 0 { panic("the bytes are all zeros") }
}

// Holds handlers until they're told to go on, so that no check depends on how fast the machine is.

import tasks
import ./checks { compute_until }

// It begins closed, and once it's opened it stays open.
pub port type Gate { arrived: Int = 0, has_opened: Bool = false, opened: tasks.Notify }

pub fn Gate.new() -> Gate { Gate { opened: tasks.Notify() } }

pub fn Gate.open(edit self) {
  @has_opened = true
  @opened.wake_all()
}

pub fn Gate.is_open(self) -> Bool { @has_opened }

// How many handlers have come to it so far.
pub fn Gate.arrivals(self) -> Int { @arrived }

// Counts a handler, and returns the key that's woken when the gate opens.
pub fn Gate.arrive(edit self) -> tasks.Notify {
  @arrived += 1
  @opened
}

// Holds just this handler. Its copy goes on reading mail.
pub fn wait_at(gate: port Gate) {
  if not gate.arrive().wait_until(() => gate.is_open()) { panic("the gate never opened") }
}

// Holds this handler's thread, so its copy reads no mail meanwhile.
pub fn compute_at(gate: port Gate) {
  _ = gate.arrive()
  compute_until(() => gate.is_open())
}

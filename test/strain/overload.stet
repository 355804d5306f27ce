// Checks what a large backlog does to memory, which only a real run can show.

import hotswap { Component, Context }
import tasks
import ./checks { check, compute_for, memory_in_use, pause, poll_until }

type Version = slow | quick

// A handler that's given this message waits until it's let go on.
const lingering = -1

locked port Shop = hotswap.Runtime<Version, Int, Int>

locked port Desk = Signals { hurry, is_hurried, go_on, may_go_on }

type Signals { has_hurried: Bool = false, is_open: Bool = false }

fn Signals.hurry(edit self) { @has_hurried = true }

fn Signals.is_hurried(self) -> Bool { @has_hurried }

fn Signals.go_on(edit self) { @is_open = true }

fn Signals.may_go_on(self) -> Bool { @is_open }

fn handle(_context: Context, version: Version, message: Int) -> Int {
  if version is :slow and not Desk.is_hurried() { compute_for(20ms) }
  if message == lingering { poll_until(() => Desk.may_go_on()) }
  message
}

const components: List<Component<Version>> = [
  Component { name: "tax", version: :slow },
  Component { name: "shipping", version: :quick },
]

fn is_served(component: Str, message: Int = 7) -> Bool {
  (hotswap.request(Shop, component, message) == message) catch _ { false }
}

// Returns the memory that's in use once all of the calls have been sent.
fn overload_tax() -> Int {
  tasks.each_index(
    500,
    _ => for _ in 0..170_000 / 500 { _ = tasks.limit_waits(10ms, () => is_served("tax")) },
  )

  memory_in_use()
}

// Returns the memory that's in use two seconds after tax's last call is answered.
fn clear_backlog(is_by_handover: Bool, unfinished: Int) -> Int {
  if is_by_handover {
    hotswap.install(Shop, "tax", :quick)
    hotswap.hand_over(Shop, "tax")
  } else {
    Desk.hurry()
  }

  poll_until(() => Shop.call_counts().unanswered == unfinished)
  pause(2s)
  memory_in_use()
}

pub fn check_recovery(is_by_handover: Bool) {
  tasks.set_process_memory_limit(64 << 20)
  with Shop = hotswap.Runtime.new(components), Desk = Signals {} {
    hotswap.run(Shop, handle, () => {
      peak = overload_tax()
      left = clear_backlog(is_by_handover, unfinished: 0)
      check("an overload leaves {left >> 10} of {peak >> 10} KiB", left < 16 << 20)
      check("both components then serve", is_served("tax") and is_served("shipping"))
    })
  }
}

pub fn check_recovery_beside_a_request_from_the_peak() {
  tasks.set_process_memory_limit(512 << 20)
  with Shop = hotswap.Runtime.new(components), Desk = Signals {} {
    hotswap.run(Shop, handle, () => {
      peak = overload_tax()
      (_, is_answered) = tasks.all(
        () => {
          left = clear_backlog(is_by_handover: true, unfinished: 1)
          check("an unfinished request keeps {left >> 10} of {peak >> 10} KiB", left < peak / 4)
          Desk.go_on()
        },
        () => is_served("shipping", lingering),
      )

      check("that request gets its answer", is_answered)
    })
  }
}

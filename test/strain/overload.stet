// Checks what a large backlog does to memory, which only a real run can show.

import hotswap { Component, Context }
import tasks
import ./checks { check, compute_for, compute_until, memory_in_use, pause, poll_until }

type Version = slow | quick

// With these messages, a handler computes or waits until it's hurried, or waits to be let go on.
const computing = -1
const waiting = -2
const lingering = -3

const signaled = tasks.Notify.new()

locked port Shop = hotswap.Runtime<Version, Int, Int>

locked port Desk = Signals { hurry, is_hurried, go_on, may_go_on }

type Signals { has_hurried: Bool = false, is_open: Bool = false }

fn Signals.hurry(edit self) {
  @has_hurried = true
  signaled.wake_all()
}

fn Signals.is_hurried(self) -> Bool { @has_hurried }

fn Signals.go_on(edit self) {
  @is_open = true
  signaled.wake_all()
}

fn Signals.may_go_on(self) -> Bool { @is_open }

fn handle(_context: Context, version: Version, message: Int) -> Int {
  if version is :slow and message >= 0 and not Desk.is_hurried() { compute_for(20ms) }
  if message == computing { compute_until(() => Desk.is_hurried()) }
  if message == waiting { _ = signaled.wait_until(() => Desk.is_hurried()) }
  if message == lingering { _ = signaled.wait_until(() => Desk.may_go_on()) }
  message
}

const components: List<Component<Version>> = [
  Component { name: "tax", version: :slow },
  Component { name: "shipping", version: :quick },
]

fn is_served(component: Str, message: Int = 7) -> Bool {
  (hotswap.request(Shop, component, message) == message) catch _ { false }
}

// Returns the memory that's in use once all of the calls have been sent.
fn overload_tax() -> Int {
  tasks.each_index(
    500,
    _ => for _ in 0..170_000 / 500 { _ = tasks.limit_waits(10ms, () => is_served("tax")) },
  )

  memory_in_use()
}

// Returns the memory that's in use two seconds after tax's last call is answered.
fn clear_backlog(is_by_handover: Bool, unfinished: Int) -> Int {
  if is_by_handover {
    hotswap.install(Shop, "tax", :quick)
    hotswap.hand_over(Shop, "tax")
  } else {
    Desk.hurry()
  }

  poll_until(() => Shop.call_counts().unanswered == unfinished)
  pause(2s)
  memory_in_use()
}

pub fn check_recovery(is_by_handover: Bool) {
  tasks.set_process_memory_limit(64 << 20)
  with Shop = hotswap.Runtime.new(components), Desk = Signals {} {
    hotswap.run(Shop, handle, () => {
      peak = overload_tax()
      left = clear_backlog(is_by_handover, unfinished: 0)
      check("an overload leaves {left >> 10} of {peak >> 10} KiB", left < 16 << 20)
      check("both components then serve", is_served("tax") and is_served("shipping"))
    })
  }
}

pub fn check_recovery_beside_a_request_from_the_peak() {
  tasks.set_process_memory_limit(512 << 20)
  with Shop = hotswap.Runtime.new(components), Desk = Signals {} {
    hotswap.run(Shop, handle, () => {
      peak = overload_tax()
      (_, is_answered) = tasks.all(
        () => {
          left = clear_backlog(is_by_handover: true, unfinished: 1)
          check("an unfinished request keeps {left >> 10} of {peak >> 10} KiB", left < peak / 4)
          Desk.go_on()
        },
        () => is_served("shipping", lingering),
      )

      check("that request gets its answer", is_answered)
    })
  }
}

// Backlogs of each kind

// Where a backlog's calls are, and what has become of their callers.
pub type Place = mailbox | handlers
pub type Callers = waiting | given_up | crashed

pub data Backlog { place: Place, callers: Callers }

const backlog_size = 50_000

// This many requests begin as a backlog grows, and outlast it.
const stragglers = 20

fn has_sent(count: Int) -> Bool { Shop.call_counts().unanswered >= count }

// Returns once the backlog's callers have ended.
fn send_backlog(backlog: Backlog) {
  message = if backlog.place is :handlers { waiting } else { computing }
  tasks.isolated(
    () => tasks.cancel_when(
      () => tasks.each_index(backlog_size, i => {
        // This leaves room for the stragglers among the backlog's calls.
        pause(1ms * (i / 200))
        _ = is_served("tax", message)
      }),
      () => {
        poll_until(() => has_sent(backlog_size + stragglers))
        match backlog.callers {
          :waiting => _ = tasks.sleep(forever)
          :given_up => {}
          :crashed => panic("this crash is part of the test")
        }
      },
    )
  ) catch _ {}
}

// Stet itself keeps about 150 bytes for each task of a peak. A call's own records take 500.
const kept_for_each_task = 250

// Whatever the backlog was, its memory has to come back.
pub fn check_that_memory_comes_back(backlog: Backlog) {
  tasks.set_process_memory_limit(512 << 20)

  // A call has its caller's task, and two more once its handler has begun.
  task_count = backlog_size * (if backlog.place is :handlers { 3 } else { 1 })
  with Shop = hotswap.Runtime.new(components), Desk = Signals {} {
    hotswap.run(
      Shop,
      handle,
      () => _ = tasks.all(
        () => {
          poll_until(() => has_sent(backlog_size + stragglers))
          pause(50ms)
          Desk.hurry()
          poll_until(() => Shop.call_counts().unanswered == stragglers)
          pause(2s)
          left = memory_in_use()
          check("{backlog} leaves {left >> 10} KiB", left < task_count * kept_for_each_task)
          check("no answer is left over", Shop.call_counts().uncollected == 0)
          Desk.go_on()
        },
        () => send_backlog(backlog),
        () => tasks.each_index(stragglers, i => {
          poll_until(() => has_sent(backlog_size * (i + 1) / stragglers))
          if not is_served("shipping", lingering) { panic("a straggler got no answer") }
        }),
      ),
    )
  }
}

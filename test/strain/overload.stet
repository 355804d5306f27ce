// Checks what a large backlog does to memory, which only a real run can show.

import hotswap { Component, Context }
import tasks
import ../support/checks { check, compute_for, memory_in_use, pause, poll_until }
import ../support/gates { Gate, compute_at, wait_at }

type Version = slow | quick

// An ordinary job takes a slow version 20 ms, until `Hurry` opens. The next two compute or wait
// until then, and the last waits for `Stragglers`.
type Job = ordinary | compute | wait | linger

locked port Shop = hotswap.Runtime<Version, Job, Job>

locked port Hurry = Gate
locked port Stragglers = Gate

fn handle(_context: Context, version: Version, job: Job) -> Job {
  match job {
    :ordinary => if version is :slow and not Hurry.is_open() { compute_for(20ms) }
    :compute => compute_at(Hurry)
    :wait => wait_at(Hurry)
    :linger => wait_at(Stragglers)
  }

  job
}

const components: List<Component<Version>> = [
  Component { name: "tax", version: :slow },
  Component { name: "shipping", version: :quick },
]

fn is_served(component: Str, job: Job = :ordinary) -> Bool {
  (hotswap.request(Shop, component, job) == job) catch _ { false }
}

// Returns the memory that's in use once all of the calls have been sent.
fn overload_tax() -> Int {
  tasks.each_index(
    500,
    _ => for _ in 0..170_000 / 500 { _ = tasks.limit_waits(10ms, () => is_served("tax")) },
  )

  memory_in_use()
}

// Returns the memory that's in use two seconds after tax's last call is answered.
fn clear_backlog(is_by_handover: Bool, unfinished: Int) -> Int {
  if is_by_handover {
    hotswap.install(Shop, "tax", :quick)
    hotswap.hand_over(Shop, "tax")
  } else {
    Hurry.open()
  }

  poll_until(() => Shop.call_counts().unanswered == unfinished)
  pause(2s)
  memory_in_use()
}

pub fn check_recovery(is_by_handover: Bool) {
  tasks.set_process_memory_limit(64 << 20)
  with Shop = hotswap.Runtime.new(components), Hurry = Gate(), Stragglers = Gate() {
    hotswap.run(Shop, handle, () => {
      peak = overload_tax()
      left = clear_backlog(is_by_handover, unfinished: 0)
      check("an overload leaves {left >> 10} of {peak >> 10} KiB", left < 16 << 20)
      check("both components then serve", is_served("tax") and is_served("shipping"))
    })
  }
}

pub fn check_recovery_beside_a_request_from_the_peak() {
  tasks.set_process_memory_limit(512 << 20)
  with Shop = hotswap.Runtime.new(components), Hurry = Gate(), Stragglers = Gate() {
    hotswap.run(Shop, handle, () => {
      peak = overload_tax()
      (_, is_answered) = tasks.all(
        () => {
          left = clear_backlog(is_by_handover: true, unfinished: 1)
          check("an unfinished request keeps {left >> 10} of {peak >> 10} KiB", left < peak / 4)
          Stragglers.open()
        },
        () => is_served("shipping", :linger),
      )

      check("that request gets its answer", is_answered)
    })
  }
}

// Backlogs of each kind

// Where a backlog's calls are, and what has become of their callers.
pub type Place = mailbox | handlers
pub type Callers = waiting | given_up | crashed

pub data Backlog { place: Place, callers: Callers }

const backlog_size = 50_000

// This many requests begin as a backlog grows, and outlast it.
const stragglers = 20

fn has_sent(count: Int) -> Bool { Shop.call_counts().unanswered >= count }

// Returns once the backlog's callers have ended.
fn send_backlog(backlog: Backlog) {
  job: Job = if backlog.place is :handlers { :wait } else { :compute }
  tasks.isolated(
    () => tasks.cancel_when(
      () => tasks.each_index(backlog_size, i => {
        // This leaves room for the stragglers among the backlog's calls.
        pause(1ms * (i / 200))
        _ = is_served("tax", job)
      }),
      () => {
        poll_until(() => has_sent(backlog_size + stragglers))
        match backlog.callers {
          :waiting => _ = tasks.sleep(forever)
          :given_up => {}
          :crashed => panic("this crash is part of the test")
        }
      },
    )
  ) catch _ {}
}

// Stet itself keeps about 150 bytes for each task of a peak. A call's own records take 500.
const kept_for_each_task = 250

// Whatever the backlog was, its memory has to come back.
pub fn check_that_memory_comes_back(backlog: Backlog) {
  tasks.set_process_memory_limit(512 << 20)

  // A call has its caller's task, and two more once its handler has begun.
  task_count = backlog_size * (if backlog.place is :handlers { 3 } else { 1 })
  with Shop = hotswap.Runtime.new(components), Hurry = Gate(), Stragglers = Gate() {
    hotswap.run(
      Shop,
      handle,
      () => _ = tasks.all(
        () => {
          poll_until(() => has_sent(backlog_size + stragglers))
          pause(50ms)
          Hurry.open()
          poll_until(() => Shop.call_counts().unanswered == stragglers)
          pause(2s)
          left = memory_in_use()
          check("{backlog} leaves {left >> 10} KiB", left < task_count * kept_for_each_task)
          check("no answer is left over", Shop.call_counts().uncollected == 0)
          Stragglers.open()
        },
        () => send_backlog(backlog),
        () => tasks.each_index(stragglers, i => {
          poll_until(() => has_sent(backlog_size * (i + 1) / stragglers))
          if not is_served("shipping", :linger) { panic("a straggler got no answer") }
        }),
      ),
    )
  }
}

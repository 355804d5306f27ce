// Checks when replies come under a real memory limit, which a simulation doesn't enforce.

import hotswap { Component, Context }
import tasks

const memory_limit = 64 << 20
const cleanup_time = 5s

type Order = tax_on(Int) | crash

locked port Shop = hotswap.Runtime<Int, Order, Int>

unique type SlowHold { time: Duration } cleanup release(time)

// A plain sleep would be cut short about 5 s after the panic.
fn release(time: Duration) { _ = tasks.uncanceled(forever, () => tasks.sleep(time)) }

fn handle(_context: Context, percent: Int, order: Order) -> Int {
  match order {
    :tax_on(cents) => cents * percent / 100
    :crash => {
      _hold = SlowHold { time: cleanup_time }
      panic("this crash is part of the test")
    }
  }
}

fn new_shop() -> hotswap.Runtime<Int, Order, Int> {
  hotswap.Runtime.new([Component { name: "tax", version: 10 }])
}

// Returns none if the reply is that version 1 of tax crashed.
fn ask(order: Order) -> Int? {
  tasks.limit_waits(60s, () => some(hotswap.request(Shop, "tax", order))) catch :crashed("tax", 1) {
    none
  }
}

fn check_a_slow_cleanup() {
  with Shop = new_shop() {
    hotswap.run(Shop, handle, () => {
      start = Clock.monotonic()
      if ask(:crash) is not none { panic("a panic wasn't answered as a crash") }
      if Clock.monotonic() - start >= cleanup_time {
        panic("a crash's reply waited for its cleanup")
      }

      if ask(:tax_on(1000)) != 100 { panic("the request after a crash wasn't served") }
    })
  }
}

// The body holds more than the limit from 0.7 s until `end`, and sends an order at 0.8 s, so that's
// in the mailbox at the copy's first look. Returns the order's reply, and how long it took.
fn order_in_a_shortage(end: Duration) -> (Int?, Duration) {
  with Shop = new_shop() {
    hotswap.run(Shop, handle, () => {
      start = Clock.monotonic()
      sleep_until(start + 700ms)

      // Zeros needn't be written, which on a busy machine would take long enough to miss that look.
      var ballast = List.filled(72 << 20, u8(0))
      tasks.all(
        () => {
          sleep_until(start + end)

          // This keeps them from being freed sooner.
          if ballast[0] != 0 { panic("the bytes are all zeros") }
          ballast = []
        },
        () => {
          sleep_until(start + 800ms)
          sent = Clock.monotonic()
          reply = ask(:tax_on(1000))
          (reply, Clock.monotonic() - sent)
        },
      ).1
    })
  }
}

fn sleep_until(time: MonotonicTime) {
  if tasks.sleep(max(time - Clock.monotonic(), 0s)) is not :woke { panic("nothing cancels this") }
}

fn check_a_brief_shortage() {
  (reply, _) = order_in_a_shortage(1300ms)
  if reply != 100 {
    panic("a brief shortage failed a call that was only waiting")
  }
}

fn check_a_long_shortage() {
  (reply, time_taken) = order_in_a_shortage(4s)
  if reply is not none { panic("a call wasn't shed in a long shortage") }
  if time_taken < 1s { panic("a call was shed before it had waited a second") }
}

fn main() {
  tasks.set_process_memory_limit(memory_limit)
  check_a_slow_cleanup()
  check_a_brief_shortage()
  check_a_long_shortage()
}

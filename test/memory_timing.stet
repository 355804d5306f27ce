// Checks when replies come under a real memory limit, which a simulation doesn't enforce.

import hotswap { Component, Context }
import tasks

const memory_limit = 64 << 20
const cleanup_time = 5s

type Order = tax_on(Int) | crash

locked port Shop = hotswap.Runtime<Int, Order, Int>

unique type SlowHold { time: Duration } cleanup release(time)

// A plain sleep would be cut short about 5 s after the panic.
fn release(time: Duration) { _ = tasks.uncanceled(forever, () => tasks.sleep(time)) }

fn handle(_context: Context, percent: Int, order: Order) -> Int {
  match order {
    :tax_on(cents) => cents * percent / 100
    :crash => {
      _hold = SlowHold { time: cleanup_time }
      panic("this crash is part of the test")
    }
  }
}

fn new_shop() -> hotswap.Runtime<Int, Order, Int> {
  hotswap.Runtime.new([Component { name: "tax", version: 10 }])
}

// Returns none if the reply is that version 1 of tax crashed.
fn ask(order: Order) -> Int? {
  tasks.limit_waits(60s, () => some(hotswap.request(Shop, "tax", order))) catch :crashed("tax", 1) {
    none
  }
}

fn check_a_slow_cleanup() {
  with Shop = new_shop() {
    hotswap.run(Shop, handle, () => {
      start = Clock.monotonic()
      if ask(:crash) is not none { panic("a panic wasn't answered as a crash") }
      if Clock.monotonic() - start >= cleanup_time {
        panic("a crash's reply waited for its cleanup")
      }

      if ask(:tax_on(1000)) != 100 { panic("the request after a crash wasn't served") }
    })
  }
}

fn main() {
  tasks.set_process_memory_limit(memory_limit)
  check_a_slow_cleanup()
}

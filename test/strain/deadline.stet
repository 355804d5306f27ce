// Checks a deadline and a cancel that come while the only copy is computing.

import hotswap { Component, Context, Failure }
import tasks
import ../support/checks { check, compute_for, pause }

// A message is how many seconds to compute for.
locked port Shop = hotswap.Runtime<(), Int, Int>

fn handle(_context: Context, _version: (), seconds: Int) -> Int {
  compute_for(1s * seconds)
  seconds
}

fn wind_down_slowly() {
  _ = tasks.sleep(forever)
  as_cleanup(() => pause(4s))
}

// Returns a request's failure, if it has one, and when its reply came.
fn ask(start: MonotonicTime, seconds: Int) -> (Failure?, Duration) {
  failure: Failure? = {
    _ = hotswap.request(Shop, "tax", seconds)
    none
  } catch refusal {
    some(refusal)
  }

  (failure, Clock.monotonic() - start)
}

pub fn check_a_busy_runtime(is_by_cancel: Bool) {
  with Shop = hotswap.Runtime.new([Component { name: "tax", version: () }]) {
    start = Clock.monotonic()
    _ = tasks.all(
      () => tasks.limit_waits(
        if is_by_cancel { forever } else { 500ms },
        () => tasks.cancel_when(
          () => hotswap.run(Shop, handle, wind_down_slowly),
          () => _ = tasks.sleep(if is_by_cancel { 500ms } else { forever }),
        ),
      ),
      () => {
        pause(100ms)
        (failure, time) = ask(start, seconds: 3)
        check("the request that had begun is answered at {time}", failure is none and time >= 3.1s)
      },
      () => {
        pause(200ms)
        (failure, time) = ask(start, seconds: 0)
        check("the queued one ends at {time}", failure is some(:interrupted) and 500ms <= time < 1s)
      },
      () => {
        pause(1s)
        check("the runtime says that it isn't running", not Shop.is_running())
        (failure, time) = ask(start, seconds: 0)
        check("a new one is refused at {time}", failure is some(:not_running) and time < 1.5s)
      },
    )
  }
}

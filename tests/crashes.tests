import hotswap { Component, Context }
import runtime
import sim
import tasks
import ./scripted { Shop, Step, ask, handle, new_shop, pause, versions }

with Shop = new_shop()

test "a handler's panic is its request's reply, and the copy goes on serving" {
  sim.allow_panics(1)
  simulate(() => hotswap.run(Shop, handle, () => {
    (_, bystander) = tasks.all(
      () => {
        expect ask("checkout", [:call("tax", [:crash])]) fails :crashed("tax", 1)
      },
      () => ask("tax", [:sleep(1s)]),
    )

    expect bystander == "tax v1" and ask("tax") == "tax v1"
  }))
}

test "a handler that panics after a wait gets its reply at once, though no more mail comes" {
  sim.allow_panics(1)
  hotswap.run(Shop, handle, () => {
    expect tasks.limit_waits(2s, () => ask("tax", [:sleep(1s), :crash])) fails :crashed("tax", 1)
  })
}

test "in a burst of mail, a handler that waits, crashes or cancels holds up none of the rest" {
  sim.allow_panics(1)
  burst: List<List<Step>> = [[], [:sleep(1h)], [], [:cancel_siblings], [:sleep(1s)], [:crash], []]
  simulate(() => hotswap.run(Shop, handle, () => {
    start = Clock.monotonic()
    _ = tasks.map(burst, steps => {
      if steps is [:crash] {
        expect ask("tax", steps) fails :crashed("tax", 1)
      } else {
        expect ask("tax", steps) == "tax v1"
      }

      expect (Clock.monotonic() - start < 1h) == (steps != [:sleep(1h)])
    })
  }))
}

test "a caller can carry on after its callee has crashed" {
  sim.allow_panics(1)
  hotswap.run(Shop, handle, () => {
    expect ask("checkout", [:attempt(1m, :call("tax", [:crash])), :call("tax", [])])
      == "checkout v1, tax v1"
  })
}

test "a crash lets go of its copies, apart from those that its unfinished calls need" {
  sim.allow_panics(1)
  hotswap.run(Shop, handle, () => {
    expect ask("checkout", [:together([:call("tax", [:sleep(1m)]), :crash])]) fails :crashed(
      "checkout",
      1,
    )
    hotswap.install(Shop, "checkout", "v2")
    hotswap.install(Shop, "tax", "v2")
    expect versions("checkout") == [2] and versions("tax") == [1, 2]

    pause(2m)
    expect versions("tax") == [2]
  })
}

locked port Booking = hotswap.Runtime<(), Duration, ()>

unique type Hold { release_time: Duration } cleanup pause(release_time)

fn crash_with_a_hold(_context: Context, _version: (), release_time: Duration) {
  _hold = Hold { release_time }
  panic("the handler crashes with a seat on hold")
}

test "a crash is answered after the handler's cleanups, so a retry finds its holds released" {
  sim.allow_panics(1)
  with Booking = hotswap.Runtime.new([Component { name: "seats", version: () }]) {
    hotswap.run(Booking, crash_with_a_hold, () => {
      start = Clock.monotonic()
      expect hotswap.request(Booking, "seats", 2s) fails :crashed("seats", 1)
      expect Clock.monotonic() - start >= 2s
    })
  }
}

// A simulation only has a memory limit during a shortage. That stops no task.
test "under a memory limit, slow cleanups hold up a crash's reply for only a second or two" {
  sim.allow_panics(1)
  runtime.simulate_memory_shortage(true)
  with Booking = hotswap.Runtime.new([Component { name: "seats", version: () }]) {
    hotswap.run(Booking, crash_with_a_hold, () => {
      pause(each(0s, 900ms, 1100ms))
      start = Clock.monotonic()
      expect hotswap.request(Booking, "seats", 4s) fails :crashed("seats", 1)
      expect 1s <= Clock.monotonic() - start < 2100ms
    })
  }
}

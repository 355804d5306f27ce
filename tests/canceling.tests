// The callers here are outside the run, so its cancel doesn't end their waits. If the runtime
// didn't reply, they'd wait for good.

import hotswap { CallCounts, Component, Failure }
import sim
import tasks
import ./scripted { Shop, Step, ask, handle, new_shop, pause, versions }

with Shop = new_shop()

// Runs the shop until it's canceled. The run's body takes `wind_down` to return after that.
fn run_until_canceled(wind_down: Duration) {
  hotswap.run(Shop, handle, () => {
    expect tasks.sleep(forever) is not :woke
    tasks.uncanceled(forever, () => pause(wind_down))
  })
}

// Calls `client` one second into a run that's canceled at 3 s.
fn beside_canceled_run(client: concurrent fn() fails Failure, wind_down: Duration = 0s) {
  tasks.all(
    () => tasks.limit_waits(3s, () => run_until_canceled(wind_down)),
    () => {
      pause(1s)
      client()
    },
  )

  expect_nothing_left()
}

fn expect_nothing_left() {
  expect Shop.call_counts() == CallCounts { unanswered: 0, uncollected: 0 }
  for name in ["checkout", "tax", "shipping"] {
    expect Shop.copies(name).map(each => each.requests) == [0]
  }
}

test "a handler that panics once it's canceled still gives its reply" {
  sim.allow_panics(1)
  beside_canceled_run(() => {
    expect ask("tax", [:attempt(1h, :sleep(1h)), :crash]) fails :crashed("tax", 1)
  })
}

test "a handler that outlasts the cancel doesn't hold up the reply of one that panics" {
  sim.allow_panics(1)
  start = Clock.monotonic()
  beside_canceled_run(
    () => _ = tasks.all(
      () => ask("tax", [:insist(:sleep(30m))]),
      () => {
        expect ask("tax", [:attempt(1h, :sleep(1h)), :crash]) fails :crashed("tax", 1)
        expect Clock.monotonic() - start < 4s
      },
    )
  )
}

// Returns how long a request takes to end, in whatever way. It's sent at `sent`, in a run that's
// canceled at 3 s, beside a handler that goes on for 30 minutes. No idle copy sees the cancel.
fn time_to_reply(steps: List<Step>, sent: Duration, wind_down: Duration) -> Duration {
  with Shop = hotswap.Runtime.new([Component { name: "tax", version: "v1", calls: ["tax"] }]) {
    taken = tasks.all(
      () => tasks.limit_waits(3s, () => run_until_canceled(wind_down)),
      () => {
        pause(1s)
        expect ask("tax", [:insist(:sleep(30m))]) == "tax v1"
      },
      () => {
        pause(sent)
        start = Clock.monotonic()
        _ = ask("tax", steps) catch _ { "" }
        Clock.monotonic() - start
      },
    ).2

    expect Shop.call_counts().unanswered == 0
    taken
  }
}

test "however a request ends around a cancel, it doesn't wait for any other handler" {
  sim.allow_panics(1)
  ending: List<Step> = each([], [Step.crash], [Step.sleep(1h)], [Step.insist(:call("tax", []))])
  steps: List<Step> = [:insist(:sleep(each(0s, 2s, 20s)))] + ending
  nested: List<Step> = if each(false, true) { [:insist(:call("tax", steps))] } else { steps }
  expect time_to_reply(nested, each(2s, 4s), each(0s, 10m)) < 30s
}

test "requests are refused once the threads are canceled, even if the body is still running" {
  beside_canceled_run(wind_down: 1m, client: () => {
    expect ask("tax") == "tax v1"
    pause(3s)
    expect not Shop.is_running()
    expect ask("tax") fails :not_running
    expect hotswap.install(Shop, "tax", "v2") fails :not_running
  })
}

test "a handler on an old copy can outlast the cancel, and then replies and retires the copy" {
  beside_canceled_run(wind_down: each(0s, 1m), client: () => {
    (reply, _) = tasks.all(
      () => ask("tax", [:insist(:sleep(4s))]),
      () => {
        pause(1s)
        hotswap.install(Shop, "tax", "v2")
        expect hotswap.wait_for_takeover(Shop, "tax", 2) fails :not_running
        expect not Shop.is_running() and versions("tax") == [1, 2]
      },
    )

    expect reply == "tax v1" and versions("tax") == [2]
  })
}

test "a call that's made after the runtime has stopped is interrupted" {
  beside_canceled_run(() => {
    expect ask("checkout", [:insist(:sleep(4s)), :insist(:call("tax", []))]) fails :interrupted
  })
}

test "a cancel cuts the draining short, and the request in flight gets its reply" {
  start = Clock.monotonic()
  tasks.all(
    () => tasks.limit_waits(3s, () => hotswap.run(Shop, handle, () => pause(2s))),
    () => {
      pause(1s)
      expect ask("checkout", [:call("tax", [:sleep(1h)])]) fails :interrupted
    },
  )

  expect 3s <= Clock.monotonic() - start < 4s
  expect_nothing_left()
}

test "a cancel that races with a crash and an install leaves no request unanswered" {
  sim.allow_panics(1)
  simulate(() => {
    deadline = 1ms * Sim.below(6)
    tasks.all(
      () => tasks.cancel_when(
        () => hotswap.run(Shop, handle, () => { expect tasks.sleep(1h) is not :woke }),
        () => pause(1m + deadline),
      ),
      () => {
        pause(1m)
        expect ask("checkout", [:call("tax", [:attempt(1h, :sleep(2ms)), :crash])]) fails :crashed(
          "tax",
          _,
        )
          | :interrupted
          | :not_running
      },
      () => {
        pause(1m)
        reply = ask("tax", [:insist(:sleep(3ms)), :insist(:call("shipping", []))]) catch failure {
          expect failure is :interrupted | :not_running
          return
        }

        expect reply == "tax v1, shipping v1" or reply == "tax v2, shipping v1"
      },
      () => {
        pause(1m + 1ms)
        number = hotswap.install(Shop, "tax", "v2") catch :not_running { 1 }
        pause(1m)
        expect versions("tax") == [number]
      },
    )
  })

  expect_nothing_left()
}

// With no component there's no thread to see the cancel, as when every copy is computing.
test "however a run is canceled and whatever its body then does, it stops at once" {
  is_by_deadline = each(false, true)
  wind_down = each(0s, 4s, 1h)
  with Shop = hotswap.Runtime.new([]) {
    simulate(
      () => _ = tasks.all(
        () => tasks.limit_waits(
          if is_by_deadline { 1m } else { forever },
          () => tasks.cancel_when(
            () => run_until_canceled(wind_down),
            () => _ = tasks.sleep(if is_by_deadline { forever } else { 1m }),
          ),
        ),
        () => {
          pause(59s)
          expect Shop.is_running()
          pause(2s)
          expect not Shop.is_running()
          expect hotswap.install_release(Shop, []) fails :not_running
        },
      )
    )
  }
}

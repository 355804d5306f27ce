// Releases in a runtime that has only two threads to spare.

import hotswap { Component }
import sim
import tasks
import ./scripted { Shop, Step, Use, ask, copies, handle, pause, release }

const component_count = 253
const slow = 10s

with Shop = crowded_shop()

fn crowded_shop() -> hotswap.Runtime<Text, List<Step>, List<Use>> {
  shop: List<Component<Text>> = [
    Component { name: "checkout", version: "v1", calls: ["pricing", "tax", "shipping"] },
    Component { name: "pricing", version: "v1" },
    Component { name: "tax", version: "v1" },
    Component { name: "shipping", version: "v1" },
  ]

  others =
    List.filled_by(component_count - shop.size, i => Component { name: "{i}", version: Text("v1") })
  hotswap.Runtime.new(shop + others)
}

// Runs `meanwhile` when there's one thread to spare, since an old copy of shipping has a slow
// request.
fn beside_slow_request(meanwhile: concurrent fn() fails hotswap.Failure) {
  (reply, _) = tasks.all(
    () => ask("shipping", [:sleep(slow)]),
    () => {
      pause(1s)
      expect hotswap.install(Shop, "shipping", "v2") == 2
      meanwhile()
    },
  )

  expect reply == "shipping v1"
}

fn expect_no_release() {
  expect ask("pricing") == "pricing v1" and ask("tax") == "tax v1"
  expect copies("pricing") == "1/0" and copies("tax") == "1/0"
}

test "a release that could never have its threads is refused at once, and uses up no number" {
  hotswap.run(Shop, handle, () => {
    expect release(["pricing", "tax", "shipping"]) fails :release_too_large
    expect release(["pricing", "tax", "shipping", "tax"]) fails :repeated_component("tax")
    expect release(["pricing", "tax", "shipping", "nobody"]) fails :unknown_component("nobody")
    expect release(["pricing", "tax"]) == [2, 2]
  })
}

test "a release that runs out of time has installed nothing, and gives back its thread" {
  hotswap.run(Shop, handle, () => beside_slow_request(() => {
    (order, _, _) = tasks.all(
      () => ask("checkout", [:last_call("pricing", []), :sleep(1s), :last_call("tax", [])]),
      () => {
        pause(10ms)
        expect tasks.limit_waits(100ms, () => release(["pricing", "tax"])) fails :interrupted
        expect_no_release()
      },
      () => {
        pause(60ms)
        expect_no_release()
      },
    )

    expect order == "checkout v1, pricing v1, tax v1"
    expect hotswap.install(Shop, "checkout", "v2") == 2
    expect copies("shipping") == "1/1, 2/0"
  }))
}

test "releases that wait go into service in order, and don't share out the threads" {
  hotswap.run(Shop, handle, () => beside_slow_request(() => {
    expect tasks.all(
      () => release(["pricing", "tax"], "first"),
      () => {
        pause(1s)
        release(["tax", "pricing"], "second")
      },
      () => {
        pause(2s)
        expect_no_release()
      },
    ) == ([2, 2], [3, 3], ())

    expect ask("pricing") == "pricing second" and ask("tax") == "tax second"
  }))
}

test "an install waits behind a release until that's given up, but an empty release doesn't" {
  hotswap.run(Shop, handle, () => beside_slow_request(() => {
    start = Clock.monotonic()
    _ = tasks.all(
      () => {
        expect tasks.limit_waits(3s, () => release(["pricing", "tax"])) fails :interrupted
      },
      () => {
        pause(1s)
        expect release([]) == [] and Clock.monotonic() - start < 2s
        expect hotswap.install(Shop, "checkout", "v2") == 2
        expect (Clock.monotonic() - start).seconds() == 3
      },
    )
  }))
}

test "a release that's given up from the back of the queue leaves the first one its thread" {
  hotswap.run(Shop, handle, () => beside_slow_request(() => {
    (numbers, _) = tasks.all(
      () => release(["pricing", "tax"], "first"),
      () => {
        pause(1s)
        expect tasks.limit_waits(1s, () => release(["pricing", "tax"], "second")) fails :interrupted
      },
    )

    expect numbers == [2, 2] and ask("pricing") == "pricing first" and ask("tax") == "tax first"
  }))
}

test "a release holds the requests of the instant that it goes into service, not of when it's made" {
  hotswap.run(Shop, handle, () => beside_slow_request(() => {
    (_, order) = tasks.all(
      () => release(["pricing", "tax"]),
      () => {
        pause(1s)
        ask("checkout", [:last_call("pricing", []), :sleep(slow), :last_call("tax", [])])
      },
    )

    expect order == "checkout v1, pricing v1, tax v1" and ask("tax") == "tax v2"
  }))
}

test "a handler's release that's waiting is refused when the body ends, and the rest finish" {
  start = Clock.monotonic()
  _ = tasks.all(
    () => hotswap.run(Shop, handle, () => pause(5s)),
    () => {
      while not Shop.is_running() { pause(100ms) }
      beside_slow_request(() => {
        expect ask("checkout", [:release(["pricing", "tax"])]) fails :not_running
        expect (Clock.monotonic() - start).seconds() == 5
      })
    },
  )

  expect copies("pricing") == "1/0" and copies("tax") == "1/0"
}

test "a release that's waiting is refused when the run is canceled" {
  _ = tasks.all(
    () => tasks.limit_waits(3s, () => hotswap.run(Shop, handle, () => _ = tasks.sleep(forever))),
    () => {
      pause(1s)
      ask("shipping", [:insist(:sleep(slow))])
    },
    () => {
      pause(2s)
      hotswap.install(Shop, "shipping", "v2")
      expect release(["pricing", "tax"]) fails :not_running
    },
  )

  expect copies("pricing") == "1/0" and copies("tax") == "1/0"
}

test "a release whose caller crashes as it waits still goes into service, and blocks no later one" {
  sim.allow_panics(1)
  hotswap.run(Shop, handle, () => beside_slow_request(() => {
    expect ask("checkout", [
      :together([:release(["pricing", "tax"]), :in_turn([:sleep(1s), :crash])]),
    ]) fails :crashed("checkout", 1)
    expect_no_release()

    expect hotswap.install(Shop, "checkout", "v2") == 2
    expect ask("pricing") == "pricing v2" and ask("tax") == "tax v2"
  }))
}

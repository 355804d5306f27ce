import hotswap { Component, Update }
import tasks
import ./scripted { Shop, Step, ask, copies, handle, pause, release }

with Shop = hotswap.Runtime.new([
  Component { name: "checkout", version: "v1", calls: ["pricing", "tax", "shipping"] },
  Component { name: "pricing", version: "v1" },
  Component { name: "tax", version: "v1" },
  Component { name: "shipping", version: "v1" },
])

fn last(callee: Str) -> Step { :last_call(callee, []) }

fn wait_for(components: List<Text>, numbers: List<Int>) {
  hotswap.wait_for_release(Shop, components, numbers)
}

// Places an order, and runs `meanwhile` a second later.
fn order_amid(steps: List<Step>, meanwhile: concurrent fn() fails hotswap.Failure) -> Text {
  hotswap.run(
    Shop,
    handle,
    () => tasks.all(
      () => ask("checkout", steps),
      () => {
        pause(1s)
        meanwhile()
      },
    ).0,
  )
}

test "a release holds back the orders that have used its components, and no others" {
  hotswap.run(Shop, handle, () => {
    (a, b, _) = tasks.all(
      () => ask("checkout", [last("pricing"), :sleep(2m), last("tax"), :sleep(10m)]),
      () => ask("checkout", [last("shipping"), :sleep(1m), last("pricing"), last("tax")]),
      () => {
        pause(1s)
        expect release(["pricing", "tax"]) == [2, 2]
        expect copies("pricing") == "2/0" and copies("tax") == "1/1, 2/0"

        // The other order has come and gone by then.
        expect tasks.limit_waits(90s, () => wait_for(["pricing", "tax"], [2, 2])) fails :interrupted
        wait_for(["pricing", "tax"], [2, 2])
        expect copies("tax") == "2/0" and copies("checkout") == "1/1"
      },
    )

    expect a == "checkout v1, pricing v1, tax v1"
    expect b == "checkout v1, shipping v1, pricing v2, tax v2"
  })
}

test "an order is held to the version that was newest just before, whatever is installed since" {
  expect order_amid([last("pricing"), :sleep(1m), last("tax")], () => {
    expect hotswap.install(Shop, "tax", "v2") == 2
    expect release(["tax", "pricing"], "v3") == [3, 2]
    expect hotswap.install(Shop, "tax", "v4") == 4
    expect copies("tax") == "2/1, 4/0"
  }) == "checkout v1, pricing v1, tax v2"
}

test "releases that overlap don't split an order" {
  expect order_amid([last("pricing"), :sleep(1m), last("shipping"), last("tax")], () => {
    expect release(["pricing", "tax"]) == [2, 2]
    expect release(["tax", "shipping"], "v3") == [3, 2]
    expect copies("tax") == "1/1, 3/0" and copies("shipping") == "1/1, 2/0"
  }) == "checkout v1, pricing v1, shipping v1, tax v1"
}

test "a hold that ends with no call retires its copy, and counts for nothing afterward" {
  steps: List<Step> = [last("pricing"), :sleep(1m), :done_with("tax"), :sleep(1m), last("shipping")]
  expect order_amid(steps, () => {
    expect release(["pricing", "tax"]) == [2, 2]
    expect copies("tax") == "1/1, 2/0"

    pause(1m)
    expect copies("tax") == "2/0"
    expect release(["tax", "shipping"]) == [3, 2]
  }) == "checkout v1, pricing v1, shipping v2"
}

test "a held order is counted once, before its call and after" {
  steps: List<Step> = [last("pricing"), :sleep(1m), :call("tax", [:sleep(1m)]), :sleep(1m)]
  expect order_amid(steps, () => {
    expect release(["pricing", "tax"]) == [2, 2]
    for _ in 0..3 {
      expect copies("tax") == "1/1, 2/0"
      pause(1m)
    }

    expect copies("tax") == "2/0"
  }) == "checkout v1, pricing v1, tax v1"
}

test "a handler's own release holds its request only if that has used one of the components" {
  (other, tax) = each(("checkout", "tax v1"), ("pricing", "tax v2"))
  hotswap.run(Shop, handle, () => {
    expect ask("checkout", [:release([other, "tax"]), last("tax")]) == "checkout v1, {tax}"
    expect copies(other) == "2/0" and copies("tax") == "2/0"
  })
}

test "each component gets its own version, and a release of one is just an install" {
  hotswap.run(Shop, handle, () => {
    expect release(["tax"]) == [2] and ask("tax") == "tax v2"
    expect hotswap.install_release(Shop, [
      Update { component: "tax", version: "none" },
      Update { component: "pricing", version: "gross" },
    ]) == [3, 2]
    expect ask("tax") == "tax none" and ask("pricing") == "pricing gross"
  })
}

test "the first name that's unknown or repeated refuses a release, and no number is used up" {
  hotswap.run(Shop, handle, () => {
    expect release(["tax", "nobody", "tax"]) fails :unknown_component("nobody")
    expect release(["tax", "tax", "nobody"]) fails :repeated_component("tax")
    expect release([]) == []
    expect release(["tax", "shipping"]) == [2, 2]
  })
}

test "a release needs a running runtime, and a caller that isn't canceled" {
  components: List<Text> = each([], ["pricing", "tax"])
  expect release(components) fails :not_running
  hotswap.run(Shop, handle, () => {
    tasks.limit_waits(1s, () => {
      expect tasks.sleep(1h) is not :woke
      expect release(components) fails :interrupted
    })

    expect release(["pricing", "tax"]) == [2, 2]
  })

  expect release(components) fails :not_running
}

test "the wait for a release ends with the last of its old copies, whichever that is" {
  components: List<Text> = each(["pricing", "tax"], ["tax", "pricing"])
  start = Clock.monotonic()
  expect order_amid([:last_call("pricing", [:sleep(1m)]), :last_call("tax", [:sleep(1m)])], () => {
    numbers = release(components)
    expect wait_for(["tax", "nobody"], numbers) fails :unknown_component("nobody")
    wait_for([], [])
    expect Clock.monotonic() - start < 2s

    wait_for(components, numbers)
    expect (Clock.monotonic() - start).seconds() == 120
  }) == "checkout v1, pricing v1, tax v1"

  wait_for(components, [2, 2])
  expect wait_for(components, [2, 3]) fails :not_running
}

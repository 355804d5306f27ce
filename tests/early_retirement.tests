import hotswap
import tasks
import ./scripted { Shop, Step, ask, handle, new_shop, pause }

with Shop = new_shop()

// Replaces a component just after a checkout has begun, and returns the minute in which its old
// copy is retired.
fn minute_of_retirement(component: Str, steps: List<Step>) -> Int {
  hotswap.run(Shop, handle, () => {
    start = Clock.monotonic()
    tasks.all(
      () => ask("checkout", steps + [:sleep(10m)]),
      () => {
        pause(1s)
        hotswap.wait_for_takeover(Shop, component, hotswap.install(Shop, component, "v2"))
        (Clock.monotonic() - start).seconds() / 60
      },
    ).1
  })
}

test "a copy stays while the handler that called it may call it again" {
  expect minute_of_retirement("pricing", [:call("pricing", [])]) == 10
}

test "a copy is retired when the handler is done with it" {
  expect minute_of_retirement("pricing", [:call("pricing", []), :sleep(2m), :done_with("pricing")])
    == 2
}

test "a copy is retired when its last call returns" {
  expect minute_of_retirement("pricing", [:last_call("pricing", [:sleep(3m)])]) == 3
}

test "a copy stays while another component could lead back to it" {
  steps: List<Step> = [
    :last_call("tax", []),
    :sleep(1m),
    :last_call("shipping", [:sleep(1m), :done_with("tax"), :sleep(5m)]),
  ]
  expect minute_of_retirement("tax", steps) == 2
}

test "a handler can't call a component that it's done with" {
  promise = each(Step.done_with("pricing"), Step.last_call("pricing", []))
  hotswap.run(Shop, handle, () => {
    expect ask("checkout", [promise, :call("pricing", [])]) fails :call_not_allowed(
      "checkout",
      "pricing",
    )
  })
}

test "being done twice is harmless, but a name that's unknown is refused" {
  hotswap.run(Shop, handle, () => {
    expect ask("checkout", [:done_with("tax"), :done_with("tax")]) == "checkout v1"
    expect ask("checkout", [:done_with("vat")]) fails :call_not_allowed("checkout", "vat")
  })
}

import backoff
import error
import hotswap { Component }
import tasks
import ./scripted { Shop, Step, ask, handle, new_shop, pause }

with Shop = new_shop()

test "a request passes through the components that it calls" {
  hotswap.run(Shop, handle, () => {
    expect ask("search") == "search v1"
    expect ask("checkout", [:call("pricing", []), :call("shipping", [:call("tax", [])])])
      == "checkout v1, pricing v1, shipping v1, tax v1"
  })
}

test "a cycle of calls doesn't deadlock" {
  hotswap.run(Shop, handle, () => {
    expect ask("tax", [:call("shipping", [:call("tax", [])])]) == "tax v1, shipping v1, tax v1"
  })
}

test "calls that are made together overlap, even in one component" {
  hotswap.run(Shop, handle, () => {
    start = Clock.monotonic()
    slow = Step.call("tax", [:sleep(1m)])
    expect ask("checkout", [:together([slow, slow])]) == "checkout v1, tax v1, tax v1"
    expect Clock.monotonic() - start < 61s
  })
}

test "a handler that cancels its siblings disturbs no other request, and its copy goes on serving" {
  hotswap.run(Shop, handle, () => {
    (bystander, canceler) = tasks.all(
      () => ask("tax", [:sleep(1m)]),
      () => ask("tax", [:sleep(1s), :cancel_siblings, :call("shipping", [:call("tax", [])])]),
    )

    expect bystander == "tax v1" and canceler == "tax v1, shipping v1, tax v1"
    expect ask("tax") == "tax v1"
  })
}

test "a body that cancels its siblings can still make requests and installs" {
  hotswap.run(Shop, handle, () => {
    tasks.cancel_siblings()
    pause(1s)
    expect hotswap.install(Shop, "tax", "v2") == 2 and ask("tax") == "tax v2"
  })
}

test "a call that the graph doesn't declare is refused" {
  callee = each("pricing", "tax", "nobody")
  hotswap.run(Shop, handle, () => {
    expect ask("checkout", [:call("tax", [:call(callee, [])])]) fails :call_not_allowed("tax", _)
    expect ask("nobody") fails :unknown_component("nobody")
  })
}

test "a caller's retry loop doesn't repeat a request or an install that was accepted" {
  (step, expected_attempts) = each(("nothing", 4), ("request", 1), ("install", 1))
  hotswap.run(Shop, handle, () => {
    var attempts = 0
    backoff.retry(() => {
      attempts += 1
      if step == "request" { expect ask("tax") succeeds }
      if step == "install" { expect hotswap.install(Shop, "tax", "v2") succeeds }
      if attempts < 4 { fail error.unavailable() }
    }) catch error.Error { .. } {}

    expect attempts == expected_attempts
  })
}

test "requests are refused before and after the one run" {
  expect ask("tax") fails :not_running
  expect hotswap.run(Shop, handle, () => Shop.is_running())
  expect ask("tax") fails :not_running
  expect hotswap.run(Shop, handle, () => 0) fails :already_started
}

test "a runtime may have no components, but not a broken graph" {
  with Shop = hotswap.Runtime.new([]) { expect hotswap.run(Shop, handle, () => 7) == 7 }
  expect hotswap.Runtime<Int, Int, Int>.new([
    Component { name: "cart", version: 1, calls: ["tax"] },
  ]) fails :unknown_callee("cart", "tax")
}

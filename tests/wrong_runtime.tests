// A handler names its runtime's port in each call, and nothing stops it from naming another's.

import hotswap { Component, Context, Runtime }

locked port Shop = Runtime<(), Text, ()>
locked port Staging = Runtime<(), Text, ()>

fn new_runtime() -> Runtime<(), Text, ()> {
  Runtime.new([
    Component { name: "checkout", version: (), calls: ["tax"] },
    Component { name: "tax", version: () },
  ])
}

with Shop = new_runtime(), Staging = new_runtime()

fn call_staging(context: Context, _version: (), callee: Text) { context.call(Staging, callee, "") }

test "a call through another runtime's port is refused" {
  hotswap.run(Shop, call_staging, () => {
    expect hotswap.request(Shop, "checkout", "tax") fails :call_not_allowed("checkout", "tax")
  })
}

type Method = call | last_call | done_with

test "whatever a context is asked of another runtime, only its own request fails" {
  if each(false, true) {
    hotswap.run(Staging, (_, _, _) => {}, () => hotswap.request(Staging, "tax", ""))
  }

  method = each(Method.all)
  name = each("tax", "checkout", "nobody")
  hotswap.run(
    Shop,
    (context, _, callee) => match method {
      :call => context.call(Staging, callee, "")
      :last_call => context.last_call(Staging, callee, "")
      :done_with => context.done_with(Staging, callee)
    },
    () => {
      expect hotswap.request(Shop, "checkout", name) fails :call_not_allowed("checkout", _)
    },
  )

  expect Staging.call_counts().unanswered == 0
}

test "a handler's request to another runtime finds that it isn't running" {
  hotswap.run(
    Shop,
    (_, _, callee) => hotswap.request(Staging, callee, ""),
    () => {
      expect hotswap.request(Shop, "checkout", "tax") fails :not_running
    },
  )
}

// A handler may not call `request`, which would begin anew, outside its graph and its versions.

import hotswap { CallCounts, Component, Context, Failure }
import tasks
import ./scripted { pause }

type Release = checkout | tax(percent: Int) | refunds

locked port Shop = hotswap.Runtime<Release, Int, Int>

fn new_shop() -> hotswap.Runtime<Release, Int, Int> {
  hotswap.Runtime.new([
    Component { name: "checkout", version: :checkout, calls: ["tax"] },
    Component { name: "tax", version: :tax(10) },
    Component { name: "refunds", version: :refunds },
  ])
}

// Lists each handler that has begun, as in "checkout 1, tax 2".
locked port Handled = HandlerLog { add, text }

type HandlerLog { copies: List<Text> = [] }

fn HandlerLog.add(edit self, name: Str, version: Int) { @copies.push("{name} {version}") }

fn HandlerLog.text(self) -> Text { @copies.join(", ") }

with Shop = new_shop(), Handled = HandlerLog {}

// Runs the shop, with `checkout` as that component's handler.
fn run_shop(
  checkout: concurrent fn(Context) -> Int fails Failure,
  body: concurrent fn() fails Failure,
) {
  hotswap.run(Shop, (context, release, cents) => {
    Handled.add(context.component, context.version)
    match release {
      :checkout => checkout(context)
      :tax(percent) => cents * percent / 100
      :refunds => -cents
    }
  }, body)
}

fn ask(name: Str) -> Int { hotswap.request(Shop, name, 1000) }

// Checks out, while tax goes up to 20% a second later.
fn check_out_as_tax_rises() -> Int {
  tasks.all(
    () => ask("checkout"),
    () => {
      pause(1s)
      hotswap.install(Shop, "tax", :tax(20))
    },
  ).0
}

test "a handler's request can't tax one order at two rates" {
  run_shop(
    context => {
      first_line = context.call(Shop, "tax", 1000)
      pause(1m)
      first_line + ask("tax")
    },
    () => {
      expect check_out_as_tax_rises() fails :call_not_allowed("checkout", "tax")
    },
  )

  expect Handled.text() == "checkout 1, tax 1"
}

fn expect_refusal(name: Str) {
  failure: Failure? = {
    _ = ask(name)
    none
  } catch raised {
    raised
  }

  expect failure == Failure.call_not_allowed("checkout", name)
}

test "a handler's request is refused whatever it names, and nothing is sent" {
  run_shop(
    _ => {
      for name in ["refunds", "checkout", "nobody"] { expect_refusal(name) }
      0
    },
    () => {
      expect ask("checkout") == 0
      expect Shop.call_counts() == CallCounts { unanswered: 0, uncollected: 0 }
    },
  )

  expect Handled.text() == "checkout 1"
}

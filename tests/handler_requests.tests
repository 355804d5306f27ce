// A handler may not call `request`, which would begin anew, outside its graph and its versions.

import cores
import hotswap { CallCounts, Component, Context, Failure }
import sim
import tasks
import ./places { Place, run_in }
import ./scripted { pause }

type Version = checkout | tax(percent: Int) | refunds

locked port Shop = hotswap.Runtime<Version, Int, Int>

fn new_shop() -> hotswap.Runtime<Version, Int, Int> {
  hotswap.Runtime.new([
    Component { name: "checkout", version: :checkout, calls: ["tax"] },
    Component { name: "tax", version: :tax(10) },
    Component { name: "refunds", version: :refunds },
  ])
}

// Lists each handler that has begun, as in "checkout 1, tax 2".
locked port Handled = HandlerLog { add, text }

type HandlerLog { copies: List<Text> = [] }

fn HandlerLog.add(edit self, name: Str, version: Int) { @copies.push("{name} {version}") }

fn HandlerLog.text(self) -> Text { @copies.join(", ") }

with Shop = new_shop(), Handled = HandlerLog {}

// Runs the shop, with `checkout` as that component's handler.
fn run_shop(
  checkout: concurrent fn(Context) -> Int fails Failure,
  body: concurrent fn() fails Failure,
) {
  hotswap.run(Shop, (context, version, cents) => {
    Handled.add(context.component, context.version)
    match version {
      :checkout => checkout(context)
      :tax(percent) => cents * percent / 100
      :refunds => -cents
    }
  }, body)
}

fn ask(name: Str) -> Int { hotswap.request(Shop, name, 1000) }

// Checks out, while tax goes up to 20% a second later.
fn check_out_as_tax_rises() -> Int {
  tasks.all(
    () => ask("checkout"),
    () => {
      pause(1s)
      hotswap.install(Shop, "tax", :tax(20))
    },
  ).0
}

test "a handler's request can't tax one order at two rates" {
  run_shop(
    context => {
      first_line = context.call(Shop, "tax", 1000)
      pause(1m)
      first_line + ask("tax")
    },
    () => {
      expect check_out_as_tax_rises() fails :call_not_allowed("checkout", "tax")
    },
  )

  expect Handled.text() == "checkout 1, tax 1"
}

fn failure_of(name: Str) -> Failure? {
  _ = ask(name) catch failure { return failure }
  none
}

fn expect_refusal(name: Str) {
  expect failure_of(name) == Failure.call_not_allowed("checkout", name)
}

test "a handler's request is refused whatever it names, and nothing is sent" {
  run_shop(
    _ => {
      for name in ["refunds", "checkout", "nobody"] { expect_refusal(name) }
      0
    },
    () => {
      expect ask("checkout") == 0
      expect Shop.call_counts() == CallCounts { unanswered: 0, uncollected: 0 }
    },
  )

  expect Handled.text() == "checkout 1"
}

test "a handler that catches the refusal keeps its versions and its calls" {
  run_shop(
    context => {
      first_line = context.call(Shop, "tax", 1000)
      pause(1m)
      expect_refusal("tax")
      first_line + context.call(Shop, "tax", 1000)
    },
    () => {
      expect check_out_as_tax_rises() == 200
      expect Shop.copies("tax").map(each => each.version) == [2]
    },
  )
}

test "a handler's tasks are refused, while the same tasks of the body are served" {
  // That fault stops the test's own isolated calls, which then have no answer to check.
  simulate(
    except: [:task_panic],
    () => run_shop(
      _ => {
        for place in Place.all { run_in(place, () => expect_refusal("tax")) }
        pause(1m)
        0
      },
      () => _ = tasks.all(
        () => ask("checkout"),
        () => {
          pause(1s)
          for place in Place.all {
            run_in(place, () => {
              expect (ask("tax") catch _ { 0 }) == 100
            })
          }
        },
      ),
    ),
  )
}

test "a handler may install, and gets that version at its first call" {
  run_shop(
    context => {
      expect hotswap.install(Shop, "tax", :tax(20)) == 2
      context.call(Shop, "tax", 1000)
    },
    () => { expect ask("checkout") == 200 },
  )
}

test "a refusal names the handler's component, on a thread that has served another" {
  run_shop(
    _ => ask("tax"),
    () => for _ in 0..3 {
      for name in ["refunds", "checkout"] {
        hotswap.install(Shop, name, :checkout)
        expect failure_of(name) == Failure.call_not_allowed(name, "tax")
        pause(1s)
      }
    },
  )
}

test "a handler's request is still refused after the body has ended, or the run is canceled" {
  (body_time, deadline) = each((2s, forever), (1h, 2s))
  tasks.all(
    () => tasks.limit_waits(
      deadline,
      () => run_shop(
        _ => tasks.uncanceled(1h, () => {
          pause(3s)
          expect not Shop.is_running()
          for name in ["tax", "refunds", "nobody"] { expect_refusal(name) }
          0
        }),
        () => _ = tasks.sleep(body_time),
      ),
    ),
    () => {
      pause(1s)
      expect ask("checkout") == 0
    },
  )
}

test "a handler that's canceled or out of time is interrupted, and not refused" {
  run_shop(
    _ => {
      expect tasks.limit_waits(0s, () => ask("tax")) fails :interrupted
      expect tasks.cancel_when(() => ask("tax"), () => {}) fails :interrupted
      0
    },
    () => { expect ask("checkout") == 0 },
  )
}

unique type LateRequest { name: Text } cleanup expect_late_refusal(name)

fn expect_late_refusal(name: Str) {
  pause(1s)
  expect_refusal(name)
  Handled.add("cleanup", 1)
}

test "a handler's cleanups are refused too, even after a panic" {
  sim.allow_panics(1)
  run_shop(
    _ => {
      _late = LateRequest { name: "refunds" }
      panic("checkout crashes")
    },
    () => { expect ask("checkout") fails :crashed("checkout", 1) },
  )

  expect Handled.text() == "checkout 1, cleanup 1"
}

test "after the run, the program's own threads aren't taken for handlers" {
  run_shop(_ => 0, () => {})
  cores.each(4, _ => { expect ask("tax") fails :not_running })
}

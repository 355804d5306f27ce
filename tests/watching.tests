// What a program sees as it watches a runtime: the copies, the call counts and the takeovers.

import hotswap { CallCounts, Component, Context, Update }
import sim
import tasks
import ./scripted { pause }

// What tax does with a request. The other components pass it on.
type Job = reply | sleep(Duration) | install_vat

// A reply is the number of tax's version.
locked port Shop = hotswap.Runtime<(), Job, Int>

with Shop = hotswap.Runtime.new([
  Component { name: "checkout", version: (), calls: ["shipping"] },
  Component { name: "shipping", version: (), calls: ["tax"] },
  Component { name: "tax", version: () },
])

const no_calls = CallCounts { unanswered: 0, uncollected: 0 }

fn handle(context: Context, _version: (), job: Job) -> Int {
  if context.component == "checkout" { return context.call(Shop, "shipping", job) }
  if context.component == "shipping" { return context.call(Shop, "tax", job) }

  match job {
    :reply => {}
    :sleep(time) => pause(time)
    :install_vat => hotswap.install(Shop, "vat", ())
  }

  context.version
}

// Returns text such as "1/1, 2/0", for version 1 with one request and version 2 with none.
fn copies(component: Str) -> Text {
  Shop.copies(component).map(each => "{each.version}/{each.requests}").join(", ")
}

// Returns how long after `start` tax was taken over by this version.
fn time_of_takeover(version: Int, start: MonotonicTime) -> Duration {
  hotswap.wait_for_takeover(Shop, "tax", version)
  Clock.monotonic() - start
}

fn is_about(time: Duration, expected: Duration) -> Bool { expected <= time < expected + 50ms }

test "a component has no copies before the run, and keeps its newest after it" {
  expect copies("tax") == "" and Shop.call_counts() == no_calls
  expect copies("vat") fails :unknown_component("vat")
  hotswap.run(Shop, handle, () => {
    expect copies("tax") == "1/0"
    expect copies("vat") fails :unknown_component("vat")
    expect hotswap.install(Shop, "tax", ()) == 2
  })

  expect copies("tax") == "2/0"
  expect copies("vat") fails :unknown_component("vat")
}

test "a takeover waits for every older copy, and for no newer one" {
  (first_sleep, second_sleep) = each((1s, 2s), (2s, 1s))
  hotswap.run(Shop, handle, () => {
    start = Clock.monotonic()
    (first, second, (by_2, by_3)) = tasks.all(
      () => hotswap.request(Shop, "tax", :sleep(first_sleep)),
      () => {
        pause(1ms)
        hotswap.install(Shop, "tax", ())
        hotswap.request(Shop, "tax", :sleep(second_sleep))
      },
      () => {
        pause(10ms)
        hotswap.install(Shop, "tax", ())
        tasks.all(() => time_of_takeover(2, start), () => time_of_takeover(3, start))
      },
    )

    expect first == 1 and second == 2
    expect is_about(by_2, first_sleep) and is_about(by_3, 2s)
  })
}

test "a wait for a version that's yet to be installed goes on until it has taken over" {
  hotswap.run(Shop, handle, () => {
    start = Clock.monotonic()
    (time, _) = tasks.all(
      () => time_of_takeover(3, start),
      () => for _ in 0..2 {
        pause(220ms)
        hotswap.install(Shop, "tax", ())
      },
    )

    expect is_about(time, 440ms)
  })
}

test "a failure that no handler catches is its request's reply, and leaves no call behind" {
  hotswap.run(Shop, handle, () => {
    expect hotswap.request(Shop, "checkout", :install_vat) fails :unknown_component("vat")
    expect Shop.call_counts() == no_calls
    expect hotswap.request(Shop, "checkout", :reply) == 1
  })
}

test "a request whose caller has stopped waiting is counted until its handlers end" {
  names = ["checkout", "shipping", "tax"]
  hotswap.run(Shop, handle, () => {
    expect tasks.limit_waits(
      100ms,
      () => hotswap.request(Shop, "checkout", :sleep(400ms)),
    ) fails :interrupted
    expect Shop.call_counts() == CallCounts { unanswered: 3, uncollected: 0 }
    expect names.all(name => copies(name) == "1/1")

    pause(600ms)
    expect Shop.call_counts() == no_calls and names.all(name => copies(name) == "1/0")
  })
}

test "a wait for a release that lacks a number panics, and ends only its own task" {
  sim.allow_panics(1)
  names: List<Text> = ["shipping", "tax"]
  hotswap.run(Shop, handle, () => {
    updates = names.map(component => Update { component, version: () })
    numbers = hotswap.install_release(Shop, updates)
    expect tasks.isolated(
      () => hotswap.wait_for_release(Shop, names, numbers[..1])
    ) fails tasks.StopReport { .. }
    expect hotswap.request(Shop, "tax", :reply) == 2
  })
}

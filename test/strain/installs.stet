// Checks that many installs at once take time in proportion to their number.

import hotswap { Component, Context, Update }
import runtime as process
import tasks
import ../support/checks { check, pause, poll_until }

locked port Shop = hotswap.Runtime<(), Int, Int>

// This keeps its copy in service until the given version is.
fn handle(_context: Context, _version: (), version: Int) -> Int {
  while Shop.copies("tax").all(each => each.version < version) { pause(10ms) }
  version
}

const components: List<Component<()>> = [
  Component { name: "tax", version: () },
  Component { name: "shipping", version: () },
]

fn release(names: [Text]) -> List<Int> {
  hotswap.install_release(Shop, names.map(component => Update { component, version: () }))
}

fn time_in_turn(names: [Text]) -> Duration {
  with Shop = hotswap.Runtime.new(components) {
    hotswap.run(Shop, handle, () => {
      start = Clock.monotonic()
      for _ in 0..3000 { _ = release(names) }
      Clock.monotonic() - start
    })
  }
}

// Returns how long that took.
fn release_at_once(names: [Text]) -> Duration {
  with Shop = hotswap.Runtime.new(components) {
    hotswap.run(Shop, handle, () => {
      start = Clock.monotonic()
      numbers = tasks.map_index(3000, _ => release(names))
      time = Clock.monotonic() - start
      check(
        "each number is returned once, for all of a release",
        numbers.sorted() == List.filled_by(3000, i => List.filled(names.size, i + 2)),
      )

      for name in names {
        versions = Shop.copies(name).map(each => each.version)
        check("the last is {name}'s only copy", versions == [3001])
      }

      time
    })
  }
}

pub fn check_many_at_once(names: List<Text>) {
  (before, time, after) = (time_in_turn(names), release_at_once(names), time_in_turn(names))

  // Each waits for a thread to be scheduled, so on a busy machine they're slow even in turn.
  check("3,000 releases of {names} take {time}", time < max(1s, max(before, after) * 5))
}

// What each of a crowd of tasks does.
pub type Errand = install | give_up | wait_for_takeover | wait_for_release

const crowd = 16_000

fn run_errand(errand: Errand, number: Int) {
  match errand {
    :install => hotswap.install(Shop, "tax", ())
    // These leave from all over the queue.
    :give_up => _ = tasks.limit_waits(1ms * (10 + number * 7 % 50), () => release([
      "tax",
    ])) catch :interrupted {
      []
    }
    :wait_for_takeover => hotswap.wait_for_takeover(Shop, "tax", hotswap.install(Shop, "tax", ()))
    :wait_for_release => hotswap.wait_for_release(Shop, errand.names(), release(errand.names()))
  }
}

fn Errand.names(self) -> List<Text> {
  if self is :wait_for_release { ["shipping", "tax"] } else { ["tax"] }
}

fn cpu_time(work: fn() fails hotswap.Failure) -> Duration {
  start = process.read(:cpu_micros) else panic("a built program can tell")
  work()
  1us * ((process.read(:cpu_micros) else panic("a built program can tell")) - start)
}

// However a crowd waits, it mustn't cost the body's thread much more than as many installs in turn.
pub fn check_a_crowd(errand: Errand) {
  with Shop = hotswap.Runtime.new(components) {
    hotswap.run(Shop, handle, () => {
      in_turn = cpu_time(() => for _ in 0..crowd { _ = release(errand.names()) })
      (at_once, _) = tasks.all(
        () => {
          poll_until(() => Shop.call_counts().unanswered == 1)
          time = cpu_time(() => tasks.each_index(crowd, number => run_errand(errand, number)))
          hotswap.install(Shop, "tax", ())
          time
        },
        // No takeover can end until the whole crowd has installed.
        () => hotswap.request(Shop, "tax", 2 * crowd + 1),
      )

      check("{errand} takes {at_once} at once, and {in_turn} in turn", at_once < in_turn * 10)
    })
  }
}

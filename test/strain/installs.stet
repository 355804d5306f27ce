// Checks that many installs at once take time in proportion to their number.

import hotswap { Component, Context, Update }
import tasks
import ./checks { check }

locked port Shop = hotswap.Runtime<(), Int, Int>

fn handle(_context: Context, _version: (), message: Int) -> Int { message }

const components: List<Component<()>> = [
  Component { name: "tax", version: () },
  Component { name: "shipping", version: () },
]

fn release(names: [Text]) -> List<Int> {
  hotswap.install_release(Shop, names.map(component => Update { component, version: () }))
}

fn time_in_turn(names: [Text]) -> Duration {
  with Shop = hotswap.Runtime.new(components) {
    hotswap.run(Shop, handle, () => {
      start = Clock.monotonic()
      for _ in 0..3000 { _ = release(names) }
      Clock.monotonic() - start
    })
  }
}

// Returns how long that took.
fn release_at_once(names: [Text]) -> Duration {
  with Shop = hotswap.Runtime.new(components) {
    hotswap.run(Shop, handle, () => {
      start = Clock.monotonic()
      numbers = tasks.map_index(3000, _ => release(names))
      time = Clock.monotonic() - start
      check(
        "each number is returned once, for all of a release",
        numbers.sorted() == List.filled_by(3000, i => List.filled(names.size, i + 2)),
      )

      for name in names {
        versions = Shop.copies(name).map(each => each.version)
        check("the last is {name}'s only copy", versions == [3001])
      }

      time
    })
  }
}

pub fn check_many_at_once(names: List<Text>) {
  (before, time, after) = (time_in_turn(names), release_at_once(names), time_in_turn(names))

  // Each waits for a thread to be scheduled, so on a busy machine they're slow even in turn.
  check("3,000 releases of {names} take {time}", time < max(1s, max(before, after) * 5))
}

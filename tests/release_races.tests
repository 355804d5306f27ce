import hotswap { CallCounts, Component }
import sim
import tasks
import ./scripted { Shop, Step, Use, ask, copies, handle, pause, release }

with Shop = hotswap.Runtime.new([
  Component { name: "checkout", version: "v1", calls: ["pricing", "tax"] },
  Component { name: "pricing", version: "v1" },
  Component { name: "tax", version: "v1" },
])

const pair: List<Text> = ["pricing", "tax"]

const orders: List<List<Step>> = [
  [:last_call("pricing", []), :sleep(1ms), :last_call("tax", [])],
  [:together([:last_call("tax", []), :last_call("pricing", [])])],
]

fn has_matching_pair(used: [Use]) -> Bool { used.size == 3 and used[1].label == used[2].label }

fn expect_pair_at(number: Int) {
  expect copies("pricing") == "{number}/0" and copies("tax") == "{number}/0"
  expect Shop.call_counts() == CallCounts { unanswered: 0, uncollected: 0 }
}

test "orders that race with releases each get a pair from one of them" {
  simulate(() => hotswap.run(Shop, handle, () => {
    (_, numbers) = tasks.all(
      () => tasks.each_index(orders.size, at => {
        pause(1ms * Sim.below(3))
        expect has_matching_pair(hotswap.request(Shop, "checkout", orders[at]))
      }),
      () => tasks.map([pair, pair.reversed()], components => {
        pause(1ms * Sim.below(4))
        numbers = release(components, "{components[0]} first")
        hotswap.wait_for_release(Shop, components, numbers)
        numbers
      }),
    )

    expect numbers.sorted() == [[2, 2], [3, 3]]
    expect_pair_at(3)
  }))
}

test "a release that times out has either gone into service whole or left no trace" {
  simulate(() => hotswap.run(Shop, handle, () => {
    (used, number) = tasks.all(
      () => hotswap.request(Shop, "checkout", orders[0]),
      () => tasks.limit_waits(1ms * Sim.below(3), () => release(pair)[0]) catch :interrupted { 1 },
    )

    pause(1s)
    expect has_matching_pair(used) and ask("tax") == "tax v{number}"
    expect_pair_at(number)
  }))
}

test "a release that races with the end of the run, or a cancel, is whole or has left no trace" {
  is_canceled = each(false, true)
  (_, number, _) = simulate(
    () => tasks.all(
      () => tasks.limit_waits(
        if is_canceled { 1m } else { forever },
        () => hotswap.run(Shop, handle, () => _ = tasks.sleep(if is_canceled { 1h } else { 1m })),
      ),
      () => {
        pause(1m)
        release(pair)[0] catch :not_running { 1 }
      },
      () => {
        pause(1m - 1ms)
        used = hotswap.request(Shop, "checkout", orders[0]) catch failure {
          expect failure is :not_running or (is_canceled and failure is :interrupted)
          return
        }

        expect has_matching_pair(used)
      },
    )
  )

  expect_pair_at(number)
}

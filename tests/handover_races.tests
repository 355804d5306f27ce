import hotswap { CallCounts, Component, Context, Update }
import sim
import tasks

// A reply has the version of each call that checkout made, or else the callee's own.
locked port Shop = hotswap.Runtime<(), Int, List<Int>>
locked port Tally = Counter { add, of }

type Counter { counts: Map<Int, Int> = Map() }

fn Counter.add(edit self, order: Int) { @counts.increment(order) }

fn Counter.of(self, order: Int) -> Int? { @counts.get(order) }

with Tally = Counter {},
  Shop = hotswap.Runtime.new([
    Component { name: "checkout", version: (), calls: ["pricing", "tax"] },
    Component { name: "pricing", version: () },
    Component { name: "tax", version: () },
  ])

fn handle(context: Context, _version: (), order: Int) -> List<Int> {
  if context.component != "checkout" {
    Tally.add(order)
    return [context.version]
  }

  (first, second) =
    tasks.all(() => context.call(Shop, "tax", order), () => context.call(Shop, "tax", order))

  first + second + context.call(Shop, "pricing", order)
}

test "calls that race with handovers are each handled once, and no order mixes versions" {
  is_release = each(false, true)
  simulate(() => hotswap.run(Shop, handle, () => {
    (_, lone, moved) = tasks.all(
      () => {
        versions = hotswap.request(Shop, "checkout", 0)
        expect versions[0] == versions[1]
          and versions[2] == if is_release { versions[0] } else { 1 }
      },
      () => hotswap.request(Shop, "tax", 1),
      () => {
        names: List<Text> = if is_release { ["pricing", "tax"] } else { ["tax"] }
        hotswap.install_release(Shop, names.map(component => Update { component, version: () }))
        tasks.map_index(2, _ => hotswap.hand_over(Shop, "tax")).sum()
      },
    )

    expect moved <= 3 and (lone == [2] or moved % 2 == 0)
  }))

  expect Tally.of(0) == 3 and Tally.of(1) == 1
  expect Shop.copies("tax").map(each => (each.version, each.requests)) == [(2, 0)]
  expect Shop.call_counts() == CallCounts { unanswered: 0, uncollected: 0 }
}

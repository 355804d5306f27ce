import hotswap { CallCounts, CopyStatus }
import sim
import tasks
import ./scripted { Shop, Step, handle, new_shop, pause }

with Shop = new_shop()

const swapped = ["tax", "shipping"]

// The two branches race to be the first to reach each of tax and shipping.
const branching: List<Step> = [
  :together([
    :call("tax", [:sleep(1ms), :last_call("shipping", [])]),
    :last_call("shipping", [:sleep(1ms), :call("tax", [])]),
  ]),
  :sleep(1ms),
  :last_call("tax", []),
]

test "requests that race with installs each get a whole reply, from one version of everything" {
  simulate(() => hotswap.run(Shop, handle, () => {
    tasks.all(
      () => tasks.each_index(2, _ => {
        pause(1ms * Sim.below(3))
        used = hotswap.request(Shop, "checkout", branching)
        expect used.size == 6
        expect used.all(a => used.all(b => a.component != b.component or a.label == b.label))
      }),
      () => tasks.map(swapped, component => {
        pause(1ms * Sim.below(4))
        expect hotswap.install(Shop, component, "v2") == 2
      }),
    )
  }))

  for component in swapped {
    expect Shop.copies(component) == [CopyStatus { version: 2, requests: 0 }]
  }

  expect Shop.call_counts() == CallCounts { unanswered: 0, uncollected: 0 }
}

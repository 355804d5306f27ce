import hotswap { CallCounts, CopyStatus }
import random
import sim
import tasks
import ./scripted { Shop, Step, handle, new_shop, pause }

with Shop = new_shop()

const swapped = ["tax", "shipping"]

// The two branches race to be the first to reach each of tax and shipping.
const branching: List<Step> = [
  :together([
    :call("tax", [:sleep(1ms), :last_call("shipping", [])]),
    :last_call("shipping", [:sleep(1ms), :call("tax", [])]),
  ]),
  :sleep(1ms),
  :last_call("tax", []),
]

test "requests that race with installs each get a whole reply, from one version of everything" {
  simulate(() => hotswap.run(Shop, handle, () => {
    tasks.all(
      () => tasks.each_index(2, _ => {
        pause(1ms * Sim.below(3))
        used = hotswap.request(Shop, "checkout", branching)
        expect used.size == 6
        expect used.all(a => used.all(b => a.component != b.component or a.label == b.label))
      }),
      () => tasks.map(swapped, component => {
        pause(1ms * Sim.below(4))
        expect hotswap.install(Shop, component, "v2") == 2
      }),
    )
  }))

  for component in swapped {
    expect Shop.copies(component) == [CopyStatus { version: 2, requests: 0 }]
  }

  expect Shop.call_counts() == CallCounts { unanswered: 0, uncollected: 0 }
}

// Draws a script for a handler in `component`. It may crash, give up on a call or break a promise.
fn draw_steps(edit rng: random.Rng, component: Str, depth: Int) -> List<Step> {
  callees: List<Text> = match component {
    "checkout" => ["tax", "shipping"]
    "tax" => ["shipping"]
    else => ["tax"]
  }

  var steps = List<Step>()
  for _ in 0..depth {
    callee = callees[rng.below(callees.size)]
    inner = draw_steps(edit rng, callee, depth - 1)
    step: Step = match rng.below(16) {
      0 => :crash
      1 => :done_with(callee)
      2..=3 => :last_call(callee, inner)
      4..=5 => :together([:call(callee, inner), :call(callee, inner)])
      6..=9 => :sleep(1s * rng.below(3))
      else => :call(callee, inner)
    }

    steps.push(:attempt(1s * (1 + rng.below(8)), step))
  }

  steps
}

test "whatever handlers do amid installs, each request gets its reply and the old copies go" (
  seed: Int,
) {
  sim.allow_panics(1000)
  var rng = random.new(seed)
  scripts = List.filled_by(3, _ => draw_steps(edit rng, "checkout", 3))
  install_gap = 1ms * rng.below(2000)
  hotswap.run(
    Shop,
    handle,
    () => _ = tasks.all(
      () => for number in 2..=5 {
        pause(install_gap)
        for component in swapped { hotswap.install(Shop, component, "v{number}") }
      },
      () => tasks.each_index(scripts.size, client => {
        pause(1s * client)
        used = hotswap.request(Shop, "checkout", scripts[client]) catch :crashed("checkout", 1) {
          expect scripts[client].any(step => step is :attempt(_, :crash))
          return
        }

        expect used.all(a => used.all(b => a.component != b.component or a.label == b.label))
      }),
    ),
  )

  for component in swapped {
    expect Shop.copies(component) == [CopyStatus { version: 5, requests: 0 }]
  }

  expect Shop.call_counts().unanswered == 0
}

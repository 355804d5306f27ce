// Checks that a handover of a large backlog needs no memory to speak of.

import hotswap { Component, Context, Update }
import tasks
import ../support/checks { check, compute_until, memory_in_use, pause, poll_until }
import ../support/gates { Gate, compute_at }

type Job = reply | compute | nap | own_call | pass_on | watch_memory

// This is 128 whole numbers, all in the record itself.
data Order { job: Job, figures: [Int; 127] = [0; 127] }

locked port Shop = hotswap.Runtime<(), Order, Int>

locked port Computation = Gate

locked port Begun = FirstJobs { note, in_version }

// The first two jobs that each version of tax has begun.
type FirstJobs { jobs: Map<Int, List<Job>> = Map() }

fn FirstJobs.note(edit self, version: Int, job: Job) {
  edit begun = @jobs.get_or_insert(version, [])
  if begun.size < 2 { begun.push(job) }
}

fn FirstJobs.in_version(self, version: Int) -> List<Job> { @jobs.get(version) else [] }

fn handle(context: Context, _version: (), order: Order) -> Int {
  if context.component == "tax" { Begun.note(context.version, order.job) }
  match order.job {
    :reply | :own_call => {}
    :compute => compute_at(Computation)
    :nap => pause(5ms)
    :pass_on => _ = tasks.cancel_when(
      () => context.call(Shop, "tax", Order { job: :reply }) catch :interrupted { 0 },
      () => pause(1ms),
    )
    :watch_memory => return most_memory_used()
  }

  0
}

fn most_memory_used() -> Int {
  var most = 0
  compute_until(() => {
    most = max(most, memory_in_use())
    Computation.is_open()
  })

  most
}

const components: List<Component<()>> = [
  Component { name: "checkout", version: (), calls: ["tax"] },
  Component { name: "tax", version: () },
  Component { name: "shipping", version: () },
]

fn is_served(component: Str, job: Job) -> Bool {
  (hotswap.request(Shop, component, Order { job }) == 0) catch _ { false }
}

// Sends a request, and stops waiting for it.
fn abandon(component: Str, job: Job) {
  // On a busy machine the time can run out before it's sent, but a cancel only comes at a wait.
  _ = tasks.cancel_when(() => is_served(component, job), () => pause(1ms))
}

// Has the newest copy of tax compute, with this many calls waiting.
fn build_backlog(version: Int, size: Int, job: Job = :reply) {
  abandon("tax", :compute)
  poll_until(() => not Begun.in_version(version).is_empty())
  tasks.each_index(size, max_tasks: 500, _ => abandon("tax", job))
}

pub fn check_unrelated_requests(has_own_call: Bool) {
  tasks.set_process_memory_limit(512 << 20)
  with Shop = hotswap.Runtime.new(components), Computation = Gate(), Begun = FirstJobs {} {
    hotswap.run(Shop, handle, () => {
      build_backlog(version: 1, size: 249_999)
      hotswap.install(Shop, "tax", ())
      if has_own_call { build_backlog(version: 2, size: 1, job: :own_call) }

      (moved, served) = tasks.all(
        () => {
          pause(100ms)
          count = hotswap.hand_over(Shop, "tax")
          Computation.open()
          count
        },
        () => tasks.map_index(20, _ => List.filled_by(100, _ => is_served("shipping", :nap))),
      )

      check("a handover moves {moved} calls", moved == 249_999)
      check("every request to shipping is served", served.flatten().all(each => each))
    })

    if has_own_call {
      check("the newest copy's own call comes first", Begun.in_version(2) == [:compute, :own_call])
    }
  }
}

// How many calls of each kind there are at a handover.
pub data Shape { moving: List<Int>, staying: Int = 0, own: Int = 0 }

pub const shapes: List<Shape> = [
  Shape { moving: [60_000] },
  Shape { moving: [60_000], own: 1 },
  Shape { moving: [1], own: 60_000 },
  Shape { moving: [20_000, 20_000, 20_000], own: 20_000 },
  Shape { moving: [30_000], staying: 30_000, own: 1 },
  Shape { moving: [0], staying: 60_000 },
]

// A handler on another thread watches the memory throughout. `moving` has a count for each old
// copy.
pub fn check_memory_needed(shape: Shape) {
  with Shop = hotswap.Runtime.new(components), Computation = Gate(), Begun = FirstJobs {} {
    hotswap.run(Shop, handle, () => {
      for at, size in shape.moving {
        build_backlog(version: at + 1, size)

        // The release keeps these on the old side.
        tasks.each_index(shape.staying, max_tasks: 500, _ => {
          if not is_served("checkout", :pass_on) { panic("an order wasn't passed on") }
        })

        updates = ["checkout", "tax"].map(component => Update { component, version: () })
        hotswap.install_release(Shop, updates)
      }

      build_backlog(version: shape.moving.size + 1, size: shape.own)
      before = memory_in_use()
      (moved, most) = tasks.all(
        () => {
          pause(100ms)
          count = hotswap.hand_over(Shop, "tax")
          Computation.open()
          count
        },
        () => hotswap.request(Shop, "shipping", Order { job: :watch_memory }),
      )

      check("{shape} moves {moved} calls", moved == shape.moving.sum())
      check(
        "that takes {(most - before) >> 10} KiB beyond {before >> 10}",
        most - before < before / 32,
      )
    })
  }
}

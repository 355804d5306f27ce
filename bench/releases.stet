// Times a release on real threads, with 100,000 requests in flight that it has to hold, and checks
// that each of them stays on the old side.

import hotswap { Component, Context, Update }
import tasks

const requests = 100_000

// A message is the name of the component that checkout calls after the gate. A reply is its number.
locked port Shop = hotswap.Runtime<(), Text, Int>

// Keeps the requests in checkout while the release is made.
locked port Gate = Barrier { arrive, arrivals, open, is_open, opening }

type Barrier { arrived: Int = 0, has_opened: Bool = false, opened: tasks.Notify }

fn Barrier.arrive(edit self) { @arrived += 1 }

fn Barrier.arrivals(self) -> Int { @arrived }

fn Barrier.open(edit self) {
  @has_opened = true
  @opened.wake_all()
}

fn Barrier.is_open(self) -> Bool { @has_opened }

fn Barrier.opening(self) -> tasks.Notify { @opened }

fn handle(context: Context, _version: (), callee: Text) -> Int {
  if context.component != "checkout" { return context.version }

  _ = context.last_call(Shop, "0", "")
  Gate.arrive()
  if not Gate.opening().wait_until(() => Gate.is_open()) { panic("the gate never opened") }
  context.last_call(Shop, callee, "")
}

fn time_release(names: [Text]) -> Duration {
  while Gate.arrivals() < requests {
    if tasks.sleep(10ms) is not :woke { panic("the requests never came") }
  }

  start = Clock.monotonic()
  numbers = hotswap.install_release(Shop, names.map(component => Update { component, version: () }))
  elapsed = Clock.monotonic() - start
  if names[1..].any(name => Shop.copies(name)[0].requests != requests) {
    panic("a request wasn't held")
  }

  Gate.open()
  hotswap.wait_for_release(Shop, names, numbers)
  elapsed
}

fn measure(size: Size) {
  names = List.filled_by(size, i => "{i}")
  components = [Component { name: "checkout", version: (), calls: names }]
    + names.map(name => Component { name, version: () })

  with Shop = hotswap.Runtime.new(components), Gate = Barrier { opened: tasks.Notify() } {
    (_, elapsed) = hotswap.run(
      Shop,
      handle,
      () => tasks.all(
        () => tasks.each_index(requests, order => {
          version = hotswap.request(Shop, "checkout", names[1 + order % (size - 1)])
          if version != 1 { panic("a request was on both sides of the release") }
        }),
        () => time_release(names),
      ),
    )

    if names.any(name => Shop.copies(name).size != 1) { panic("an old copy wasn't retired") }
    Console.print(
      "a release of {size}, holding {requests.with_commas()} requests: {elapsed.ms()} ms"
    )
  }
}

fn main() {
  measure(2)
  measure(10)

  // With checkout, this takes every thread.
  measure(hotswap.max_components / 2)
}

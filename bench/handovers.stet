// Times a handover on real threads, with a backlog of 100,000 calls, and checks who answers each.

import hotswap { Component, Context, Update }
import tasks
import /test/support/checks { poll_until }
import /test/support/gates { Gate, compute_at }

const orders = 100_000

// A reply is the number of the version of "0" that gave it.
locked port Shop = hotswap.Runtime<(), (), Int>

locked port Computation = Gate

fn handle(context: Context, _version: (), _message: ()) -> Int {
  if context.component == "checkout" { return context.last_call(Shop, "0", ()) }
  if context.version == 1 { compute_at(Computation) }
  context.version
}

fn time_handover(names: [Text]) -> (Int, Duration) {
  // Each order has a call in checkout, and one in "0".
  poll_until(() => Shop.call_counts().unanswered >= 2 * orders)

  hotswap.install_release(Shop, names.map(component => Update { component, version: () }))
  start = Clock.monotonic()
  moved = hotswap.hand_over(Shop, "0")
  elapsed = Clock.monotonic() - start
  Computation.open()
  (moved, elapsed)
}

// After a release of more than "0", each order is held to the rest of it, so none can move.
fn measure(size: Size) {
  names = List.filled_by(size, i => "{i}")
  components = [Component { name: "checkout", version: (), calls: names }]
    + names.map(name => Component { name, version: () })

  with Shop = hotswap.Runtime.new(components), Computation = Gate() {
    (versions, (moved, elapsed)) = hotswap.run(
      Shop,
      handle,
      () => tasks.all(
        () => tasks.map_index(orders, _ => hotswap.request(Shop, "checkout", ())),
        () => time_handover(names),
      ),
    )

    if moved != if size == 1 { orders - 1 } else { 0 } { panic("the wrong calls were moved") }
    if versions.count(version => version == 2) != moved { panic("the wrong copy answered") }
    if names.any(name => Shop.copies(name).size != 1) { panic("an old copy wasn't retired") }
    Console.print(
      "a handover after a release of {size}, moving {moved.with_commas()} calls: {elapsed.ms()} ms"
    )
  }
}

fn main() {
  measure(1)
  measure(2)

  // With checkout, this takes every thread.
  measure(hotswap.max_components / 2)
}

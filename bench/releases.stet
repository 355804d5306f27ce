// Times a release on real threads, with 100,000 requests in flight that it has to hold, and checks
// that each of them stays on the old side.

import hotswap { Component, Context, Update }
import tasks
import /test/support/checks { poll_until }
import /test/support/gates { Gate, wait_at }

const requests = 100_000

// A message is the name of the component that checkout calls after the gate. A reply is its number.
locked port Shop = hotswap.Runtime<(), Text, Int>

// Keeps the requests in checkout while the release is made.
locked port Checkout = Gate

fn handle(context: Context, _version: (), callee: Text) -> Int {
  if context.component != "checkout" { return context.version }

  _ = context.last_call(Shop, "0", "")
  wait_at(Checkout)
  context.last_call(Shop, callee, "")
}

fn time_release(names: [Text]) -> Duration {
  poll_until(() => Checkout.arrivals() >= requests)

  start = Clock.monotonic()
  numbers = hotswap.install_release(Shop, names.map(component => Update { component, version: () }))
  elapsed = Clock.monotonic() - start
  if names[1..].any(name => Shop.copies(name)[0].requests != requests) {
    panic("a request wasn't held")
  }

  Checkout.open()
  hotswap.wait_for_release(Shop, names, numbers)
  elapsed
}

fn measure(size: Size) {
  names = List.filled_by(size, i => "{i}")
  components = [Component { name: "checkout", version: (), calls: names }]
    + names.map(name => Component { name, version: () })

  with Shop = hotswap.Runtime.new(components), Checkout = Gate() {
    (_, elapsed) = hotswap.run(
      Shop,
      handle,
      () => tasks.all(
        () => tasks.each_index(requests, order => {
          version = hotswap.request(Shop, "checkout", names[1 + order % (size - 1)])
          if version != 1 { panic("a request was on both sides of the release") }
        }),
        () => time_release(names),
      ),
    )

    if names.any(name => Shop.copies(name).size != 1) { panic("an old copy wasn't retired") }
    Console.print(
      "a release of {size}, holding {requests.with_commas()} requests: {elapsed.ms()} ms"
    )
  }
}

fn main() {
  measure(2)
  measure(10)

  // With checkout, this takes every thread.
  measure(hotswap.max_components / 2)
}

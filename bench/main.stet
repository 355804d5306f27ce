// Loads the runtime on real threads, checks every reply, and prints how fast it went.

import hotswap { CallCounts, Component, Context, Update }
import tasks

// A version is the components that it calls, in order.
type Route = List<Text>

// `uses` lists the component and version of each handler that took part.
data Receipt { order: Int, uses: List<(Text, Int)> }

locked port Shop = hotswap.Runtime<Route, Int, Receipt>

data Load {
  title: Text,
  requests: Int,
  clients: Int,
  install_every: Duration = forever,
  // Whether all of the components are replaced together.
  is_release: Bool = false,
  // Whether backlogs are handed over all the while.
  has_handovers: Bool = false,
}

// This order makes a handler panic, to show that the load around it goes on.
const poison_order = 150_000

fn handle(context: Context, route: Route, order: Int) -> Receipt {
  if order == poison_order and route.is_empty() { panic("this crash is part of the load") }

  var receipt = Receipt { order, uses: [(context.component, context.version)] }
  for callee in route {
    part = context.last_call(Shop, callee, order)
    if part.order != order { panic("a call got another call's reply") }
    receipt.uses.append(part.uses)
  }

  receipt
}

fn component(name: Str, calls: Route = []) -> Component<Route> {
  Component { name, version: calls, calls }
}

fn place_order(entry: Str, order: Int, is_release: Bool) {
  receipt = hotswap.request(Shop, entry, order) catch failure {
    if order == poison_order and failure is :crashed("pricing", _) { return }
    fail failure
  }

  if receipt.order != order { panic("a request got another request's reply") }
  for (name, version) in receipt.uses {
    if receipt.uses.any(other => other.1 != version and other.0 == name) {
      panic("a request used two versions of a component")
    }

    if is_release and version != receipt.uses[0].1 { panic("a release split a request") }
  }
}

// Replaces the components in turn, until it's canceled.
fn keep_installing(components: [Component<Route>], interval: Duration) {
  loop {
    for each in components {
      if tasks.sleep(interval) is not :woke { return }
      _ = hotswap.install(Shop, each.name, each.version) catch :interrupted { return }
    }
  }
}

// Replaces all of the components at once, until it's canceled, and prints how long that took.
fn keep_releasing(components: [Component<Route>], interval: Duration) {
  updates = components.map(each => Update { component: each.name, version: each.version })
  var times = List<Duration>()
  while tasks.sleep(interval) is :woke {
    start = Clock.monotonic()
    _ = hotswap.install_release(Shop, copy updates) catch :interrupted { break }
    times.push(Clock.monotonic() - start)
  }

  times.sort()
  if times.last() is some(longest) {
    Console.print(
      "A release typically took {times[times.size / 2].ms()} ms, and {longest.ms()} at most."
    )
  }
}

// Hands over each component's backlog in turn, until it's canceled, and prints how much that moved.
fn keep_handing_over(components: [Component<Route>]) {
  var moved = 0
  while tasks.sleep(1ms) is :woke {
    for each in components {
      moved += (hotswap.hand_over(Shop, each.name) catch :interrupted { break })
    }
  }

  Console.print("Handovers moved {moved.with_commas()} calls.")
}

fn measure(components: List<Component<Route>>, load: Load) {
  with Shop = hotswap.Runtime.new(components) {
    elapsed = hotswap.run(Shop, handle, () => {
      start = Clock.monotonic()
      tasks.cancel_when(
        () => tasks.each_index(load.clients, client => {
          for order in client..load.requests by load.clients {
            place_order(components[0].name, order, load.is_release)
          }
        }),
        () => {
          _ = tasks.all(
            () => if load.is_release {
              keep_releasing(components, load.install_every)
            } else {
              keep_installing(components, load.install_every)
            },
            () => if load.has_handovers { keep_handing_over(components) },
          )
        } catch _ {
          panic("an install or a handover failed")
        },
      )

      Clock.monotonic() - start
    })

    var installs = 0
    for each in components {
      [newest] = Shop.copies(each.name) else panic("an old copy wasn't retired")
      installs += newest.version - 1
    }

    if Shop.call_counts() != CallCounts { unanswered: 0, uncollected: 0 } {
      panic("a call was left over")
    }

    rate = load.requests * 1_000_000 / elapsed.micros()
    Console.print(
      "{load.title}: {rate.with_commas()} requests/s, {installs.with_commas()} installs"
    )
  }
}

fn main() {
  // A checkout is five calls, two of them to pricing.
  shop: List<Component<Route>> = [
    component("checkout", ["pricing", "tax", "shipping"]),
    component("pricing"),
    component("tax", ["pricing"]),
    component("shipping"),
  ]
  measure(shop, Load { title: "1 client", requests: 5000, clients: 1 })
  measure(shop, Load { title: "256 clients", requests: 200_000, clients: 256 })
  measure(shop, Load { title: "256 clients", requests: 200_000, clients: 256, install_every: 1ms })
  measure(shop, Load {
    title: "100,000 clients",
    requests: 100_000,
    clients: 100_000,
    install_every: 1ms,
  })

  measure(shop, Load {
    title: "100,000 clients, with releases",
    requests: 100_000,
    clients: 100_000,
    install_every: 50ms,
    is_release: true,
  })

  for is_release in [false, true] {
    measure(copy shop, Load {
      title: "1,000 clients, with handovers{if is_release { " and releases" } else { "" }}",
      requests: 100_000,
      clients: 1000,
      install_every: 1ms,
      is_release,
      has_handovers: true,
    })
  }

  // With only one thread to spare, each install has to wait for the last one's old thread to end.
  last = hotswap.max_components - 1
  chain = List.filled_by(last, i => component("{i}", ["{i + 1}"])) + [component("{last}")]
  measure(chain, Load {
    title: "the longest chain",
    requests: 256,
    clients: 64,
    install_every: 1ms,
  })
}

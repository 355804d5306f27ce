// Prices begin to include tax, and stop again, over and over on real threads. An order that got one
// side's pricing and the other's tax would have the wrong total.

import hotswap { Component, Context, Update }
import tasks

const shoppers = 500
const orders_each = 20

type Version = checkout | pricing(cents: Int) | tax(percent: Int) | shipping

locked port Shop = hotswap.Runtime<Version, Int, Int>

fn handle(context: Context, version: Version, cents: Int) -> Int {
  match version {
    :checkout => {
      price = context.last_call(Shop, "pricing", 0)
      shipping = context.last_call(Shop, "shipping", price)
      price + shipping + context.last_call(Shop, "tax", price)
    }
    :pricing(price) => price
    :tax(percent) => cents * percent / 100
    :shipping => {
      if tasks.sleep(5ms + 1ms * Random.below(41)) is not :woke { panic("shipping was canceled") }
      500
    }
  }
}

// Returns once it's canceled.
fn keep_switching() {
  var includes_tax = false
  while tasks.sleep(50ms) is :woke {
    includes_tax = not includes_tax
    _ = hotswap.install_release(Shop, [
      Update {
        component: "pricing",
        version: :pricing(if includes_tax { 12_000 } else { 10_000 }),
      },
      Update { component: "tax", version: :tax(if includes_tax { 0 } else { 20 }) },
    ]) catch failure {
      if failure is :interrupted { return }
      panic("a release failed")
    }
  }
}

fn main() {
  components: List<Component<Version>> = [
    Component { name: "checkout", version: :checkout, calls: ["pricing", "tax", "shipping"] },
    Component { name: "pricing", version: :pricing(10_000) },
    Component { name: "tax", version: :tax(20) },
    Component { name: "shipping", version: :shipping },
  ]

  with Shop = hotswap.Runtime.new(components) {
    totals = hotswap
      .run(
        Shop,
        handle,
        () => tasks.cancel_when(
          () => tasks.map_index(
            shoppers,
            _ => List.filled_by(orders_each, _ => hotswap.request(Shop, "checkout", 0)),
          ),
          () => keep_switching(),
        ),
      )
      .flatten()

    if totals != List.filled(shoppers * orders_each, 12_500) { panic("a total was wrong") }
    if components.any(each => Shop.copies(each.name).size != 1) { panic("an old copy was kept") }

    releases = Shop.copies("tax")[0].version - 1
    if releases == 0 { panic("no release was made") }
    Console.print("{totals.size} totals were right, amid {releases} releases")
  }
}

// A shop raises its tax while a slow checkout is in flight.

import hotswap { Component, Context }
import tasks

// Every version of every component is one of these.
type Version = checkout | pricing(percent_off: Int) | tax(percent: Int) | shipping(fee: Int)

// Each component replies with an amount in cents.
data Order { cents: Int, carrier_delay: Duration = 0s, payment_delay: Duration = 0s }

locked port Shop = hotswap.Runtime<Version, Order, Int>

fn handle(context: Context, version: Version, order: Order) -> Int {
  match version {
    :checkout => {
      price = context.last_call(Shop, "pricing", order)
      tax = context.last_call(Shop, "tax", Order { cents: price })
      shipping = context.last_call(Shop, "shipping", order)
      wait(order.payment_delay)
      price + tax + shipping
    }
    :pricing(percent_off) => order.cents * (100 - percent_off) / 100
    :tax(percent) => order.cents * percent / 100
    :shipping(fee) => {
      wait(order.carrier_delay)
      fee + context.last_call(Shop, "tax", Order { cents: fee })
    }
  }
}

fn wait(time: Duration) {
  if tasks.sleep(time) is not :woke { fail hotswap.Failure.interrupted }
}

fn check_out(customer: Str, order: Order) {
  Console.print("{customer} checks out")
  Console.print("{customer} pays {hotswap.request(Shop, "checkout", order)} cents")
}

fn show_tax_copies() {
  Console.print("  versions of tax in service: {Shop.copies("tax").map(each => each.version)}")
}

fn raise_tax() {
  version = hotswap.install(Shop, "tax", :tax(20))
  Console.print("Tax goes from 10% to 20%")
  show_tax_copies()
  check_out("Bo", Order { cents: 10_000 })

  hotswap.wait_for_takeover(Shop, "tax", version)
  Console.print("Ann can't return to tax now, so its old copy is retired")
  show_tax_copies()
}

fn main() {
  components: List<Component<Version>> = [
    Component { name: "checkout", version: :checkout, calls: ["pricing", "tax", "shipping"] },
    Component { name: "pricing", version: :pricing(10) },
    Component { name: "tax", version: :tax(10) },
    Component { name: "shipping", version: :shipping(1000), calls: ["tax"] },
  ]

  with Shop = hotswap.Runtime.new(components) {
    hotswap.run(Shop, handle, () => {
      tasks.all(
        () => check_out("Ann", Order { cents: 10_000, carrier_delay: 2s, payment_delay: 1s }),
        () => {
          wait(1s)
          raise_tax()
        },
      )
    })
  }
}

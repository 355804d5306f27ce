// Handlers try any component, in any way and from any kind of task, on drawn graphs. Each one
// that's reached checks that it should have been. It goes by the message, and not by what the
// runtime takes to be one request.

import hotswap { Component, Context, Failure }
import random
import tasks
import ./places { Place, run_in }

type Name = checkout | tax | refunds
type Way = call | last_call | request

data Edge { from: Text, to: Text }

// `seed` decides what its handler does.
data Order { customer: Int, sender: Text? = none, hops_left: Int = 3, seed: Int }

locked port Shop = hotswap.Runtime<(), Order, ()>
locked port Audit = Auditor { check_visit }

type Auditor { edges: List<Edge>, versions: Map<(Int, Text), Int> = Map() }

fn Auditor.check_visit(edit self, order: Order, name: Text, version: Int) {
  if order.sender is some(from) { expect @edges.has(Edge { from, to: name }) }
  first_version = @versions.get_or_insert((order.customer, name), version)
  expect version == first_version
}

fn handle(context: Context, _version: (), order: Order) {
  Audit.check_visit(order, context.component, context.version)

  var rng = random.new(order.seed)
  for _ in 0..order.hops_left {
    callee = Name.all[rng.below(Name.all.size)].name
    way = Way.all[rng.below(Way.all.size)]
    outer = Place.all[rng.below(Place.all.size)]
    inner = Place.all[rng.below(Place.all.size)]
    next = Order {
      ..order,
      sender: context.component,
      hops_left: order.hops_left - 1,
      seed: rng.below(1_000_000),
    }

    if rng.below(2) == 0 { hotswap.install(Shop, callee, ()) }
    run_in(outer, () => run_in(inner, () => try_to_reach(context, callee, way, next)))
  }
}

fn try_to_reach(context: Context, callee: Str, way: Way, order: Order) {
  {
    match way {
      :call => context.call(Shop, callee, order)
      :last_call => context.last_call(Shop, callee, order)
      :request => hotswap.request(Shop, callee, order)
    }
  } catch failure {
    expect failure == Failure.call_not_allowed(context.component, callee)
  }
}

test "nothing that handlers do takes an order outside the graph, or to a second version" (
  calls: List<(Name, Name)>,
  seed: Int,
) {
  edges = Set.of(calls).keys().map(((from, to)) => Edge { from: from.name, to: to.name })
  components = Name.all.map(each => Component {
    name: each.name,
    version: (),
    calls: edges.filter(edge => edge.from == each.name).map(edge => edge.to),
  })

  with Shop = hotswap.Runtime.new(components), Audit = Auditor { edges } {
    hotswap.run(Shop, handle, () => tasks.each_index(components.size, customer => {
      order = Order { customer, seed: seed +% customer }
      expect hotswap.request(Shop, components[customer].name, order) succeeds
    }))
  }
}

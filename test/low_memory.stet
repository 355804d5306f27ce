// Checks that every request gets its reply when memory runs short, which only a real run can show.
// The limit can stop a copy's tasks at any line, even in a cleanup, or keep them from starting.

import hotswap { Component, Context }
import tasks

const memory_limit = 64 << 20
const clients = 40

// A request that takes this long has been lost.
const patience = 60s

// An order is passed on twice before it's served.
data Order { id: Int, hops: Size = 0, attachment: List<u8> }

locked port Shop = hotswap.Runtime<(), Order, Int>

fn handle(context: Context, _version: (), order: Order) -> Int {
  if order.hops < 2 {
    return context.call(Shop, "tax", Order { ..order, hops: order.hops + 1 })
  }

  if tasks.sleep(100ms) is not :woke { panic("nothing cancels this run") }
  order.id
}

fn place_order(id: Int) {
  order = Order { id, attachment: List.filled(4 << 20, u8(1)) }
  reply = tasks.limit_waits(patience, () => hotswap.request(Shop, "tax", order)) catch failure {
    if failure is :crashed("tax", 1) { return }
    panic("a request got no reply")
  }

  if reply != id { panic("a request got another request's reply") }
}

fn main() {
  tasks.set_process_memory_limit(memory_limit)
  with Shop = hotswap.Runtime.new([Component { name: "tax", version: (), calls: ["tax"] }]) {
    hotswap.run(Shop, handle, () => tasks.each_index(clients, id => place_order(id)))
  }
}

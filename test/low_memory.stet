// Checks that every request gets its reply when memory runs short, which only a real run can show.
// The limit can stop a copy's tasks at any line, even in a cleanup, or keep them from starting.

import hotswap { Component, Context }
import tasks

const memory_limit = 64 << 20
const clients = 40

// A request that takes this long has been lost.
const patience = 60s

// What uses up the memory.
type Hog = nothing | messages | handlers | replies | program | endless_calls

// The hog takes `size` bytes for each order, and an order is passed on `hops` times.
data Load { hog: Hog, size: Size = 0, hops: Size = 0 }

data Order { id: Int, load: Load, hops: Size = 0, attachment: List<u8> }
data Receipt { id: Int, attachment: List<u8> }

locked port Shop = hotswap.Runtime<(), Order, Receipt>

fn handle(context: Context, _version: (), order: Order) -> Receipt {
  if order.hops < order.load.hops or order.load.hog is :endless_calls {
    return context.call(Shop, "tax", Order { ..order, hops: order.hops + 1 })
  }

  hold(order.load.bytes_for(:handlers), 100ms)
  Receipt { id: order.id, attachment: order.load.bytes_for(:replies) }
}

fn Load.bytes_for(self, user: Hog) -> List<u8> {
  List.filled(if user == @hog { @size } else { 0 }, u8(1))
}

fn hold(bytes: [u8], time: Duration) {
  pause(time)

  // This keeps them from being freed sooner.
  if bytes.has(0) { panic("the bytes are all ones") }
}

fn pause(time: Duration) {
  if tasks.sleep(time) is not :woke { panic("the copy didn't recover") }
}

// Returns true if the order was served, and false if its reply was a crash.
fn place_order(id: Int, load: Load) -> Bool {
  order = Order { id, load, attachment: load.bytes_for(:messages) }
  reply = tasks.limit_waits(patience, () => hotswap.request(Shop, "tax", order)) catch failure {
    if failure is :crashed("tax", 1) { return false }
    panic("a request got no reply")
  }

  if reply.id != id { panic("a request got another request's reply") }
  true
}

// The orders come `gap` apart.
fn check(load: Load, gap: Duration) {
  with Shop = hotswap.Runtime.new([Component { name: "tax", version: (), calls: ["tax"] }]) {
    hotswap.run(Shop, handle, () => {
      outcomes = tasks.map_index(clients, id => {
        pause(gap * id)
        tasks.all(() => place_order(id, load), () => hold(load.bytes_for(:program), 200ms)).0
      })

      served = outcomes.count(is_served => is_served)
      Console.print("{load}, {gap} apart: {served} served, {clients - served} crashed")
      if load.hog is :nothing and served < clients { panic("a request crashed for no reason") }

      tasks.limit_waits(patience, () => {
        while not place_order(0, Load { hog: :nothing }) { pause(10ms) }
      })
    })

    if Shop.call_counts().unanswered > 0 { panic("a call was left over") }
  }
}

// No worker can start at any time, so the threads have to end without one.
fn check_a_lasting_shortage() {
  ballast = List.filled(memory_limit * 3 / 2, u8(1))
  with Shop = hotswap.Runtime.new([Component { name: "tax", version: () }]) {
    start = Clock.monotonic()
    tasks.limit_waits(patience, () => hotswap.run(Shop, handle, () => {
      if place_order(0, Load { hog: :nothing }) { panic("there's no memory for a handler") }
      hotswap.wait_for_takeover(Shop, "tax", hotswap.install(Shop, "tax", ()))
    }))

    if Clock.monotonic() - start >= patience { panic("the threads didn't end") }
  }

  hold(ballast, 0s)
}

fn main() {
  tasks.set_process_memory_limit(memory_limit)
  check_a_lasting_shortage()
  for gap in [0ms, 2ms] {
    for hog in [Hog.messages, :handlers, :replies, :program] {
      for size in [1 << 20, 2 << 20, 4 << 20] {
        for hops in [0, 2] { check(Load { hog, size: Size(size), hops: Size(hops) }, gap) }
      }
    }

    check(Load { hog: :endless_calls }, gap)
    check(Load { hog: :nothing, hops: 2 }, gap)
  }
}

// Checks that every request gets its reply when memory runs short, even if that's `crashed`. The
// limit can stop a copy's tasks at any line, even in a cleanup, or keep them from starting. Which
// calls have to be served, and when, is in shortage_mailboxes.stet.

import hotswap { Component, Context }
import tasks
import ../support/checks { check, patience, pause, poll_until, with_memory_held }

const memory_limit = 64 << 20
const clients = 40

// What uses up the memory.
type Hog = nothing | messages | handlers | replies | program | endless_calls

// The hog takes `size` bytes for each order, and an order is passed on `hops` times.
data Load { hog: Hog, size: Size = 0, hops: Size = 0 }

data Order { id: Int, load: Load, hops: Size = 0, attachment: List<u8> }
data Receipt { id: Int, attachment: List<u8> }

locked port Shop = hotswap.Runtime<(), Order, Receipt>

fn handle(context: Context, _version: (), order: Order) -> Receipt {
  if order.hops < order.load.hops or order.load.hog is :endless_calls {
    return context.call(Shop, "tax", Order { ..order, hops: order.hops + 1 })
  }

  with_memory_held(order.load.size_for(:handlers), () => pause(100ms))
  Receipt { id: order.id, attachment: order.load.bytes_for(:replies) }
}

fn Load.size_for(self, user: Hog) -> Int {
  if user == @hog { @size } else { 0 }
}

fn Load.bytes_for(self, user: Hog) -> List<u8> { List.filled(@size_for(user), u8(1)) }

// Returns true if the order was served, and false if its reply was a crash.
fn place_order(id: Int, load: Load) -> Bool {
  order = Order { id, load, attachment: load.bytes_for(:messages) }
  reply = tasks.limit_waits(patience, () => hotswap.request(Shop, "tax", order)) catch failure {
    if failure is :crashed("tax", 1) { return false }
    panic("a request got no reply")
  }

  if reply.id != id { panic("a request got another request's reply") }
  true
}

// The orders come `gap` apart.
fn check_a_load(load: Load, gap: Duration) {
  with Shop = hotswap.Runtime.new([Component { name: "tax", version: (), calls: ["tax"] }]) {
    hotswap.run(Shop, handle, () => {
      outcomes = tasks.map_index(clients, id => {
        pause(gap * id)
        tasks.all(
          () => place_order(id, load),
          () => with_memory_held(load.size_for(:program), () => pause(200ms)),
        ).0
      })

      served = outcomes.count(is_served => is_served)
      Console.print("{load}, {gap} apart: {served} served, {clients - served} crashed")
      if load.hog is :nothing and served < clients { panic("a request crashed for no reason") }

      poll_until(() => place_order(0, Load { hog: :nothing }))
    })

    if Shop.call_counts().unanswered > 0 { panic("a call was left over") }
  }
}

// No worker can start at any time, so the threads have to end without one.
fn check_no_room_for_any_worker() {
  with Shop = hotswap.Runtime.new([Component { name: "tax", version: () }]) {
    start = Clock.monotonic()
    tasks.limit_waits(patience, () => hotswap.run(Shop, handle, () => {
      check("a request crashes if there's no memory for a handler", not place_order(0, Load {
        hog: :nothing,
      }))

      hotswap.wait_for_takeover(Shop, "tax", hotswap.install(Shop, "tax", ()))
    }))

    check("the threads end", Clock.monotonic() - start < patience)
  }
}

pub fn check_every_hog() {
  tasks.set_process_memory_limit(memory_limit)
  with_memory_held(memory_limit * 3 / 2, () => check_no_room_for_any_worker())
  for gap in [0ms, 2ms] {
    for hog in [Hog.messages, :handlers, :replies, :program] {
      for size in [1 << 20, 2 << 20, 4 << 20] {
        for hops in [0, 2] {
          check_a_load(Load { hog, size: Size(size), hops: Size(hops) }, gap)
        }
      }
    }

    check_a_load(Load { hog: :endless_calls }, gap)
    check_a_load(Load { hog: :nothing, hops: 2 }, gap)
  }
}

// A crash with a slow cleanup

const cleanup_time = 5s
const crashing_order = 1

unique type SlowCleanup { time: Duration } cleanup clean_up_for(time)

// A plain sleep would be cut short about 5 s after the panic.
fn clean_up_for(time: Duration) { _ = tasks.uncanceled(forever, () => tasks.sleep(time)) }

fn crash_or_reply(_context: Context, _version: (), order: Order) -> Receipt {
  if order.id == crashing_order {
    _cleanup = SlowCleanup { time: cleanup_time }
    panic("this crash is part of the test")
  }

  Receipt { id: order.id, attachment: [] }
}

// Under a limit, a cleanup may never run, so the reply can't wait for one.
pub fn check_a_slow_cleanup() {
  tasks.set_process_memory_limit(memory_limit)
  load = Load { hog: :nothing }
  with Shop = hotswap.Runtime.new([Component { name: "tax", version: () }]) {
    hotswap.run(Shop, crash_or_reply, () => {
      start = Clock.monotonic()
      check("a panic is answered as a crash", not place_order(crashing_order, load))
      check("that doesn't wait for its cleanup", Clock.monotonic() - start < cleanup_time)
      check("the next request is served", place_order(0, load))
    })
  }
}

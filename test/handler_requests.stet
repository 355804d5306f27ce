// A handler's tasks are known by their thread, and a simulation's threads aren't real. This checks
// that real ones are told apart too, whatever tag the program has given its tasks.

import hotswap { Component, Context }
import queue
import runtime
import tasks

locked port Shop = hotswap.Runtime<(), Int, Int>

fn handle(context: Context, _version: (), cents: Int) -> Int {
  if context.component == "tax" { return cents / 10 }

  check_each_kind_of_task("checkout may not call tax") catch _ { panic("a task was stopped") }
  context.call(Shop, "tax", cents)
}

fn check_each_kind_of_task(expected: Str) {
  _ = tasks.all(() => check_reply(expected), () => check_reply(expected))
  tasks.isolated(() => check_reply(expected))
  _ = queue.Queue<Text>.new(1).feed_workers(start => start(expected), reply => check_reply(reply))
}

fn check_reply(expected: Str) {
  reply = ("{hotswap.request(Shop, "tax", 1000)}") catch failure { "{failure}" }
  if reply != expected { panic("a request got the wrong reply") }
}

fn main() {
  components: List<Component<()>> = [
    Component { name: "checkout", version: (), calls: ["tax"] },
    Component { name: "tax", version: () },
  ]

  with Shop = hotswap.Runtime.new(components) {
    runtime.with_source(1, () => hotswap.run(Shop, handle, () => tasks.each_index(100, _ => {
      if hotswap.request(Shop, "checkout", 1000) != 100 { panic("checkout lost its call to tax") }
      check_each_kind_of_task("100")
    })))
  }
}

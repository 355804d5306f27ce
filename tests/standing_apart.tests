// README.md's way to do work that stands apart from the request that asked for it.

import hotswap { Component, Context }
import queue
import tasks

type Version = checkout | tax(percent: Int)

locked port Shop = hotswap.Runtime<Version, Int, Int>
locked port Quotes = queue.Queue<Int> { handle }

fn quotes(take step: queue.Request<Int>) -> queue.Response<Int> { Quotes.handle(step) }

fn handle(context: Context, version: Version, cents: Int) -> Int {
  match version {
    :checkout => {
      first_line = context.call(Shop, "tax", cents)
      hotswap.install(Shop, "tax", :tax(20))
      if not queue.put(quotes, cents) { fail hotswap.Failure.interrupted }
      first_line + context.call(Shop, "tax", cents)
    }
    :tax(percent) => cents * percent / 100
  }
}

fn print_quotes() {
  while queue.pop(quotes) is :ok(cents) { Console.print("{hotswap.request(Shop, "tax", cents)}") }
}

test "work that a handler hands to a task of the body is a request with versions of its own" {
  components: List<Component<Version>> = [
    Component { name: "checkout", version: :checkout, calls: ["tax"] },
    Component { name: "tax", version: :tax(10) },
  ]

  with Shop = hotswap.Runtime.new(components), Quotes = queue.Queue<Int>.new(64) {
    hotswap.run(Shop, handle, () => _ = tasks.all(print_quotes, () => {
      expect hotswap.request(Shop, "checkout", 1000) == 200
      queue.close(quotes)
    }))
  }

  expect Console.print.calls.map(call => "{call.args.t}") == ["200"]
}

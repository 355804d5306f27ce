# hotswap
A Stet package that runs components on threads of their own, and installs new versions of them while
requests are in flight.

- One request never uses two versions of a component. It gets the newest at its first visit, and
  stays on that.
- An old copy is retired once no unfinished request has both used it and could return to it, which
  is often before those requests end.
- Every accepted request gets exactly one reply, even if a handler panics.

## Using it
Add it with `stet add DIR acme/hotswap`, and mark its entry in package.stet as `trusted`, since only
a trusted package may start threads.

```stet
import acme/hotswap { Component, Context }

// A version is any value that tells the handler what to do.
type Release = checkout | tax(percent: Int)

// These are the types of a version, a message and a reply.
locked port Shop = hotswap.Runtime<Release, Int, Int>

fn handle(context: Context, release: Release, cents: Int) -> Int {
  match release {
    :checkout => cents + context.last_call(Shop, "tax", cents)
    :tax(percent) => cents * percent / 100
  }
}

fn main() {
  components: List<Component<Release>> = [
    Component { name: "checkout", version: :checkout, calls: ["tax"] },
    Component { name: "tax", version: :tax(10) },
  ]

  with Shop = hotswap.Runtime.new(components) {
    hotswap.run(Shop, handle, () => {
      Console.print("{hotswap.request(Shop, "checkout", 1000)}")  // 1100
      hotswap.install(Shop, "tax", :tax(20))
      Console.print("{hotswap.request(Shop, "checkout", 1000)}")  // 1200
    })
  }
}
```

demo/main.stet swaps a component in the middle of a request. To see it, run
`stet build demo/main.stet -o tmp/demo && tmp/demo`.

| Call | What it does |
|-|-|
| `run(Shop, handle, body)` | Starts the threads, runs `body`, and lets accepted requests finish. Call it from `main`'s own task. |
| `request(Shop, name, message)` | Makes a request and waits for its reply. Any number of tasks can do so at once. |
| `install(Shop, name, version)` | Puts a new copy into service, and returns its number. |
| `wait_for_takeover(Shop, name, number)` | Waits until the copies older than that one are retired. |
| `context.call(Shop, name, message)` | Calls another component within the request. Cycles are fine, and so are calls made together by `tasks.all`. |
| `context.done_with(Shop, name)` | Says that this handler won't call that component again. |
| `context.last_call(Shop, name, message)` | Does both of those in one step. |
| `Shop.copies(name)` | Lists the copies in service, and how many requests hold each. |
| `Shop.call_counts()`, `Shop.is_running()` | Say how busy it is, and whether it accepts requests. |

A request could return to a component if one of its unfinished calls is in it, or can reach it
through the graph. `done_with` and `last_call` are optional, and make that end sooner. A call that
breaks their promise is refused.

- Handlers run as tasks on their copy's thread. One that waits holds up nobody, and one that computes
  holds up only its own copy. Installs are started from `body`'s thread, so don't compute there.
- Mailboxes have no limit, so limit requests where they come in.
- Messages and replies change hands under one short lock, so put large ones in a `Frozen`.
- There can be 255 copies at once, and so at most 254 components. A retired copy's version is
  dropped, and its system thread is kept idle for a later install.

## Speed
`stet build bench/main.stet -o tmp/bench && tmp/bench` measures the overhead, with handlers that do
almost nothing. It crashes a few on purpose. On four cores, with five calls in each request:

| Load | Requests a second |
|-|-:|
| One client | 7,000 |
| 256 clients | 52,000 |
| 256 clients, and 600 installs a second | 49,000 |
| 100,000 clients, and 400 installs a second | 51,000 |

The lock sets that ceiling, so don't expect more cores to raise it.

## What's proved, and what's tested
These are proved of the record that's kept for each request (core/trail.stet) and for each component
(core/roster.stet):
- A request is never routed to two versions of a component.
- It holds exactly the copies that it has used and that are still in the reach of its open calls.
- No old copy is kept once its count of requests is zero, and none is retired while it's above zero.

It's checked on every call that a handler may make it, and that it can't widen its request's reach.

The rest is only tested. Working out reach from the graph, and keeping the counts in step with the
requests, are compared with a plain model on random graphs. Delivering each call to the copy that was
chosen, exactly one reply, and traffic that never waits for a swap are tested by simulated races,
crashes, timeouts and shutdowns, and by the benchmark on real threads.

# hotswap
A Stet package that runs components on threads of their own, and installs new versions of them while
requests are in flight.

- One request never uses two versions of a component. It gets the newest at its first visit, unless
  a release holds it back, and stays on that. Until one of its calls there has begun, a handover can
  move it to a newer one.
- Components that have to change together can be installed as one release, and no request is ever on
  both sides of that.
- An old copy is retired once no unfinished request that has used it, or is held to it, could still
  reach it. That's often before those requests end.
- Every accepted request gets exactly one reply, even if a handler panics or memory runs short.

## Using it
Add it with `stet add DIR acme/hotswap`, and mark its entry in package.stet as `trusted`, since only
a trusted package may start threads.

```stet
import acme/hotswap { Component, Context }

// A version is any value that tells the handler what to do.
type Version = checkout | tax(percent: Int)

// These are the types of a version, a message and a reply.
locked port Shop = hotswap.Runtime<Version, Int, Int>

fn handle(context: Context, version: Version, cents: Int) -> Int {
  match version {
    :checkout => cents + context.last_call(Shop, "tax", cents)
    :tax(percent) => cents * percent / 100
  }
}

fn main() {
  components: List<Component<Version>> = [
    Component { name: "checkout", version: :checkout, calls: ["tax"] },
    Component { name: "tax", version: :tax(10) },
  ]

  with Shop = hotswap.Runtime.new(components) {
    hotswap.run(Shop, handle, () => {
      Console.print("{hotswap.request(Shop, "checkout", 1000)}")  // 1100
      hotswap.install(Shop, "tax", :tax(20))
      Console.print("{hotswap.request(Shop, "checkout", 1000)}")  // 1200
    })
  }
}
```

demo/main.stet swaps a component in the middle of a request. To see it, run
`stet build demo/main.stet -o tmp/demo && tmp/demo`.

| Call | What it does |
|-|-|
| `run(Shop, handle, body)` | Starts the threads, runs `body`, and lets accepted requests finish. Call it from `main`'s own task. |
| `request(Shop, name, message)` | Makes a request and waits for its reply. Any number of tasks can do so at once, outside handlers. |
| `install(Shop, name, version)` | Puts a new copy into service, and returns its number. |
| `wait_for_takeover(Shop, name, number)` | Waits until the copies older than that one are retired. |
| `install_release(Shop, updates)` | Puts new copies of several components into service at one instant, and returns their numbers. |
| `wait_for_release(Shop, names, numbers)` | Waits until the copies older than those are retired, in each of the components. |
| `hand_over(Shop, name)` | Moves the calls that are waiting in older copies to the newest, and returns how many it moved. |
| `context.call(Shop, name, message)` | Calls another component within the request. Cycles are fine, and so are calls made together by `tasks.all`. |
| `context.done_with(Shop, name)` | Says that this handler won't call that component again. |
| `context.last_call(Shop, name, message)` | Does both of those in one step. |
| `Shop.copies(name)` | Lists the copies in service, and how many requests need each. |
| `Shop.call_counts()`, `Shop.is_running()` | Say how busy it is, and whether it accepts requests. |

A request could return to a component if one of its unfinished calls is in it, or can reach it
through the graph. `done_with` and `last_call` are optional, and make that end sooner. A call that
breaks their promise is refused.

- Handlers run as tasks on their copy's thread. One that waits holds up nobody, and one that computes
  holds up only its own copy. Installs are started from `body`'s thread, so don't compute there.
- Inside a handler, use `context.call`. There, and in any task that a handler starts, `request` fails
  at once with `call_not_allowed` and sends nothing. The handler can catch that and go on.
- One runtime runs at a time, and `body` can't call `cores.each`. The compiler refuses both.
- Mailboxes have no limit, so limit requests where they come in. If memory stays near the process's
  limit, calls are answered with `crashed`. At a quarter over it, Stet may end the process.
- Messages and replies change hands under one short lock, so put large ones in a `Frozen`.
- There can be 255 copies at once, and so at most 254 components. A retired copy's version is
  dropped, and its system thread is kept idle for a later install.

### Releases
When prices begin to include tax, pricing and tax have to change together. With two installs, an
order could get the old pricing and the new tax. In a shop that has both components, a release
prevents that:

```stet
import acme/hotswap { Update }

fn include_tax_in_prices() {
  numbers = hotswap.install_release(Shop, [
    Update { component: "pricing", version: :pricing(cents: 12_000) },
    Update { component: "tax", version: :tax(percent: 0) },
  ])

  // This is optional. After it, no order is using the old pair.
  hotswap.wait_for_release(Shop, ["pricing", "tax"], numbers)
}
```

test/matching_totals.stet is a whole program that does this under load.

- A request that has already called pricing stays on the old side. It's *held* to the old tax, whose
  copy is kept until the request can no longer reach tax. A request that has called neither gets the
  new pair, however long ago it began.
- Being held to a component counts as having used it, so releases that overlap can't split a request
  either. A later install doesn't move a hold.
- A release needs a thread for each new copy, beside those in service, and waits for them. Later
  installs and releases wait behind it. If its size plus the number of components is over 255, it
  fails at once with `release_too_large`, and a name that's there twice gives `repeated_component`.
- A release that fails has installed nothing. Like an install, it can be made in a handler.

### Handovers
Installs and releases move no calls, so a slow version works through its backlog while the fix sits
idle. A handover gives that backlog to the newest copy:

```stet
fn replace_slow_tax() {
  hotswap.install(Shop, "tax", :tax(percent: 20))
  moved = hotswap.hand_over(Shop, "tax")
  Console.print("{moved} calls went to the fix")
}
```

test/handover.stet is a whole program, in which four seconds of backlog are done in about 120 ms.

- Moved calls queue behind the newest copy's own, with the oldest copy's first and each copy's in
  order. They count as sent to the newest, so their requests' later calls go there too.
- A call whose handler has begun stays. So does a waiting call, if moving it could mix its request's
  versions. That's when:
  - its copy has begun another call of the same request, even one that has ended;
  - a release holds the request to that copy; or
  - the request has used, or is held to, another component that has been released together with a
    newer version of this one. So after a release of pricing and tax, a request that's only for tax
    moves, but an order that has used the old pricing, or could still reach it, doesn't.
- It waits for no handler and no thread, and can be made in a handler. If it fails, with
  `interrupted`, `unknown_component` or `not_running`, it has moved nothing.
- It doesn't copy the backlog. It needs room for about a hundred messages, and a few bytes a call.

### Under strain
**After an overload,** a backlog's memory comes back within about a second, even while a few requests
from its peak are unfinished. Messages are freed as they're read, and most of the rest once seven
eighths of the calls have gone. But Stet keeps some of what *tasks* have used, for later ones:
- It keeps about 150 bytes for each caller or handler that was waiting at the peak. If the process has
  far more memory than it uses, as when no limit is set, it keeps up to half of what they took.
- If thousands of *handlers* were waiting in one copy, and one of the last to begin is unfinished, it
  keeps about half of their memory, and may keep a quarter afterward. Calls in a mailbox aren't tasks,
  so this doesn't apply to them.

**In a shortage of memory,** which is from three quarters of the limit on, a call stays in its mailbox
while there seems to be no room for its message, and those behind it wait too. That's from 92% of the
limit for a message of up to 64 KiB. For a larger one it's from 89%, less half of the message's size,
in which a `Frozen` counts in full.
- A shortage of under a second fails no call that's in a mailbox. After one or two seconds the copy
  stops waiting, and its calls are served if they fit, or else get `crashed`.
- A call that has left its mailbox isn't protected. So a shortage can still fail one whose handler is
  running, or is within microseconds of beginning.
- The room that a message needs is an estimate, with a margin, from how Stet was seen to behave.

**At a cancel or a deadline** around `run`, new requests are refused and queued calls get
`interrupted`, however busy the copies are, and however long `body` waits in its cleanup. A task on
`body`'s thread does that. So if no copy is idle, code there that hasn't waited since the cancel or
the deadline delays it, and a request that it makes first may still be accepted.

### Work that stands apart
For work that's meant to be a request of its own, with its own versions, have the handler hand it to a
task of the body, which makes the request. Here checkout asks for a separate quote of the tax, in the
program above:

```stet
import queue
import tasks

locked port Quotes = queue.Queue<Int> { handle }

fn quotes(take step: queue.Request<Int>) -> queue.Response<Int> { Quotes.handle(step) }

// Checkout's handler calls this.
fn ask_for_quote(cents: Int) {
  if not queue.put(quotes, cents) { fail hotswap.Failure.interrupted }
}

fn print_quotes() {
  while queue.pop(quotes) is :ok(cents) { Console.print("{hotswap.request(Shop, "tax", cents)}") }
}

fn take_orders() {
  Console.print("{hotswap.request(Shop, "checkout", 1000)}")
  queue.close(quotes)  // print_quotes ends once it has emptied the queue.
}

// `main` calls this in place of its own `hotswap.run`.
fn run_with_quotes() {
  with Quotes = queue.Queue<Int>.new(64) {
    hotswap.run(Shop, handle, () => _ = tasks.all(take_orders, print_quotes))
  }
}
```

## Speed
`stet build bench/main.stet -o tmp/bench && tmp/bench` measures the overhead, with handlers that do
almost nothing. It crashes a few on purpose. On four cores, with five calls in each request:

| Load | Requests a second |
|-|-:|
| One client | 7,000 |
| 256 clients | 52,000 |
| 256 clients, and 600 installs a second | 49,000 |
| 100,000 clients, and 400 installs a second | 51,000 |

The lock sets that ceiling, so don't expect more cores to raise it. With far more busy threads than
cores it can also jam: a chain through 254 components is five to thirty times slower in some runs.

`stet build bench/releases.stet -o tmp/releases && tmp/releases` times a release with 100,000 requests
in flight, all of which it has to hold:

| Components in the release | Time |
|-:|-:|
| 2 | 5 ms |
| 10 | 15 ms |
| 127, which is the most | 100 ms |

A release looks at each request in flight once, under the lock, so other calls stall for most of that
time. An install looks at none. With 100,000 busy clients, as in bench/main.stet, a release of four
typically takes 2 ms, and up to 40 ms.

A handover looks at each call of the backlog once, also under the lock. bench/handovers.stet times
one with 100,000 calls waiting. That takes about 7 ms, or 50 ms if each is held to 126 other copies.

Installs and releases that wait at once take time in proportion to their number. 3,000 installs take
about 50 ms, and as many releases of two components about 200 ms.

## What's proved, and what's tested
The threads share one locked value, the *switchboard*, which routes calls and holds the mailboxes. A
*worker* is a task on a copy's thread that reads a call and runs its handler. These are proved of the
switchboard, in whatever order its methods are called:
- **Reach** (core/graph.stet). A graph is accepted exactly if it's valid. It has just the calls that
  were declared, and a component's reach is exactly what chains of those can lead to.
- **Routing** (core/ledger.stet). A call goes to the version that its request has used or is held
  to, or else to the newest. A request's calls are never read by two versions of a component.
- **Releases** (core/ledger_rules.stet). A release holds exactly the requests that have used one of
  its components or are held to one. In its other components that such a request could still reach,
  the request is held to the copy that was newest just before. No request is on both sides of a
  release.
- **Handovers** (switchboard.stet). A handover succeeds exactly if the runtime is running and the name
  is known, and otherwise changes nothing. It moves no call that has to stay, and answers none. The
  calls that it moves queue behind the newest copy's own, in the order given above, and it returns how
  many there were. The rest of this list still holds afterward. That it moves *every* call that may
  move is only partly proved: nothing proves that a waiting call isn't marked as read too soon.
- **Retirement** (core/ledger_rules.stet). A copy is in service exactly if it's the newest, or a
  request that has used it or is held to it has an unanswered call that could reach it. Until the
  runtime stops, just those copies have mailboxes, along with any that wait for the rest of a release.
- **Permission** (switchboard.stet). A `request` from a copy's thread is refused with
  `call_not_allowed`, naming that copy's component, and changes nothing. Any other is accepted
  exactly if the runtime is running and the component is known. Until the runtime stops, a handler's
  call is sent exactly if the graph declares it and that handler hasn't said that it's done with it.
- **Installs.** A copy's thread gets the version that was given for that number. A release is queued
  exactly if the runtime is running, its names are known and distinct, and it isn't too large, and
  otherwise nothing changes. Its copies go into service in one step, when the last of them gets a
  thread. If it's given up before then, it installs nothing and holds no request.
- **Delivery.** Each waiting call is in just one mailbox, once: that of the copy that it was sent or
  moved to. If that mailbox was empty, the sender is told to wake the copy. Each running call is noted
  under the worker that read it, so it can be answered if that worker dies.
- **At most one reply.** A call is read, answered and collected at most once, and collecting it gives
  that call's own answer. When the runtime stops, every waiting call is answered with `interrupted`.
- **Room** (core/slab.stet). The tables of calls and of requests never have more than 1,024 slots
  beyond eight for each entry, whatever they held before.

One thing is proved of the threads: when a handler returns or fails, exactly that is passed on as its
worker's answer, once. That it then gets to the switchboard, under the right worker, is only tested.

**Where the proofs stop.** They're about calls that return, so they don't rule out a panic inside the
switchboard, which would end the program. Some rest on checks that are made on every call: that a
call is running when it's answered, that a worker has one call at a time, that a new call can't widen
its request's reach, that versions are installed in rising order, that a release has each component
once, that a copy gets one thread, that a moved call's request was counted on the old copy, and that
a mailbox is empty when its copy is retired.

**Only tested:**
- That a handler's `context` stands for its own call. Routing, releases, retirement and permission all
  rely on that, to know which request and which handler a `context.call` comes from.
- That a reply always comes. That takes threads that are woken and keep reading, an answer after a
  panic, a stop after a cancel, and a caller that collects its own call's answer. Only a dead
  caller's answer may be thrown away. The tests in tests/ and hotswap.tests simulate races, crashes,
  timeouts, cancels and shutdowns. On real threads, test/load.sh checks every reply under load, and
  test/memory_limit.sh does so at the memory limit.
- That a brief shortage of memory fails no call that's only waiting in a mailbox, and that under a
  memory limit a crash is answered even if its cleanups are slow. test/strain.sh checks both, and
  tries messages of up to 16 MiB in shortages of every depth.
- That memory really comes back after an overload, that a handover needs little of it, that a busy
  runtime stops at a cancel, and that a crowd of installs is quick. test/strain.sh checks these on real
  threads.
- That the public functions pass your components, names and messages on to the switchboard, and its
  answers back, that each thread runs the version that it's given, and that it ends when its copy is
  retired.
- That installs and releases get threads in the order that they were asked for, that a release returns
  its numbers if it went into service and the right failure if not, that one which fails gives back
  its threads, and that the waits for old copies end when they should. tests/release*.tests check
  these, and test/matching_totals.stet and test/load.sh run releases on real threads.
- That a handover leaves behind no call that may move, wakes the newest copy, keeps the order of the
  calls that stay, and returns the right failure. switchboard.tests and tests/handover*.tests check
  these, and test/handover.stet and test/load.sh make handovers on real threads.
- That a handler, its tasks and its cleanups are seen to be on a copy's thread, and that other callers
  aren't. tests/confinement.tests has handlers try each way out, on random graphs, and
  test/handler_requests.stet checks each kind of task on real threads.
- That traffic never waits for a swap, except for the lock, or for a handler that's waiting.
  test/busy_copy.stet checks on real threads that other components, newer copies, installs and
  retirements go on while one copy computes.

Routing, holds, handovers and retirement are also compared with a plain model, on random graphs.
Routing and retirement are checked through the threads on random scripts too.

# hotswap
hotswap is a Stet package for a program that has to replace its parts without stopping, such as a shop
that changes its prices and its tax many times a day. It runs each part on a thread of its own, and
lets you install a new version while orders are in progress. An order that has begun with the old tax
finishes with the old tax, and new orders get the new one at once.

## Try it
You need `stet`, and this package's folder. Set `HOTSWAP` to the path of that folder, which is the one
that this file is in. Then run these commands in an empty folder somewhere else:

```sh
stet new . tool empty
stet add "$HOTSWAP" acme/hotswap
echo "$(cat package.stet) trusted" > package.stet
```

The first makes a program, and the second copies this package into it, under the name `acme/hotswap`.
It ends by saying `NOT READY`, because only a trusted package may start threads. The third command
fixes that, by adding the word `trusted` to the package's line, which is the last in package.stet.

Now replace src/main.stet with this program, which raises a shop's tax between two orders:

```stet
import acme/hotswap { Component, Context }

// A version is any value that tells `handle` what to do.
type Version = checkout | pricing(cents: Int) | tax(percent: Int)

// These are the types of a version, a message and a reply.
locked port Shop = hotswap.Runtime<Version, Int, Int>

// Checkout and pricing are sent a number of items, and tax is sent a price. All reply in cents.
fn handle(context: Context, version: Version, message: Int) -> Int {
  match version {
    :checkout => {
      price = context.call(Shop, "pricing", message)
      price + context.call(Shop, "tax", price)
    }
    :pricing(cents) => message * cents
    :tax(percent) => message * percent / 100
  }
}

fn order_two_items() {
  Console.print("Two items cost {hotswap.request(Shop, "checkout", 2)} cents.")
}

fn main() {
  components: List<Component<Version>> = [
    Component { name: "checkout", version: :checkout, calls: ["pricing", "tax"] },
    Component { name: "pricing", version: :pricing(cents: 1000) },
    Component { name: "tax", version: :tax(percent: 10) },
  ]

  with Shop = hotswap.Runtime.new(components) {
    hotswap.run(Shop, handle, () => {
      order_two_items()
      number = hotswap.install(Shop, "tax", :tax(percent: 20))
      Console.print("Version {number} of tax is in service.")
      order_two_items()
    })
  }
}
```

Run it:

```sh
stet run
```

It prints:

```text
Two items cost 2200 cents.
Version 2 of tax is in service.
Two items cost 2400 cents.
```

demo/main.stet goes further, and raises the tax in the middle of an order. To see that, run
`stet run demo/main.stet` in this package's folder.

## How it works
- A **component** is a named part of your program, such as tax. Each declares which others it may
  call, and those declarations are the **graph**. A new version doesn't change the graph, so declare
  every call that any version will make.
- A **copy** is one version of a component, running on its own thread. Each component's versions are
  numbered from 1. An **install** starts a new copy, and the older ones go on beside it until they're
  **retired**.
- A **call** is one message to a component, which gets one reply. It waits in a copy's **mailbox**
  until your `handle` function is run for it, and that run is its **handler**.
- A **request** is a call from outside the components, such as an order, along with all the calls that
  it leads to. It comes from the **body**, which is the function that you give to `run`, or from any
  other task that isn't a handler's.
- A **release** installs several components at one instant. A request that has used the old version of
  one of them is then **held** to the old versions of the rest.
- A **handover** moves the calls that are waiting in older copies to the newest.

The package makes four promises:
1. One request never uses two versions of a component. It gets the newest at its first call there,
   unless it's held to an older one, and it stays on that. Until one of its calls there has begun, a
   handover can move it to a newer one.
2. No request uses one of a release's components from before that release, and another from after it.
3. An old copy is retired once no unfinished request that has used it, or is held to it, could still
   reach it. That's often before those requests end.
4. Every accepted request gets exactly one reply, even if a handler panics or memory runs short.

The first three are proved of the code that chooses a copy for each call and decides when to retire
one. So is half of the fourth, which is that no call is answered twice. The threads that carry out
those decisions are only tested, and so are the promise that a reply always comes and everything about
timing and memory limits. [What's proved, and what's tested](#whats-proved-and-whats-tested) has the
full lists.

## Using it
The functions in the first seven rows are the package's, as in `hotswap.run`. A function that's
refused or cut short fails with a `hotswap.Failure`, such as `not_running`, `interrupted` or
`crashed`. hotswap.stet says what each of those means.

| Function | What it does |
|-|-|
| `run(Shop, handle, body)` | Starts the threads, runs `body`, and lets accepted requests finish. Call it from `main`'s own task. |
| `request(Shop, name, message)` | Makes a request and waits for its reply. Any number of tasks can do so at once, outside handlers. |
| `install(Shop, name, version)` | Puts a new copy into service, and returns its number. |
| `wait_for_takeover(Shop, name, number)` | Waits until the copies older than that one are retired. |
| `install_release(Shop, updates)` | Puts new copies of several components into service at one instant, and returns their numbers. |
| `wait_for_release(Shop, names, numbers)` | Waits until the copies older than those are retired, in each of the components. |
| `hand_over(Shop, name)` | Moves the calls that are waiting in older copies to the newest, and returns how many it moved. |
| `context.call(Shop, name, message)` | Calls another component within the request. Cycles are fine, and so are calls made together by `tasks.all`. |
| `context.done_with(Shop, name)` | Says that this handler won't call that component again. |
| `context.last_call(Shop, name, message)` | Does both of those in one step. |
| `Shop.copies(name)` | Lists the copies in service, and how many requests need each. |
| `Shop.call_counts()`, `Shop.is_running()` | Say how busy it is, and whether it accepts requests. |

A request could return to a component if one of its unfinished calls is in it, or can reach it
through the graph. `done_with` and `last_call` are optional, and make that end sooner. A call that
breaks their promise is refused.

### Releases
When prices begin to include tax, pricing and tax have to change together. With two installs, an
order could get the old pricing and the new tax. A release prevents that. To try one, add this to the
program above, and call it from the body:

```stet
fn include_tax_in_prices() {
  numbers = hotswap.install_release(Shop, [
    hotswap.Update { component: "pricing", version: :pricing(cents: 1200) },
    hotswap.Update { component: "tax", version: :tax(percent: 0) },
  ])

  // This is optional. After it, no order is using the old pair.
  hotswap.wait_for_release(Shop, ["pricing", "tax"], numbers)
}
```

test/matching_totals.stet is a whole program that does this under load.

- A request that has already called pricing stays on the old side. It's held to the old tax, whose
  copy is kept until the request can no longer reach tax. A request that has called neither gets the
  new pair, however long ago it began.
- Being held to a component counts as having used it, so releases that overlap can't split a request
  either. A later install doesn't move a hold.
- A release needs a thread for each new copy, beside those in service, and waits for them. Later
  installs and releases wait behind it. If its size plus the number of components is over 255, it
  fails at once with `release_too_large`, and a name that's there twice gives `repeated_component`.
- A release that fails has installed nothing. Like an install, it can be made in a handler.

### Handovers
Installs and releases move no calls, so a slow version works through its backlog while the fix sits
idle. A handover gives that backlog to the newest copy:

```stet
fn replace_slow_tax() {
  hotswap.install(Shop, "tax", :tax(percent: 20))
  moved = hotswap.hand_over(Shop, "tax")
  Console.print("{moved} calls went to the fix")
}
```

test/handover.stet is a whole program, in which four seconds of backlog are done in about 120 ms.

- Moved calls queue behind the newest copy's own, with the oldest copy's first and each copy's in
  order. They count as sent to the newest, so their requests' later calls go there too.
- A call whose handler has begun stays. So does a waiting call, if moving it could mix its request's
  versions. That's when:
  - its copy has begun another call of the same request, even one that has ended;
  - a release holds the request to that copy; or
  - the request has used, or is held to, another component that has been released together with a
    newer version of this one. So after a release of pricing and tax, a request that's only for tax
    moves, but an order that has used the old pricing, or could still reach it, doesn't.
- It waits for no handler and no thread, and can be made in a handler. If it fails, with
  `interrupted`, `unknown_component` or `not_running`, it has moved nothing.
- It doesn't copy the backlog. It needs room for about a hundred messages, and a few bytes a call.

### Work that stands apart
For work that's meant to be a request of its own, with its own versions, have the handler hand it to a
task of the body, which makes the request. Here checkout asks for a separate quote of the tax, in the
first program:

```stet
import queue
import tasks

locked port Quotes = queue.Queue<Int> { handle }

fn quotes(take step: queue.Request<Int>) -> queue.Response<Int> { Quotes.handle(step) }

// Checkout's handler calls this.
fn ask_for_quote(cents: Int) {
  if not queue.put(quotes, cents) { fail hotswap.Failure.interrupted }
}

fn print_quotes() {
  while queue.pop(quotes) is :ok(cents) { Console.print("{hotswap.request(Shop, "tax", cents)}") }
}

fn take_orders() {
  order_two_items()
  queue.close(quotes)  // print_quotes ends once it has emptied the queue.
}

// `main` calls this in place of its own `hotswap.run`.
fn run_with_quotes() {
  with Quotes = queue.Queue<Int>.new(64) {
    hotswap.run(Shop, handle, () => _ = tasks.all(take_orders, print_quotes))
  }
}
```

## Limits
- Handlers run as tasks on their copy's thread. One that waits holds up nobody, and one that computes
  holds up only its own copy. Installs are started from `body`'s thread, so don't compute there.
- Inside a handler, use `context.call`. There, and in any task that a handler starts, `request` fails
  at once with `call_not_allowed` and sends nothing. The handler can catch that and go on.
- One runtime runs at a time, and `body` can't call `cores.each`. The compiler refuses both.
- Mailboxes have no limit, so limit requests where they come in. If memory stays near the process's
  limit, calls are answered with `crashed`. At a quarter over it, Stet may end the process.
- Messages and replies change hands under one short lock, so put large ones in a `Frozen`.
- There can be 255 copies at once, and so at most 254 components. A retired copy's version is
  dropped, and its system thread is kept idle for a later install.

### Under strain
**After an overload,** a backlog's memory comes back within about a second, even while a few requests
from its peak are unfinished. Messages are freed as they're read, and most of the rest once seven
eighths of the calls have gone. But Stet keeps some of what *tasks* have used, for later ones:
- It keeps about 150 bytes for each caller or handler that was waiting at the peak. If the process has
  far more memory than it uses, as when no limit is set, it keeps up to half of what they took.
- If thousands of *handlers* were waiting in one copy, and one of the last to begin is unfinished, it
  keeps about half of their memory, and may keep a quarter afterward. Calls in a mailbox aren't tasks,
  so this doesn't apply to them.

**In a shortage of memory,** which is from three quarters of the limit on, a call stays in its mailbox
while there seems to be no room for its message, and those behind it wait too. That's from 92% of the
limit for a message of up to 64 KiB. For a larger one it's from 89%, less half of the message's size,
in which a `Frozen` counts in full.
- A shortage of under a second fails no call that's in a mailbox. After one or two seconds the copy
  stops waiting, and its calls are served if they fit, or else get `crashed`.
- A call that has left its mailbox isn't protected. So a shortage can still fail one whose handler is
  running, or is within microseconds of beginning.
- The room that a message needs is an estimate, with a margin, from how Stet was seen to behave.

**At a cancel or a deadline** around `run`, new requests are refused and queued calls get
`interrupted`, however busy the copies are, and however long `body` waits in its cleanup. A task on
`body`'s thread does that. So if no copy is idle, code there that hasn't waited since the cancel or
the deadline delays it, and a request that it makes first may still be accepted.

## Speed
Run these commands in this package's folder.

`stet build bench/main.stet -o tmp/bench && tmp/bench` measures the overhead, with handlers that do
almost nothing. It crashes a few on purpose. On four cores, with five
calls in each request:

| Load | Requests a second |
|-|-:|
| One client | 7,000 |
| 256 clients | 52,000 |
| 256 clients, and 600 installs a second | 49,000 |
| 100,000 clients, and 400 installs a second | 51,000 |

The lock sets that ceiling, so don't expect more cores to raise it. With far more busy threads than
cores it can also jam: a chain through 254 components is five to thirty times slower in some runs.

`stet build bench/releases.stet -o tmp/releases && tmp/releases` times a release with 100,000 requests
in flight, all of which it has to hold:

| Components in the release | Time |
|-:|-:|
| 2 | 5 ms |
| 10 | 15 ms |
| 127, which is the most | 100 ms |

A release looks at each request in flight once, under the lock, so other calls stall for most of that
time. An install looks at none. With 100,000 busy clients, as in bench/main.stet, a release of four
typically takes 2 ms, and up to 40 ms.

A handover looks at each call of the backlog once, also under the lock. bench/handovers.stet times
one with 100,000 calls waiting. That takes about 7 ms, or 50 ms if each is held to 126 other copies.

Installs and releases that wait at once take time in proportion to their number. 3,000 installs take
about 50 ms, and as many releases of two components about 200 ms.

## What's proved, and what's tested
The threads share one locked value, the *switchboard*, which routes calls and holds the mailboxes. A
*worker* is a task on a copy's thread that reads a call and runs its handler. A component's *reach* is
all that its calls could lead to. These are proved of the switchboard, in whatever order its methods
are called:
- **Reach** (core/graph.stet). A graph is accepted exactly if it's valid. It has just the calls that
  were declared, and a component's reach is exactly what chains of those can lead to.
- **Routing** (core/ledger.stet). A call goes to the version that its request has used or is held
  to, or else to the newest. A request's calls are never read by two versions of a component.
- **Releases** (core/ledger_rules.stet). A release holds exactly the requests that have used one of
  its components or are held to one. In its other components that such a request could still reach,
  the request is held to the copy that was newest just before. No request is on both sides of a
  release.
- **Handovers** (switchboard/handovers.stet). A handover succeeds exactly if the runtime is running
  and the name is known, and otherwise changes nothing. It moves no call that has to stay, and answers
  none. The calls that it moves queue behind the newest copy's own, in the order given above, and it
  returns how many there were. The rest of this list still holds afterward. That it moves *every* call
  that may move is only partly proved: nothing proves that a waiting call isn't marked as read too
  soon.
- **Retirement** (core/ledger_rules.stet). A copy is in service exactly if it's the newest, or a
  request that has used it or is held to it has an unanswered call that could reach it. Until the
  runtime stops, just those copies have mailboxes, along with any that wait for the rest of a release.
- **Permission** (switchboard/calls.stet). A `request` from a copy's thread is refused with
  `call_not_allowed`, naming that copy's component, and changes nothing. Any other is accepted
  exactly if the runtime is running and the component is known. Until the runtime stops, a handler's
  call is sent exactly if the graph declares it and that handler hasn't said that it's done with it.
- **Installs** (switchboard/installs.stet). A copy's thread gets the version that was given for that
  number. A release is queued exactly if the runtime is running, its names are known and distinct, and
  it isn't too large, and otherwise nothing changes. Its copies go into service in one step, when the
  last of them gets a thread. If it's withdrawn before then, it installs nothing and holds no request.
- **Delivery.** Each waiting call is in just one mailbox, once: that of the copy that it was sent or
  moved to. If that mailbox was empty, the sender is told to wake the copy. Each running call is noted
  under the worker that read it, so it can be answered if that worker dies.
- **At most one reply.** A call is read, answered and collected at most once, and collecting it gives
  that call's own answer. When the runtime stops, every waiting call is answered with `interrupted`.
- **Room** (core/slab.stet). The tables of calls and of requests never keep room for more than 1,024
  entries beyond eight for each that they hold, whatever they held before.

One thing is proved of the threads: when a handler returns or fails, exactly that is passed on as its
worker's answer, once. That it then gets to the switchboard, under the right worker, is only tested.

**Where the proofs stop.** They're about calls that return, so they don't rule out a panic inside the
switchboard, which would end the program. Some rest on checks that are made on every call: that a
call is running when it's answered, that a worker has one call at a time, that a new call can't widen
its request's reach, that versions are installed in rising order, that a release has each component
once, that a copy gets one thread, that a moved call's request was counted on the old copy, and that
a mailbox is empty when its copy is retired.

**Only tested:**
- That a handler's `context` stands for its own call. Routing, releases, retirement and permission all
  rely on that, to know which request and which handler a `context.call` comes from.
- That a reply always comes. That takes threads that are woken and keep reading, an answer after a
  panic, a stop after a cancel, and a caller that collects its own call's answer. Only a dead
  caller's answer may be thrown away. The tests in tests/ and hotswap.tests simulate races, crashes,
  timeouts, cancels and shutdowns. On real threads, test/load.sh checks every reply under load, and
  test/memory_limit.sh does so at the memory limit.
- That a brief shortage of memory fails no call that's only waiting in a mailbox, and that under a
  memory limit a crash is answered even if its cleanups are slow. test/strain.sh checks both, and
  tries messages of up to 16 MiB in shortages of every depth.
- That memory really comes back after an overload, that a handover needs little of it, that a busy
  runtime stops at a cancel, and that a crowd of installs is quick. test/strain.sh checks these on
  real threads.
- That the public functions pass your components, names and messages on to the switchboard, and its
  answers back, that each thread runs the version that it's given, and that it ends when its copy is
  retired.
- That installs and releases get threads in the order that they were asked for, that a release returns
  its numbers if it went into service and the right failure if not, that one which fails gives back
  its threads, and that the waits for old copies end when they should. tests/release*.tests check
  these, and test/matching_totals.stet and test/load.sh run releases on real threads.
- That a handover leaves behind no call that may move, wakes the newest copy, keeps the order of the
  calls that stay, and returns the right failure. switchboard.tests and tests/handover*.tests check
  these, and test/handover.stet and test/load.sh make handovers on real threads.
- That a handler, its tasks and its cleanups are seen to be on a copy's thread, and that other callers
  aren't. tests/confinement.tests has handlers try each way out, on random graphs, and
  test/handler_requests.stet checks each kind of task on real threads.
- That traffic never waits for a swap, except for the lock, or for a handler that's waiting.
  test/busy_copy.stet checks on real threads that other components, newer copies, installs and
  retirements go on while one copy computes.

Routing, holds, handovers and retirement are also compared with a plain model, on random graphs.
Routing and retirement are checked through the threads on random scripts too.

## Working on this package
`stet test` runs the tests, and `stet test --scripts` adds the checks on real threads. `stet prove`
proves the claims, which takes several minutes, since it does so for each program here that uses the
package. NOTES.md has the rules that a change must keep.

| Where | What's there |
|-|-|
| hotswap.stet | The functions that a program calls. |
| threads.stet, workers.stet | How a copy's thread starts, runs handlers and answers for those that crash. |
| shortages.stet, memory.stet | What a thread does when memory is short, and how it can tell. |
| switchboard.stet, switchboard/ | The state that the threads share, with a file for each of its jobs. |
| core/ | The ledger, which chooses and retires copies, and the collections that the package uses. |
| switchboard.tests, tests/ | Tests with no threads, and tests with simulated ones. |
| test/, bench/ | Checks and benchmarks on real threads. Their helpers are in test/support/. |

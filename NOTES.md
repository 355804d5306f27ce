# Notes

There are no open questions. README.md says what the words here mean.

## Rules that must always hold
1. One request never uses two versions of the same component, whatever its handlers do through this
   package.
2. An old copy is retired as soon as no unfinished request that has used it, or is held to it, could
   still reach it, and never sooner.
3. Every accepted request gets exactly one reply, even if a handler panics, memory runs short or the
   runtime stops.
4. No request waits for an install or a retirement. A handler that waits holds up no other request.
   One that computes holds up only the other calls in its own copy, and whoever waits for those.
   Other components, newer copies and installs go on, as long as there's a thread for each new copy.
5. Nothing that a handler does through this package reaches a component that its graph doesn't allow.
6. A release goes into service whole or not at all, and no request waits for it or fails because of
   it. No request is ever on both sides of it, by using one of its components at a version older than
   the release's, and another at the release's version or a later one.
7. A call that a handover moves is handled just once, and a caller that's still waiting gets that
   answer. No request fails because of a handover. It lifts no hold, and leaves a call where it is if
   moving it would break one of these rules.
8. A brief shortage of memory fails no call that's only waiting in a mailbox, whatever its size. Once
   an overload has passed, the runtime serves as it did before, and a backlog's memory comes back,
   even while a few requests from its peak are unfinished. README.md's "Under strain" gives the limits
   of this rule, which the owner has accepted.
9. A cancel or a deadline around `run` refuses new requests at once, interrupts the handlers' waits,
   and answers the calls that are still queued with `interrupted`. Only a body that's computing can
   delay that.

## Other rules
### Requests and calls
- A request is accepted only while `run`'s body is running, and a runtime can be run only once.
  `unknown_component` and `not_running` mean that a request wasn't accepted, unless a handler passed
  one on, as from an install of its own.
- A request has used a component once a call has been sent there, even if that's queued or has ended.
- A caller that stops waiting gets `interrupted` as its one reply. The handlers still finish, on the
  request's own versions, and their late answer is dropped. The request is unfinished until they do.
- A handler's failure is its call's reply. A panic is the reply `crashed`, and the copy goes on. That
  comes after the handler's cleanups, unless they take more than a second or memory stops them.
- A handler's `request` is refused for any name, in its cleanups too, and while the runtime is ending.
  If it's canceled or out of time it gets `interrupted` instead.
- To another runtime, which can't be running, a handler is an outside caller. Its context fails with
  `call_not_allowed` if it's used with that runtime's port.
- `done_with` binds only the handler that says it. The callee may still be reached by another path.
- `tasks.cancel_siblings` in a handler or in `run`'s body reaches no task that it didn't start.

### Installs, releases and handovers
- An install or a release that fails may use up version numbers, unless it's refused at once.
- A copy hands no state to its successor. State that has to outlast a version belongs in a locked
  port of the program's own.
- A release or a handover is refused at once for the first of these: a caller that's canceled or out
  of time, the first name that's unknown or repeated, a release that's too large, and a runtime that
  isn't running, which includes one that has begun to end. An empty release can be refused too, but
  never waits.
- If there isn't a thread for each new copy, an install or a release waits until it's canceled or
  reaches its deadline, and then gives back the threads that it has. Later ones wait behind it, even
  if there are threads enough for them. If its caller crashes as it waits, it still goes into service.
- A hold ends as soon as its request can't reach that component. If the request never called there,
  that hold counts for nothing in later releases, though holds that it has led to remain.
- `wait_for_release` fails as `wait_for_takeover` does, and panics unless it has a number for each
  name.
- A handover moves calls to the newest copy that's in service, even if their callers have stopped
  waiting. A request's calls in a copy all move, or all stay in their order. Those that move no longer
  count as a use of the old copy.

### Memory
- If memory is short, and a mailbox hasn't moved for a second, the shortage is a lasting one. If a
  handler could still start, that copy stops waiting for room until the shortage ends. If not, or if
  the mailbox stays stuck, its calls are answered with `crashed`, unread, until there's room.
- The answer of a caller that has crashed is dropped by later calls, or within a second once such
  answers outnumber an eighth of the unanswered calls.

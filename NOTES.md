# Notes

## Open questions
- Rule 9 falls short in one case, which README.md gives under "Under strain": Stet keeps about half of
  the memory of a copy's waiting handlers while one from their peak is unfinished. Only a limit on how
  many handlers a copy runs at once would avoid that, and it would break rule 4. Is that acceptable?

## Rules that must always hold
1. One request never uses two versions of the same component.
2. An old copy is retired as soon as no unfinished request that has used it, or is held to it, could
   still reach it, and never sooner.
3. Every accepted request gets exactly one reply, even if a handler panics, memory runs short or the
   runtime stops. A brief shortage of memory fails no call that's only waiting in a mailbox, whatever
   its size.
4. No request waits for an install or a retirement. A handler that waits holds up no other request.
   One that computes holds up only the other calls in its own copy, and whoever waits for those.
   Other components, newer copies and installs go on, as long as there's a thread for each new copy.
5. Nothing that a handler does through this package reaches a component that its graph doesn't
   allow, or a second version of one that its request has used.
6. No request is ever on both sides of a release. It never uses one of its components at a version
   older than the release's, and another at the release's version or a later one.
7. A release goes into service whole or not at all, and no request waits for it or fails because of
   it.
8. A call that a handover moves is handled just once, and a caller that's still waiting gets that
   answer. No request fails because of a handover.
9. Once an overload has passed, the runtime serves as it did before. A backlog's memory comes back,
   even while a few requests that began at its peak are unfinished.
10. No request is accepted once the runtime has been canceled or is past its deadline, unless a
    computing body has delayed that.

## Other rules
- A request is accepted only while `run`'s body is running. `unknown_component` and `not_running`
  mean that it wasn't, unless a handler passed one on, as from an install of its own.
- A handler's `request` is refused for any name, in its cleanups too, and while the runtime is ending.
  If it's canceled or out of time it gets `interrupted` instead. To another runtime, which can't be
  running, it's an outside caller.
- A handler's failure is its call's reply. A panic is the reply `crashed`, and the copy goes on. That
  comes after the handler's cleanups, unless they take more than a second or memory stops them.
- Memory is short once three quarters of its limit is in use. A call then stays first in its mailbox,
  holding up those behind it, while there seems to be no room for its message.
- If memory is short, and a mailbox hasn't moved for a second, the shortage is a lasting one. If a
  handler could still start, that copy stops waiting for room until the shortage ends. If not, or if
  the mailbox stays stuck, its calls are answered with `crashed`, unread, until there's room.
- `tasks.cancel_siblings` in a handler or in `run`'s body reaches no task that it didn't start.
- A context that's used with another runtime's port fails with `call_not_allowed`.
- A request is unfinished until all of its calls have ended, even those that nobody waits for now.
- `done_with` binds only the handler that says it. The callee may still be reached by another path.
- Versions are numbered from 1 for each component.
- If there isn't a thread for each new copy, an install or a release waits until it's canceled or
  reaches its deadline. Later ones wait behind it, even if there are threads enough for them.
- A release that fails holds no request, and gives back its threads.
- A release is refused at once for the first of these: a caller that's canceled or out of time, the
  first name that's unknown or repeated, a size that with the number of components is over 255, and a
  runtime that isn't running.
- A request has used a component once a call has been sent there, even if that's queued or has ended.
  A call that's been moved counts as sent to the copy that it was moved to, and not to the old one.
- A release holds back just the requests that have used one of its components, or are held to one.
  Each is held to the version that was newest just before, in the others that it hasn't used and
  could still reach. A hold that it already has stays as it is.
- `wait_for_release` fails as `wait_for_takeover` does, and panics unless it has a number for each
  name.
- A hold ends as soon as its request can't reach that component. If the request never called there,
  that hold counts for nothing in later releases, though holds that it has led to remain.
- A cancel or a deadline around `run` interrupts the handlers' waits, refuses new requests at once,
  and answers the calls that are still queued with `interrupted`. Neither a busy copy nor a body
  that's waiting in its cleanup delays that.
- The answer of a caller that has crashed is dropped by later calls, or within a second once such
  answers outnumber an eighth of the unanswered calls.
- A runtime can be run only once.

Handovers:
- A handover moves a component's unread calls from its older copies to the newest that's in service,
  even if their callers have stopped waiting. They queue behind that copy's own, with the oldest
  copy's first, and each copy's in order. Nothing else moves a call.
- A request's calls in a copy all move, or all stay. They stay, in their order, if:
  - that copy has taken up any call of the request, even one that has ended;
  - a release has held the request to that copy; or
  - the request has used, or is held to, another component that has been in a release with a newer
    version of this one.
- A handover is refused for the first of these: a caller that's canceled or out of time, a name
  that's unknown, and a runtime that isn't running, which includes one that has begun to end.

The owner has settled these:
- A call stays where moving it would break a rule that must always hold, and a handover lifts no hold.
- A release or a handover may stall other calls briefly, at the lock.
- An empty release never waits, but still fails with `interrupted` or `not_running`.
- An install or a release that fails may use up numbers, unless it's refused at once.
- An install or a release whose caller crashes as it waits still goes into service.
- A new version doesn't change the call graph, so declare every call that any version will make.
- A caller that stops waiting gets `interrupted` as its one reply. The handlers still finish, on the
  request's own versions, and their late answer is dropped.
- A copy hands no state to its successor. State that has to outlast a version belongs in a locked
  port of the program's own.
- Mailboxes have no limit, so overload ends in `crashed` replies at the memory limit, or in Stet
  ending the process.
- A `body` that computes may delay installs, even those that handlers make, and the stop at a cancel
  or a deadline.
- A large message that isn't in a `Frozen` may hold up other traffic while it's copied.

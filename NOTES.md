# Notes

## Open questions
None.

## Rules that must always hold
1. One request never uses two versions of the same component.
2. An old copy is retired as soon as no unfinished request has both used it and could return to it,
   and never sooner.
3. Every accepted request gets exactly one reply, even if a handler panics, memory runs short or the
   runtime stops. A brief shortage of memory fails no call that's only waiting in a mailbox.
4. No request waits for an install or a retirement. A handler that waits holds up no other request.
   One that computes holds up only the other calls in its own copy, and whoever waits for those.
   Other components, newer copies and installs go on, as long as there's a thread for each new copy.
5. Nothing that a handler does through this package reaches a component that its graph doesn't
   allow, or a second version of one that its request has used.

## Other rules
- A request is accepted only while `run`'s body is running. `unknown_component` and `not_running`
  mean that it wasn't, unless a handler passed one on, as from an install of its own.
- A handler's `request` is refused for any name, in its cleanups too, and while the runtime is ending.
  If it's canceled or out of time it gets `interrupted` instead. To another runtime, which can't be
  running, it's an outside caller.
- A handler's failure is its call's reply. A panic is the reply `crashed`, and the copy goes on. That
  comes after the handler's cleanups, unless they take more than a second or memory stops them.
- If three quarters of the memory limit is in use, and a mailbox hasn't moved for a second, its calls
  are answered with `crashed`, unread, until there's room.
- `tasks.cancel_siblings` in a handler or in `run`'s body reaches no task that it didn't start.
- A context that's used with another runtime's port fails with `call_not_allowed`.
- A request is unfinished until all of its calls have ended, even those that nobody waits for now.
- `done_with` binds only the handler that says it. The callee may still be reached by another path.
- Versions are numbered from 1 for each component. An install that fails may use up a number.
- If no thread can be had, `install` waits for one until it's canceled or reaches its deadline.
- A cancel or a deadline around `run` interrupts the handlers' waits, refuses new requests at once,
  and answers the calls that are still queued with `interrupted`.
- A runtime can be run only once.

The owner has settled these:
- A new version doesn't change the call graph, so declare every call that any version will make.
- A caller that stops waiting gets `interrupted` as its one reply. The handlers still finish, on the
  request's own versions, and their late answer is dropped.
- A copy hands no state to its successor. State that has to outlast a version belongs in a locked
  port of the program's own.
- Mailboxes have no limit, so overload ends in `crashed` replies at the memory limit, or in Stet
  ending the process.
- A `body` that computes may delay installs, even those that handlers make.
- A large message that isn't in a `Frozen` may hold up other traffic while it's copied.

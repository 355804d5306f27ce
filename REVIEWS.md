# Reviews

## 2027-01-08, after handovers
Two bugs, both small. No request mixed versions, was split by a release, or lost its reply.

Tried, with built programs on real threads:
- 120,000 random requests on a graph with cycles, from 4 to 30,000 clients, amid installs, overlapping
  releases, handovers (from handlers too), timeouts and panics. A separate journal checked each call.
- The order and count of moved calls, with old and new copies that compute or wait.
- Callers that a CPU or memory limit stops, and requests from a crashed caller's cleanup.
- Brief shortages of memory with messages of 0 to 8 MiB, and a long one across eight components.
- A chain of 100,000 calls, 200,000 waiting handlers, 500,000 installs in turn, and too few file
  descriptors for the threads.

### Bugs
**1. A brief shortage of memory fails a waiting call whose message is large.**
- Input: the memory limit is 64 MiB. Tax is the only component, and is idle. Its handler returns the
  size of its message, a `List<u8>`. The body holds 50 MiB for 200 ms, and 50 ms into that it sends
  one request of 8 MiB.
- Right: the size, once the memory is free. Rule 3 in NOTES.md says that a brief shortage fails no
  call that's only waiting in a mailbox, and a mailbox has to stick for a second first.
- Seen: `crashed("tax", 1)` after 10 ms, and the handler never began, in 10 runs of 10. If the body
  holds 56 MiB, which is a worse shortage, the same request waits and is served. With 56 MiB held and
  ten requests of 1 MiB at once, one or two failed in this way in 3 runs of 10.

**2. A runtime that's past its deadline still accepts requests, if all of its copies are computing
and its body is winding down.**
- Input: tax is the only component. `run` is inside `tasks.limit_waits(500ms, …)`. Its body sleeps
  until that deadline, and then takes 4 s more in `as_cleanup`. Tasks beside the run send A at 100 ms,
  on which tax computes for 3 s, then B at 200 ms, and C at 1 s.
- Right: B gets `interrupted` at 500 ms, and C gets `not_running` at once. NOTES.md says that a
  deadline "refuses new requests at once, and answers the calls that are still queued". That's what
  happens if the body returns promptly.
- Seen: at 1 s `Shop.is_running()` is true, and C is accepted. B and C both wait until 3.1 s, and then
  get `interrupted`.

### For the owner to decide
- **Two ordinary backlogs can't be handed over.** Both are as NOTES.md says, and the caller sees only
  a count of 0. With 200 orders and a version that computes for 20 ms, the handover at 100 ms moves
  nothing, and the orders take 4 s, where a backlog that moves takes 120 ms:
  - The slow pricing declares tax, and its fix is a release of pricing and tax. No waiting order has
    been begun by any handler. This is the second open question in NOTES.md.
  - Each order has already had one quick answer from the slow tax, and is waiting for a second. Moving
    these would break rule 1.
- **Thousands of installs that wait at once are very slow.** From tasks of the body, 1,000 take 0.3 s,
  4,000 take 15 s, and 8,000 take two minutes, where 8,000 in turn take 66 ms. Meanwhile a client of
  an unrelated component, in the body too, falls from 57,000 requests a second to 140. It isn't listed
  as a bug, since a shop is unlikely to have that many at once.

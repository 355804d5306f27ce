# Reviews

## 2027-01-08, after handovers
Two bugs, both small. No request mixed versions, was split by a release, or lost its reply.

Tried, with built programs on real threads:
- 120,000 random requests on a graph with cycles, from 4 to 30,000 clients, amid installs, overlapping
  releases, handovers (from handlers too), timeouts and panics. A separate journal checked each call.
- The order and count of moved calls, with old and new copies that compute or wait.
- Callers that a CPU or memory limit stops, and requests from a crashed caller's cleanup.
- Brief shortages of memory with messages of 0 to 8 MiB, and a long one across eight components.
- A chain of 100,000 calls, 200,000 waiting handlers, 500,000 installs in turn, and too few file
  descriptors for the threads.

### Bugs
**1. A brief shortage of memory fails a waiting call whose message is large.**
- Input: the memory limit is 64 MiB. Tax is the only component, and is idle. Its handler returns the
  size of its message, a `List<u8>`. The body holds 50 MiB for 200 ms, and 50 ms into that it sends
  one request of 8 MiB.
- Right: the size, once the memory is free. Rule 3 in NOTES.md says that a brief shortage fails no
  call that's only waiting in a mailbox, and a mailbox has to stick for a second first.
- Seen: `crashed("tax", 1)` after 10 ms, and the handler never began, in 10 runs of 10. If the body
  holds 56 MiB, which is a worse shortage, the same request waits and is served. With 56 MiB held and
  ten requests of 1 MiB at once, one or two failed in this way in 3 runs of 10.

**2. A runtime that's past its deadline still accepts requests, if all of its copies are computing
and its body is winding down.**
- Input: tax is the only component. `run` is inside `tasks.limit_waits(500ms, …)`. Its body sleeps
  until that deadline, and then takes 4 s more in `as_cleanup`. Tasks beside the run send A at 100 ms,
  on which tax computes for 3 s, then B at 200 ms, and C at 1 s.
- Right: B gets `interrupted` at 500 ms, and C gets `not_running` at once. NOTES.md says that a
  deadline "refuses new requests at once, and answers the calls that are still queued". That's what
  happens if the body returns promptly.
- Seen: at 1 s `Shop.is_running()` is true, and C is accepted. B and C both wait until 3.1 s, and then
  get `interrupted`.

### For the owner to decide
- **Two ordinary backlogs can't be handed over.** Both are as NOTES.md says, and the caller sees only
  a count of 0. With 200 orders and a version that computes for 20 ms, the handover at 100 ms moves
  nothing, and the orders take 4 s, where a backlog that moves takes 120 ms:
  - The slow pricing declares tax, and its fix is a release of pricing and tax. No waiting order has
    been begun by any handler. This is the second open question in NOTES.md.
  - Each order has already had one quick answer from the slow tax, and is waiting for a second. Moving
    these would break rule 1.
- **Thousands of installs that wait at once are very slow.** From tasks of the body, 1,000 take 0.3 s,
  4,000 take 15 s, and 8,000 take two minutes, where 8,000 in turn take 66 ms. Meanwhile a client of
  an unrelated component, in the body too, falls from 57,000 requests a second to 140. It isn't listed
  as a bug, since a shop is unlikely to have that many at once.

## 2027-01-08, a second look
Two more bugs, both about a backlog's memory. The two above are still open, and weren't tried again.

Tried on real threads, from a separate project that adds this one as a trusted package:
- What's left after a peak: backlogs of up to 1.2 million calls under memory limits, 254 old copies,
  300 versions of 4 MB, and 2,000 runs in turn. Handovers of large backlogs near the limit.
- Crashes: stack overflows, cleanups that panic twelve deep, 20,000 panics at once, and a panic 7 s
  after a deadline. A deadline with 100,000 requests four calls deep. Each got its one reply.
- A handler that waits in a copy whose mailbox is never empty, 254 components beside parallel loops
  and `cores.compute`, callers in `isolated` beside the run, and a message nested two million deep.
- The README's first example and its quotes, and the misuses that it says the compiler refuses.

### Bugs
**1. After an overload has passed, every request to every component can go on failing for good.**
- Input: the memory limit is 64 MiB. Messages and replies are Ints. Tax 1 computes for 20 ms on each
  call, and shipping answers at once. 500 tasks of the body send 170,000 requests to tax in all, and
  give up on each after 10 ms. Then a tax 2 that answers at once is installed, and the backlog is
  handed over. Five seconds later, one request goes to tax and one to shipping.
- Right: both are served. No call is unanswered or uncollected, tax 1 is retired, and the program
  holds nothing of its own. NOTES.md has calls answered with `crashed` only "until there's room".
- Seen: both get `crashed`, in 10 runs of 10, and they still did after 90 s. The idle runtime keeps
  65 MiB, which falls to 1 MiB only when it's dropped. With a quick tax 1, the same load leaves 1 MiB.
- 150,000 requests do it too. In the runs with a smaller backlog or a larger limit it served again,
  but still kept over four fifths of its peak: 24 MiB after 50,000 calls, and 421 of 512 MiB after
  1.25 million.

**2. A handover of a large backlog crashes requests to an unrelated component.**
- Input: the memory limit is 512 MiB, and a message is a record of 128 Ints. Tax 1 is computing, with
  250,000 calls waiting whose callers have given up. That's 355 MiB, which is under three quarters of
  the limit. Tax 2 is installed. Twenty clients then make 2,000 requests to shipping, whose handler
  sleeps for 5 ms, and 100 ms into that, tax is handed over and tax 1 goes on.
- Right: all 2,000 are served. Rule 8 and the ticket say that no request fails because of a handover.
  With the handover left out, they all are, in 10 runs of 10.
- Seen: 20 get `crashed("shipping", 1)`, in 9 runs of 10. The log says that 602 MB was in use at that
  moment. It also happened, less often, with 120,000 calls under a limit of 256 MiB.

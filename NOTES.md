# Notes

## Open questions
- **May a new version change the call graph?** For now it may not. A new edge could lead a request
  back to a copy that was retired because the request couldn't return. So declare every call that
  any version will make.
- **What is the one reply of a caller that stops waiting?** It's the failure `interrupted`. The
  handlers still finish, on the request's own versions, and their late answer is dropped.
- **Does a copy hand state to its successor?** No, since the two run side by side. State that has to
  outlast a version belongs in a locked port of the program's own.

## Rules that must always hold
1. One request never uses two versions of the same component.
2. An old copy is retired as soon as no unfinished request has both used it and could return to it,
   and never sooner.
3. Every accepted request gets exactly one reply, even if a handler panics or the runtime stops.
4. No request waits for an install or a retirement, and a slow request holds up no other.
5. A component only calls those that the graph says it may.

## Other rules

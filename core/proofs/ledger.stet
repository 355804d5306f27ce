// Lemmas about releases and moves.

part of ledger

import ../component_set { ComponentSet }
import ../roster { Roster }
import ../trail { CopyId, Trail }

// A request that a release has held is in step with that release too.
proof fn stays_in_step(
  slot: Trail?,
  before: [Roster],
  after: [Roster],
  releases: [List<CopyId>],
  release: List<CopyId>,
  retired: [CopyId],
) {
  require is_in_step(slot, before, releases), is_ready_for(slot, release)
  require installs(before, after, release, retired)
  claim is_in_step(slot, after, releases + [release])
}

// A request that may move isn't tied to anything that was released with a newer version of its
// copy.
proof fn skips_no_release(ledger: Ledger, request: Size, from: CopyId) {
  require ledger.may_move(request, from)
  claim ledger.requests.get(request) is some(trail) and every a: CopyId {
    every b: CopyId {
      if came_together(ledger.releases, a, b) {
        has_come(ledger.rosters, a)
          and (b.component != from.component
            or b.version <= from.version
            or a.component == from.component
            or not trail.is_tied_to(a.component))
      }
    }
  }
}

// Calls are counted by their requests and their reaches, and a move changes neither.
proof fn still_counts_open_calls(before: Ledger, after: Ledger, sent: Visit, visit: Visit) {
  require visit.is_redirected(sent, visit.to), visit.to.component == sent.to.component
  require after.open == without_one(before.open, sent) + [visit],
    identical(after.graph, before.graph)
  require every request: Size {
    after.requests.get(request)?.is_finished() == before.requests.get(request)?.is_finished()
      and every reach: ComponentSet {
        calls_in(after.requests, request, reach) == calls_in(before.requests, request, reach)
      }
  }

  claim if before.counts_open_calls() and before.open.has(sent) { after.counts_open_calls() }
}

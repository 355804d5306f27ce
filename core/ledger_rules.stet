// What follows from the ledger's claims, and the words that they use. None of this is compiled.

part of ledger

import ./component_set { ComponentId, ComponentSet }
import ./graph { Graph }
import ./roster { Roster }
import ./slab { Slab }
import ./trail { CopyId, Trail }

// The rule for retiring, in the spec's words: a copy is in service exactly if it's the newest, or
// an unfinished request has used it or is held to it, and could reach it by the declared calls.
pub proof fn kept_exactly_while_needed(ledger: Ledger, id: CopyId) {
  require ledger.tracks_open_calls()
  claim ledger.is_in_service(id)
    == (ledger.is_newest(id) or any visit in ledger.open {
      ledger.is_bound_to(visit.request, id)
        and ledger.graph.could_reach(visit.to.component, visit.callees, id.component)
    })

  if id.component < ledger.rosters.size {
    roster.kept_while_counted(ledger.rosters[id.component], id.version)
  }

  prove every visit in ledger.open { calls_in(ledger.requests, visit.request, visit.reach) > 0 }
  prove every request in 0..ledger.requests.slots().size {
    (ledger.requests.slots()[request] is some(kept) and kept.pins.has(id))
      == (ledger.is_bound_to(request, id)
        and any visit in ledger.open { visit.request == request and visit.reach.has(id.component) })
  } by {
    if ledger.requests.slots()[request] is some(found) {
      trail.future_is_of_open_calls(found, id.component)
    }
  }
}

// The harms: no call is ever left in a retired copy, and no two calls of a request are ever in
// different versions of a component.
pub proof fn open_calls_are_safe(ledger: Ledger, a: Visit, b: Visit) {
  require ledger.tracks_open_calls(), ledger.open.has(a), ledger.open.has(b)
  claim ledger.is_in_service(a.to)
  claim if a.request == b.request and a.to.component == b.to.component { a.to == b.to }

  kept_exactly_while_needed(ledger, a.to)
}

// The harm that releases are for: no request uses one of a release's components at an older version
// than the release's, and another at the release's version or a later one.
pub proof fn no_request_is_split(ledger: Ledger, request: Size, release: List<CopyId>) {
  require ledger.releases.has(release)
  claim not (ledger.has_used_older(request, release) and ledger.has_used_newer(request, release))
}

// The harm that a handover could do: whatever has been moved, the copies that have read a request's
// calls are among those that it counts as having used, and have one version of each component.
pub proof fn no_handover_mixes_versions(ledger: Ledger, request: Size, a: CopyId, b: CopyId) {
  require ledger.read_by(request).has(a), ledger.read_by(request).has(b)
  claim ledger.used_by(request).has(a)
  claim if a.component == b.component { a == b }
}

// The words that the claims use

pub spec fn Ledger.is_in_service(self, id: CopyId) -> Bool { is_listed(@rosters, id) }

pub spec fn Ledger.is_newest(self, id: CopyId) -> Bool { is_listed_last(@rosters, id) }

// The copies that an unfinished request has been routed or moved to, in order.
pub spec fn Ledger.used_by(self, request: Int) -> [CopyId] {
  if @requests.get(request) is some(trail) { trail.used } else { [] }
}

// The copies that releases have held an unfinished request to. A hold lasts while its copy is in
// reach.
pub spec fn Ledger.held_by(self, request: Int) -> [CopyId] {
  if @requests.get(request) is some(trail) { trail.held } else { [] }
}

// The copies that have read an unfinished request's calls.
pub spec fn Ledger.read_by(self, request: Int) -> [CopyId] {
  if @requests.get(request) is some(trail) { trail.read_by } else { [] }
}

// The rule for handovers: whether a request's calls in this copy can go to the newest.
pub spec fn Ledger.may_move(self, request: Int, from: CopyId) -> Bool {
  @requests.get(request) is some(trail)
    and trail.is_unsettled_in(from.component)
    and every other: ComponentId {
      not (is_partner_since(@releases, from, other) and trail.is_tied_to(other))
    }
}

// Whether a call that was `sent` now goes to the newest copy if it could move, and otherwise
// nothing has changed.
pub spec fn Ledger.has_moved_call(self, before: Ledger, sent: Visit, visit: Visit) -> Bool {
  visit.is_redirected(sent, visit.to)
    and visit.to.component == sent.to.component
    and if before.may_move(sent.request, sent.to) {
      @is_newest(visit.to) and @open == without_one(before.open, sent) + [visit]
    } else {
      visit.to == sent.to and identical(self, before)
    }
}

// Whether a call that could move counts as sent to this copy and not to the old one, and nothing
// else about any request has changed.
spec fn Ledger.has_moved_request(self, before: Ledger, sent: Visit, to: CopyId) -> Bool {
  moves = before.may_move(sent.request, sent.to)
  every request: Size {
    @held_by(request) == before.held_by(request)
      and @read_by(request) == before.read_by(request)
      and every id: CopyId {
        is_moved = moves and request == sent.request and id.component == to.component
        @used_by(request).has(id)
            == (if is_moved { id == to } else { before.used_by(request).has(id) })
          and @may_move(request, id) == before.may_move(request, id)
      }
  }
}

// Whether it's the same call as `before`, and goes to this copy.
pub spec fn Visit.is_redirected(self, before: Visit, to: CopyId) -> Bool {
  self == Visit { ..before, to }
}

// Whether `other` has been in a release with a newer version of this copy's component.
spec fn is_partner_since(releases: [List<CopyId>], id: CopyId, other: ComponentId) -> Bool {
  other != id.component and any release in releases {
    trail.has_copy_of(release, other) and any newer in release {
      newer.component == id.component and newer.version > id.version
    }
  }
}

pub spec fn Ledger.is_bound_to(self, request: Int, id: CopyId) -> Bool {
  @used_by(request).has(id) or @held_by(request).has(id)
}

spec fn Ledger.has_used_older(self, request: Int, release: [CopyId]) -> Bool {
  any used in @used_by(request) {
    any id in release { used.component == id.component and used.version < id.version }
  }
}

spec fn Ledger.has_used_newer(self, request: Int, release: [CopyId]) -> Bool {
  any used in @used_by(request) {
    any id in release {
      used.component == id.component and used.version >= id.version
    }
  }
}

spec fn Ledger.has_same_past(self, before: Ledger, request: Int) -> Bool {
  @used_by(request) == before.used_by(request)
    and @held_by(request) == before.held_by(request)
    and @read_by(request) == before.read_by(request)
}

// Whether a release has given a request just the holds that it was due, each on the copy that was
// the newest before.
spec fn Ledger.has_held_for(self, before: Ledger, request: Int, release: [CopyId]) -> Bool {
  @used_by(request) == before.used_by(request)
    and @read_by(request) == before.read_by(request)
    and every id: CopyId {
      @held_by(request).has(id)
        == (before.held_by(request).has(id)
          or (before.is_newest(id)
            and before.requests.get(request) is some(trail)
            and trail.is_due_a_hold(release, id.component)))
    }
}

spec fn has_held(before: Trail?, after: Trail?, replaced: [CopyId]) -> Bool {
  was = before else return after is none
  after is some(trail) and trail.has_held(was, replaced)
}

// Whether a request relies on no copy that's yet to come, and no release can split it.
spec fn is_in_step(slot: Trail?, rosters: [Roster], releases: [List<CopyId>]) -> Bool {
  trail = slot else return true
  (every id: CopyId {
    if trail.relies_on(id) { has_come(rosters, id) }
  })
    and every a: CopyId {
      every b: CopyId {
        if came_together(releases, a, b) { trail.keeps_together(a, b) }
      }
    }
}

// Whether a request has all the holds that it needs, for a release of these copies' components.
spec fn is_ready_for(slot: Trail?, release: [CopyId]) -> Bool {
  if slot is some(trail) { trail.is_ready_for(release) } else { true }
}

spec fn came_together(releases: [List<CopyId>], a: CopyId, b: CopyId) -> Bool {
  any release in releases { release.has(a) and release.has(b) }
}

spec fn is_installed(rosters: [Roster], release: [CopyId]) -> Bool {
  every id in release { has_come(rosters, id) }
}

// Whether its component has had this version, or a later one.
spec fn has_come(rosters: [Roster], id: CopyId) -> Bool {
  id.component < rosters.size
    and rosters[id.component].newest() is some(newest)
    and id.version <= newest
}

// Whether the requests' trails count exactly the calls that are open.
pub spec fn Ledger.tracks_open_calls(self) -> Bool {
  (every visit in @open { @used_by(visit.request).has(visit.to) }) and @counts_open_calls()
}

// The same, partway through a handover, when some calls have yet to follow their requests.
pub spec fn Ledger.tracks_open_calls_mid_handover(self, component: ComponentId) -> Bool {
  @counts_open_calls() and every visit in @open {
    @used_by(visit.request).has(visit.to)
      or (visit.to.component == component
        and @may_move(visit.request, visit.to)
        and any id in @used_by(visit.request) { id.component == component and @is_newest(id) })
  }
}

spec fn Ledger.counts_open_calls(self) -> Bool {
  (every visit in @open { is_exact(@graph, visit) })
    and (every slot in @requests.slots() {
      if slot is some(trail) { not trail.is_finished() }
    })
    and @has_equal_counts()
}

spec fn Ledger.has_equal_counts(self) -> Bool {
  every request: Size {
    every reach: ComponentSet {
      calls_in(@requests, request, reach) == visits_in(@open, request, reach)
    }
  }
}

spec fn calls_in(requests: Slab<Trail>, request: Int, reach: ComponentSet) -> Int {
  if requests.get(request) is some(trail) { trail.calls_with(reach) } else { 0 }
}

spec fn visits_in(visits: [Visit], request: Int, reach: ComponentSet) -> Int {
  visits.count(visit => visit.request == request and visit.reach == reach)
}

pub spec fn Ledger.is_open(self, visit: Visit) -> Bool { @tracks_open_calls() and @open.has(visit) }

// Whether a call may only make declared calls, and its reach is just where those can lead.
spec fn is_exact(graph: Graph, visit: Visit) -> Bool {
  every id: ComponentId {
    visit.reach.has(id) == graph.could_reach(visit.to.component, visit.callees, id)
      and (graph.allows(visit.to.component, id) or not visit.callees.has(id))
  }
}

pub spec fn without_one(visits: [Visit], visit: Visit) -> [Visit] {
  opaque

  claim result.size == visits.size - Int(visits.has(visit))
  claim every other in result { visits.has(other) }
  claim if visits.has(visit) {
    every other: Visit {
      result.count_of(other) == visits.count_of(other) - Int(other == visit)
    }
  }

  claim if visits.has(visit) {
    every request: Size {
      every reach: ComponentSet {
        visits_in(result, request, reach)
          == visits_in(visits, request, reach)
            - Int(visit.request == request and visit.reach == reach)
      }
    }
  }

  if visits.find_where(each => each == visit) is some(at) { visits.without(at) } else { visits }
}

// Whether this is the version that the request has used or is held to, or else the newest.
pub spec fn Ledger.is_right_copy(self, request: Int, to: CopyId) -> Bool {
  (every id in @used_by(request) { id.component != to.component or id == to })
    and (every id in @held_by(request) { id.component != to.component or id == to })
    and (@is_bound_to(request, to) or @is_newest(to))
    and @is_in_service(to)
}

// Whether a step sends a call to the right copy, records that for its request alone, and retires
// nothing.
spec fn routes(before: Ledger, after: Ledger, visit: Visit) -> Bool {
  before.is_right_copy(visit.request, visit.to)
    and after.used_by(visit.request) == before.used_by(visit.request) + [visit.to]
    and (every other: Size {
      other == visit.request or after.used_by(other) == before.used_by(other)
    })
    and (every request: Size { after.held_by(request) == before.held_by(request) })
    and (every request: Size { after.read_by(request) == before.read_by(request) })
    and retires(before, after, [])
}

// Whether a step takes just these copies out of service, and lists each once.
pub spec fn retires(before: Ledger, after: Ledger, retired: [CopyId]) -> Bool {
  retires_from(before.rosters, after.rosters, retired)
}

spec fn retires_from(before: [Roster], after: [Roster], retired: [CopyId]) -> Bool {
  every id: CopyId {
    retired.count_of(id) == Int(is_listed(before, id)) - Int(is_listed(after, id))
      and is_listed_last(after, id) == is_listed_last(before, id)
      and has_come(after, id) == has_come(before, id)
  }
}

// Whether a step makes just a release's copies the newest, and takes just `retired` out of service.
spec fn installs(before: [Roster], after: [Roster], release: [CopyId], retired: [CopyId]) -> Bool {
  after.size == before.size
    and (every id in release {
      is_listed_last(after, id) and not is_listed(before, id) and not has_come(before, id)
    })
    and (every component: ComponentId {
      component >= before.size
        or trail.has_copy_of(release, component)
        or identical(after[component], before[component])
    })
    and every id: CopyId {
      counted(after, id) == counted(before, id)
        and is_listed(after, id)
          == (release.has(id) or (is_listed(before, id) and not retired.has(id)))
        and retired.count_of(id) <= Int(is_listed(before, id))
    }
}

spec fn is_listed(rosters: [Roster], id: CopyId) -> Bool {
  id.component < rosters.size and rosters[id.component].has(id.version)
}

spec fn is_listed_last(rosters: [Roster], id: CopyId) -> Bool {
  id.component < rosters.size and rosters[id.component].newest() == id.version
}

spec fn counted(rosters: [Roster], id: CopyId) -> Int {
  if id.component < rosters.size { rosters[id.component].requests_on(id.version) } else { 0 }
}

spec fn pinning(trails: [Trail?], id: CopyId) -> Int {
  trails.count(slot => slot is some(trail) and trail.pins.has(id))
}

// Version consistency, with no threads or messages: which copy each call goes to, and which copies
// each step retires.

import ./component_set { ComponentId, ComponentSet }
import ./graph { Graph }
import ./roster { Roster }
import ./slab { Slab }
import ./trail { CopyId, Trail }

// One unfinished call. It's unique, so that it can't be ended twice.
pub unique type Visit {
  pub readonly to: CopyId,
  pub readonly request: Size,
  // The components that it may still call directly.
  callees: ComponentSet,
  reach: ComponentSet,
}

pub fn Visit.may_call(self, component: ComponentId) -> Bool { @callees.has(component) }

pub type Ledger {
  pub readonly graph: Graph,
  pub readonly rosters: List<Roster>,
  requests: Slab<Trail>,
  // The calls that have begun and not ended.
  pub readonly open: ProofOnly<List<Visit>> = proof_only([]),
}
  claim @rosters.size == @graph.names.size

  // A copy's count is the number of requests that pin it.
  claim every id: CopyId { counted(@rosters, id) == pinning(@requests.slots, id) }

  // The methods that are left out claim this too, as long as the call that they're given is open.
  claim every pub method except [call, give_up, end] {
    if (old self).tracks_open_calls() { @tracks_open_calls() }
  }
  claim every method { identical(@graph, old @graph) }

// The rule for retiring, in the spec's words: a copy is in service exactly if it's the newest, or
// an unfinished request has used it and could return to it by the declared calls.
pub proof fn kept_exactly_while_needed(ledger: Ledger, id: CopyId) {
  require ledger.tracks_open_calls()
  claim ledger.is_in_service(id)
    == (ledger.is_newest(id) or any visit in ledger.open {
      ledger.used_by(visit.request).has(id)
        and ledger.graph.could_reach(visit.to.component, visit.callees, id.component)
    })

  if id.component < ledger.rosters.size {
    roster.kept_while_counted(ledger.rosters[id.component], id.version)
  }

  prove every request in 0..ledger.requests.slots.size {
    (ledger.requests.slots[request] is some(kept) and kept.pins.has(id))
      == (ledger.used_by(request).has(id)
        and any visit in ledger.open { visit.request == request and visit.reach.has(id.component) })
  } by {
    if ledger.requests.slots[request] is some(found) {
      trail.future_is_of_open_calls(found, id.component)
    }
  }
}

// The harms: no call is ever left in a retired copy, and no two calls of a request are ever in
// different versions of a component.
pub proof fn open_calls_are_safe(ledger: Ledger, a: Visit, b: Visit) {
  require ledger.tracks_open_calls(), ledger.open.has(a), ledger.open.has(b)
  claim ledger.is_in_service(a.to)
  claim if a.request == b.request and a.to.component == b.to.component { a.to == b.to }

  kept_exactly_while_needed(ledger, a.to)
}

// Every component needs a version installed before a request can reach it.
pub fn Ledger.new(take graph: Graph) -> Ledger {
  claim result.open.is_empty() and result.tracks_open_calls()
  claim every id: CopyId { not result.is_in_service(id) }

  Ledger { rosters: List.filled(graph.names.size, Roster()), graph, requests: Slab() }
}

pub fn Ledger.is_idle(self) -> Bool {
  claim if @tracks_open_calls() { result == @open.is_empty() }

  @requests.is_empty()
}

// Sends first visits to `newest` from now on. Returns the copy that this retires, if any.
pub fn Ledger.install(edit self, newest: CopyId) -> CopyId? {
  claim @is_newest(newest) and not (old self).is_in_service(newest)
  claim every id: CopyId {
    id.component == newest.component or @is_newest(id) == (old self).is_newest(id)
  }

  claim if result is some(id) { (old self).is_in_service(id) }
  claim every id: CopyId {
    @is_in_service(id) == (id == newest or ((old self).is_in_service(id) and result != id))
  }

  claim identical(@requests, old @requests) and @open == old @open

  // allow(slow-guard): a component has few copies, and installs are rare
  CopyId { ..newest, version: try @rosters[newest.component].install(newest.version) }
}

// Begins a request, with a call to `component`.
pub fn Ledger.begin(edit self, component: ComponentId) -> Visit {
  claim result.to.component == component and (old self).used_by(result.request).is_empty()
  claim routes(old self, self, result)
  claim @open == old @open + [result] and result.callees == @graph.callees[component]

  request = @requests.insert(Trail(@graph.reach[component]))
  @route(request, component)
}

// Adds a call from `caller` to its request.
pub fn Ledger.call(edit self, caller: Visit, component: ComponentId) -> Visit {
  require caller.may_call(component)
  claim if (old self).is_open(caller) { @tracks_open_calls() }
  claim @open == old @open + [result] and result.callees == @graph.callees[component]
  claim result.to.component == component and result.request == caller.request
  claim routes(old self, self, result)

  // allow(slow-guard): Trail's proof relies on this check, and a request has few outlooks
  @requests.at(caller.request).open(@graph.reach[component])
  @route(caller.request, component)
}

// Records that `visit` won't call `component` again, and returns the copies that this retires.
pub fn Ledger.give_up(edit self, edit visit: Visit, component: ComponentId) -> List<CopyId> {
  claim if (old self).is_open(old visit) { @tracks_open_calls() }
  claim retires(old self, self, result)
  claim every request: Size { @used_by(request) == (old self).used_by(request) }
  claim @open == without_one(old @open, old visit) + [visit]
  claim visit.to == old visit.to and visit.request == old visit.request
  claim every id: ComponentId {
    visit.may_call(id) == ((old visit).may_call(id) and id != component)
  }

  @open = proof_only(without_one(@open, visit))
  visit.callees.remove(component)
  wider = replace(edit visit.reach, @graph.reach_through(visit.to.component, visit.callees))
  @open = proof_only(@open + [visit])

  // allow(slow-guard): as in `call`
  @requests.at(visit.request).open(visit.reach)
  prove every request: Size {
    every reach: ComponentSet {
      calls_in(@requests, request, reach)
        == calls_in(old @requests, request, reach)
          + Int(visit.request == request and visit.reach == reach)
    }
  }

  retired = @close(visit.request, wider)
  prove if (old self).is_open(old visit) {
    every request: Size {
      every reach: ComponentSet {
        calls_in(@requests, request, reach) == visits_in(@open, request, reach)
      }
    }
  }

  prove if (old self).is_open(old visit) { calls_in(@requests, visit.request, visit.reach) > 0 }
  retired
}

// Ends a call, and returns the copies that this retires. A request ends with its last call, which
// needn't be the one that began it, since a caller can stop waiting.
pub fn Ledger.end(edit self, take visit: Visit) -> List<CopyId> {
  claim if (old self).is_open(old visit) { @tracks_open_calls() }
  claim retires(old self, self, result)
  claim @open == without_one(old @open, old visit)

  // A request's versions aren't forgotten until its last call has ended.
  claim if (old self).is_open(old visit) {
    every other in @open { @used_by(other.request) == (old self).used_by(other.request) }
  }

  @open = proof_only(without_one(@open, visit))
  retired = @close(visit.request, visit.reach)
  prove every other in @open { visits_in(@open, other.request, other.reach) > 0 }
  prove if (old self).is_open(visit) {
    every request: Size {
      every reach: ComponentSet {
        calls_in(@requests, request, reach) == visits_in(@open, request, reach)
      }
    }
  }

  if @requests.at(visit.request).is_finished() { _ = @requests.remove(visit.request) }
  retired
}

fn Ledger.route(edit self, request: Size, component: ComponentId) -> Visit {
  claim result.to.component == component and result.request == request
  claim routes(old self, self, result)
  claim is_exact(@graph, result)

  proof graph.reach_is_through_callees(@graph, component)
  edit roster = @rosters[component]
  version = roster.newest() else panic("every component has been installed")

  // allow(slow-guard): as in `call`
  route = @requests.at(request).route(CopyId { component, version })
  if route.is_first_visit { roster.pin_newest() }
  visit = Visit {
    to: route.to,
    request,
    callees: @graph.callees[component],
    reach: @graph.reach[component],
  }

  @open = proof_only(@open + [visit])
  visit
}

fn Ledger.close(edit self, request: Size, reach: ComponentSet) -> List<CopyId> {
  claim retires(old self, self, result)
  claim every other: Size { @used_by(other) == (old self).used_by(other) }
  claim every other: Size {
    other == request or identical(@requests.get(other), (old @requests).get(other))
  }

  claim every other: Size {
    every set: ComponentSet {
      calls_in(@requests, other, set)
        == calls_in(old @requests, other, set) - Int(other == request and set == reach)
    }
  }

  released = @requests.at(request).close(reach)
  unpin_all(edit @rosters, released)
}

fn unpin_all(edit rosters: [Roster], released: [CopyId]) -> List<CopyId> {
  claim every id: CopyId {
    counted(rosters, id) == counted(old rosters, id) - released.count_of(id)
  }

  claim retires_from(old rosters, rosters, result)

  var retired = List<CopyId>()
  for done, pin in released {
    invariant every id: CopyId {
      counted(rosters, id) == counted(old rosters, id) - released[..done].count_of(id)
    }

    // The list so far is just the copies that have left their rosters.
    invariant retires_from(old rosters, rosters, retired)

    if rosters[pin.component].unpin(pin.version) { retired.push(pin) }
  }

  retired
}

// The words that the claims use

pub spec fn Ledger.is_in_service(self, id: CopyId) -> Bool { is_listed(@rosters, id) }

pub spec fn Ledger.is_newest(self, id: CopyId) -> Bool { is_listed_last(@rosters, id) }

// The copies that an unfinished request has been routed to, in order.
pub spec fn Ledger.used_by(self, request: Int) -> [CopyId] {
  if @requests.get(request) is some(trail) { trail.used } else { [] }
}

// Whether the requests' trails count exactly the calls that are open.
pub spec fn Ledger.tracks_open_calls(self) -> Bool {
  (every visit in @open {
    @used_by(visit.request).has(visit.to) and is_exact(@graph, visit)
  })
    and (every slot in @requests.slots {
      if slot is some(trail) { not trail.is_finished() }
    })
    and every request: Size {
      every reach: ComponentSet {
        calls_in(@requests, request, reach) == visits_in(@open, request, reach)
      }
    }
}

spec fn calls_in(requests: Slab<Trail>, request: Int, reach: ComponentSet) -> Int {
  if requests.get(request) is some(trail) { trail.calls_with(reach) } else { 0 }
}

spec fn visits_in(visits: [Visit], request: Int, reach: ComponentSet) -> Int {
  visits.count(visit => visit.request == request and visit.reach == reach)
}

pub spec fn Ledger.is_open(self, visit: Visit) -> Bool { @tracks_open_calls() and @open.has(visit) }

// Whether a call may only make declared calls, and its reach is just where those can lead.
spec fn is_exact(graph: Graph, visit: Visit) -> Bool {
  every id: ComponentId {
    visit.reach.has(id) == graph.could_reach(visit.to.component, visit.callees, id)
      and (graph.allows(visit.to.component, id) or not visit.callees.has(id))
  }
}

pub spec fn without_one(visits: [Visit], visit: Visit) -> [Visit] {
  opaque

  claim result.size == visits.size - Int(visits.has(visit))
  claim every other in result { visits.has(other) }
  claim if visits.has(visit) {
    every other: Visit {
      result.count_of(other) == visits.count_of(other) - Int(other == visit)
    }
  }

  claim if visits.has(visit) {
    every request: Size {
      every reach: ComponentSet {
        visits_in(result, request, reach)
          == visits_in(visits, request, reach)
            - Int(visit.request == request and visit.reach == reach)
      }
    }
  }

  if visits.find_where(each => each == visit) is some(at) { visits.without(at) } else { visits }
}

// Whether this is the version that the request has used, or the newest if it has used none.
pub spec fn Ledger.is_right_copy(self, request: Int, to: CopyId) -> Bool {
  (every id in @used_by(request) { id.component != to.component or id == to })
    and (@used_by(request).has(to) or @is_newest(to))
    and @is_in_service(to)
}

// Whether a step sends a call to the right copy, records that for its request alone, and retires
// nothing.
spec fn routes(before: Ledger, after: Ledger, visit: Visit) -> Bool {
  before.is_right_copy(visit.request, visit.to)
    and after.used_by(visit.request) == before.used_by(visit.request) + [visit.to]
    and (every other: Size {
      other == visit.request or after.used_by(other) == before.used_by(other)
    })
    and retires(before, after, [])
}

// Whether a step takes just these copies out of service, and lists each once.
pub spec fn retires(before: Ledger, after: Ledger, retired: [CopyId]) -> Bool {
  retires_from(before.rosters, after.rosters, retired)
}

spec fn retires_from(before: [Roster], after: [Roster], retired: [CopyId]) -> Bool {
  every id: CopyId {
    retired.count_of(id) == Int(is_listed(before, id)) - Int(is_listed(after, id))
      and is_listed_last(after, id) == is_listed_last(before, id)
  }
}

spec fn is_listed(rosters: [Roster], id: CopyId) -> Bool {
  id.component < rosters.size and rosters[id.component].has(id.version)
}

spec fn is_listed_last(rosters: [Roster], id: CopyId) -> Bool {
  id.component < rosters.size and rosters[id.component].newest() == id.version
}

spec fn counted(rosters: [Roster], id: CopyId) -> Int {
  if id.component < rosters.size { rosters[id.component].requests_on(id.version) } else { 0 }
}

spec fn pinning(trails: [Trail?], id: CopyId) -> Int {
  trails.count(slot => slot is some(trail) and trail.pins.has(id))
}

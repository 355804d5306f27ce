// Version consistency, with no threads or messages: which copy each call goes to, and which copies
// each step retires.

import ./component_set { ComponentId, ComponentSet }
import ./graph { Graph }
import ./roster { Roster }
import ./slab { Slab }
import ./trail { CopyId, Trail }

// One unfinished call. It's unique, so that it can't be ended twice.
pub unique type Visit {
  pub readonly to: CopyId,
  request: Size,
  // The components that it may still call directly.
  callees: ComponentSet,
  reach: ComponentSet,
}

pub fn Visit.may_call(self, component: ComponentId) -> Bool { @callees.has(component) }

pub type Ledger {
  pub readonly graph: Graph,
  pub readonly rosters: List<Roster>,
  requests: Slab<Trail>,
}
  claim @rosters.size == @graph.names.size

  // A copy's count is the number of requests that pin it.
  claim every id: CopyId { counted(@rosters, id) == pinning(@requests.slots, id) }

// Every component needs a version installed before a request can reach it.
pub fn Ledger.new(take graph: Graph) -> Ledger {
  Ledger { rosters: List.filled(graph.names.size, Roster()), graph, requests: Slab() }
}

pub fn Ledger.is_idle(self) -> Bool { @requests.is_empty() }

// Sends first visits to `newest` from now on. Returns the copy that this retires, if any.
pub fn Ledger.install(edit self, newest: CopyId) -> CopyId? {
  claim @is_newest(newest) and not (old self).is_in_service(newest)
  claim every id: CopyId {
    id.component == newest.component or @is_newest(id) == (old self).is_newest(id)
  }

  claim if result is some(id) { (old self).is_in_service(id) }
  claim every id: CopyId {
    @is_in_service(id) == (id == newest or ((old self).is_in_service(id) and result != id))
  }

  claim identical(@requests, old @requests)

  // allow(slow-guard): a component has few copies, and installs are rare
  CopyId { ..newest, version: try @rosters[newest.component].install(newest.version) }
}

// Begins a request, with a call to `component`.
pub fn Ledger.begin(edit self, component: ComponentId) -> Visit {
  claim result.to.component == component and (old self).used_by(result.request).is_empty()
  claim routes(old self, self, result)

  request = @requests.insert(Trail(@graph.reach[component]))
  @route(request, component)
}

// Adds a call from `caller` to its request.
pub fn Ledger.call(edit self, caller: Visit, component: ComponentId) -> Visit {
  require caller.may_call(component)
  claim result.to.component == component and result.request == caller.request
  claim routes(old self, self, result)

  // allow(slow-guard): Trail's proof relies on this check, and a request has few outlooks
  @requests.at(caller.request).open(@graph.reach[component])
  @route(caller.request, component)
}

// Records that `visit` won't call `component` again, and returns the copies that this retires.
pub fn Ledger.give_up(edit self, edit visit: Visit, component: ComponentId) -> List<CopyId> {
  claim retires(old self, self, result)
  claim every request: Size { @used_by(request) == (old self).used_by(request) }

  visit.callees.remove(component)
  wider = replace(edit visit.reach, @graph.reach_through(visit.to.component, visit.callees))

  // allow(slow-guard): as in `call`
  @requests.at(visit.request).open(visit.reach)
  @close(visit.request, wider)
}

// Ends a call, and returns the copies that this retires. A request ends with its last call, which
// needn't be the one that began it, since a caller can stop waiting.
pub fn Ledger.end(edit self, take visit: Visit) -> List<CopyId> {
  claim retires(old self, self, result)

  retired = @close(visit.request, visit.reach)
  if @requests.at(visit.request).is_finished() { _ = @requests.remove(visit.request) }
  retired
}

fn Ledger.route(edit self, request: Size, component: ComponentId) -> Visit {
  claim result.to.component == component and result.request == request
  claim routes(old self, self, result)

  edit roster = @rosters[component]
  version = roster.newest() else panic("every component has been installed")

  // allow(slow-guard): as in `call`
  route = @requests.at(request).route(CopyId { component, version })
  if route.is_first_visit { roster.pin_newest() }
  Visit {
    to: route.to,
    request,
    callees: @graph.callees[component],
    reach: @graph.reach[component],
  }
}

fn Ledger.close(edit self, request: Size, reach: ComponentSet) -> List<CopyId> {
  claim retires(old self, self, result)
  claim every other: Size { @used_by(other) == (old self).used_by(other) }

  released = @requests.at(request).close(reach)
  unpin_all(edit @rosters, released)
}

fn unpin_all(edit rosters: [Roster], released: [CopyId]) -> List<CopyId> {
  claim every id: CopyId {
    counted(rosters, id) == counted(old rosters, id) - released.count_of(id)
  }

  claim retires_from(old rosters, rosters, result)

  var retired = List<CopyId>()
  for done, pin in released {
    invariant every id: CopyId {
      counted(rosters, id) == counted(old rosters, id) - released[..done].count_of(id)
    }

    invariant retires_from(old rosters, rosters, retired)

    if rosters[pin.component].unpin(pin.version) { retired.push(pin) }
  }

  retired
}

// The words that the claims use

pub spec fn Ledger.is_in_service(self, id: CopyId) -> Bool { is_listed(@rosters, id) }

pub spec fn Ledger.is_newest(self, id: CopyId) -> Bool { is_listed_last(@rosters, id) }

// The copies that an unfinished request has been routed to, in order.
pub spec fn Ledger.used_by(self, request: Int) -> [CopyId] {
  if @requests.get(request) is some(trail) { trail.used } else { [] }
}

// Whether a step sends a call to the version that its request has used, or to the newest if there's
// none. It records that for this request alone, and retires nothing.
spec fn routes(before: Ledger, after: Ledger, visit: Visit) -> Bool {
  used = before.used_by(visit.request)
  (every id in used { id.component != visit.to.component or id == visit.to })
    and (used.has(visit.to) or before.is_newest(visit.to))
    and before.is_in_service(visit.to)
    and after.used_by(visit.request) == used + [visit.to]
    and (every other: Size {
      other == visit.request or after.used_by(other) == before.used_by(other)
    })
    and retires(before, after, [])
}

// Whether a step takes just these copies out of service, and lists each once.
pub spec fn retires(before: Ledger, after: Ledger, retired: [CopyId]) -> Bool {
  retires_from(before.rosters, after.rosters, retired)
}

spec fn retires_from(before: [Roster], after: [Roster], retired: [CopyId]) -> Bool {
  every id: CopyId {
    retired.count_of(id) == Int(is_listed(before, id)) - Int(is_listed(after, id))
      and is_listed_last(after, id) == is_listed_last(before, id)
  }
}

spec fn is_listed(rosters: [Roster], id: CopyId) -> Bool {
  id.component < rosters.size and rosters[id.component].has(id.version)
}

spec fn is_listed_last(rosters: [Roster], id: CopyId) -> Bool {
  id.component < rosters.size and rosters[id.component].newest() == id.version
}

spec fn counted(rosters: [Roster], id: CopyId) -> Int {
  if id.component < rosters.size { rosters[id.component].requests_on(id.version) } else { 0 }
}

spec fn pinning(trails: [Trail?], id: CopyId) -> Int {
  trails.count(slot => slot is some(trail) and trail.pins.has(id))
}

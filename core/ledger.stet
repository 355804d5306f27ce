// Version consistency, with no threads or messages: which copy each call goes to, and which copies
// each step retires.

part ledger_rules, proofs/ledger

import ./component_set { ComponentId, ComponentSet }
import ./graph { Graph }
import ./partners { Partners }
import ./roster { Roster }
import ./slab { Slab }
import ./trail { CopyId, Trail }

// One unfinished call. It's unique, so that it can't be ended twice.
pub unique type Visit {
  pub readonly to: CopyId,
  pub readonly request: Size,
  // The components that it may still call directly.
  callees: ComponentSet,
  reach: ComponentSet,
}

pub fn Visit.may_call(self, component: ComponentId) -> Bool { @callees.has(component) }

pub type Ledger {
  pub readonly graph: Graph,
  pub readonly rosters: List<Roster>,
  requests: Slab<Trail>,
  partners: Partners = Partners(),
  // The calls that have begun and not ended.
  pub readonly open: ProofOnly<List<Visit>> = proof_only([]),
  // The copies of each release so far. An install is a release of one.
  pub readonly releases: ProofOnly<List<List<CopyId>>> = proof_only([]),
}
  claim @rosters.size == @graph.names.size

  // A copy's count is the number of requests that pin it.
  claim every id: CopyId { counted(@rosters, id) == pinning(@requests.slots(), id) }

  // No request is on both sides of a release, or ever can be.
  claim every release in @releases { is_installed(@rosters, release) }
  claim every request: Size { is_in_step(@requests.get(request), @rosters, @releases) }

  claim every id: CopyId {
    every other: ComponentId {
      @partners.has_since(id, other) == is_partner_since(@releases, id, other)
    }
  }

  // The methods that are left out claim this too, as long as the call that they're given is open.
  // For `move_call`, it holds again once the rest of the backlog has been handed over.
  claim every pub method except [call, done_with, end, move_call] {
    if (old self).tracks_open_calls() { @tracks_open_calls() }
  }
  claim every method { identical(@graph, old @graph) }
  claim every method except [install] { @releases == old @releases }

// Every component needs a version installed before a request can reach it.
pub fn Ledger.new(take graph: Graph) -> Ledger {
  claim result.open.is_empty() and result.tracks_open_calls()
  claim every id: CopyId { not result.is_in_service(id) }

  Ledger { rosters: List.filled(graph.names.size, Roster()), graph, requests: Slab() }
}

pub fn Ledger.is_idle(self) -> Bool {
  claim if @tracks_open_calls() { result == @open.is_empty() }

  @requests.is_empty()
}

// Makes each of a release's copies the newest of its component, and returns those that this
// retires.
pub fn Ledger.install(edit self, release: [CopyId]) -> List<CopyId> {
  require trail.has_distinct_components(release)
  claim every id in release { @is_newest(id) and not (old self).is_in_service(id) }
  claim every id: CopyId {
    trail.has_copy_of(release, id.component) or @is_newest(id) == (old self).is_newest(id)
  }

  claim every id in result { (old self).is_in_service(id) }
  claim every id: CopyId {
    @is_in_service(id) == (release.has(id) or ((old self).is_in_service(id) and not result.has(id)))
  }

  claim every id: CopyId { result.count_of(id) <= 1 }
  claim @open == old @open and @releases == old @releases + [release]
  claim every request: Size { @has_held_for(old self, request, release) }

  // One component can't split a request, so a plain install doesn't look at any.
  if release.size > 1 {
    @hold_requests(release)
    @partners.add_release(release)
  }

  prove every request: Size { is_ready_for(@requests.get(request), release) }

  spec before = @rosters
  retired = install_all(edit @rosters, release)
  prove every request: Size {
    is_in_step(@requests.get(request), @rosters, @releases + [release])
  } by {
    stays_in_step(@requests.get(request), before, @rosters, @releases, release, retired)
  }

  @releases = proof_only(@releases + [release])
  retired
}

// Begins a request, with a call to `component`.
pub fn Ledger.begin(edit self, component: ComponentId) -> Visit {
  claim result.to.component == component and (old self).used_by(result.request).is_empty()
  claim routes(old self, self, result) and @held_by(result.request).is_empty()
  claim @open == old @open + [result] and result.callees == @graph.callees[component]

  request = @requests.insert(Trail(@graph.reach[component]))
  @route(request, component)
}

// Adds a call from `caller` to its request.
pub fn Ledger.call(edit self, caller: Visit, component: ComponentId) -> Visit {
  require caller.may_call(component)
  claim if (old self).is_open(caller) { @tracks_open_calls() }
  claim @open == old @open + [result] and result.callees == @graph.callees[component]
  claim result.to.component == component and result.request == caller.request
  claim routes(old self, self, result)

  // allow(slow-guard): Trail's proof relies on this check, and a request has few outlooks
  @requests.in_slot(caller.request).open(@graph.reach[component])

  // The next four steps only make the proof quicker and steadier.
  prove every request: Size {
    every reach: ComponentSet {
      calls_in(@requests, request, reach)
        == calls_in(old @requests, request, reach)
          + Int(caller.request == request and @graph.reach[component] == reach)
    }
  }

  visit = @route(caller.request, component)
  prove every other in old @open {
    if (old self).used_by(other.request).has(other.to) { @used_by(other.request).has(other.to) }
  }

  prove every request: Size {
    every reach: ComponentSet {
      calls_in(@requests, request, reach) - calls_in(old @requests, request, reach)
        == visits_in(@open, request, reach) - visits_in(old @open, request, reach)
    }
  }

  prove if (old self).is_open(caller) { @has_equal_counts() }
  visit
}

// Records that a call has been read, so that its request can't be moved from that copy.
pub fn Ledger.read(edit self, visit: Visit) {
  claim if (old self).is_open(visit) { @read_by(visit.request).has(visit.to) }
  claim every request: Size {
    @used_by(request) == (old self).used_by(request)
      and @held_by(request) == (old self).held_by(request)
      and every id in (old self).read_by(request) { @read_by(request).has(id) }
  }

  @requests.in_slot(visit.request).settle(visit.to.component)
}

// Sends an unread call to its component's newest copy instead, unless that could mix its request's
// versions. Returns the copies that this retires.
//
// A request's calls in a copy move together, so the rest have to be moved before any other step is
// taken.
pub fn Ledger.move_call(edit self, edit visit: Visit) -> List<CopyId> {
  claim @has_moved_call(old self, old visit, visit)
  claim @has_moved_request(old self, old visit, visit.to)
  claim retires(old self, self, result)
  claim if (old self).tracks_open_calls_mid_handover(visit.to.component)
      and (old @open).has(old visit) {
    @tracks_open_calls_mid_handover(visit.to.component)
  }

  from = visit.to
  newest = @newest(from.component)
  edit trail = @requests.in_slot(visit.request)
  may_move = trail.may_move(from.component, @partners.since(from))
  prove may_move == (old self).may_move(visit.request, from)
  if not may_move { return [] }

  visit.to = newest
  @open = proof_only(without_one(@open, old visit) + [visit])
  proof still_counts_open_calls(old self, self, old visit, visit)

  // An earlier call of the request has taken its pin along.
  if trail.pins.has(newest) { return [] }

  proof skips_no_release(old self, visit.request, from)
  trail.move(from, newest)
  prove is_in_step(some(trail), @rosters, @releases)
  @rosters[from.component].pin_newest()
  retired = unpin_all(edit @rosters, [from])
  proof still_counts_open_calls(old self, self, old visit, visit)
  retired
}

// Records that `visit` won't call `component` again, and returns the copies that this retires.
pub fn Ledger.done_with(edit self, edit visit: Visit, component: ComponentId) -> List<CopyId> {
  claim if (old self).is_open(old visit) { @tracks_open_calls() }
  claim retires(old self, self, result)
  claim every request: Size { @has_same_past(old self, request) }
  claim @open == without_one(old @open, old visit) + [visit]
  claim visit.to == old visit.to and visit.request == old visit.request
  claim every id: ComponentId {
    visit.may_call(id) == ((old visit).may_call(id) and id != component)
  }

  @open = proof_only(without_one(@open, visit))
  visit.callees.remove(component)
  wider = replace(edit visit.reach, @graph.reach_through(visit.to.component, visit.callees))
  @open = proof_only(@open + [visit])

  // allow(slow-guard): as in `call`
  @requests.in_slot(visit.request).open(visit.reach)
  prove every request: Size {
    every reach: ComponentSet {
      calls_in(@requests, request, reach)
        == calls_in(old @requests, request, reach)
          + Int(visit.request == request and visit.reach == reach)
    }
  }

  retired = @close(visit.request, wider)
  prove if (old self).is_open(old visit) { @has_equal_counts() }
  prove if (old self).is_open(old visit) { calls_in(@requests, visit.request, visit.reach) > 0 }
  retired
}

// Ends a call, and returns the copies that this retires. A request ends with its last call, which
// needn't be the one that began it, since a caller can stop waiting.
pub fn Ledger.end(edit self, take visit: Visit) -> List<CopyId> {
  claim if (old self).is_open(old visit) { @tracks_open_calls() }
  claim retires(old self, self, result)
  claim @open == without_one(old @open, old visit)

  // A request's versions aren't forgotten until its last call has ended.
  claim if (old self).is_open(old visit) {
    every other in @open { @has_same_past(old self, other.request) }
  }

  @open = proof_only(without_one(@open, visit))
  retired = @close(visit.request, visit.reach)
  prove every other in @open { visits_in(@open, other.request, other.reach) > 0 }
  prove if (old self).is_open(visit) { @has_equal_counts() }
  if @requests.in_slot(visit.request).is_finished() {
    spec before = @requests
    prove before.get(visit.request) is some(trail) and trail.pins.is_empty()
    _ = @requests.remove(visit.request)
    prove every id: CopyId {
      pinning(@requests.slots(), id) == pinning(before.slots(), id)
    }
  }

  retired
}

pub fn Ledger.newest(self, component: ComponentId) -> CopyId {
  version = @rosters[component].newest() else panic("every component has been installed")
  CopyId { component, version }
}

fn Ledger.hold_requests(edit self, release: [CopyId]) {
  proved require trail.has_distinct_components(release)
  claim every request: Size { @has_held_for(old self, request, release) }
  claim every request: Size { is_ready_for(@requests.get(request), release) }
  claim retires(old self, self, [])
  claim if (old self).tracks_open_calls() { @tracks_open_calls() }

  replaced = release.map(id => @newest(id.component))
  prove every component: ComponentId {
    trail.has_copy_of(replaced, component) == trail.has_copy_of(release, component)
  }

  prove every id: CopyId {
    replaced.has(id) == (@is_newest(id) and trail.has_copy_of(release, id.component))
  }

  requests = @requests.slots_where(_ => true)
  for done, request in requests {
    invariant @requests.slots().size == (old @requests).slots().size
      and @rosters.size == old @rosters.size
    invariant every id: CopyId { counted(@rosters, id) == pinning(@requests.slots(), id) }
    invariant retires_from(old @rosters, @rosters, [])
    invariant every other: Size {
      if requests[..done].has(other) {
        has_held((old @requests).get(other), @requests.get(other), replaced)
      } else {
        identical(@requests.get(other), (old @requests).get(other))
      }
    }

    spec before = @requests
    prove not requests[..done].has(request)
    pin_all(edit @rosters, @requests.in_slot(request).hold(replaced))
    prove has_held(before.get(request), @requests.get(request), replaced)
    prove every other: Size {
      other == request or identical(@requests.get(other), before.get(other))
    }
  }
}

fn Ledger.route(edit self, request: Size, component: ComponentId) -> Visit {
  claim result.to.component == component and result.request == request
  claim routes(old self, self, result)
  claim is_exact(@graph, result) and result.reach == @graph.reach[component]
  claim every other: Size {
    every reach: ComponentSet {
      calls_in(@requests, other, reach) == calls_in(old @requests, other, reach)
    }
  }

  proof graph.reach_is_through_callees(@graph, component)
  newest = @newest(component)

  // allow(slow-guard): as in `call`
  route = @requests.in_slot(request).route(newest)
  prove (old self).is_in_service(route.to) by {
    prove route.is_new_pin or pinning((old @requests).slots(), route.to) > 0
    roster.kept_while_counted(@rosters[component], route.to.version)
  }

  prove (old self).is_right_copy(request, route.to)
  if route.is_new_pin { @rosters[component].pin_newest() }
  prove retires_from(old @rosters, @rosters, [])
  visit = Visit {
    to: route.to,
    request,
    callees: @graph.callees[component],
    reach: @graph.reach[component],
  }

  @open = proof_only(@open + [visit])
  visit
}

fn Ledger.close(edit self, request: Size, reach: ComponentSet) -> List<CopyId> {
  claim retires(old self, self, result)
  claim every other: Size { @has_same_past(old self, other) }
  claim every other: Size {
    other == request or identical(@requests.get(other), (old @requests).get(other))
  }

  claim every other: Size {
    every set: ComponentSet {
      calls_in(@requests, other, set)
        == calls_in(old @requests, other, set) - Int(other == request and set == reach)
    }
  }

  released = @requests.in_slot(request).close(reach)
  unpin_all(edit @rosters, released)
}

fn install_all(edit rosters: [Roster], release: [CopyId]) -> List<CopyId> {
  proved require trail.has_distinct_components(release)
  claim installs(old rosters, rosters, release, result)

  var retired = List<CopyId>()
  for done, id in release {
    // The rosters are as if the release had just these copies.
    invariant installs(old rosters, rosters, release[..done], retired)

    // allow(slow-guard): a component has few copies, and installs are rare
    if rosters[id.component].install(id.version) is some(version) {
      retired.push(CopyId { ..id, version })
    }
  }

  retired
}

fn pin_all(edit rosters: [Roster], held: [CopyId]) {
  proved require every id in held { is_listed_last(rosters, id) }
  claim every id: CopyId {
    counted(rosters, id) == counted(old rosters, id) + held.count_of(id)
  }

  claim retires_from(old rosters, rosters, [])

  for done, pin in held {
    invariant every id: CopyId {
      counted(rosters, id) == counted(old rosters, id) + held[..done].count_of(id)
    }

    rosters[pin.component].pin_newest()
  }
}

fn unpin_all(edit rosters: [Roster], released: [CopyId]) -> List<CopyId> {
  claim every id: CopyId {
    counted(rosters, id) == counted(old rosters, id) - released.count_of(id)
  }

  claim retires_from(old rosters, rosters, result)

  var retired = List<CopyId>()
  for done, pin in released {
    invariant every id: CopyId {
      counted(rosters, id) == counted(old rosters, id) - released[..done].count_of(id)
    }

    // The list so far is just the copies that have left their rosters.
    invariant retires_from(old rosters, rosters, retired)

    if rosters[pin.component].unpin(pin.version) { retired.push(pin) }
  }

  retired
}

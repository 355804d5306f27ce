// Version consistency, with no threads or messages: which copy each call goes to, and which copies
// each step retires.

import ./component_set { ComponentId, ComponentSet }
import ./graph { Graph }
import ./roster { Roster }
import ./slab { Slab }
import ./trail { CopyId, Trail }

// One unfinished call. It's unique, so that it can't be ended twice.
pub unique type Visit {
  pub readonly to: CopyId,
  request: Size,
  // The components that it may still call directly.
  callees: ComponentSet,
  reach: ComponentSet,
}

pub fn Visit.may_call(self, component: ComponentId) -> Bool { @callees.has(component) }

pub type Ledger {
  pub readonly graph: Graph,
  pub readonly rosters: List<Roster>,
  requests: Slab<Trail>,
}

// Every component needs a version installed before a request can reach it.
pub fn Ledger.new(take graph: Graph) -> Ledger {
  Ledger { rosters: List.filled(graph.names.size, Roster()), graph, requests: Slab() }
}

pub fn Ledger.is_idle(self) -> Bool { @requests.is_empty() }

// Sends first visits to `newest` from now on. Returns the copy that this retires, if any.
pub fn Ledger.install(edit self, newest: CopyId) -> CopyId? {
  // allow(slow-guard): a component has few copies, and installs are rare
  CopyId { ..newest, version: try @rosters[newest.component].install(newest.version) }
}

// Begins a request, with a call to `component`.
pub fn Ledger.begin(edit self, component: ComponentId) -> Visit {
  request = @requests.insert(Trail(@graph.reach[component]))
  @route(request, component)
}

// Adds a call from `caller` to its request.
pub fn Ledger.call(edit self, caller: Visit, component: ComponentId) -> Visit {
  require caller.may_call(component)

  // allow(slow-guard): Trail's proof relies on this check, and a request has few outlooks
  @requests.at(caller.request).open(@graph.reach[component])
  @route(caller.request, component)
}

// Records that `visit` won't call `component` again, and returns the copies that this retires.
pub fn Ledger.give_up(edit self, edit visit: Visit, component: ComponentId) -> List<CopyId> {
  visit.callees.remove(component)
  wider = replace(edit visit.reach, @graph.reach_through(visit.to.component, visit.callees))

  // allow(slow-guard): as in `call`
  @requests.at(visit.request).open(visit.reach)
  @close(visit.request, wider)
}

// Ends a call, and returns the copies that this retires. A request ends with its last call, which
// needn't be the one that began it, since a caller can stop waiting.
pub fn Ledger.end(edit self, take visit: Visit) -> List<CopyId> {
  retired = @close(visit.request, visit.reach)
  if @requests.at(visit.request).is_finished() { _ = @requests.remove(visit.request) }
  retired
}

fn Ledger.route(edit self, request: Size, component: ComponentId) -> Visit {
  edit roster = @rosters[component]
  version = roster.newest() else panic("every component has been installed")

  // allow(slow-guard): as in `call`
  route = @requests.at(request).route(CopyId { component, version })
  if route.is_first_visit { roster.pin_newest() }
  Visit {
    to: route.to,
    request,
    callees: @graph.callees[component],
    reach: @graph.reach[component],
  }
}

fn Ledger.close(edit self, request: Size, reach: ComponentSet) -> List<CopyId> {
  var retired = List<CopyId>()
  for pin in @requests.at(request).close(reach) {
    if @rosters[pin.component].unpin(pin.version) { retired.push(pin) }
  }

  retired
}

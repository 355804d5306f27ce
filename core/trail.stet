// One request's past and future: the versions that it has used, and where it could still go.
//
// Each of its unfinished calls has a *reach*, which is the components that the call could still
// lead to. A new call's reach lies inside that of an open one, so the request's future only ever
// shrinks. That's why it's safe to forget a version once its component is out of reach.

import ./component_set { ComponentId, ComponentSet }

// Names one version of one component.
pub data CopyId { component: ComponentId, version: Int }

// Calls with the same reach are counted together, so that a wide or deep request costs no more for
// each call than a small one.
type Outlook { reach: ComponentSet, calls: Size } where calls > 0

pub type Trail {
  outlooks: List<Outlook>,
  // The copies that the request keeps alive.
  pub readonly pins: List<CopyId>,
  // Every copy that it has been routed to.
  pub readonly used: ProofOnly<List<CopyId>>,
}
  // A request never uses two versions of a component.
  claim every a in @used {
    every b in @used { a.component != b.component or a.version == b.version }
  }

  // It pins exactly the copies that it has used and could return to.
  claim every pin in @pins { @used.has(pin) and is_in_reach(@outlooks, pin.component) }
  claim every pin in @used { @pins.has(pin) or not is_in_reach(@outlooks, pin.component) }

  // It pins none twice.
  claim every pin: CopyId { @pins.count_of(pin) <= 1 }

// Begins a request, whose first call has this reach.
pub fn Trail.new(reach: ComponentSet) -> Trail {
  claim every other: ComponentSet { open_calls(result.outlooks, other) == Int(other == reach) }

  Trail { outlooks: [Outlook { reach, calls: 1 }], pins: [], used: proof_only([]) }
}

pub fn Trail.is_finished(self) -> Bool {
  claim result == every reach: ComponentSet { @calls_with(reach) == 0 }

  @outlooks.is_empty()
}

pub spec fn Trail.calls_with(self, reach: ComponentSet) -> Int { open_calls(@outlooks, reach) }

// A request could return to just those components that one of its open calls can reach.
pub proof fn future_is_of_open_calls(trail: Trail, component: ComponentId) {
  claim trail.could_return_to(component)
    == any reach: ComponentSet { trail.calls_with(reach) > 0 and reach.has(component) }
}

pub spec fn Trail.could_return_to(self, component: ComponentId) -> Bool {
  is_in_reach(@outlooks, component)
}

pub data Route { to: CopyId, is_first_visit: Bool }

// Chooses the copy for a call: the one that the request has used before, or else `newest`.
pub fn Trail.route(edit self, newest: CopyId) -> Route {
  require is_in_reach(@outlooks, newest.component)
  claim @used == old @used + [result.to] and result.to.component == newest.component
  claim result.is_first_visit == every pin in old @used { pin.component != newest.component }
  claim if result.is_first_visit { result.to == newest }
  claim @pins == if result.is_first_visit { old @pins + [newest] } else { old @pins }
  claim @outlooks == old @outlooks

  pinned = copy @pins.first_where(pin => pin.component == newest.component)
  to = pinned else newest
  if pinned is none { @pins.push(to) }
  @used = proof_only(@used + [to])
  Route { to, is_first_visit: pinned is none }
}

// Counts a call that an open call has made.
pub fn Trail.open(edit self, reach: ComponentSet) {
  require @outlooks.any(outlook => outlook.reach.has_all(reach))
  claim @used == old @used and @pins == old @pins
  claim every other: ComponentSet {
    open_calls(@outlooks, other) == open_calls(old @outlooks, other) + Int(other == reach)
  }

  match @outlooks.find_where(outlook => outlook.reach == reach) {
    some(at) => @outlooks[at].calls += 1
    none => @outlooks.push(Outlook { reach, calls: 1 })
  }
}

// Ends an open call, and returns the copies that the request no longer pins.
pub fn Trail.close(edit self, reach: ComponentSet) -> List<CopyId> {
  claim @used == old @used
  claim every other: ComponentSet {
    open_calls(@outlooks, other) == open_calls(old @outlooks, other) - Int(other == reach)
  }

  // Each copy that it lets go of is returned once, and no other is.
  claim every pin in @pins { (old @pins).has(pin) }
  claim every pin: CopyId {
    result.count_of(pin) == Int((old @pins).has(pin) and not @pins.has(pin))
  }

  at = @outlooks.find_where(outlook => outlook.reach == reach) else panic("the call is open")
  if @outlooks[at].calls > 1 {
    @outlooks[at].calls -= 1
    return []
  }

  _ = @outlooks.swap_remove(at)
  future = whole_reach(@outlooks)
  released = @pins.filter(pin => not future.has(pin.component))
  @pins.retain(pin => future.has(pin.component))
  released
}

spec fn open_calls(outlooks: [Outlook], reach: ComponentSet) -> Int {
  outlooks.sum(outlook => if outlook.reach == reach { outlook.calls } else { 0 })
}

fn is_in_reach(outlooks: [Outlook], component: ComponentId) -> Bool {
  outlooks.any(outlook => outlook.reach.has(component))
}

fn whole_reach(outlooks: [Outlook]) -> ComponentSet {
  claim every component: ComponentId { result.has(component) == is_in_reach(outlooks, component) }

  var reach = ComponentSet()
  for outlook in outlooks { reach = reach.union(outlook.reach) }

  reach
}

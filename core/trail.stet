// One request's past and future: the versions that it has used, and where it could still go.
//
// Each of its unfinished calls has a *reach*, which is the components that the call could still
// lead to. A new call's reach lies inside that of an open one, so the request's future only ever
// shrinks. That's why it's safe to forget a version once its component is out of reach.
//
// A release can *hold* a request to a copy that it hasn't used yet. That's a pin like any other, so
// it keeps the copy alive, routes the first call there, and ends once the component is out of
// reach.

import ./component_set { ComponentId, ComponentSet }

// Names one version of one component.
pub data CopyId { component: ComponentId, version: Int }

// Calls with the same reach are counted together, so that a wide or deep request costs no more for
// each call than a small one.
type Outlook { reach: ComponentSet, calls: Size } where calls > 0

pub type Trail {
  outlooks: List<Outlook>,
  // The copies that the request keeps alive.
  pub readonly pins: List<CopyId>,
  // Every copy that it has been routed to.
  pub readonly used: ProofOnly<List<CopyId>>,
  // The components of those copies. A release asks about them even when they're out of reach.
  visited: ComponentSet,
  // Every copy that it has been held to, even if that hold has ended.
  pub readonly held: ProofOnly<List<CopyId>>,
}
  // A request never uses two versions of a component, or any but the one that it's held to.
  claim every a in @used {
    every b in @used { a.component != b.component or a.version == b.version }
  }

  claim every a in @held {
    every b: CopyId {
      if a.component == b.component and (@used.has(b) or @held.has(b)) { a == b }
    }
  }

  // It pins exactly the copies that it has used or been held to, and could still reach.
  claim every pin in @pins {
    (@used.has(pin) or @held.has(pin)) and is_in_reach(@outlooks, pin.component)
  }

  claim every pin in @used { @pins.has(pin) or not is_in_reach(@outlooks, pin.component) }
  claim every pin in @held { @pins.has(pin) or not is_in_reach(@outlooks, pin.component) }

  claim every component: ComponentId { @visited.has(component) == has_copy_of(@used, component) }

  // It pins none twice.
  claim every pin: CopyId { @pins.count_of(pin) <= 1 }

// Begins a request, whose first call has this reach.
pub fn Trail.new(reach: ComponentSet) -> Trail {
  claim every other: ComponentSet { open_calls(result.outlooks, other) == Int(other == reach) }

  Trail {
    outlooks: [Outlook { reach, calls: 1 }],
    pins: [],
    used: proof_only([]),
    visited: ComponentSet(),
    held: proof_only([]),
  }
}

pub fn Trail.is_finished(self) -> Bool {
  claim result == every reach: ComponentSet { @calls_with(reach) == 0 }

  @outlooks.is_empty()
}

pub spec fn Trail.calls_with(self, reach: ComponentSet) -> Int { open_calls(@outlooks, reach) }

// A request could return to just those components that one of its open calls can reach.
pub proof fn future_is_of_open_calls(trail: Trail, component: ComponentId) {
  claim trail.could_return_to(component)
    == any reach: ComponentSet { trail.calls_with(reach) > 0 and reach.has(component) }
}

pub spec fn Trail.could_return_to(self, component: ComponentId) -> Bool {
  is_in_reach(@outlooks, component)
}

// Whether it has used a component, or is held to a version of it now.
pub spec fn Trail.is_tied_to(self, component: ComponentId) -> Bool {
  has_copy_of(@used, component) or has_copy_of(@pins, component)
}

pub data Route { to: CopyId, is_new_pin: Bool }

// Chooses the copy for a call: the one that the request has used or is held to, or else `newest`.
pub fn Trail.route(edit self, newest: CopyId) -> Route {
  require is_in_reach(@outlooks, newest.component)
  claim @used == old @used + [result.to] and result.to.component == newest.component
  claim result.is_new_pin == not (old self).is_tied_to(newest.component)
  claim if result.is_new_pin { result.to == newest } else { (old @pins).has(result.to) }
  claim @pins == if result.is_new_pin { old @pins + [newest] } else { old @pins }
  claim @outlooks == old @outlooks and @held == old @held

  pinned = copy @pins.first_where(pin => pin.component == newest.component)
  to = pinned else newest
  if pinned is none { @pins.push(to) }
  @used = proof_only(@used + [to])
  @visited.add(to.component)
  Route { to, is_new_pin: pinned is none }
}

// Keeps the request on the old side of a release, if it's tied to any of the release's components.
// `replaced` has the newest copy of each, and the result has those that it's held to by this.
pub fn Trail.hold(edit self, replaced: [CopyId]) -> List<CopyId> {
  proved require has_distinct_components(replaced)
  claim @pins == old @pins + result and @held == old @held + result
  claim @outlooks == old @outlooks and @used == old @used
  claim every id: CopyId {
    result.count_of(id) == Int(
      replaced.has(id)
        and (any other in replaced { (old self).is_tied_to(other.component) })
        and not (old self).is_tied_to(id.component)
        and @could_return_to(id.component)
    )
  }

  var tied = copy @visited
  for pin in @pins { tied.add(pin.component) }
  if not replaced.any(id => tied.has(id.component)) { return [] }

  future = whole_reach(@outlooks)
  holds = replaced.filter(id => future.has(id.component) and not tied.has(id.component))
  @pins.extend(holds)
  @held = proof_only(@held + holds)
  holds
}

// Counts a call that an open call has made.
pub fn Trail.open(edit self, reach: ComponentSet) {
  require @outlooks.any(outlook => outlook.reach.has_all(reach))
  claim @used == old @used and @held == old @held and @pins == old @pins
  claim every other: ComponentSet {
    open_calls(@outlooks, other) == open_calls(old @outlooks, other) + Int(other == reach)
  }

  match @outlooks.find_where(outlook => outlook.reach == reach) {
    some(at) => @outlooks[at].calls += 1
    none => @outlooks.push(Outlook { reach, calls: 1 })
  }
}

// Ends an open call, and returns the copies that the request no longer pins.
pub fn Trail.close(edit self, reach: ComponentSet) -> List<CopyId> {
  claim @used == old @used and @held == old @held
  claim every other: ComponentSet {
    open_calls(@outlooks, other) == open_calls(old @outlooks, other) - Int(other == reach)
  }

  // Each copy that it lets go of is returned once, and no other is.
  claim every pin in @pins { (old @pins).has(pin) }
  claim every pin: CopyId {
    result.count_of(pin) == Int((old @pins).has(pin) and not @pins.has(pin))
  }

  at = @outlooks.find_where(outlook => outlook.reach == reach) else panic("the call is open")
  if @outlooks[at].calls > 1 {
    @outlooks[at].calls -= 1
    return []
  }

  _ = @outlooks.swap_remove(at)
  future = whole_reach(@outlooks)
  released = @pins.filter(pin => not future.has(pin.component))
  @pins.retain(pin => future.has(pin.component))
  released
}

pub spec fn has_copy_of(copies: [CopyId], component: ComponentId) -> Bool {
  any id in copies { id.component == component }
}

pub fn has_distinct_components(copies: [CopyId]) -> Bool {
  every later in 0..copies.size {
    every earlier in 0..later { copies[earlier].component != copies[later].component }
  }
}

spec fn open_calls(outlooks: [Outlook], reach: ComponentSet) -> Int {
  outlooks.sum(outlook => if outlook.reach == reach { outlook.calls } else { 0 })
}

fn is_in_reach(outlooks: [Outlook], component: ComponentId) -> Bool {
  outlooks.any(outlook => outlook.reach.has(component))
}

fn whole_reach(outlooks: [Outlook]) -> ComponentSet {
  claim every component: ComponentId { result.has(component) == is_in_reach(outlooks, component) }

  var reach = ComponentSet()
  for outlook in outlooks { reach = reach.union(outlook.reach) }

  reach
}

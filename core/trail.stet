// One request's past and future: the versions that it has used, and where it could still go.
//
// Each of its unfinished calls has a *reach*, which is the components that the call could still
// lead to. A new call's reach lies inside that of an open one, so the request's future only ever
// shrinks. That's why it's safe to forget a version once its component is out of reach.
//
// A release can *hold* a request to a copy that it hasn't used yet. That's a pin like any other, so
// it keeps the copy alive, routes the first call there, and ends once the component is out of
// reach.
//
// A handover can *move* a request to a newer copy, as long as nothing has come of the old one. It's
// then as if its calls had been routed to the newer one.

import ./component_set { ComponentId, ComponentSet }

// Names one version of one component.
pub data CopyId { component: ComponentId, version: Int }

// Calls with the same reach are counted together, so that a wide or deep request costs no more for
// each call than a small one.
type Outlook { reach: ComponentSet, calls: Size } where calls > 0

pub type Trail {
  outlooks: List<Outlook>,
  // The copies that the request keeps alive.
  pub readonly pins: List<CopyId>,
  // Every copy that it has been routed to.
  pub readonly used: ProofOnly<List<CopyId>>,
  // The components of those copies. A release asks about them even when they're out of reach.
  visited: ComponentSet,
  // Every copy that it has been held to, even if that hold has ended.
  pub readonly held: ProofOnly<List<CopyId>>,
  // Every copy that has read one of its calls. Nothing is ever taken out of this.
  pub readonly read_by: ProofOnly<List<CopyId>>,
  // The components where none of its calls has been read yet, and it isn't held.
  unsettled: ComponentSet,
}
  // A request never uses two versions of a component, or any but the one that it's held to.
  claim every a in @used {
    every b in @used { a.component != b.component or a.version == b.version }
  }

  claim every a in @held {
    every b: CopyId {
      if a.component == b.component and (@used.has(b) or @held.has(b)) { a == b }
    }
  }

  // It pins exactly the copies that it has used or been held to, and could still reach.
  claim every pin in @pins {
    (@used.has(pin) or @held.has(pin)) and is_in_reach(@outlooks, pin.component)
  }

  claim every pin in @used { @pins.has(pin) or not is_in_reach(@outlooks, pin.component) }
  claim every pin in @held { @pins.has(pin) or not is_in_reach(@outlooks, pin.component) }

  claim every component: ComponentId { @visited.has(component) == has_copy_of(@used, component) }

  // No move disowns a copy that has read one of its calls, so the rules above cover those too.
  claim every id in @read_by { @used.has(id) }
  claim every component: ComponentId { @unsettled.has(component) == @is_unsettled_in(component) }

  claim every method except [settle] { @read_by == old @read_by }

  // It pins none twice.
  claim every pin: CopyId { @pins.count_of(pin) <= 1 }

// Begins a request, whose first call has this reach.
pub fn Trail.new(reach: ComponentSet) -> Trail {
  claim every other: ComponentSet { open_calls(result.outlooks, other) == Int(other == reach) }

  Trail {
    outlooks: [Outlook { reach, calls: 1 }],
    pins: [],
    used: proof_only([]),
    visited: ComponentSet(),
    held: proof_only([]),
    read_by: proof_only([]),
    unsettled: ComponentSet(),
  }
}

pub fn Trail.is_finished(self) -> Bool {
  claim result == every reach: ComponentSet { @calls_with(reach) == 0 }
  claim if result { @pins.is_empty() }

  @outlooks.is_empty()
}

pub spec fn Trail.calls_with(self, reach: ComponentSet) -> Int { open_calls(@outlooks, reach) }

// A request could return to just those components that one of its open calls can reach.
pub proof fn future_is_of_open_calls(trail: Trail, component: ComponentId) {
  claim trail.could_return_to(component)
    == any reach: ComponentSet { trail.calls_with(reach) > 0 and reach.has(component) }
}

pub spec fn Trail.could_return_to(self, component: ComponentId) -> Bool {
  is_in_reach(@outlooks, component)
}

// Whether it has used a component, or is held to a version of it now.
pub spec fn Trail.is_tied_to(self, component: ComponentId) -> Bool {
  has_copy_of(@used, component) or (has_copy_of(@held, component) and @could_return_to(component))
}

// Whether it has sent calls to a component, none of them has been read, and it isn't held there.
pub spec fn Trail.is_unsettled_in(self, component: ComponentId) -> Bool {
  has_copy_of(@used, component)
    and not has_copy_of(@read_by, component)
    and not has_copy_of(@held, component)
}

// The rule for holds: whether a release of these copies' components holds it in `component`.
pub spec fn Trail.is_due_a_hold(self, release: [CopyId], component: ComponentId) -> Bool {
  has_copy_of(release, component)
    and (any other: ComponentId { has_copy_of(release, other) and @is_tied_to(other) })
    and not @is_tied_to(component)
    and @could_return_to(component)
}

// Whether it's as it was `before`, but for the holds on `replaced` that it was due.
pub spec fn Trail.has_held(self, before: Trail, replaced: [CopyId]) -> Bool {
  @used == before.used
    and @read_by == before.read_by
    and @outlooks == before.outlooks
    and (every id: CopyId {
      is_new = replaced.has(id) and before.is_due_a_hold(replaced, id.component)
      @held.has(id) == (before.held.has(id) or is_new)
        and @pins.has(id) == (before.pins.has(id) or is_new)
    })
    and @follows(before, replaced)
    and @is_ready_for(replaced)
}

// Whether newer copies of these ones' components can go into service together, and not split it.
pub spec fn Trail.is_ready_for(self, release: [CopyId]) -> Bool {
  every a: CopyId {
    every b: CopyId {
      if has_copy_of(release, a.component) and has_copy_of(release, b.component) and @is_before(b) {
        @keeps_together(a, b)
      }
    }
  }
}

// Whether it has used a copy, or is held to it now.
pub spec fn Trail.relies_on(self, id: CopyId) -> Bool { @used.has(id) or @pins.has(id) }

// Whether it relies on nothing of a component's but copies that are older than this one.
pub spec fn Trail.is_before(self, newer: CopyId) -> Bool {
  every id: CopyId {
    if @relies_on(id) and id.component == newer.component { id.version < newer.version }
  }
}

// Whether, if it relies on a copy that's older than `a`, it can only ever get one that's older than
// `b`. This holds of any two copies in a release, and no later step undoes it.
pub spec fn Trail.keeps_together(self, a: CopyId, b: CopyId) -> Bool {
  if any id: CopyId {
    @relies_on(id) and id.component == a.component and id.version < a.version
  } {
    @is_before(b) and (has_copy_of(@pins, b.component) or not @could_return_to(b.component))
  }
}

// Whether a step has kept together all that was. It needn't if it pins a copy that's out of date.
pub spec fn Trail.follows(self, before: Trail, pinned: [CopyId]) -> Bool {
  every a: CopyId {
    every b: CopyId {
      if before.keeps_together(a, b)
          and every id in pinned { id.component != a.component or id.version >= a.version } {
        @keeps_together(a, b)
      }
    }
  }
}

pub data Route { to: CopyId, is_new_pin: Bool }

// Chooses the copy for a call: the one that the request has used or is held to, or else `newest`.
pub fn Trail.route(edit self, newest: CopyId) -> Route {
  require is_in_reach(@outlooks, newest.component)
  claim @used == old @used + [result.to] and result.to.component == newest.component
  claim result.is_new_pin == not (old self).is_tied_to(newest.component)
  claim if result.is_new_pin { result.to == newest } else { (old @pins).has(result.to) }
  claim @pins == if result.is_new_pin { old @pins + [newest] } else { old @pins }
  claim @outlooks == old @outlooks and @held == old @held
  claim @follows(old self, [newest])

  pinned = copy @pins.first_where(pin => pin.component == newest.component)
  to = pinned else newest
  if pinned is none {
    @pins.push(to)
    @unsettled.add(to.component)
  }

  @used = proof_only(@used + [to])
  @visited.add(to.component)
  Route { to, is_new_pin: pinned is none }
}

// Records that one of its calls to a component has been read, which settles its version there.
pub fn Trail.settle(edit self, component: ComponentId) {
  claim @used == old @used and @held == old @held and @pins == old @pins
  claim @outlooks == old @outlooks and @follows(old self, [])
  claim every id: CopyId {
    @read_by.has(id) == ((old @read_by).has(id) or (@used.has(id) and id.component == component))
  }

  @unsettled.remove(component)
  @read_by = proof_only(@read_by + @used.filter(id => id.component == component))
}

// Whether it could change its version of a component, if that skips releases with these `partners`.
pub fn Trail.may_move(self, component: ComponentId, partners: ComponentSet) -> Bool {
  claim result
    == (@is_unsettled_in(component)
      and every other: ComponentId { not (partners.has(other) and @is_tied_to(other)) })

  @unsettled.has(component) and not @tied_components().has_any(partners)
}

// Puts `newest` in place of the copy that it has been routed to.
pub fn Trail.move(edit self, from: CopyId, newest: CopyId) {
  proved require from.component == newest.component and @is_unsettled_in(from.component)
  claim (old @pins).has(from) and (old @used).has(from)
  claim @outlooks == old @outlooks and @held == old @held
  claim every id: CopyId {
    @used.has(id) == (id == newest or (id != from and (old @used).has(id)))
      and @pins.has(id) == (id == newest or (id != from and (old @pins).has(id)))
  }

  claim every component: ComponentId {
    @is_tied_to(component) == (old self).is_tied_to(component)
      and @is_unsettled_in(component) == (old self).is_unsettled_in(component)
  }

  // It can only be split by skipping a release with another component that it's tied to.
  claim every a: CopyId {
    every b: CopyId {
      is_safe = if a.component == from.component {
        a.version <= newest.version
      } else {
        b.component != from.component or b.version <= from.version or not @is_tied_to(a.component)
      }

      if is_safe and (old self).keeps_together(a, b) { @keeps_together(a, b) }
    }
  }

  at = @pins.find(from) else panic("a request pins the copy that it's waiting in")
  @pins[at] = newest
  @used = proof_only(@used.map(id => if id == from { newest } else { id }))
}

// Keeps the request on the old side of a release, if it's tied to any of the release's components.
// `replaced` has the newest copy of each, and the result has those that it's held to by this.
pub fn Trail.hold(edit self, replaced: [CopyId]) -> List<CopyId> {
  proved require has_distinct_components(replaced)
  claim @has_held(old self, replaced)
  claim every id: CopyId {
    result.count_of(id) == Int(@pins.has(id)) - Int((old @pins).has(id))
  }

  tied = @tied_components()
  if not replaced.any(id => tied.has(id.component)) { return [] }

  future = whole_reach(@outlooks)
  holds = replaced.filter(id => future.has(id.component) and not tied.has(id.component))
  prove every id: CopyId { replaced.count_of(id) <= 1 }
  prove every id: CopyId {
    holds.has(id) == (replaced.has(id) and @is_due_a_hold(replaced, id.component))
  }

  prove every id in replaced {
    if future.has(id.component) { has_copy_of(@pins + holds, id.component) }
  }

  @pins.extend(holds)
  @held = proof_only(@held + holds)
  holds
}

fn Trail.tied_components(self) -> ComponentSet {
  claim every component: ComponentId { result.has(component) == @is_tied_to(component) }

  var tied = copy @visited
  for done, pin in @pins {
    invariant every component: ComponentId {
      tied.has(component) == (@visited.has(component) or has_copy_of(@pins[..done], component))
    }

    tied.add(pin.component)
  }

  tied
}

// Counts a call that an open call has made.
pub fn Trail.open(edit self, reach: ComponentSet) {
  require @outlooks.any(outlook => outlook.reach.has_all(reach))
  claim @used == old @used and @held == old @held and @pins == old @pins
  claim @follows(old self, [])
  claim every other: ComponentSet {
    open_calls(@outlooks, other) == open_calls(old @outlooks, other) + Int(other == reach)
  }

  match @outlooks.find_where(outlook => outlook.reach == reach) {
    some(at) => @outlooks[at].calls += 1
    none => @outlooks.push(Outlook { reach, calls: 1 })
  }
}

// Ends an open call, and returns the copies that the request no longer pins.
pub fn Trail.close(edit self, reach: ComponentSet) -> List<CopyId> {
  claim @used == old @used and @held == old @held and @follows(old self, [])
  claim every other: ComponentSet {
    open_calls(@outlooks, other) == open_calls(old @outlooks, other) - Int(other == reach)
  }

  // Each copy that it lets go of is returned once, and no other is.
  claim every pin in @pins { (old @pins).has(pin) }
  claim every pin: CopyId {
    result.count_of(pin) == Int((old @pins).has(pin) and not @pins.has(pin))
  }

  at = @outlooks.find_where(outlook => outlook.reach == reach) else panic("the call is open")
  if @outlooks[at].calls > 1 {
    @outlooks[at].calls -= 1
    return []
  }

  _ = @outlooks.swap_remove(at)
  future = whole_reach(@outlooks)
  released = @pins.filter(pin => not future.has(pin.component))
  @pins.retain(pin => future.has(pin.component))
  released
}

pub spec fn has_copy_of(copies: [CopyId], component: ComponentId) -> Bool {
  any id in copies { id.component == component }
}

pub fn has_distinct_components(copies: [CopyId]) -> Bool {
  every later in 0..copies.size {
    every earlier in 0..later { copies[earlier].component != copies[later].component }
  }
}

spec fn open_calls(outlooks: [Outlook], reach: ComponentSet) -> Int {
  outlooks.sum(outlook => if outlook.reach == reach { outlook.calls } else { 0 })
}

fn is_in_reach(outlooks: [Outlook], component: ComponentId) -> Bool {
  outlooks.any(outlook => outlook.reach.has(component))
}

fn whole_reach(outlooks: [Outlook]) -> ComponentSet {
  claim every component: ComponentId { result.has(component) == is_in_reach(outlooks, component) }

  var reach = ComponentSet()
  for outlook in outlooks { reach = reach.union(outlook.reach) }

  reach
}

import random
import ./graph { Node }
import ./roster { CopyStatus }

const component_count = 5

type Small = u8 where it < component_count
type Edge = (Small, Small)

// The spec's words, with nothing counted or cached. It keeps every call that was ever made.
type Model {
  edges: List<Edge>,
  newest: List<Int>,
  calls: List<ModelCall> = [],
  holds: List<Hold> = [],
  releases: List<List<CopyId>> = [],
}

data Hold { request: Int, to: CopyId }

data ModelCall {
  request: Int,
  to: CopyId,
  may_call: List<u8>,
  is_read: Bool = false,
  is_open: Bool = true,
}

fn Model.callees(self, component: u8) -> List<u8> {
  @edges.filter(edge => edge.0 == component).map(edge => u8(edge.1))
}

fn Model.used_version(self, request: Int, component: u8) -> Int? {
  @calls.first_where(call => call.request == request and call.to.component == component)?.to.version
}

fn Model.held_version(self, request: Int, component: u8) -> Int? {
  hold = try @holds.first_where(hold => hold.request == request and hold.to.component == component)
  if @could_return(request, component) { hold.to.version } else { none }
}

fn Model.is_used_or_held(self, request: Int, component: u8) -> Bool {
  @used_version(request, component) is not none or @held_version(request, component) is not none
}

fn Model.install(edit self, components: [u8]) -> List<CopyId> {
  for request in Set.of(@calls.filter(call => call.is_open).map(call => call.request)) {
    if not components.any(component => @is_used_or_held(request, component)) { continue }
    for component in components {
      if @could_return(request, component) and not @is_used_or_held(request, component) {
        @holds.push(Hold { request, to: CopyId { component, version: @newest[component] } })
      }
    }
  }

  for component in components { @newest[component] += 1 }
  release = components.map(component => CopyId { component, version: @newest[component] })
  @releases.push(release)
  release
}

fn Model.add_call(edit self, request: Int, component: u8) -> CopyId {
  version = @used_version(request, component) else @held_version(request, component)
  to = CopyId { component, version: version else @newest[component] }
  @calls.push(ModelCall { request, to, may_call: @callees(component) })
  to
}

// Moves each request's calls, and puts them back if that would break a rule or leave a hold behind.
fn Model.hand_over(edit self, component: u8) {
  newest = CopyId { component, version: @newest[component] }
  for request in Set.of(@calls.map(call => call.request)) {
    before = copy @calls
    for edit call in @calls {
      if call.request == request and call.to.component == component and not call.is_read {
        call.to = newest
      }
    }

    if not @is_consistent(request) { @calls = before }
  }
}

// Whether a request's calls and holds are on one version of each component, and on one side of each
// release.
fn Model.is_consistent(self, request: Int) -> Bool {
  var copies = @calls.filter(call => call.request == request).map(call => call.to)
  for component in u8(0)..component_count {
    if @held_version(request, component) is some(version) {
      copies.push(CopyId { component, version })
    }
  }

  copies.all(a => copies.all(b => a.component != b.component or a == b))
    and @releases.all(release => {
      are_old = release.filter_map(id => {
        (try copies.first_where(each => each.component == id.component)).version < id.version
      })

      not (are_old.has(true) and are_old.has(false))
    })
}

fn Model.could_return(self, request: Int, component: u8) -> Bool {
  open = @calls.filter(call => call.request == request and call.is_open)
  var reached = open.flat_map(call => copy call.may_call)
  for _ in 0..component_count {
    for (caller, callee) in @edges {
      if reached.has(caller) { reached.push_unique(callee) }
    }
  }

  reached.has(component) or open.any(call => call.to.component == component)
}

fn Model.copies(self, component: u8) -> List<CopyStatus> {
  var copies = List<CopyStatus>()
  for version in 1..=@newest[component] {
    id = CopyId { component, version }
    users = @calls.filter(call => call.to == id).map(call => call.request)
    held = @holds.filter(hold => hold.to == id).map(hold => hold.request)
    requests = Set.of(users + held).count(request => @could_return(request, component))
    if requests > 0 or version == @newest[component] {
      copies.push(CopyStatus { version, requests })
    }
  }

  copies
}

// A ledger and the model, which take each step together.
type Pair {
  ledger: Ledger,
  model: Model,
  // The open calls, each with its position in the model.
  open: List<(Size, Visit)> = [],
  retired: List<CopyId> = [],
}

fn Pair.new(edges: [Edge]) -> Pair {
  model = Model { edges, newest: List.filled(component_count, 1) }
  var ledger = Ledger(Graph(List.filled_by(component_count, id => {
    Node { name: "{id}", calls: model.callees(u8(id)).map(callee => "{callee}") }
  })))

  for id in 0..component_count {
    _ = ledger.install([CopyId { component: u8(id), version: 1 }])
  }

  Pair { ledger, model }
}

fn Pair.install(edit self, components: [u8]) {
  @retired.append(@ledger.install(@model.install(components)))
}

fn Pair.add(edit self, request: Int, component: u8, take visit: Visit) {
  expect visit.to == @model.add_call(request, component)
  @open.push((@model.calls.size - 1, visit))

  // The harm, whatever the rules for holds say: no request is on both sides of a release.
  for release in @model.releases {
    are_old =
      release.filter_map(id => (try @model.used_version(request, id.component)) < id.version)
    expect not (are_old.has(true) and are_old.has(false))
  }
}

fn Pair.begin(edit self, component: u8) {
  visit = @ledger.begin(component)
  @add(@model.calls.size, component, visit)
}

fn Pair.read(edit self, at: Size) {
  if replace(edit @model.calls[@open[at].0].is_read, true) { return }
  @ledger.read(@open[at].1)
}

fn Pair.hand_over(edit self, component: u8) {
  @model.hand_over(component)
  for edit entry in @open {
    call = @model.calls[entry.0]
    if not call.is_read and call.to.component == component {
      @retired.append(@ledger.move_call(edit entry.1))
    }

    expect entry.1.to == call.to
  }
}

fn Pair.call(edit self, at: Size, component: u8) {
  @read(at)
  caller = @model.calls[@open[at].0]
  expect @open[at].1.may_call(component) == caller.may_call.has(component)
  if not caller.may_call.has(component) { return }

  visit = @ledger.call(@open[at].1, component)
  @add(caller.request, component, visit)
}

fn Pair.done_with(edit self, at: Size, component: u8) {
  @read(at)
  @model.calls[@open[at].0].may_call.retain(callee => callee != component)
  @retired.append(@ledger.done_with(edit @open[at].1, component))
}

fn Pair.end(edit self, at: Size) {
  @read(at)
  (position, visit) = @open.remove(at)
  @model.calls[position].is_open = false
  @retired.append(@ledger.end(visit))
}

fn Pair.expect_agreement(self) {
  expect @ledger.is_idle() == @open.is_empty()
  for component in u8(0)..component_count {
    copies = @model.copies(component)
    expect @ledger.rosters[component].copies == copies

    // Each copy that's gone was reported once, and no other was.
    for version in 1..=@model.newest[component] {
      reports = @retired.count(each => each == CopyId { component, version })
      expect reports + copies.count(each => each.version == version) == 1
    }
  }
}

test "a copy that can still be reached by another path isn't retired" {
  var pair = Pair([(0, 1), (0, 2), (2, 1)])
  pair.begin(0)
  pair.call(0, 1)
  pair.end(1)
  pair.install([1])
  pair.done_with(0, 1)
  expect pair.retired == []

  pair.done_with(0, 2)
  expect pair.retired == [CopyId { component: 1, version: 1 }]
  pair.expect_agreement()
}

test "a request that hasn't used a copy doesn't keep it, and gets the new one" {
  var pair = Pair([(0, 1)])
  pair.begin(0)
  pair.install([1])
  expect pair.retired == [CopyId { component: 1, version: 1 }]

  pair.call(0, 1)
  expect pair.open[1].1.to.version == 2
}

test "a release of a component that's been used holds the request until the other is out of reach" {
  var pair = Pair([(0, 1), (0, 2), (2, 1)])
  pair.begin(0)
  pair.install([0, 1])
  pair.install([1])
  pair.done_with(0, 1)
  expect pair.retired == [CopyId { component: 1, version: 2 }]

  pair.done_with(0, 2)
  expect pair.retired.last() == CopyId { component: 1, version: 1 }
  pair.expect_agreement()
}

test "a request's unread calls move together, and the copy that they leave is retired" {
  var pair = Pair([(0, 1)])
  pair.begin(0)
  for _ in 0..2 { pair.call(0, 1) }
  pair.install([1])
  pair.hand_over(1)
  expect pair.open[1..].map(entry => entry.1.to.version) == [2, 2]
  expect pair.retired == [CopyId { component: 1, version: 1 }]
  pair.expect_agreement()
}

test "a hold on the rest of a release keeps a call from moving, until that hold ends" {
  var pair = Pair([(0, 1), (0, 2)])
  pair.begin(0)
  pair.call(0, 1)
  pair.install([1, 2])
  pair.hand_over(1)
  expect pair.open[1].1.to.version == 1

  pair.done_with(0, 2)
  pair.hand_over(1)
  expect pair.open[1].1.to.version == 2
  pair.expect_agreement()
}

test "a call stays in a copy that it's held to, even when the hold that led to that has ended" {
  var pair = Pair([(0, 1), (0, 2)])
  pair.begin(0)
  pair.install([0, 1])
  pair.install([1, 2])
  pair.done_with(0, 1)
  pair.call(0, 2)
  pair.hand_over(2)
  expect pair.open[1].1.to.version == 1
  pair.expect_agreement()
}

// It has `first`, and up to `others` more, in any order.
fn draw_release(edit rng: random.Rng, first: u8, others: Int) -> List<u8> {
  var components: List<u8> = [first]
  for _ in 0..others { components.push_unique(u8(rng.below(component_count))) }
  components
}

test "routing and retirement agree with the spec's words, on any graph" (seed: Int) {
  most_others = each(0, 1, 4)
  has_handovers = each(false, true)
  var rng = random.new(seed)
  var pair = Pair(List.filled_by(3 + rng.below(9), _ => {
    (Small(rng.below(component_count)), Small(rng.below(component_count)))
  }))

  for _ in 0..80 {
    component = u8(rng.below(component_count))
    step = rng.below(20)
    if step == 0 or pair.open.is_empty() {
      pair.begin(component)
    } else {
      at = rng.below(pair.open.size)
      match step {
        1..=4 => {
          others = rng.below(most_others + 1)
          pair.install(draw_release(edit rng, component, others))
        }
        5..=7 => pair.done_with(at, component)
        8..=10 => pair.end(at)
        else => pair.call(at, component)
      }
    }

    if has_handovers and rng.below(3) == 0 { pair.hand_over(u8(rng.below(component_count))) }
    pair.expect_agreement()
  }

  while not pair.open.is_empty() { pair.end(0) }
  pair.expect_agreement()
}

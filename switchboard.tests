// The switchboard, with no threads, so that a copy starts or reads mail only when a test says so.

import tasks

const calling_thread = 0
const serving_thread = 1

// A message is a label, and a reply is the number of the version that gave it.
type Desk {
  runtime: Runtime<(), Text, Int>,
  tickets: Map<Text, Ticket> = Map(),
  handlers: Map<Text, Handler> = Map(),
}

data Handler { worker: tasks.UnitId, component: Text, version: Int, slot: Size }

fn Desk.new() -> Desk {
  var runtime = Runtime<(), Text, Int>.new([
    Component { name: "checkout", version: (), calls: ["pricing", "tax"] },
    Component { name: "pricing", version: () },
    Component { name: "tax", version: () },
  ])

  for id in runtime.start() { expect runtime.activate(id, serving_thread) is not none }
  Desk { runtime }
}

fn Desk.offer(edit self, names: List<Text>) -> List<CopyId> {
  @runtime.offer(names.map(component => Update { component, version: () }))
}

// Gives an offered copy a thread, and returns whether it was wanted.
fn Desk.activate(edit self, id: CopyId) -> Bool {
  @runtime.activate(id, serving_thread) is not none
}

fn Desk.install(edit self, names: List<Text>) {
  for id in @offer(names) { expect @activate(id) }
}

fn Desk.hand_over(edit self, name: Str) -> Int { @runtime.hand_over(name) }

fn Desk.request(edit self, name: Str, labels: Str) {
  for label in labels.words() {
    @tickets[label] = @runtime.send_request(calling_thread, name, label)
  }
}

fn Desk.call(edit self, caller: Str, name: Str, label: Str) {
  handler = copy @handlers.get(caller) else panic("the caller has begun")
  context = Context { component: handler.component, version: handler.version, slot: handler.slot }
  @tickets[label] = @runtime.send_call(context, name, label, :may_call_again)
}

fn Desk.copy_id(self, name: Str, version: Int) -> CopyId {
  CopyId { component: @runtime.find(name), version }
}

fn Desk.mail_key(self, name: Str, version: Int) -> tasks.Notify {
  mailbox_of(@runtime.mailboxes, @copy_id(name, version)).has_mail
}

// What a worker finds in a copy's mailbox.
fn Desk.look_in(edit self, name: Str, version: Int) -> Delivery<Text> {
  @runtime.receive(@copy_id(name, version), tasks.current_unit())
}

// Has a copy read its next letter, and returns that one's label.
fn Desk.begin(edit self, name: Str, version: Int) -> Text? {
  worker = tasks.isolated(() => tasks.current_unit())
  :ok(letter) = @runtime.receive(@copy_id(name, version), worker) else return none
  @handlers[letter.message] = Handler { worker, component: name, version, slot: letter.slot }
  letter.message
}

fn Desk.finish(edit self, label: Str) {
  handler = @handlers.swap_remove(label) else panic("the call has begun")
  expect @runtime.finish(handler.worker, :replied(handler.version)) is not none
}

// Has a copy answer all of its letters, and returns their labels in order.
fn Desk.work_through(edit self, name: Str, version: Int) -> Text {
  var labels = List<Text>()
  while @begin(name, version) is some(label) {
    @finish(label)
    labels.push(label)
  }

  labels.join(" ")
}

// Returns none if the call has no answer yet, and fails if its answer is a failure.
fn Desk.collect(edit self, label: Str, is_giving_up: Bool = false) -> Int? {
  match try @runtime.collect(@tickets[label].slot, is_giving_up) {
    :replied(version) => version
    :failed(failure) => fail failure
  }
}

// Returns text such as "1/1, 2/0", for version 1 with one request and version 2 with none.
fn Desk.copies(self, name: Str) -> Text {
  @runtime.copies(name).map(each => "{each.version}/{each.requests}").join(", ")
}

fn with_tax_computing() -> Desk {
  var desk = Desk()
  desk.request("tax", "A")
  expect desk.begin("tax", 1) == "A"
  desk
}

fn Desk.begin_order(edit self, label: Str) {
  @request("checkout", label)
  expect @begin("checkout", 1) == label
}

fn expect_wake<E>(key: tasks.Notify, change: fn() fails E) fails E {
  key.watch(watch => {
    expect not watch.was_woken()
    change()
    expect watch.was_woken()
  })
}

// Releases

test "a copy gets no call until all of its release have threads, and a queued call is a use" {
  var desk = Desk()
  release = desk.offer(["checkout", "tax"])
  first = each(0, 1)
  expect desk.activate(release[first])
  desk.request("checkout", "order")
  expect desk.copies("checkout") == "1/1" and desk.copies("tax") == "1/0"

  expect desk.activate(release[1 - first]) and desk.runtime.conclude(release) is :installed
  for name in ["checkout", "tax"] { expect desk.copies(name) == "1/1, 2/0" }
}

test "a release that's withdrawn ends the thread that it has, and turns away one that comes late" {
  var desk = Desk()
  release = desk.offer(["checkout", "tax"])
  early = desk.runtime.activate(release[0], serving_thread) else panic("it was offered")
  expect desk.look_in("checkout", 2) is :not_yet

  expect_wake(early.has_mail, () => { expect desk.runtime.conclude(release) is :withdrawn })
  expect desk.look_in("checkout", 2) is :done
  expect not desk.activate(release[1])
  expect desk.copies("checkout") == "1/0"
}

// Stopping

test "a stop answers each queued call once, in old copies and new, and leaves a running one" {
  var desk = with_tax_computing()
  desk.request("tax", "on-old")
  desk.install(["tax"])
  desk.request("tax", "on-middle")
  desk.install(["tax"])
  desk.request("tax", "on-new abandoned")
  expect desk.collect("abandoned", is_giving_up: true) is none

  for _ in 0..each(1, 2) { desk.runtime.stop() }
  for label in ["on-old", "on-middle", "on-new"] { expect desk.collect(label) fails :interrupted }

  expect desk.collect("A") is none
  worker = desk.handlers["A"].worker
  desk.finish("A")
  expect desk.runtime.finish(worker, :replied(2)) is none
  expect desk.collect("A") == 1
  expect desk.runtime.call_counts() == CallCounts { unanswered: 0, uncollected: 0 }
  expect desk.copies("tax") == "3/0"
}

// Wakes

// With threads, a waiter is often woken by something else, which hides a missing wake.
test "each change that someone may be waiting for wakes them" {
  var desk = with_tax_computing()
  changes = desk.runtime.changes()
  expect_wake(changes, () => _ = desk.offer(["tax"]))
  expect_wake(changes, () => _ = desk.runtime.conclude([desk.copy_id("tax", 2)]))

  id = desk.offer(["tax"])[0]
  expect_wake(changes, () => _ = desk.activate(id))

  // The old copy is retired.
  expect_wake(changes, () => desk.finish("A"))

  // The last request drains.
  desk.request("tax", "B")
  expect desk.begin("tax", id.version) == "B"
  expect_wake(changes, () => desk.runtime.drain())
  expect_wake(changes, () => desk.finish("B"))

  expect_wake(changes, () => desk.runtime.stop())
}

test "a waiting install is woken when it's settled, and not by those ahead of it" {
  var desk = Desk()
  ids = List.filled_by(3, _ => desk.offer(["tax"])[0])
  keys = ids.map(id => desk.runtime.settling([id]) else panic("it's waiting"))
  keys[2].watch(last => {
    expect desk.runtime.conclude([ids[0]]) is :withdrawn and desk.runtime.next_offer() == ids[1]
    expect_wake(keys[1], () => _ = desk.activate(ids[1]))
    expect not last.was_woken() and desk.runtime.next_offer() == ids[2]

    if each(false, true) { desk.runtime.drain() } else { desk.runtime.stop() }
    expect last.was_woken()
  })
}

test "a wait for a takeover is woken when the oldest copy goes, and not by later ones" {
  var desk = with_tax_computing()
  key = desk.runtime.takeovers("tax")
  key.watch(watch => {
    for _ in 0..3 { desk.install(["tax"]) }
    expect not watch.was_woken()
  })

  expect_wake(key, () => desk.finish("A"))
  expect_wake(key, () => desk.runtime.stop())
}

// Handovers

test "the newest copy answers the backlog in order, while the old one is still computing" {
  var desk = with_tax_computing()
  desk.request("tax", "B C D")
  desk.install(["tax"])
  expect desk.copies("tax") == "1/4, 2/0"
  expect desk.hand_over("tax") == 3 and desk.copies("tax") == "1/1, 2/3"
  expect desk.hand_over("tax") == 0

  expect desk.work_through("tax", 2) == "B C D"
  for label in ["B", "C", "D"] { expect desk.collect(label) == 2 }
  expect desk.copies("tax") == "1/1, 2/0" and desk.work_through("tax", 1) == ""

  desk.finish("A")
  expect desk.collect("A") == 1 and desk.copies("tax") == "2/0"
}

test "with no newer copy, a handover moves nothing" {
  var desk = with_tax_computing()
  desk.request("tax", "B C D")
  expect desk.hand_over("tax") == 0 and desk.hand_over("checkout") == 0

  desk.finish("A")
  expect desk.work_through("tax", 1) == "B C D"
  for label in ["A", "B", "C", "D"] { expect desk.collect(label) == 1 }
}

test "moved calls queue behind the newest copy's own, with the oldest copy's first" {
  var desk = with_tax_computing()
  desk.request("tax", "B")
  desk.install(["tax"])
  desk.request("tax", "C D")
  expect desk.begin("tax", 2) == "C"
  desk.install(["tax"])
  desk.request("tax", "E F")
  expect desk.begin("tax", 3) == "E"

  expect desk.copies("tax") == "1/2, 2/2, 3/2"
  expect desk.hand_over("tax") == 2 and desk.copies("tax") == "1/1, 2/1, 3/4"
  desk.finish("E")
  expect desk.work_through("tax", 3) == "F B D"
}

test "an order whose first call was moved stays on the copy that it was moved to" {
  var desk = with_tax_computing()
  desk.begin_order("order")
  desk.call("order", "tax", "first")
  desk.install(["tax"])
  expect desk.hand_over("tax") == 1
  expect desk.work_through("tax", 2) == "first" and desk.collect("first") == 2

  desk.install(["tax"])
  expect desk.copies("tax") == "1/1, 2/1, 3/0"
  desk.call("order", "tax", "second")
  expect desk.work_through("tax", 2) == "second"
}

test "a call whose caller has stopped waiting is moved too, and its answer is dropped" {
  var desk = with_tax_computing()
  desk.request("tax", "B")
  expect desk.collect("B", is_giving_up: true) is none
  desk.install(["tax"])
  expect desk.hand_over("tax") == 1
  expect desk.work_through("tax", 1) == "" and desk.work_through("tax", 2) == "B"

  desk.finish("A")
  expect desk.collect("A") == 1
  expect desk.runtime.call_counts() == CallCounts { unanswered: 0, uncollected: 0 }
}

test "a handover wakes the newest copy, and retires one that's left with nothing" {
  var desk = Desk()
  desk.request("tax", "A B")
  desk.install(["tax"])
  keys = [1, 2].map(version => desk.mail_key("tax", version))
  keys[0].watch(old_copy => keys[1].watch(new_copy => {
    expect desk.hand_over("tax") == 2
    expect old_copy.was_woken() and new_copy.was_woken()
  }))

  expect desk.copies("tax") == "2/2"
  expect desk.look_in("tax", 1) is :done
}

test "a handover moves nothing once the run has begun to end" {
  var desk = with_tax_computing()
  desk.request("tax", "B")
  desk.install(["tax"])
  desk.runtime.drain()
  expect desk.hand_over("tax") fails :not_running
  expect desk.work_through("tax", 1) == "B"
}

// Calls that a handover has to leave

test "a call stays, in its order, if its copy has begun or answered another of its request" {
  var desk = Desk()
  for order in ["one", "two"] {
    desk.begin_order(order)
    desk.call(order, "tax", "{order}-first")
    expect desk.begin("tax", 1) == "{order}-first"
  }

  desk.finish("one-first")
  desk.call("two", "tax", "two-second")
  desk.request("tax", "A")
  desk.call("one", "tax", "one-second")
  desk.request("tax", "B")
  desk.install(["tax"])
  expect desk.hand_over("tax") == 2 and desk.copies("tax") == "1/2, 2/2"
  expect desk.work_through("tax", 1) == "two-second one-second"
  expect desk.work_through("tax", 2) == "A B"
}

test "calls that a request made together all move, if none has begun" {
  var desk = Desk()
  desk.begin_order("order")
  desk.call("order", "tax", "first")
  desk.request("tax", "A")
  desk.call("order", "tax", "second")
  desk.install(["tax"])
  expect desk.hand_over("tax") == 3 and desk.copies("tax") == "2/2"
  expect desk.work_through("tax", 2) == "first A second"
}

test "an order that has had the old pricing doesn't get the new tax" {
  var desk = with_tax_computing()
  desk.begin_order("order")
  desk.call("order", "pricing", "price")
  if each(false, true) { expect desk.work_through("pricing", 1) == "price" }

  is_held = each(false, true)
  if is_held { desk.install(["pricing", "tax"]) }
  desk.call("order", "tax", "quote")
  if not is_held { desk.install(["pricing", "tax"]) }
  desk.install(["tax"])
  expect desk.hand_over("tax") == 0 and desk.hand_over("pricing") == 0
  expect desk.work_through("tax", 1) == "quote"
}

test "a release keeps an order's first call on the old side, but not a request that's only for tax" {
  var desk = with_tax_computing()
  desk.begin_order("order")
  desk.call("order", "tax", "quote")
  desk.request("tax", "B")
  desk.install(["pricing", "tax"])
  expect desk.hand_over("tax") == 1 and desk.copies("pricing") == "1/1, 2/0"
  expect desk.work_through("tax", 1) == "quote" and desk.work_through("tax", 2) == "B"

  desk.call("order", "pricing", "price")
  expect desk.work_through("pricing", 1) == "price"
}

test "a release that an order came after doesn't keep its call from moving" {
  var desk = Desk()
  desk.install(["pricing", "tax"])
  desk.begin_order("order")
  desk.call("order", "pricing", "price")
  expect desk.work_through("pricing", 2) == "price"
  desk.call("order", "tax", "quote")
  for name in ["pricing", "tax"] { desk.install([name]) }
  expect desk.hand_over("tax") == 1 and desk.work_through("tax", 3) == "quote"
}

test "a copy that's waiting for the rest of its release gets no backlog" {
  var desk = with_tax_computing()
  desk.request("tax", "B")
  release = desk.offer(["tax", "pricing"])
  expect desk.activate(release[0])
  expect desk.hand_over("tax") == 0

  expect desk.runtime.conclude(release) is :withdrawn
  expect desk.work_through("tax", 1) == "B"
}

// After a peak

test "calls that outlast a peak are still held, moved, answered and interrupted" {
  var desk = Desk()
  for i in 0..1200 { desk.request("pricing", "{i}") }
  desk.begin_order("order")
  desk.call("order", "tax", "quote")
  desk.request("tax", "A B")
  _ = desk.work_through("pricing", 1)
  for i in 0..1200 { expect desk.collect("{i}") == 1 }

  desk.install(["pricing", "tax"])
  expect desk.copies("pricing") == "1/1, 2/0" and desk.hand_over("tax") == 2
  expect desk.work_through("tax", 1) == "quote" and desk.collect("quote") == 1
  expect desk.begin("tax", 2) == "A"

  desk.runtime.stop()
  expect desk.collect("B") fails :interrupted
  for label in ["A", "order"] { desk.finish(label) }
  expect desk.collect("A") == 2 and desk.collect("order") == 1 and desk.runtime.is_idle()
}

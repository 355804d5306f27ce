import sim

locked port Echo = Runtime<Int, Int, Int>

fn echo_slowly(_context: Context, _version: Int, message: Int) -> Int {
  expect tasks.sleep(1s) is :woke
  message
}

test "answers that nobody collects don't pile up" {
  sim.allow_panics(20)
  with Echo = Runtime.new([Component { name: "echo", version: 0 }]) {
    run(Echo, echo_slowly, () => {
      for _ in 0..20 {
        expect tasks.limit_waits(100ms, () => request(Echo, "echo", 1)) fails :interrupted
        expect tasks.isolated(
          () => tasks.all(
            () => request(Echo, "echo", 2),
            () => if tasks.sleep(100ms) is :woke { panic("the caller crashes as it waits") },
          )
        ) fails tasks.StopReport { .. }
        expect request(Echo, "echo", 3) == 3
      }

      expect Echo.call_counts().unanswered == 0 and Echo.call_counts().uncollected <= 2
    })
  }
}

test "the answers of callers that died are freed by later traffic, however light" {
  sim.allow_panics(1)
  with Echo = Runtime.new([Component { name: "echo", version: 0 }]) {
    run(Echo, echo_slowly, () => {
      expect tasks.isolated(
        () => tasks.all(
          () => tasks.map_index(40, i => request(Echo, "echo", i)),
          () => if tasks.sleep(100ms) is :woke { panic("the callers crash as they wait") },
        )
      ) fails tasks.StopReport { .. }
      for _ in 0..40 { expect request(Echo, "echo", 3) == 3 }

      expect Echo.call_counts() == CallCounts { unanswered: 0, uncollected: 0 }
    })
  }
}

const main_thread = 0
const new_echo: List<Update<Int>> = [Update { component: "echo", version: 0 }]

// Starts a runtime with no threads, so that its letters stay queued until the test reads them.
fn without_threads() -> Runtime<Int, Int, Int> {
  var runtime = Runtime<Int, Int, Int>.new([Component { name: "echo", version: 0 }])
  for id in runtime.start() { expect runtime.activate(id, 1) is not none }
  runtime
}

test "a stop answers each queued call once, in old copies and new, and leaves a running one" {
  var runtime = without_threads()
  worker = tasks.current_unit()
  running = runtime.send_request(main_thread, "echo", 1)
  expect runtime.receive(CopyId { component: 0, version: 1 }, worker)
    is :ok(Letter { message: 1, .. })

  on_old_copy = runtime.send_request(main_thread, "echo", 2)
  expect runtime.activate(runtime.offer(new_echo)[0], 2) is not none
  on_middle_copy = runtime.send_request(main_thread, "echo", 3)
  expect runtime.activate(runtime.offer(new_echo)[0], 3) is not none
  on_new_copy = runtime.send_request(main_thread, "echo", 4)
  abandoned = runtime.send_request(main_thread, "echo", 5)
  expect runtime.collect(abandoned.slot, true) is none

  for _ in 0..each(1, 2) { runtime.stop() }
  for ticket in [on_old_copy, on_middle_copy, on_new_copy] {
    expect runtime.collect(ticket.slot, false) is some(:failed(:interrupted))
  }

  expect runtime.collect(running.slot, false) is none
  expect runtime.finish(worker, :replied(1)) is not none
  expect runtime.finish(worker, :replied(2)) is none
  expect runtime.collect(running.slot, false) is some(:replied(1))
  expect runtime.call_counts() == CallCounts { unanswered: 0, uncollected: 0 }
  expect runtime.copies("echo") == [CopyStatus { version: 3, requests: 0 }]
}

// Offers new versions of cart and tax, in a runtime with no threads.
fn with_release_offered() -> (Runtime<Int, Int, Int>, List<CopyId>) {
  var runtime = Runtime<Int, Int, Int>.new([
    Component { name: "cart", version: 0, calls: ["tax"] },
    Component { name: "tax", version: 0 },
  ])

  for thread, id in runtime.start() { expect runtime.activate(id, thread + 1) is not none }
  release = runtime.offer(["cart", "tax"].map(name => Update { component: name, version: 0 }))
  (runtime, release)
}

test "a copy gets no call until all of its release have threads, and a queued call is a use" {
  var (runtime, release) = with_release_offered()
  first = each(0, 1)
  expect runtime.activate(release[first], 3) is not none
  _ = runtime.send_request(main_thread, "cart", 1)
  expect runtime.copies("cart") == [CopyStatus { version: 1, requests: 1 }]
  expect runtime.copies("tax") == [CopyStatus { version: 1, requests: 0 }]

  expect runtime.activate(release[1 - first], 4) is not none
    and runtime.conclude(release) is :installed
  for name in ["cart", "tax"] {
    expect runtime.copies(name).map(each => (each.version, each.requests)) == [(1, 1), (2, 0)]
  }
}

test "a release that's withdrawn ends the thread that it has, and turns away one that comes late" {
  var (runtime, release) = with_release_offered()
  early = runtime.activate(release[0], 3) else panic("it was offered")
  expect runtime.receive(release[0], tasks.current_unit()) is :not_yet

  expect_wake(early.has_mail, () => { expect runtime.conclude(release) is :withdrawn })
  expect runtime.receive(release[0], tasks.current_unit()) is :done
  expect runtime.activate(release[1], 4) is none
  expect runtime.copies("cart") == [CopyStatus { version: 1, requests: 0 }]
}

// With threads, a waiter is often woken by something else, which hides a missing wake.
test "each change that someone may be waiting for wakes them" {
  var runtime = without_threads()
  changes = runtime.changes()
  worker = tasks.current_unit()
  expect_wake(changes, () => _ = runtime.offer(new_echo))
  expect_wake(changes, () => _ = runtime.conclude([CopyId { component: 0, version: 2 }]))

  _ = runtime.send_request(main_thread, "echo", 1)
  id = runtime.offer(new_echo)[0]
  expect_wake(changes, () => _ = runtime.activate(id, 2))

  // The old copy is retired.
  _ = runtime.receive(CopyId { component: 0, version: 1 }, worker)
  expect_wake(changes, () => _ = runtime.finish(worker, :replied(1)))

  // The last request drains.
  _ = runtime.send_request(main_thread, "echo", 2)
  _ = runtime.receive(id, worker)
  expect_wake(changes, () => runtime.drain())
  expect_wake(changes, () => _ = runtime.finish(worker, :replied(2)))

  expect_wake(changes, () => runtime.stop())
}

test "a waiting install is woken when it's settled, and not by those ahead of it" {
  var runtime = without_threads()
  ids = List.filled_by(3, _ => runtime.offer(new_echo)[0])
  keys = ids.map(id => runtime.settling([id]) else panic("it's waiting"))
  keys[2].watch(last => {
    expect runtime.conclude([ids[0]]) is :withdrawn and runtime.next_offer() == ids[1]
    expect_wake(keys[1], () => _ = runtime.activate(ids[1], 2))
    expect not last.was_woken() and runtime.next_offer() == ids[2]

    if each(false, true) { runtime.drain() } else { runtime.stop() }
    expect last.was_woken()
  })
}

test "a wait for a takeover is woken when the oldest copy goes, and not by later ones" {
  var runtime = without_threads()
  worker = tasks.current_unit()
  key = runtime.takeovers("echo")
  _ = runtime.send_request(main_thread, "echo", 1)
  _ = runtime.receive(CopyId { component: 0, version: 1 }, worker)
  key.watch(watch => {
    for thread in 2..=4 { _ = runtime.activate(runtime.offer(new_echo)[0], thread) }
    expect not watch.was_woken()
  })

  expect_wake(key, () => _ = runtime.finish(worker, :replied(1)))
  expect_wake(key, () => runtime.stop())
}

fn expect_wake<E>(key: tasks.Notify, change: fn() fails E) fails E {
  key.watch(watch => {
    expect not watch.was_woken()
    change()
    expect watch.was_woken()
  })
}

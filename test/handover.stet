// Hands over the backlog of a copy that's computing, on real threads.

import hotswap { CallCounts, Component, Context }
import tasks
import ./support/checks { check, compute_for, poll_until }
import ./support/gates { Gate, compute_at }

type Version = slow | quick
type Job = reply | compute_until_told | hand_over_when_told

data Order { label: Text, job: Job = :reply }

// A reply is the number of the version that gave it.
locked port Shop = hotswap.Runtime<Version, Order, Int>

locked port Computation = Gate

locked port Desk = Journal { note, begun_in, count_reply, replies }

type Journal { entries: List<(Int, Text)> = [], reply_count: Int = 0 }

fn Journal.note(edit self, version: Int, label: Text) { @entries.push((version, label)) }

fn Journal.begun_in(self, version: Int) -> List<Text> {
  @entries.filter(entry => entry.0 == version).map(entry => entry.1)
}

fn Journal.count_reply(edit self) { @reply_count += 1 }

fn Journal.replies(self) -> Int { @reply_count }

// This never waits, so its copy reads no mail meanwhile.
fn handle(context: Context, version: Version, order: Order) -> Int {
  Desk.note(context.version, order.label)
  if version is :slow { compute_for(20ms) }
  if order.job is not :reply { compute_at(Computation) }
  if order.job is :hand_over_when_told { hotswap.hand_over(Shop, "tax") }
  context.version
}

fn ask(label: Str, job: Job = :reply) -> Int { hotswap.request(Shop, "tax", Order { label, job }) }

fn copies() -> Text {
  listed = Shop.copies("tax") catch _ { panic("tax is a component") }
  listed.map(each => "{each.version}/{each.requests}").join(", ")
}

// Queues B, C and D in that order, once tax 1 is computing for A. C's caller stops waiting.
fn send_backlog() -> (Int, Int) {
  poll_until(() => Desk.begun_in(1) == ["A"])
  tasks.all(
    () => ask("B"),
    () => {
      poll_until(() => Shop.call_counts().unanswered == 2)
      _ = tasks.cancel_when(
        () => poll_until(() => Shop.call_counts().unanswered == 3),
        () => _ = ask("C") catch failure {
          check("a caller that stops waiting is interrupted", failure is :interrupted)
          0
        },
      )

      ask("D")
    },
  )
}

fn check_a_backlog(is_by_handler: Bool) {
  (first, rest, _) = hotswap.run(
    Shop,
    handle,
    () => tasks.all(
      () => ask("A", if is_by_handler { :hand_over_when_told } else { :compute_until_told }),
      () => send_backlog(),
      () => {
        poll_until(() => Shop.call_counts().unanswered == 4)
        hotswap.install(Shop, "tax", :quick)
        check("an install moves nothing", copies() == "1/4, 2/0")
        if not is_by_handler {
          check("a handover moves the backlog", hotswap.hand_over(Shop, "tax") == 3)
          check("another has nothing to move", hotswap.hand_over(Shop, "tax") == 0)
          poll_until(() => copies() == "1/1, 2/0")
        }

        Computation.open()
      },
    ),
  )

  check("the old copy answers just what it had begun", first == 1 and Desk.begun_in(1) == ["A"])
  check(
    "the new one answers the rest, in order",
    rest == (2, 2) and Desk.begun_in(2) == ["B", "C", "D"],
  )
  check_nothing_is_left()
}

fn accepted() -> Int {
  counts = Shop.call_counts()
  counts.unanswered + counts.uncollected + Desk.replies()
}

fn check_a_slow_version() {
  requests = 200
  start = Clock.monotonic()
  (replies, moved) = hotswap.run(
    Shop,
    handle,
    () => tasks.all(
      () => tasks.map_index(requests, i => {
        reply = ask("{i}")
        Desk.count_reply()
        reply
      }),
      () => {
        poll_until(() => Clock.monotonic() - start >= 100ms and accepted() == requests)
        hotswap.install(Shop, "tax", :quick)
        hotswap.hand_over(Shop, "tax")
      },
    ),
  )

  elapsed = Clock.monotonic() - start
  handled = Desk.begun_in(1) + Desk.begun_in(2)
  check(
    "each request is handled once",
    handled.size == requests and Set.of(handled).size == requests,
  )
  check(
    "the fix answers the {moved} that were moved",
    replies.sorted() == List.filled(requests - moved, 1) + List.filled(moved, 2),
  )
  check("that took {elapsed.ms()} ms, and not four seconds", elapsed < 2s)
  check_nothing_is_left()
}

fn check_nothing_is_left() {
  check(
    "the old copy is retired, and no call is left",
    copies() == "2/0" and Shop.call_counts() == CallCounts { unanswered: 0, uncollected: 0 },
  )
}

fn main() {
  components: List<Component<Version>> = [Component { name: "tax", version: :slow }]
  for is_by_handler in [false, true] {
    with Shop = hotswap.Runtime.new(copy components), Computation = Gate(), Desk = Journal {} {
      check_a_backlog(is_by_handler)
    }
  }

  with Shop = hotswap.Runtime.new(components), Computation = Gate(), Desk = Journal {} {
    check_a_slow_version()
  }
}

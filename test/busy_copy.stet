// Checks on real threads what goes on while one copy computes, which a simulation can't show, since
// its threads share one core. The handler computes until it's told to stop, so no check depends on
// how fast the machine is.

import hotswap { Component, Context }
import tasks
import ./support/checks { check, compute_for, poll_until }
import ./support/gates { Gate, compute_at }

type Job = reply | compute | compute_briefly | nap | call(Text, Job)

// A reply names the copies that took part.
locked port Shop = hotswap.Runtime<(), Job, Text>

locked port Computation = Gate

fn handle(context: Context, _version: (), job: Job) -> Text {
  name = "{context.component} v{context.version}"
  match job {
    :reply => {}
    :compute => compute_at(Computation)
    :compute_briefly => compute_for(2ms)
    :nap => if tasks.sleep(1ms) is :woke and Shop.call_counts().unanswered > 1 {
      return "woke amid the backlog"
    }
    :call(callee, inner) => return "{name}, {context.call(Shop, callee, inner)}"
  }

  name
}

fn ask(component: Str, take job: Job = :reply) -> Text {
  hotswap.request(Shop, component, job) catch :interrupted { "interrupted" }
}

fn versions(component: Str) -> List<Int> { Shop.copies(component).map(each => each.version) }

fn wait_until_computing() { poll_until(() => Computation.arrivals() == 1) }

// Makes a request that has to queue behind the computation.
fn ask_busy_tax() -> Text {
  wait_until_computing()
  ask("tax")
}

fn check_other_traffic() {
  check("another component answers", ask("search") == "search v1")
  check("the copy that's waiting for the busy one answers", ask("checkout") == "checkout v1")

  hotswap.wait_for_takeover(Shop, "search", hotswap.install(Shop, "search", ()))
  check("another component is replaced", ask("search") == "search v2" and versions("search") == [2])

  for number in 2..=3 {
    check("the busy component gets a new copy", hotswap.install(Shop, "tax", ()) == number)
    check(
      "that copy answers",
      ask("checkout", :call("tax", :reply)) == "checkout v1, tax v{number}",
    )
  }

  check("only the busy copy and the newest are kept", versions("tax") == [1, 3])
  check("the busy copy has answered nothing", Shop.call_counts().unanswered == 3)
}

fn check_that_only_the_busy_copy_waits() {
  (slow, queued, _) = hotswap.run(
    Shop,
    handle,
    () => tasks.all(
      () => ask("checkout", :call("tax", :compute)),
      () => ask_busy_tax(),
      () => {
        poll_until(() => Shop.call_counts().unanswered == 3)
        check_other_traffic()
        Computation.open()
      },
    ),
  )

  check("its own requests finish on it", slow == "checkout v1, tax v1" and queued == "tax v1")
  check("it's then retired", versions("tax") == [3])
}

fn check_a_backlog() {
  backlog = 300
  (reply, _, _, _) = hotswap.run(
    Shop,
    handle,
    () => tasks.all(
      () => {
        wait_until_computing()
        ask("tax", :nap)
      },
      () => ask("tax", :compute),
      () => {
        poll_until(() => Shop.call_counts().unanswered == 2)
        tasks.each_index(backlog, _ => { _ = ask("tax", :compute_briefly) })
      },
      () => {
        poll_until(() => Shop.call_counts().unanswered == 2 + backlog)
        Computation.open()
      },
    ),
  )

  check("a backlog doesn't starve a handler that waited", reply == "woke amid the backlog")
}

fn check_a_cancel() {
  (_, slow, queued) = tasks.all(
    () => tasks.cancel_when(
      () => hotswap.run(Shop, handle, () => { _ = tasks.sleep(forever) }),
      () => poll_until(() => Shop.call_counts().unanswered == 2),
    ),
    () => {
      poll_until(() => Shop.is_running())
      ask("tax", :compute)
    },
    () => {
      reply = ask_busy_tax()
      Computation.open()
      reply
    },
  )

  check("a cancel answers the queued request while the copy computes", queued == "interrupted")
  check("the request that it was computing still gets its reply", slow == "tax v1")
}

fn main() {
  components: List<Component<()>> = [
    Component { name: "checkout", version: (), calls: ["tax"] },
    Component { name: "tax", version: () },
    Component { name: "search", version: () },
  ]

  with Shop = hotswap.Runtime.new(components), Computation = Gate() {
    check_that_only_the_busy_copy_waits()
  }

  with Shop = hotswap.Runtime.new(components), Computation = Gate() { check_a_backlog() }
  with Shop = hotswap.Runtime.new(components), Computation = Gate() { check_a_cancel() }
}

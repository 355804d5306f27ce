// Runs components on threads of their own, and replaces them while requests are in flight. Each
// request stays on one version of every component that it touches.
//
//     locked port Shop = hotswap.Runtime<Version, Order, Cents>
//
//     with Shop = hotswap.Runtime<Version, Order, Cents>.new(components) {
//       hotswap.run(Shop, handle, () => {
//         total = hotswap.request(Shop, "checkout", order)
//         hotswap.install(Shop, "tax", new_rates)
//       })
//     }

pub module

part switchboard, threads, shortages
part switchboard/calls, switchboard/copies, switchboard/handovers, switchboard/installs
part switchboard/phases, switchboard/rules, switchboard/handover_rules, switchboard/proofs/handovers

import net { ThisCore }
import tasks
import ./core/graph
import ./core/roster

pub const max_components = graph.max_components

pub type GraphError = graph.GraphError
pub type CopyStatus = roster.CopyStatus

// A component, the others that any of its versions may call, and its first version. A version is
// any value that tells your handler what to do, such as a variant or a table of rates.
pub data Component<Version: Owned> { name: Text, version: Version, calls: List<Text> = [] }

// One part of a release: a component, and its new version.
pub data Update<Version: Owned> { component: Text, version: Version }

pub type Failure =
  // No component has this name, so nothing was sent.
  | unknown_component(Text)
  // A release names this component more than once.
  | repeated_component(Text)
  // There could never be a thread for each of a release's copies, beside one for each component.
  | release_too_large
  // `run` hasn't begun or is ending, so nothing was sent.
  | not_running
  // A handler made a call that the graph doesn't declare, that it had said it was done with, or
  // through another runtime's port. Or it called `request`. Nothing was sent.
  | call_not_allowed(caller: Text, callee: Text)
  // A panic or a memory limit stopped a handler in this copy, or there was no memory to start one.
  // The copy goes on serving other calls.
  | crashed(component: Text, version: Int)
  // A cancel or a deadline ended the wait. Handlers may have run, or may still be running.
  | interrupted

Failure is Shown {
  fn text(self) -> Text {
    match self {
      :unknown_component(name) => "no component is named {name}"
      :repeated_component(name) => "the release names {name} more than once"
      :release_too_large => "there aren't enough threads for a release of that size"
      :not_running => "the runtime isn't running"
      :call_not_allowed(caller, callee) => "{caller} may not call {callee}"
      :crashed(component, version) => "version {version} of {component} crashed"
      :interrupted => "the wait was canceled or ran out of time"
    }
  }
}

// Sends a new request to a component, and waits for its reply. Any number of tasks may call this at
// once. To limit the wait, use `tasks.limit_waits`.
//
// In a handler, or any task that one starts, this fails with `:call_not_allowed`, since a new
// request would escape the graph and the handler's versions. Use `Context.call` there.
pub fn request<Version: Owned, Message: Owned, Reply: Owned>(
  runtime: port Runtime<Version, Message, Reply>,
  component: Str,
  take message: Message,
) -> Reply fails Failure uses tasks {
  if not tasks.may_wait() { fail :interrupted }
  wait_for_reply(runtime, runtime.send_request(ThisCore.me(), component, message))
}

// Starts a new copy of a component, and returns its version's number once it's in service. From
// then on it gets every request that hasn't used the component yet, and isn't held to a version of
// it. This never waits for requests, unless old copies hold threads that it or an earlier release
// needs. If it fails, nothing was installed.
pub fn install<Version: Owned, Message: Owned, Reply: Owned>(
  runtime: port Runtime<Version, Message, Reply>,
  component: Str,
  take version: Version,
) -> ignorable Int fails Failure uses tasks {
  install_release(runtime, [Update { component, version }])[0]
}

// Puts new copies of several components into service at one instant, and returns their numbers in
// the order given. No request uses one of them from before the release and another from after it:
// a request that has used any, or is held to any, is held to the old versions of the rest.
//
// This waits for a thread for each new copy, behind any earlier install or release that's waiting.
// If it fails, nothing was installed.
pub fn install_release<Version: Owned, Message: Owned, Reply: Owned>(
  runtime: port Runtime<Version, Message, Reply>,
  take updates: List<Update<Version>>,
) -> ignorable List<Int> fails Failure uses tasks {
  if not tasks.may_wait() { fail :interrupted }

  release = runtime.offer(updates)
  is_interrupted = runtime.settling(release) is some(key)
    and not key.wait_until(() => not runtime.is_pending(release))

  match runtime.conclude(release) {
    :installed => {
      tasks.mark_side_effect()
      release.map(id => id.version)
    }
    :withdrawn => fail if is_interrupted { :interrupted } else { :not_running }
  }
}

// Waits until every copy of a component that's older than `version` has been retired. Pass the
// number that `install` returned.
pub fn wait_for_takeover<Version: Owned, Message: Owned, Reply: Owned>(
  runtime: port Runtime<Version, Message, Reply>,
  component: Str,
  version: Int,
) fails Failure uses tasks {
  if not runtime.takeovers(component).wait_until(() => runtime.has_taken_over(component, version)) {
    fail :interrupted
  }
}

// Waits until every copy that's older than a release's has been retired, in each of its components.
// Pass the names in the release's order, and the numbers that `install_release` returned.
pub fn wait_for_release<Version: Owned, Message: Owned, Reply: Owned>(
  runtime: port Runtime<Version, Message, Reply>,
  components: [Text],
  versions: [Int],
) fails Failure uses tasks {
  require components.size == versions.size

  // It asks about all of them first, so that an unknown name fails at once.
  for at, component in components { _ = runtime.has_taken_over(component, versions[at]) }
  for at, component in components { wait_for_takeover(runtime, component, versions[at]) }
}

// Moves the calls that are waiting, unread, in a component's older copies to its newest, and
// returns how many it moved. They queue behind that copy's own, with the oldest copy's first. This
// waits for no handler and no thread, and if it fails, nothing was moved.
//
// A call stays if moving it could mix its request's versions: if its copy has begun another call of
// that request, or a release keeps the request on the old side.
pub fn hand_over<Version: Owned, Message: Owned, Reply: Owned>(
  runtime: port Runtime<Version, Message, Reply>,
  component: Str,
) -> ignorable Int fails Failure uses tasks {
  if not tasks.may_wait() { fail :interrupted }

  moved = runtime.hand_over(component)
  if moved > 0 { tasks.mark_side_effect() }
  moved
}

// What a handler is given, so that its calls count as part of the same request.
pub unique type Context {
  // The name of the component that's running, and the number of its version.
  pub readonly component: Str,
  pub readonly version: Int,
  slot: Size,
}

// Calls another component as part of this request, and waits for its reply. To make several calls
// at once, use `tasks.all` or `tasks.map`.
pub fn Context.call<Version: Owned, Message: Owned, Reply: Owned>(
  self,
  runtime: port Runtime<Version, Message, Reply>,
  callee: Str,
  take message: Message,
) -> Reply fails Failure uses tasks {
  if not tasks.may_wait() { fail :interrupted }
  wait_for_reply(runtime, runtime.send_call(self, callee, message, :may_call_again))
}

// Like `call`, for this handler's last call to `callee`. It does `done_with` as it sends, so old
// copies can be retired even before the reply comes.
pub fn Context.last_call<Version: Owned, Message: Owned, Reply: Owned>(
  self,
  runtime: port Runtime<Version, Message, Reply>,
  callee: Str,
  take message: Message,
) -> Reply fails Failure uses tasks {
  if not tasks.may_wait() { fail :interrupted }
  wait_for_reply(runtime, runtime.send_call(self, callee, message, :done))
}

// Says that this handler won't call `callee` again, which lets old copies be retired sooner. If it
// does call it, that fails with `:call_not_allowed`, so a broken promise can't mix versions.
pub fn Context.done_with<Version: Owned, Message: Owned, Reply: Owned>(
  self,
  runtime: port Runtime<Version, Message, Reply>,
  callee: Str,
) fails Failure uses tasks {
  runtime.done_with(self, callee)
}

// Wakes its key when it's dropped. Unlike a plain call, that happens even if a limit stops a task
// just after it has posted a letter or an answer, which would leave the reader asleep for good.
unique type OwedWake { key: tasks.Notify } cleanup tasks.Notify.wake_all(key)

// Nothing may wait between the send and this call, or the first wait could miss its wake.
fn wait_for_reply<Version: Owned, Message: Owned, Reply: Owned>(
  runtime: port Runtime<Version, Message, Reply>,
  ticket: Ticket,
) -> Reply fails Failure {
  if ticket.has_mail is some(key) { _wake = OwedWake { key } }

  // This keeps a caller's retry loop from sending the message again as if nothing had happened.
  tasks.mark_side_effect()
  loop {
    is_giving_up = ticket.answered.wait() is not :woke
    match take runtime.collect(ticket.slot, is_giving_up) {
      some(:replied(reply)) => return reply
      some(:failed(failure)) => fail failure
      none => if is_giving_up { fail :interrupted }
    }
  }
}

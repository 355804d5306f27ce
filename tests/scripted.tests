// Components that do whatever a message's steps say, and reply with the copies that took part.

import hotswap { Component, Context, Failure, Update }
import tasks

pub type Step =
  | call(Text, List<Step>)
  | last_call(Text, List<Step>)
  | done_with(Text)
  | release(List<Text>)
  | together(List<Step>)
  | in_turn(List<Step>)
  | sleep(Duration)
  // Waits this long at most for a step, and carries on even if it fails.
  | attempt(Duration, Step)
  // Takes a step even if the run has been canceled.
  | insist(Step)
  | crash
  | cancel_siblings

// A version is just a label.
pub data Use { component: Text, label: Text }

pub locked port Shop = hotswap.Runtime<Text, List<Step>, List<Use>>

// Shipping and tax can call each other, and search has nothing to do with the rest.
pub fn new_shop() -> hotswap.Runtime<Text, List<Step>, List<Use>> {
  hotswap.Runtime.new([
    Component { name: "checkout", version: "v1", calls: ["pricing", "tax", "shipping"] },
    Component { name: "pricing", version: "v1" },
    Component { name: "tax", version: "v1", calls: ["shipping"] },
    Component { name: "shipping", version: "v1", calls: ["tax"] },
    Component { name: "search", version: "v1" },
  ])
}

pub fn handle(context: Context, label: Text, steps: List<Step>) -> List<Use> {
  var used: List<Use> = [Use { component: context.component, label }]
  for step in steps { used.append(perform(context, step)) }
  used
}

fn perform(context: Context, step: Step) -> List<Use> fails Failure {
  match step {
    :call(callee, steps) => return context.call(Shop, callee, steps)
    :last_call(callee, steps) => return context.last_call(Shop, callee, steps)
    :done_with(callee) => context.done_with(Shop, callee)
    :release(components) => _ = release(components)
    :together(steps) => return tasks.map(steps, each => perform(context, each)).flatten()
    :in_turn(steps) => return steps.flat_map(each => perform(context, each))
    :sleep(time) => if tasks.sleep(time) is not :woke { fail :interrupted }
    :attempt(time, inner) => return tasks.limit_waits(time, () => perform(context, inner)) catch _ {
      []
    }
    :insist(inner) => return tasks.uncanceled(1h, () => perform(context, inner))
    :crash => panic("the script says to crash")
    :cancel_siblings => tasks.cancel_siblings()
  }

  []
}

// Makes a request, and returns text such as "checkout v1, tax v2".
pub fn ask(component: Str, take steps: List<Step> = []) -> Text {
  hotswap.request(Shop, component, steps).map(use => "{use.component} {use.label}").join(", ")
}

pub fn release(components: List<Text>, label: Str = "v2") -> List<Int> {
  hotswap.install_release(Shop, components.map(component => Update {
    component,
    version: Text(label),
  }))
}

// Returns text such as "1/1, 2/0", for version 1 with one request and version 2 with none.
pub fn copies(component: Str) -> Text {
  Shop.copies(component).map(each => "{each.version}/{each.requests}").join(", ")
}

pub fn versions(component: Str) -> List<Int> { Shop.copies(component).map(each => each.version) }

pub fn pause(time: Duration) { expect tasks.sleep(time) is :woke }

// The declared call graph, and where a request can get to from each component.

import cores
import ./component_set { ComponentId, ComponentSet }

// Each component has a thread, and at least one more is needed to install anything.
pub const max_components = cores.most_threads - 1

pub data Node { name: Text, calls: List<Text> }

pub type GraphError =
  | too_many_components
  | declared_twice(Text)
  | unknown_callee(caller: Text, callee: Text)

GraphError is Shown {
  fn text(self) -> Text {
    match self {
      :too_many_components => "there are threads for only {max_components} components"
      :declared_twice(name) => "{name} is declared twice"
      :unknown_callee(caller, callee) => "{caller} calls {callee}, which isn't declared"
    }
  }
}

pub type Graph {
  pub readonly names: List<Text>,
  ids: Map<Text, ComponentId>,
  pub readonly callees: List<ComponentSet>,
  // For each component, itself and all that it can reach by any chain of calls.
  pub readonly reach: List<ComponentSet>,
}

// A node's id is its position in `nodes`. Cycles are allowed.
pub fn Graph.new(nodes: [Node]) -> Graph fails GraphError {
  if nodes.size > max_components { fail :too_many_components }

  var ids = Map<Text, ComponentId>()
  for id, node in nodes {
    if ids.has(node.name) { fail :declared_twice(node.name) }
    ids[node.name] = ComponentId(id)
  }

  var callees = List.filled(nodes.size, ComponentSet())
  for id, node in nodes {
    for name in node.calls {
      callees[id].add(ids.get(name) else fail :unknown_callee(node.name, name))
    }
  }

  Graph { names: nodes.map(node => node.name), ids, reach: transitive_closure(callees), callees }
}

pub fn Graph.find(self, name: Str) -> ComponentId? { @ids.get(name) }

// Where a call that's running in `component` can still lead, if it only calls `callees` from now
// on. That includes the component itself, since its handler has yet to return.
pub fn Graph.reach_through(self, component: ComponentId, callees: ComponentSet) -> ComponentSet {
  var reach = ComponentSet()
  reach.add(component)
  callees.each(callee => reach = reach.union(@reach[callee]))
  reach
}

// Warshall's algorithm.
fn transitive_closure(callees: [ComponentSet]) -> List<ComponentSet> {
  var reach = copy callees
  for via in 0..reach.size {
    reach[via].add(ComponentId(via))
    onward = reach[via]
    for edit set in reach {
      if set.has(ComponentId(via)) { set = set.union(onward) }
    }
  }

  reach
}

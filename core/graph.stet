// The declared call graph, and where a request can get to from each component.

part proofs/graph

import cores
import ./component_set { ComponentId, ComponentSet }

// Each component has a thread, and at least one more is needed to install anything.
pub const max_components = cores.most_threads - 1

pub data Node { name: Text, calls: List<Text> }

pub type GraphError =
  | too_many_components
  | declared_twice(Text)
  | unknown_callee(caller: Text, callee: Text)

GraphError is Shown {
  fn text(self) -> Text {
    match self {
      :too_many_components => "there are threads for only {max_components} components"
      :declared_twice(name) => "{name} is declared twice"
      :unknown_callee(caller, callee) => "{caller} calls {callee}, which isn't declared"
    }
  }
}

pub type Graph {
  pub readonly names: List<Text>,
  ids: Map<Text, ComponentId>,
  pub readonly callees: List<ComponentSet>,
  // For each component, itself and all that it can reach by any chain of calls.
  pub readonly reach: List<ComponentSet>,
}
  claim @names.size == @callees.size == @reach.size, @names.size <= max_components

  // A reach is exactly what the declared calls can lead to.
  claim every from, reach in @reach {
    every to: ComponentId { reach.has(to) == leads_to(@callees, from, to) }
  }

// Whether some chain of declared calls, which may be empty, goes from one component to the other.
pub spec fn leads_to(callees: [ComponentSet], from: Int, to: Int) -> Bool {
  opaque
  any chain: Chain { chain.connects(callees, from, to) }
}

spec data Chain { stops: List<ComponentId> }

spec fn Chain.connects(self, callees: [ComponentSet], from: Int, to: Int) -> Bool {
  @stops.size > 0
    and @stops[0] == from
    and @stops[@stops.size - 1] == to
    and every at in 1..@stops.size { is_declared(callees, @stops[at - 1], @stops[at]) }
}

pub spec fn Graph.allows(self, caller: ComponentId, callee: ComponentId) -> Bool {
  is_declared(@callees, caller, callee)
}

spec fn is_declared(callees: [ComponentSet], caller: Int, callee: ComponentId) -> Bool {
  0 <= caller < callees.size and callees[caller].has(callee)
}

// A node's id is its position in `nodes`. Cycles are allowed.
pub fn Graph.new(nodes: [Node]) -> Graph fails GraphError {
  claim succeeds
    == (nodes.size <= max_components
      and has_distinct_names(nodes)
      and every node in nodes { are_known(node.calls, nodes) })

  // Each name finds its own node, and a call is in the graph exactly if it was declared.
  claim if succeeds { result.names == nodes.map(node => node.name) }
  claim if succeeds {
    every name: Text {
      every id: ComponentId {
        (result.find(name) == id) == (id < nodes.size and nodes[id].name == name)
      }
    }
  }

  claim if succeeds {
    every id, node in nodes { is_set_of(result.callees[id], node.calls, nodes) }
  }

  if nodes.size > max_components { fail :too_many_components }

  ids = number_nodes(nodes)
  var callees = List<ComponentSet>()
  for at, node in nodes {
    invariant callees.size == at
    invariant every id, set in callees { is_set_of(set, nodes[id].calls, nodes) }

    var set = ComponentSet()
    for done, name in node.calls {
      invariant is_set_of(set, node.calls[..done], nodes)

      set.add(ids.get(name) else fail :unknown_callee(node.name, name))
    }

    callees.push(set)
  }

  Graph { names: nodes.map(node => node.name), ids, reach: transitive_closure(callees), callees }
}

pub fn Graph.find(self, name: Str) -> ComponentId? { @ids.get(name) }

// Where a call that's running in `component` can still lead, if it only calls `callees` from now
// on. That includes the component itself, since its handler has yet to return.
pub fn Graph.reach_through(self, component: ComponentId, callees: ComponentSet) -> ComponentSet {
  claim every to: ComponentId { result.has(to) == @could_reach(component, callees, to) }

  var reach = ComponentSet(), rest = callees
  reach.add(component)
  while rest.pop() is some(next) {
    invariant every id: ComponentId { callees.has(id) or not rest.has(id) }
    invariant reach.has(component)
    invariant every callee: ComponentId {
      every to: ComponentId {
        if callees.has(callee) and not rest.has(callee) and leads_to(@callees, callee, to) {
          reach.has(to)
        }
      }
    }

    invariant every to: ComponentId {
      if reach.has(to) { @could_reach(component, callees, to) }
    }

    reach = reach.union(@reach[next])
  }

  reach
}

// The same, in terms of the declared calls alone.
pub spec fn Graph.could_reach(
  self,
  component: ComponentId,
  callees: ComponentSet,
  to: ComponentId,
) -> Bool {
  to == component
    or any callee: ComponentId { callees.has(callee) and leads_to(@callees, callee, to) }
}

fn number_nodes(nodes: [Node]) -> Map<Text, ComponentId> fails GraphError {
  claim succeeds == has_distinct_names(nodes)
  claim if succeeds { numbers(result, nodes) }

  var ids = Map<Text, ComponentId>()
  for id, node in nodes {
    invariant numbers(ids, nodes[..id])

    if ids.has(node.name) { fail :declared_twice(node.name) }
    ids[node.name] = ComponentId(id)
  }

  ids
}

spec fn has_distinct_names(nodes: [Node]) -> Bool {
  every later in 0..nodes.size {
    every earlier in 0..later { nodes[earlier].name != nodes[later].name }
  }
}

spec fn are_known(names: [Text], nodes: [Node]) -> Bool {
  every name in names {
    any node in nodes { node.name == name }
  }
}

// Whether `ids` has each node's position under its name, and nothing else.
spec fn numbers(ids: Map<Text, ComponentId>, nodes: [Node]) -> Bool {
  (every at, node in nodes { ids.get(node.name) is some(id) and id == at })
    and every name, id in ids { id < nodes.size and nodes[id].name == name }
}

spec fn is_set_of(set: ComponentSet, names: [Text], nodes: [Node]) -> Bool {
  every id: ComponentId {
    set.has(id) == (id < nodes.size and names.has(nodes[id].name))
  }
}

// Warshall's algorithm.
fn transitive_closure(callees: [ComponentSet]) -> List<ComponentSet> {
  proved require callees.size <= max_components
  proved require every set in callees {
    every id: ComponentId { id < callees.size or not set.has(id) }
  }

  claim result.size == callees.size
  claim every from, set in result {
    every to: ComponentId { set.has(to) == leads_to(callees, from, to) }
  }

  var reach = copy callees
  for via in 0..reach.size {
    invariant every from, set in reach {
      every to: ComponentId {
        if set.has(to) { leads_to(callees, from, to) }
      }
    }

    invariant every from, set in reach { covers(set, callees[from]) }

    // A set that has a finished component has all of its reach, so in the end no call leaves a set.
    invariant every done in 0..via { reach[done].has(ComponentId(done)) }
    invariant every done in 0..via {
      every set in reach {
        if set.has(ComponentId(done)) { covers(set, reach[done]) }
      }
    }

    proof leads_to_itself(callees, ComponentId(via))
    reach[via].add(ComponentId(via))
    onward = reach[via]
    spec before = reach
    for at, edit set in reach {
      invariant every from in 0..reach.size {
        every to: ComponentId {
          reach[from].has(to)
            == (before[from].has(to)
              or (from < at and before[from].has(ComponentId(via)) and onward.has(to)))
        }
      }

      if set.has(ComponentId(via)) { set = set.union(onward) }
    }
  }

  prove every from, set in reach {
    every to: ComponentId {
      if leads_to(callees, from, to) { set.has(to) }
    }
  } by {
    no_chain_leaves(callees, set, ComponentId(from), to)
  }

  reach
}

// Lemmas about chains of calls.

part of graph

import ../component_set { ComponentId, ComponentSet }

spec fn covers(whole: ComponentSet, piece: ComponentSet) -> Bool {
  every id: ComponentId { whole.has(id) or not piece.has(id) }
}

proof fn chain_leads(callees: [ComponentSet], chain: Chain, from: Int, to: Int) {
  require chain.connects(callees, from, to)
  claim leads_to(callees, from, to)
}

proof fn leads_to_itself(callees: [ComponentSet], id: ComponentId) {
  claim leads_to(callees, id, id)

  chain_leads(callees, Chain { stops: [id] }, id, id)
}

proof fn leads_to_callee(callees: [ComponentSet], caller: ComponentId, callee: ComponentId) {
  about leads_to(callees, caller, callee)

  require is_declared(callees, caller, callee)

  claim leads_to(callees, caller, callee)

  chain_leads(callees, Chain { stops: [caller, callee] }, caller, callee)
}

proof fn chains_join(callees: [ComponentSet], from: Int, via: Int, to: Int) {
  about leads_to(callees, from, via), leads_to(callees, via, to)

  require leads_to(callees, from, via), leads_to(callees, via, to)

  claim leads_to(callees, from, to)

  prove every first: Chain {
    every second: Chain {
      if first.connects(callees, from, via) and second.connects(callees, via, to) {
        leads_to(callees, from, to)
      }
    }
  } by {
    chain_leads(callees, Chain { stops: first.stops + second.stops[1..] }, from, to)
  }
}

// If no call leaves a set, then no chain of calls does.
proof fn no_chain_leaves(
  callees: [ComponentSet],
  set: ComponentSet,
  from: ComponentId,
  to: ComponentId,
) {
  require every caller: ComponentId {
    every callee: ComponentId {
      if set.has(caller) and is_declared(callees, caller, callee) { set.has(callee) }
    }
  }

  require set.has(from), leads_to(callees, from, to)
  claim set.has(to)

  prove every chain: Chain {
    if chain.connects(callees, from, to) { set.has(to) }
  } by {
    prove every at in 0..chain.stops.size { set.has(chain.stops[at]) }
  }
}

// A new call's reach is its own component, and all that its callees lead to.
pub proof fn reach_is_through_callees(graph: Graph, from: ComponentId) {
  claim if from < graph.reach.size {
    every to: ComponentId {
      graph.reach[from].has(to) == graph.could_reach(from, graph.callees[from], to)
    }
  }

  if from >= graph.reach.size { return }
  leads_to_itself(graph.callees, from)

  prove every to: ComponentId {
    every chain: Chain {
      if chain.connects(graph.callees, from, to) and from != to {
        graph.could_reach(from, graph.callees[from], to)
      }
    }
  } by {
    chain_leads(graph.callees, Chain { stops: chain.stops[1..] }, chain.stops[1], to)
  }
}

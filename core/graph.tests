type Small = u8 where it < 6

fn node(name: Str, take calls: List<Text> = []) -> Node { Node { name, calls } }

fn chain(size: Size) -> List<Node> {
  List.filled_by(size, i => node("{i}", if i + 1 < size { ["{i + 1}"] } else { [] }))
}

fn has_path(edges: [(Small, Small)], from: u8, to: u8) -> Bool {
  var seen = Set.of([from])
  for _ in 0..6 {
    for (caller, callee) in edges {
      if seen.has(caller) { seen.add(callee) }
    }
  }

  seen.has(to)
}

expect Graph([]) succeeds
expect Graph([node("tax"), node("tax")]) fails :declared_twice("tax")
expect Graph([node("cart", ["tax"])]) fails :unknown_callee("cart", "tax")
expect Graph(chain(255)) fails :too_many_components

test "the longest chain is reached from its start, and not from its end" {
  graph = Graph(chain(254))
  expect graph.find("253") == 253 and graph.find("254") is none
  expect graph.reach[0].has(253) and not graph.reach[253].has(252)
}

test "reach agrees with a plain search" (edges: List<(Small, Small)>, dropped: Small) {
  graph = Graph(List.filled_by(6, i => {
    node("{i}", edges.filter(edge => edge.0 == i).map(edge => "{edge.1}"))
  }))

  for from in u8(0)..6 {
    var callees = copy graph.callees[from]
    callees.remove(dropped)
    kept = edges.filter(edge => edge.0 == from and edge.1 != dropped)
    for to in u8(0)..6 {
      expect graph.reach[from].has(to) == has_path(edges, from, to)

      is_reached = to == from or kept.any(edge => has_path(edges, edge.1, to))
      expect graph.reach_through(from, callees).has(to) == is_reached
    }
  }
}

type Node = Int where 0 <= it < 6

fn address(node: Int) -> Address { Address { kind: "n", name: "{node}" } }

fn ordered(count: Int, edges: [(Node, Node, Bool)]) -> List<Int> {
  needs = edges.map(((holder, target, is_firm)) => {
    Need { holder: address(holder), target: address(target), is_firm }
  })

  order(List.filled_by(count, node => address(node)), needs)
    .map(placed => placed.name.to_int() else panic("a name is a number"))
}

// Whether a path of at least one edge leads from one node to the other.
fn leads_to(edges: [(Node, Node, Bool)], from: Int, to: Int) -> Bool {
  var reached = Set<Int>()
  for _ in 0..6 {
    for (holder, target, _) in edges {
      if holder == from or reached.has(holder) { reached.add(target) }
    }
  }

  reached.has(to)
}

test "only a need that's part of a cycle is put off, and never a firm one" (
  edges: List<(Node, Node, Bool)>,
) {
  firm = edges.filter(edge => edge.2)
  if firm.any(edge => leads_to(firm, edge.0, edge.0)) {
    expect ordered(6, edges) fails Ring { .. }
    return
  }

  nodes = ordered(6, edges)
  expect nodes.sorted() == [0, 1, 2, 3, 4, 5]
  for (holder, target, is_firm) in edges {
    if (nodes.find(holder) else 0) <= (nodes.find(target) else 0) {
      expect not is_firm and leads_to(edges, target, holder)
    }
  }
}

test "an order that already works is kept" (edges: List<(Node, Node, Bool)>) {
  expect ordered(6, edges.filter(edge => edge.0 > edge.1)) == [0, 1, 2, 3, 4, 5]
}

test "a ring is broken in one place" {
  expect ordered(4, [(0, 1, false), (1, 2, false), (2, 3, false), (3, 0, false)]) == [0, 3, 2, 1]
}

test "a ring of firm needs is named without the resources that only lead into it" {
  edges: List<(Node, Node, Bool)> = [
    (0, 4, true),
    (0, 2, true),
    (2, 1, true),
    (1, 3, true),
    (3, 2, true),
  ]
  _ = ordered(5, edges) catch ring {
    expect ring.members == [address(2), address(1), address(3)]
    return
  }

  panic("the ring wasn't found")
}

test "a need for a resource that isn't being ordered is already met" {
  expect ordered(2, [(0, 5, true), (5, 1, true)]) == [0, 1]
}

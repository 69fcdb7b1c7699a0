// Puts resources in an order in which they could be built, even if they refer to each other.
import graph { Graph }
import ./values { Address }

// The holder should come after the target. If the need isn't firm, it can be put off instead.
pub data Need { holder: Address, target: Address, is_firm: Bool }

// Each of these firmly needs the next, and the last needs the first.
pub data Ring { members: List<Address> }

// A need, with each resource given by its position in the input.
data Edge { holder: Int, target: Int, is_firm: Bool }

// Meets every firm need, and every other need that isn't part of a cycle. If the given order
// already meets them all, it's kept. Needs of or for other resources are ignored.
pub fn order(addresses: [Address], needs: [Need]) -> List<Address> {
  claim if succeeds {
    every address in result { addresses.has(address) }
  }

  claim if addresses.is_empty() { succeeds }

  if addresses.is_empty() { return [] }

  positions = Set.of(addresses)
  edges = needs.filter(need => need.is_firm or need.holder != need.target).filter_map(need => Edge {
    holder: try positions.position(need.holder),
    target: try positions.position(need.target),
    is_firm: need.is_firm,
  })

  _ = graph_of(addresses.size, edges.filter(edge => edge.is_firm)).reverse_toposort() catch cycle {
    fail Ring { members: cycle.nodes.map(node => addresses[node]) }
  }

  schedule(addresses.size, edges).map(node => addresses[node])
}

fn graph_of(count: Size, edges: [Edge]) -> Graph {
  Graph.from_edges(count, edges.map(edge => (edge.holder, edge.target)))
    else panic("an edge joins two of the given resources")
}

// Kahn's algorithm, which gives up some needs whenever it would be stuck. It then picks from the
// earliest strongly connected component that's left, where every unmet need is part of a cycle.
// The firm edges mustn't have a cycle.
fn schedule(count: Size, edges: [Edge]) -> List<Int> {
  components = graph_of(count, edges).strongly_connected_components().labels
  var unmet = List.filled(count, 0), firm_unmet = List.filled(count, 0)
  var waiting = List.filled(count, List<Edge>())
  for edge in edges {
    unmet[edge.holder] += 1
    if edge.is_firm { firm_unmet[edge.holder] += 1 }
    waiting[edge.target].push(edge)
  }

  // A node is queued when its firm needs are met, and again, further ahead, when they all are.
  var queue = Heap<(Int, Int)>(), is_placed = List.filled(count, false), placed = List<Int>()
  for node in 0..count {
    if firm_unmet[node] == 0 { enqueue(edit queue, node, unmet[node], components[node]) }
  }

  while queue.pop((a, b) => a < b) is some((_, node)) {
    if is_placed[node] { continue }
    is_placed[node] = true
    placed.push(node)
    for edge in waiting[node] {
      holder = edge.holder
      unmet[holder] -= 1
      if edge.is_firm { firm_unmet[holder] -= 1 }
      if unmet[holder] == 0 or (edge.is_firm and firm_unmet[holder] == 0) {
        enqueue(edit queue, holder, unmet[holder], components[holder])
      }
    }
  }

  placed
}

fn enqueue(edit queue: Heap<(Int, Int)>, node: Int, unmet: Int, component: Int) {
  queue.push((if unmet == 0 { -1 } else { component }, node), (a, b) => a < b)
}

// Puts resources in an order in which they could be built, even if they refer to each other.
import graph { Graph }
import ./values { Address }

// The holder should come after the target. If the need isn't firm, it can be put off instead.
pub data Need { holder: Address, target: Address, is_firm: Bool }

// Each of these firmly needs the next, and the last needs the first.
pub data Ring { members: List<Address> }

// A need, with each resource given by its position in the input.
data Edge { holder: Int, target: Int, is_firm: Bool }

pub spec fn firmly_needs(needs: [Need], holder: Address, target: Address) -> Bool {
  needs.has(Need { holder, target, is_firm: true })
}

// Each member leads to the next, and the last to the first.
pub spec fn is_ring<T: Exact>(members: [T], leads: fn(T, T) -> Bool) -> Bool {
  members.size > 0
    and leads(members[members.size - 1], members[0])
    and every at in 1..members.size { leads(members[at - 1], members[at]) }
}

// Meets every firm need, and every other need that isn't part of a cycle. If the given order
// already meets them all, it's kept. Needs of or for other resources are ignored.
pub fn order(addresses: [Address], needs: [Need]) -> List<Address> {
  proved require addresses.all_distinct(address => address)

  // Each resource comes exactly once, and after all that it firmly needs.
  claim if succeeds { result.all_distinct(address => address) }
  claim if succeeds {
    every address: Address { result.has(address) == addresses.has(address) }
  }

  claim if succeeds {
    every i in 0..result.size {
      every j in i..result.size { not firmly_needs(needs, result[i], result[j]) }
    }
  }

  // It only fails if there's no such order.
  claim if fails Ring(ring) {
    is_ring(ring.members, (holder, target) => firmly_needs(needs, holder, target))
      and every member in ring.members { addresses.has(member) }
  }

  claim if addresses.is_empty() { succeeds }

  edges = edges_of(addresses, needs)
  Schedule { placed, is_placed } = schedule(addresses.size, edges)
  if is_placed.find(false) is some(stuck) {
    fail Ring { members: find_ring(stuck, is_placed, edges).map(node => addresses[node]) }
  }

  placed.map(node => addresses[node])
}

spec fn are_among(edges: [Edge], count: Int) -> Bool {
  every edge in edges { 0 <= edge.holder < count and 0 <= edge.target < count }
}

spec fn has_firm_edge(edges: [Edge], holder: Int, target: Int) -> Bool {
  any edge in edges {
    edge.is_firm and edge.holder == holder and edge.target == target
  }
}

fn edges_of(addresses: [Address], needs: [Need]) -> List<Edge> {
  proved require addresses.all_distinct(address => address)
  claim are_among(result, addresses.size)
  claim every i, holder in addresses {
    every j, target in addresses {
      has_firm_edge(result, i, j) == firmly_needs(needs, holder, target)
    }
  }

  positions = Set.of(addresses)
  var edges = List<Edge>()
  for at, need in needs {
    invariant every i, holder in addresses {
      every j, target in addresses {
        has_firm_edge(edges, i, j) == firmly_needs(needs[..at], holder, target)
      }
    }

    holder = positions.position(need.holder) else continue
    target = positions.position(need.target) else continue
    if need.is_firm or holder != target {
      edges.push(Edge { holder, target, is_firm: need.is_firm })
    }
  }

  edges
}

fn graph_of(count: Size, edges: [Edge]) -> Graph {
  Graph.from_edges(count, edges.map(edge => (edge.holder, edge.target)))
    else panic("an edge joins two of the given resources")
}

data Schedule { placed: List<Int>, is_placed: List<Bool> }

// The edge keeps this node from being placed.
spec fn Edge.blocks(self, node: Int, is_placed: [Bool]) -> Bool {
  @is_firm and @holder == node and is_placed.get(@target) == false
}

// Each node that's left firmly needs one that's left.
spec fn is_stuck(is_placed: [Bool], edges: [Edge]) -> Bool {
  every node in 0..is_placed.size {
    is_placed[node] or any edge in edges { edge.blocks(node, is_placed) }
  }
}

// The flagged nodes are each placed once, and none firmly needs itself or a later one.
spec fn is_valid(placed: [Int], is_placed: [Bool], edges: [Edge]) -> Bool {
  placed.all_distinct(node => node)
    and (every node in placed { 0 <= node < is_placed.size and is_placed[node] })
    and (every node in 0..is_placed.size {
      if is_placed[node] { placed.has(node) }
    })
    and every i in 0..placed.size {
      every j in i..placed.size { not has_firm_edge(edges, placed[i], placed[j]) }
    }
}

type Queue = Heap<(Int, Int)>

spec fn is_queued(queue: Queue, node: Int) -> Bool {
  any entry in queue.items() { entry.1 == node }
}

// Kahn's algorithm, which gives up some needs whenever it would be stuck. It then picks from the
// earliest strongly connected component that's left, where every unmet need is part of a cycle.
// It never gives up a firm need, so a cycle of those leaves some nodes out.
fn schedule(count: Size, edges: [Edge]) -> Schedule {
  proved require are_among(edges, count)
  claim result.is_placed.size == count and is_valid(result.placed, result.is_placed, edges)
  claim is_stuck(result.is_placed, edges)

  components = graph_of(count, edges).strongly_connected_components().labels
  var unmet = List.filled(count, 0), firm_unmet = List.filled(count, 0)
  var waiting = List.filled(count, List<Edge>())
  for at, edge in edges {
    invariant every node in 0..count {
      firm_unmet[node] == edges[..at].count(each => each.is_firm and each.holder == node)
    }

    invariant every node in 0..count {
      waiting[node] == edges[..at].filter(each => each.target == node)
    }

    unmet[edge.holder] += 1
    if edge.is_firm { firm_unmet[edge.holder] += 1 }
    waiting[edge.target].push(edge)
  }

  // A node is queued when its firm needs are met, and again, further ahead, when they all are.
  var queue = Queue(), is_placed = List.filled(count, false), placed = List<Int>()
  for node in 0..count {
    invariant every other: Int {
      is_queued(queue, other) == (0 <= other < node and firm_unmet[other] == 0)
    }

    if firm_unmet[node] == 0 { enqueue(edit queue, node, unmet[node], components[node]) }
  }

  prove every node in 0..count { firm_unmet[node] == blockers(edges, node, is_placed) } by {
    none_placed(edges, node, is_placed)
  }

  while dequeue(edit queue) is some(node) {
    // What's placed is in a good order, and `firm_unmet` counts the firm needs for what isn't.
    invariant is_placed.size == count and is_valid(placed, is_placed, edges)
    invariant every other in 0..count { firm_unmet[other] == blockers(edges, other, is_placed) }
    invariant is_ready(queue, firm_unmet, is_placed)

    if is_placed[node] { continue }
    spec was_placed = is_placed

    // None of these waits for anything, so none firmly needs this node.
    prove every other in placed + [node] { blockers(edges, other, was_placed) == 0 }
    is_placed[node] = true
    placed.push(node)
    prove every other in 0..count {
      firm_unmet[other] == blockers(edges, other, is_placed) + firm_count(waiting[node], other)
    } by {
      placing_one(edges, other, was_placed, node)
    }

    for at, edge in waiting[node] {
      invariant firm_unmet.size == count and is_ready(queue, firm_unmet, is_placed)
      invariant every other in 0..count {
        firm_unmet[other]
          == blockers(edges, other, is_placed) + firm_count(waiting[node][at..], other)
      }

      holder = edge.holder
      unmet[holder] -= 1
      if edge.is_firm { firm_unmet[holder] -= 1 }
      if firm_unmet[holder] == 0 and (edge.is_firm or unmet[holder] == 0) {
        enqueue(edit queue, holder, unmet[holder], components[holder])
      }
    }
  }

  Schedule { placed, is_placed }
}

spec fn firm_count(edges: [Edge], holder: Int) -> Int {
  claim result >= 0

  edges.count(edge => edge.is_firm and edge.holder == holder)
}

spec fn blockers(edges: [Edge], node: Int, is_placed: [Bool]) -> Int {
  opaque

  claim result >= 0 and (result > 0) == any edge in edges { edge.blocks(node, is_placed) }

  edges.count(edge => edge.blocks(node, is_placed))
}

// The nodes that are queued or placed are those whose firm needs are met.
spec fn is_ready(queue: Queue, firm_unmet: [Int], is_placed: [Bool]) -> Bool {
  every node: Int {
    (is_queued(queue, node) or is_placed.get(node) == true) == (firm_unmet.get(node) == 0)
  }
}

proof fn none_placed(edges: [Edge], holder: Int, is_placed: [Bool]) {
  require are_among(edges, is_placed.size), not is_placed.has(true)
  claim blockers(edges, holder, is_placed) == firm_count(edges, holder)
}

proof fn placing_one(edges: [Edge], holder: Int, is_placed: [Bool], node: Int) {
  require 0 <= node < is_placed.size, not is_placed[node]
  claim blockers(edges, holder, is_placed)
    == blockers(edges, holder, is_placed.with_item_at(node, true))
      + firm_count(edges.filter(edge => edge.target == node), holder)
}

fn enqueue(edit queue: Queue, node: Int, unmet: Int, component: Int) {
  claim every other: Int {
    is_queued(queue, other) == (other == node or is_queued(old queue, other))
  }

  queue.push((if unmet == 0 { -1 } else { component }, node), (a, b) => a < b)
}

fn dequeue(edit queue: Queue) -> Int? {
  claim every node: Int {
    is_queued(old queue, node) == (result == node or is_queued(queue, node))
  }

  claim if result is none {
    every node: Int { not is_queued(queue, node) }
  }

  (try queue.pop((a, b) => a < b)).1
}

// Follows firm needs among the nodes that are left, until it comes to one for a second time.
fn find_ring(start: Int, is_placed: [Bool], edges: [Edge]) -> List<Int> {
  proved require are_among(edges, is_placed.size),
    is_stuck(is_placed, edges),
    is_placed.get(start) == false
  claim is_ring(result, (holder, target) => has_firm_edge(edges, holder, target))
  claim every node in result { 0 <= node < is_placed.size }

  var blocker = Map<Int, Int>()
  for edge in reverse edges {
    invariant every holder, target in blocker { has_firm_edge(edges, holder, target) }

    if edge.is_firm and not is_placed[edge.target] { blocker[edge.holder] = edge.target }
  }

  var path = List<Int>(), positions = Map<Int, Int>(), node = start
  loop {
    invariant every seen, at in positions { path.get(at) == seen }
    invariant every at in 1..path.size { has_firm_edge(edges, path[at - 1], path[at]) }
    invariant path.is_empty() or has_firm_edge(edges, path[path.size - 1], node)

    if positions.get(node) is some(at) { return path[at..] }
    positions[node] = path.size
    path.push(node)
    node = blocker[node]
  }
}

// The least weighted sum of finish times, when the precedence can be built by putting groups of
// tasks one after another or side by side (Lawler 1978). That includes chains, trees and stages.
//
// Such a precedence is a network in which each task runs from one junction to another. It shrinks
// to a single edge by joining parallel edges, and edges that are alone at a junction.
import ../problem { Problem }
import ./runs { Group, Runs, group_of }

const source = 0
const sink = 1

// Returns none if the precedence doesn't have that shape. It ignores a link that skips a level,
// which in that shape follows from the others, so the caller has to check the order.
pub fn least_weighted_finish(problem: Problem) -> List<Int>? {
  ends = try find_junctions(problem)
  var joined = Runs(ends.size), network = Network(ends.size + 2)
  for task, (from, to) in ends { network.connect(from, to, group_of(problem, task)) }

  var unchecked = List.filled_by(network.junctions.size, junction => junction)
  while unchecked.pop() is some(junction) {
    if network.junctions[junction] is not Junction { ins: 1, outs: 1, .. } { continue }
    from = network.junctions[junction].sum_of_origins
    to = network.junctions[junction].sum_of_targets
    first = network.disconnect(from, junction)
    second = network.disconnect(junction, to)
    network.connect(from, to, joined.in_series(first, second))
    unchecked.extend([from, to])
  }

  if network.edges.size != 1 { return none }
  joined.order(network.disconnect(source, sink))
}

// Returns the junctions that each task runs between. Tasks with the same predecessors share one.
fn find_junctions(problem: Problem) -> List<(Int, Int)>? {
  var junction_after = Map<List<Int>, Int>()
  var ends = List.filled(problem.tasks.size, (source, sink))
  for task, earlier in nearest_predecessors(problem) {
    if earlier.is_empty() { continue }
    if not junction_after.has(earlier) {
      junction = junction_after.size + 2
      junction_after[earlier] = junction
      for other in earlier {
        if ends[other].1 != sink { return none }
        ends[other].1 = junction
      }
    }

    ends[task].0 = junction_after[earlier]
  }

  ends
}

// Keeps each task's links to its successors on the nearest level (Valdes, Tarjan and Lawler 1982).
fn nearest_predecessors(problem: Problem) -> List<List<Int>> {
  var levels = List<Int>()
  for earlier in problem.predecessors {
    levels.push(earlier.map(task => levels[task] + 1).max() else 0)
  }

  var nearest = List.filled(levels.size, List<Int>())
  for task, later in problem.successors {
    level = later.map(next => levels[next]).min() else continue
    for next in later {
      if levels[next] == level { nearest[next].push(task) }
    }
  }

  nearest
}

// When a junction has one edge in, the sum of its origins is that edge's origin. Likewise for out.
data Junction { ins: Int = 0, outs: Int = 0, sum_of_origins: Int = 0, sum_of_targets: Int = 0 }

type Network { junctions: List<Junction>, edges: Map<(Int, Int), Group> }

fn Network.new(size: Int) -> Network {
  Network { junctions: List.filled(size, Junction {}), edges: Map() }
}

fn Network.connect(edit self, from: Int, to: Int, take group: Group) {
  if edit @edges.get((from, to)) is some(parallel) {
    parallel.absorb(group)
  } else {
    @edges[(from, to)] = group
    @count_edge(from, to, 1)
  }
}

fn Network.disconnect(edit self, from: Int, to: Int) -> Group {
  @count_edge(from, to, -1)
  @edges.swap_remove((from, to)) else panic("the junctions count the edges")
}

fn Network.count_edge(edit self, from: Int, to: Int, change: Int) {
  @junctions[from].outs += change
  @junctions[from].sum_of_targets += change * to
  @junctions[to].ins += change
  @junctions[to].sum_of_origins += change * from
}

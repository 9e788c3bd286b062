// The least weighted sum of finish times, when the precedence can be built by putting groups of
// tasks one after another or side by side (Lawler 1978). That includes chains, trees and stages.
//
// Such a precedence is a network in which each task runs from one junction to another. It shrinks
// to a single edge by joining parallel edges, and edges that are alone at a junction.
import ../problem { Problem }
import ./runs { Runs, group_of }

const source = 0
const sink = 1

// Returns none if the precedence doesn't have that shape. It ignores a link that skips a level,
// which in that shape follows from the others, so the caller has to check the order.
pub fn least_weighted_finish(problem: Problem) -> List<Int>? {
  ends = try find_junctions(problem)
  var joined = Runs(ends.size)
  whole = try shrink(
    ends,
    task => group_of(problem, task),
    (edit group, take other) => group.absorb(other),
    (take first, take second, _, _) => joined.in_series(first, second),
  )

  joined.order(whole)
}

// Returns the latest that each task can finish, which leaves just the tasks that wait for it,
// directly or through others. It returns none for the same shapes, and ignores the same links,
// which can only make a time later.
pub fn latest_finishes(problem: Problem) -> List<Int>? {
  ends = try find_junctions(problem)
  var stretches = List<Stretch>()
  _ = try shrink(
    ends,
    task => problem.tasks[task].duration,
    (edit duration, take other) => { duration += other },
    (take first, take second, between, to) => {
      stretches.push(Stretch { from: between, to, duration: second })
      first + second
    },
  )

  // A stretch ends at the sink, or at a junction that was taken out later.
  var latest = List.filled(ends.size + 2, problem.end)
  for stretch in reverse stretches { latest[stretch.from] = latest[stretch.to] - stretch.duration }
  ends.map(((_, to)) => latest[to])
}

// All the work between two junctions, where every way on from the first leads through the second.
data Stretch { from: Int, to: Int, duration: Int }

// Returns what the last edge holds, or none if the network doesn't shrink to one. `in_series` is
// also told the junction that's taken out, and the one after it.
fn shrink<Edge: Owned>(
  ends: [(Int, Int)],
  edge_of: fn(Int) -> Edge,
  in_parallel: fn(edit Edge, take Edge),
  in_series: fn(take Edge, take Edge, Int, Int) -> Edge,
) -> Edge? {
  var network = Network<Edge>.new(ends.size + 2)
  for task, (from, to) in ends { network.connect(from, to, edge_of(task), in_parallel) }

  var unchecked = List.filled_by(network.junctions.size, junction => junction)
  while unchecked.pop() is some(junction) {
    if network.junctions[junction] is not Junction { ins: 1, outs: 1, .. } { continue }
    from = network.junctions[junction].sum_of_origins
    to = network.junctions[junction].sum_of_targets
    first = network.disconnect(from, junction)
    second = network.disconnect(junction, to)
    network.connect(from, to, in_series(first, second, junction, to), in_parallel)
    unchecked.extend([from, to])
  }

  if network.edges.size != 1 { return none }
  network.disconnect(source, sink)
}

// Returns the junctions that each task runs between. Tasks with the same predecessors share one.
fn find_junctions(problem: Problem) -> List<(Int, Int)>? {
  var junction_after = Map<List<Int>, Int>()
  var ends = List.filled(problem.tasks.size, (source, sink))
  for task, earlier in nearest_predecessors(problem) {
    if earlier.is_empty() { continue }
    if not junction_after.has(earlier) {
      junction = junction_after.size + 2
      junction_after[earlier] = junction
      for other in earlier {
        if ends[other].1 != sink { return none }
        ends[other].1 = junction
      }
    }

    ends[task].0 = junction_after[earlier]
  }

  ends
}

// Keeps each task's links to its successors on the nearest level (Valdes, Tarjan and Lawler 1982).
fn nearest_predecessors(problem: Problem) -> List<List<Int>> {
  var levels = List<Int>()
  for earlier in problem.predecessors {
    levels.push(earlier.map(task => levels[task] + 1).max() else 0)
  }

  var nearest = List.filled(levels.size, List<Int>())
  for task, later in problem.successors {
    level = later.map(next => levels[next]).min() else continue
    for next in later {
      if levels[next] == level { nearest[next].push(task) }
    }
  }

  nearest
}

// When a junction has one edge in, the sum of its origins is that edge's origin. Likewise for out.
data Junction { ins: Int = 0, outs: Int = 0, sum_of_origins: Int = 0, sum_of_targets: Int = 0 }

type Network<Edge: Owned> { junctions: List<Junction>, edges: Map<(Int, Int), Edge> }

fn Network.new(size: Int) -> Network<Edge> {
  Network { junctions: List.filled(size, Junction {}), edges: Map() }
}

fn Network.connect(
  edit self,
  from: Int,
  to: Int,
  take edge: Edge,
  in_parallel: fn(edit Edge, take Edge),
) {
  if edit @edges.get((from, to)) is some(parallel) {
    in_parallel(edit parallel, edge)
  } else {
    @edges[(from, to)] = edge
    @count_edge(from, to, 1)
  }
}

fn Network.disconnect(edit self, from: Int, to: Int) -> Edge {
  @count_edge(from, to, -1)
  @edges.swap_remove((from, to)) else panic("the junctions count the edges")
}

fn Network.count_edge(edit self, from: Int, to: Int, change: Int) {
  @junctions[from].outs += change
  @junctions[from].sum_of_targets += change * to
  @junctions[to].ins += change
  @junctions[to].sum_of_origins += change * from
}

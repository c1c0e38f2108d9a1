// Finds a graph's strongly connected components, by Gabow's path-based search. The graph package
// can do that too, but its answer isn't proved, and a wrong one would fail a valid advisory.

pub data Edge { from: Size, to: Size }

// Positions in a list of edges. A proof's lists can be any size, so any two can be joined.
pub spec data Route { steps: List<Int> }

// Each step starts where the one before it ended.
pub spec fn connects(edges: [Edge], steps: [Int], start: Int, end: Int) -> Bool {
  if steps.size == 0 { return start == end }
  (every i in 0..steps.size { 0 <= steps[i] < edges.size })
    and (every i in 1..steps.size { edges[steps[i - 1]].to == edges[steps[i]].from })
    and edges[steps[0]].from == start
    and edges[steps[steps.size - 1]].to == end
}

pub spec fn leads_to(edges: [Edge], start: Int, end: Int) -> Bool {
  opaque

  any route: Route { connects(edges, route.steps, start, end) }
}

spec fn fits(edges: [Edge], node_count: Int) -> Bool {
  every edge in edges { edge.from < node_count and edge.to < node_count }
}

// Gives each node a rank. No edge leads to a higher one, so none that falls is on a cycle. Nodes
// only share a rank if each leads to the other, so every other edge is on a cycle.
pub fn rank_nodes(edges: [Edge], node_count: Size) -> List<Size> {
  proved require fits(edges, node_count)
  claim result.size == node_count
  claim every edge in edges { result[edge.from] >= result[edge.to] }
  claim every edge in edges {
    if result[edge.from] == result[edge.to] { leads_to(edges, edge.to, edge.from) }
  }

  var search = Search(edges, node_count)
  for node in 0..node_count {
    // Between searches, every node that has been seen is ranked.
    invariant search.edges == edges and search.marks.size == node_count and search.path.is_empty()
    invariant every earlier in 0..node { search.marks[earlier] is :ranked(_) }

    if search.marks[node] is :unseen { search.explore(node) }
  }

  search.marks.map(mark => if mark is :ranked(rank) { rank } else { never })
}

type Mark = unseen | on_path(at: Size) | ranked(Size)

type Search {
  edges: [Edge],
  outgoing: List<List<Edge>>,
  marks: List<Mark>,
  path: List<Size> = [],     // The nodes that have been seen and not ranked.
  starts: List<Size> = [],   // These cut the path into runs, each known to be in one component.
  pending: List<Edge> = [],  // The edges from the path that haven't been followed, in its order.
  next_rank: Size = 0,
}
  claim @outgoing.size == @marks.size and fits(@edges, @marks.size)
  claim every edge in @edges { @outgoing[edge.from].has(edge) }
  claim every node in 0..@outgoing.size {
    every edge in @outgoing[node] { edge.from == node and @edges.has(edge) }
  }
  // The marks agree with the path.
  claim every at in 0..@path.size {
    @path[at] < @marks.size and @marks[@path[at]] == :on_path(at)
  }
  claim every node in 0..@marks.size {
    match @marks[node] {
      :unseen => true
      :on_path(at) => at < @path.size and @path[at] == node
      :ranked(rank) => rank < @next_rank
    }
  }
  claim @next_rank <= @marks.count(mark => mark is :ranked(_))
  claim if @path.is_empty() { @starts.is_empty() } else { @starts.first() == 0 }
  claim every j in 0..@starts.size {
    @starts[j] < @path.size and every i in 0..j { @starts[i] < @starts[j] }
  }
  claim every edge in @pending { @edges.has(edge) and depth(@marks, edge.from) >= 0 }
  claim every j in 0..@pending.size {
    every i in 0..j {
      depth(@marks, @pending[i].from) <= depth(@marks, @pending[j].from)
    }
  }
  // A node leads to those after it on the path, and back to those in its run.
  claim every j in 0..@path.size {
    every i in 0..j + 1 { leads_to(@edges, @path[i], @path[j]) }
  }
  claim every j in 0..@path.size {
    every i in 0..j + 1 {
      if is_uncut(@starts, i, j) { leads_to(@edges, @path[j], @path[i]) }
    }
  }
  // No edge that has been followed leads to an earlier run, or to a higher rank.
  claim every edge in @edges {
    match @marks[edge.from] {
      :unseen => true
      :on_path(from) => @pending.has(edge)
        or @marks[edge.to] is :ranked(_)
        or (@marks[edge.to] is :on_path(to) and is_uncut(@starts, to, from))
      :ranked(high) => @marks[edge.to] is :ranked(low) and low <= high
    }
  }
  claim every a in 0..@marks.size {
    every b in 0..@marks.size {
      if @marks[a] is :ranked(_) and @marks[a] == @marks[b] { leads_to(@edges, a, b) }
    }
  }

// A node's position on the path, or -1.
spec fn depth(marks: [Mark], node: Int) -> Int {
  if 0 <= node < marks.size and marks[node] is :on_path(at) { at } else { -1 }
}

// No run starts after `low` and by `high`.
spec fn is_uncut(starts: [Size], low: Int, high: Int) -> Bool {
  every start in starts { start <= low or start > high }
}

// The search goes on in the same graph, and forgets no node.
spec fn Search.continues(self, earlier: Search) -> Bool {
  @edges == earlier.edges and @marks.size == earlier.marks.size and every node in 0..@marks.size {
    earlier.marks[node] is :unseen or @marks[node] is not :unseen
  }
}

fn Search.new(edges: [Edge], node_count: Size) -> Search {
  proved require fits(edges, node_count)
  claim result.edges == edges and result.marks.size == node_count and result.path.is_empty()

  var outgoing = List.filled(node_count, List<Edge>())
  for edge in edges { outgoing[edge.from].push(edge) }

  Search { edges, outgoing, marks: List.filled(node_count, Mark.unseen) }
}

// Ranks the root and all that it leads to.
fn Search.explore(edit self, root: Size) {
  proved require @path.is_empty() and root < @marks.size and @marks[root] is :unseen
  claim @continues(old self) and @path.is_empty() and @marks[root] is not :unseen

  @enter(root)
  while @starts.last() is some(start) {
    if @pending.last() is some(edge) and @marks[edge.from] is :on_path(at) and at >= start {
      @follow(edge)
    } else {
      @rank_last_run()
    }
  }
}

// Follows the last pending edge, which is from the last run.
fn Search.follow(edit self, edge: Edge) {
  proved require @pending.last() == edge
  proved require @starts.last() is some(start) and depth(@marks, edge.from) >= start
  claim @continues(old self)

  prove leads_to(@edges, edge.from, edge.to) by { one_step(@edges, edge) }
  prove leads_to(@edges, @path[@path.size - 1], edge.from)

  // The whole path leads to its last node, and so by way of this edge to the edge's end.
  prove every node in @path { leads_to(@edges, node, edge.to) }
  match @marks[edge.to] {
    :unseen => @enter(edge.to)  // The edge stays pending until that node has been explored.
    :on_path(at) => {
      @merge_runs(at)
      _ = @pending.pop()
    }
    :ranked(_) => { _ = @pending.pop() }
  }
}

fn Search.enter(edit self, node: Size) {
  proved require node < @marks.size and @marks[node] is :unseen
  proved require every earlier in @path { leads_to(@edges, earlier, node) }
  claim @continues(old self) and @marks[node] is not :unseen

  proof no_steps(@edges, node)
  @marks[node] = :on_path(@path.size)
  @starts.push(@path.size)
  @path.push(node)
  @pending.extend(@outgoing[node])
}

// The whole path leads back to this position, so all from there on is in one component.
fn Search.merge_runs(edit self, at: Size) {
  proved require at < @path.size and every node in @path { leads_to(@edges, node, @path[at]) }
  claim self == Search { ..old self, starts: @starts }
  claim every start in @starts { start <= at }

  while @starts.last() is some(start) and start > at { _ = @starts.pop() }
}

// The last run has no edges left to follow, so it's a whole component.
fn Search.rank_last_run(edit self) {
  proved require @starts.last() is some(start)
    and every edge in @pending { depth(@marks, edge.from) < start }
  claim @continues(old self)

  start = @starts.pop() else never
  for at in start..@path.size {
    invariant every node in 0..@marks.size {
      @marks[node]
        == if start <= depth(old @marks, node) < at {
          :ranked(@next_rank)
        } else {
          (old @marks)[node]
        }
    }

    invariant @marks.count(mark => mark is :ranked(_))
      == (old @marks).count(mark => mark is :ranked(_)) + at - start

    @marks[@path[at]] = :ranked(@next_rank)
  }

  @path.truncate(start)
  @next_rank += 1
}

proof fn is_route(edges: [Edge], route: Route, start: Int, end: Int) {
  require connects(edges, route.steps, start, end)
  claim leads_to(edges, start, end)
}

proof fn no_steps(edges: [Edge], node: Int) { claim leads_to(edges, node, node) }

proof fn one_step(edges: [Edge], edge: Edge) {
  require edges.has(edge)
  claim leads_to(edges, edge.from, edge.to)

  if edges.find(edge) is some(at) { is_route(edges, Route { steps: [at] }, edge.from, edge.to) }
}

proof fn routes_join(edges: [Edge], a: Int, b: Int, c: Int) {
  about leads_to(edges, a, b), leads_to(edges, b, c)
  claim if leads_to(edges, a, b) and leads_to(edges, b, c) { leads_to(edges, a, c) }

  prove every first: Route {
    every second: Route {
      if connects(edges, first.steps, a, b) and connects(edges, second.steps, b, c) {
        leads_to(edges, a, c)
      }
    }
  } by {
    is_route(edges, Route { steps: first.steps + second.steps }, a, c)
  }
}

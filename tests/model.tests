// The slow and obvious answers: delete the node or edge, and search what remains. This calls none
// of the package's code.

import ../core/graph { Graph }

pub type Loss = nothing | node(Int) | edge(Int)

// Returns the components that remain, each in ascending order, and in order of their lowest nodes.
pub fn components(graph: Graph, loss: Loss) -> List<List<Size>> {
  var found = List<List<Size>>()
  for node in 0..graph.node_count {
    if loss == :node(node) or found.any(component => component.has(node)) { continue }
    found.push(search(graph, loss, node))
  }

  found
}

fn search(graph: Graph, loss: Loss, start: Size) -> List<Size> {
  var reached: List<Size> = [start]
  loop {
    size_before = reached.size
    for edge, ends in graph.edges {
      if loss == :edge(edge) or loss == :node(ends.a) or loss == :node(ends.b) { continue }
      if reached.has(ends.a) { reached.push_unique(ends.b) }
      if reached.has(ends.b) { reached.push_unique(ends.a) }
    }

    if reached.size == size_before { return reached.sorted() }
  }
}

// Returns what remains of the component that held a node before the loss.
pub fn pieces(graph: Graph, loss: Loss, member: Size) -> List<List<Size>> {
  whole = search(graph, :nothing, member)
  components(graph, loss).filter(piece => whole.has(piece[0]))
}

pub fn bridges(graph: Graph) -> List<Size> {
  before = components(graph, :nothing).size
  numbers(graph.edges.size).filter(edge => components(graph, :edge(edge)).size > before)
}

pub fn cut_nodes(graph: Graph) -> List<Size> {
  before = components(graph, :nothing).size
  numbers(graph.node_count).filter(node => components(graph, :node(node)).size > before)
}

// Returns the nodes and the edges of each block, sorted. Two edges are in the same block if they're
// connected, and what's left of them stays connected whichever node is lost.
pub fn blocks(graph: Graph) -> List<(List<Size>, List<Size>)> {
  losses = numbers(graph.node_count).map(node => Loss.node(node)) + [Loss.nothing]
  outcomes = losses.map(loss => components(graph, loss))
  edges = numbers(graph.edges.size).filter(edge => graph.edges[edge].a != graph.edges[edge].b)

  // For each edge, the pieces that it touches after each loss.
  fates = graph.edges.map(ends => {
    outcomes.map(pieces => pieces.filter(piece => piece.has(ends.a) or piece.has(ends.b)))
  })

  var found = List<(List<Size>, List<Size>)>()
  for edge in edges {
    together = edges.filter(other => fates[other] == fates[edge])
    nodes = numbers(graph.node_count).filter(node => {
      together.any(other => graph.edges[other].a == node or graph.edges[other].b == node)
    })

    found.push_unique((nodes, together))
  }

  for component in components(graph, :nothing) {
    if component.size == 1 { found.push((component, [])) }
  }

  found.sorted()
}

pub fn numbers(count: Size) -> List<Size> { List<Size>.filled_by(count, number => number) }

// Returns the nodes that a source reaches after a loss, in ascending order.
pub fn supplied(graph: Graph, sources: [Size], loss: Loss) -> List<Size> {
  var reached = List<Size>()
  for source in sources {
    if loss != :node(source) and not reached.has(source) {
      reached.append(search(graph, loss, source))
    }
  }

  reached.sorted()
}

pub fn unsupplied(graph: Graph, sources: [Size]) -> List<Size> {
  reached = supplied(graph, sources, :nothing)
  numbers(graph.node_count).filter(node => not reached.has(node))
}

// Returns the nodes that are supplied before a loss and not after it, in ascending order.
pub fn cut_off(graph: Graph, sources: [Size], loss: Loss) -> List<Size> {
  after = supplied(graph, sources, loss)
  supplied(graph, sources, :nothing).filter(node => not after.has(node))
}

// Returns the fewest edges that lead from one node to another that's connected to it.
pub fn distance(graph: Graph, start: Size, goal: Size) -> Size {
  var reached: List<Size> = [start]
  for steps in 0..graph.node_count {
    if reached.has(goal) { return steps }
    for ends in graph.edges.filter(ends => reached.has(ends.a) or reached.has(ends.b)) {
      reached.push_unique(ends.a)
      reached.push_unique(ends.b)
    }
  }

  panic("{start} isn't connected to {goal}")
}

pub fn distance_to_edge(graph: Graph, start: Size, edge: Size) -> Size {
  min(distance(graph, start, graph.edges[edge].a), distance(graph, start, graph.edges[edge].b))
}

// Returns each different (id, a, b) once, with its lower end first, in ascending order. So an id is
// there twice only if it was listed with different ends.
pub fn distinct_edges(listings: [(Int, Int, Int)]) -> List<(Int, Int, Int)> {
  Set.of(listings.map(((id, a, b)) => (id, min(a, b), max(a, b)))).keys().sorted()
}

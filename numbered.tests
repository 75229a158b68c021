import sim
import tasks
import ./tests/model
import ./tests/samples { SmallNode, each_graph, edges_of, small_graph, sparse_graph }

fn in_order(groups: [List<Size>]) -> List<List<Size>> {
  groups.map(nodes => nodes.sorted()).sorted()
}

fn expect_model_answers(graph: Graph) {
  analysis = analyze(graph.node_count, graph.edges)
  components = model.components(graph, :nothing)
  cut_nodes = model.cut_nodes(graph)
  expect analysis.bridges() == model.bridges(graph)
  expect analysis.cut_nodes() == cut_nodes
  expect analysis.components().map(nodes => nodes.sorted()) == components
  for edge, ends in graph.edges {
    expect in_order(analysis.pieces_without_edge(edge)) == model.pieces(graph, :edge(edge), ends.a)
  }

  for node in 0..graph.node_count {
    expect in_order(analysis.pieces_without_node(node)) == model.pieces(graph, :node(node), node)
  }

  expect analysis.blocks().map(block => (block.nodes, block.edges)).sorted() == model.blocks(graph)
  trees = analysis.block_trees()
  expect trees.size == components.size
  for i, tree in trees { expect_tree_of(components[i], cut_nodes, tree) }
}

fn expect_tree_of(component: [Size], cut_nodes: [Size], tree: BlockTree) {
  expect Set.of(tree.blocks.flat_map(block => block.nodes)) == Set.of(component)
  expect tree.cut_nodes == cut_nodes.filter(node => component.has(node))

  var links = List<Link>()
  for cut_node, node in tree.cut_nodes {
    for block in 0..tree.blocks.size {
      if tree.blocks[block].nodes.has(node) { links.push(Link { cut_node, block }) }
    }
  }

  expect tree.links == links

  // A tree is connected, and has one edge fewer than it has nodes.
  node_count = tree.blocks.size + tree.cut_nodes.size
  edges = links.map(link => Ends { a: link.block, b: tree.blocks.size + link.cut_node })
  expect edges.size == node_count - 1
  expect model.components(Graph { node_count, edges }, :nothing).size == 1
}

test "every simple graph of up to 6 nodes agrees with deleting and searching" {
  set_time_limit(120s)
  each_graph(each(0..=6), 1, expect_model_answers)
}

test "every graph of 4 nodes with doubled edges agrees with deleting and searching" {
  each_graph(4, 2, expect_model_answers)
}

test "small graphs agree with deleting and searching" (pairs: List<(SmallNode, SmallNode)>) {
  expect_model_answers(small_graph(pairs))
}

test "sparse graphs agree with deleting and searching" (seed: u64) {
  expect_model_answers(sparse_graph(seed, 24))
}

test "two triangles that share a node have a cut node and no bridge" {
  analysis = analyze(5, edges_of([(0, 1), (1, 2), (2, 0), (2, 3), (3, 4), (4, 2)]))
  expect analysis.bridges().is_empty() and analysis.cut_nodes() == [2]
}

test "a doubled edge isn't a bridge, and a self-loop makes no cut node" {
  analysis = analyze(3, edges_of([(0, 1), (1, 0), (1, 2), (2, 2), (0, 0)]))
  expect analysis.bridges() == [2] and analysis.cut_nodes() == [1]
}

test "the pieces leave out other components, and a lone node leaves none" {
  analysis = analyze(7, edges_of([(0, 1), (1, 2), (1, 3), (4, 5), (6, 6)]))
  expect analysis.pieces_without_node(1) == [[0], [2], [3]]
  expect analysis.pieces_without_edge(3) == [[4], [5]]
  expect analysis.pieces_without_edge(4) == [[6]]
  expect analysis.pieces_without_node(6).is_empty()
}

test "a lone node is a block, and a self-loop is in none" {
  analysis = analyze(4, edges_of([(0, 0), (1, 2), (2, 2)]))
  expect analysis.blocks() == [
    Block { nodes: [0], edges: [] },
    Block { nodes: [1, 2], edges: [1] },
    Block { nodes: [3], edges: [] },
  ]
}

test "an edge can't name a node that isn't there" {
  sim.allow_panics(1)
  expect tasks.isolated(() => analyze(2, edges_of([(0, 2)])).bridges()) fails tasks.StopReport {
    ..,
  }
}

test "a question can't name a node or an edge that isn't there" {
  sim.allow_panics(4)
  analysis = analyze(2, edges_of([(0, 1)]))
  expect tasks.isolated(() => analysis.is_bridge(1)) fails tasks.StopReport { .. }
  expect tasks.isolated(() => analysis.is_cut_node(2)) fails tasks.StopReport { .. }
  expect tasks.isolated(() => analysis.pieces_without_edge(1)) fails tasks.StopReport { .. }
  expect tasks.isolated(() => analysis.pieces_without_node(2)) fails tasks.StopReport { .. }
}

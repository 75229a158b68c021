// Why a pass over each node's exits, with the nodes in any order, is linear.

part of graph

// A list that has each node once has each exit once.
pub proof fn counts_every_exit(adjacency: Adjacency, nodes: [Size]) {
  require adjacency.is_packed() and nodes.size == adjacency.starts.size - 1
  require nodes.all_distinct(node => node) and every node in nodes { node < nodes.size }
  claim adjacency.exit_count(nodes) == adjacency.exits.size

  pigeonhole_in_range(nodes, node => node, 0, nodes.size)
  prove every limit in 0..=nodes.size {
    nodes.sum(node => if node < limit { adjacency.degree(node) } else { 0 })
      == adjacency.starts[limit]
  } by {
    counts_exits_below(adjacency, nodes, limit)
  }
}

proof fn counts_exits_below(adjacency: Adjacency, nodes: [Size], limit: Int) {
  require adjacency.is_packed()
    and nodes.size == adjacency.starts.size - 1
    and 0 <= limit <= nodes.size
  require nodes.all_distinct(node => node) and every node in 0..nodes.size { nodes.has(node) }
  claim nodes.sum(node => if node < limit { adjacency.degree(node) } else { 0 })
    == adjacency.starts[limit]
  decreases limit

  if limit > 0 { counts_exits_below(adjacency, nodes, limit - 1) }
}

# bridges

Finds the single points of failure in an undirected graph: each *bridge* (an edge) and *cut node* whose loss would split it. It also builds each component's tree of blocks and cut nodes, and lists the pieces that any one removal would leave. It uses Schmidt's chain decomposition. Disconnected graphs, parallel edges and self-loops are all fine.

Add it to your program with `stet add PATH/TO/THIS/FOLDER graphs/bridges`.

```stet
import graphs/bridges { Edge }

fn main() {
  // Each edge has an id, and then its two ends.
  pipes: List<Edge<Text, Int>> = [
    Edge(1, "well", "mill"),
    Edge(2, "mill", "inn"),
    Edge(3, "inn", "well"),
    Edge(4, "inn", "farm"),
  ]

  analysis = bridges.analyze(pipes)
  Console.print("{analysis.bridges()}")  // [4]
  Console.print(analysis.cut_nodes().join(" "))  // inn
  for piece in analysis.pieces_without_edge(4) {
    Console.print(piece.sorted().join(" "))  // "inn mill well", and then "farm"
  }
}
```

demo/main.stet is a longer example, which reports who loses water when a pipe bursts.

## Giving it a graph

| Call | Use it when |
|-|-|
| `analyze(edges, nodes = [])` | Your ids can be compared with `<`: integers, text, tuples, or a record that `is Ordered`. |
| `analyze_by(edges, node_before, edge_before, nodes = [])` | You have your own comparisons. Each is a named function that says whether one id comes strictly before another. Two ids are the same if neither does, and answers use the one that was given first. |

The graph's nodes are the ends of its edges and any others in `nodes`, where repeats do no harm. Both calls fail with `DuplicateEdge` if two edges have the same id. They sort the ids to number them, and the rest takes linear time. Reordering the input changes no answer, nor the order within one.

If your nodes and edges are already numbered from 0, `import graphs/bridges/numbered { Ends }` and skip the sort. `numbered.analyze(2, [Ends { a: 0, b: 1 }])` takes the number of nodes and the edges, and answers the same questions by number. An edge's number is its index, and a number that's out of range is a panic.

## Asking about it

| Method | Answer | Time, once an id is found |
|-|-|-|
| `bridges()`, `cut_nodes()` | Their ids, in ascending order. | Linear |
| `is_bridge(edge)`, `is_cut_node(node)` | True or false. | Constant |
| `pieces_without_edge(edge)`, `pieces_without_node(node)` | The nodes of each piece that would be left of that one component. | In proportion to the nodes listed |
| `components()` | The nodes of each connected component. | Linear |
| `blocks()` | Each block's `nodes` and `edges`, in ascending order. | Linear |
| `block_trees()` | For each component, its `blocks`, its `cut_nodes`, and the `links` that join them into a tree. A link has an index into each of those lists. | Linear |

An id is found by binary search, and one that isn't in the graph fails with `UnknownEdge` or `UnknownNode`.

A *block* is a largest connected part that no single node's loss would split.
- A bridge and its two ends are a block. So are two nodes with parallel edges, if no other cycle holds them both. A parallel edge is never a bridge.
- A node with no neighbors is a block with no edges.
- A self-loop is in no block, and is never a bridge. So the cut nodes are exactly the nodes that are in several blocks.

## How it's checked

The answers are tested against a model that deletes each node or edge and searches what remains. test/large.stet runs graphs of a million nodes.

# bridges

Finds the single points of failure in an undirected graph: each *bridge* (an edge) and *cut node* whose loss would split it. It also builds each component's tree of blocks and cut nodes, and lists the pieces that any one removal would leave. It uses Schmidt's chain decomposition. Disconnected graphs, parallel edges and self-loops are all fine.

Add it to your program with `stet add PATH/TO/THIS/FOLDER graphs/bridges`.

```stet
import graphs/bridges { Edge }

fn main() {
  // Each edge has an id, and then its two ends.
  pipes: List<Edge<Text, Int>> = [
    Edge(1, "well", "mill"),
    Edge(2, "mill", "inn"),
    Edge(3, "inn", "well"),
    Edge(4, "inn", "farm"),
  ]

  analysis = bridges.analyze(pipes)
  Console.print("{analysis.bridges()}")  // [4]
  Console.print(analysis.cut_nodes().join(" "))  // inn
  for piece in analysis.pieces_without_edge(4) {
    Console.print(piece.sorted().join(" "))  // "farm", and then "inn mill well"
  }
}
```

demo/main.stet is a longer example, which reports who loses water when a pipe bursts.

## Giving it a graph

| Call | Use it when |
|-|-|
| `analyze(edges, nodes = [])` | Your ids can be compared with `<`: integers, text, tuples, or a record that `is Ordered`. |
| `analyze_by(edges, node_before, edge_before, nodes = [])` | You have your own comparisons. Each is a named function that says whether one id comes strictly before another. Two ids are the same if neither does, and answers use the one that was given first, looking in `nodes` before `edges`. |

The graph's nodes are the ends of its edges and any others in `nodes`, where repeats do no harm. Both calls fail with `DuplicateEdge` if two edges have the same id. They sort the ids to number them, and the rest takes linear time. Reordering the input changes no answer, nor the order within one, apart from which spelling stands for ids that your comparison ties.

If your nodes and edges are already numbered from 0, `import graphs/bridges/numbered { Ends }` and skip the sort. `numbered.analyze(2, [Ends { a: 0, b: 1 }])` takes the number of nodes and the edges, and answers the same questions by number. An edge's number is its index, and a number that's out of range is a panic.

## Asking about it

| Method | Answer | Time, once an id is found |
|-|-|-|
| `bridges()`, `cut_nodes()` | Their ids, in ascending order. | Linear |
| `is_bridge(edge)`, `is_cut_node(node)` | True or false. | Constant |
| `pieces_without_edge(edge)`, `pieces_without_node(node)` | The nodes of each piece that would be left of that one component. | In proportion to the nodes listed |
| `components()` | The nodes of each connected component. | Linear |
| `blocks()` | Each block's `nodes` and `edges`, in ascending order. | Linear |
| `block_trees()` | For each component, its `blocks`, its `cut_nodes`, and the `links` that join them into a tree. A link has an index into each of those lists. | Linear |

An id is found by binary search, and one that isn't in the graph fails with `UnknownEdge` or `UnknownNode`.

A *block* is a largest connected part that no single node's loss would split.
- A bridge and its two ends are a block. So are two nodes with parallel edges, if no other cycle holds them both. A parallel edge is never a bridge.
- A node with no neighbors is a block with no edges.
- A self-loop is in no block, and is never a bridge. So the cut nodes are exactly the nodes that are in several blocks.

## What's proved

These hold for every graph that's given to `numbered`, which does the work for `analyze` and `analyze_by` too. "Connected" means that a walk exists along the edges that remain, as core/reach.stet defines it.
- An edge is called a bridge exactly when its ends aren't connected without it.
- A node is called a cut node exactly when its loss parts two other nodes that were connected.
- The pieces of a removal list each remaining node of that component once, and nothing else. Two nodes are in the same piece exactly when they're still connected. The same goes for the components.
- The analysis and those answers always finish, and never panic on numbers that are in range, given enough memory.
- In `block_trees`, every edge but a self-loop is in a block. Two edges are in the same block exactly when what's left of them stays connected whichever node is lost.

## What's only tested

- The rest of the blocks: their nodes, their order, that none is repeated, the blocks of lone nodes, each tree's cut nodes and links, and the flat list from `blocks`. These are compared with a model that deletes and searches, on every simple graph of up to 6 nodes, and on generated graphs with parallel edges and self-loops.
- Turning your ids into numbers and back, and that the order of the input makes no difference.
- The running times. test/large.stet runs paths, stars and other awkward shapes of a million nodes. A random graph of a million nodes and two million edges takes about 1 s by number, and about 3 s with text ids.

Your comparison is trusted to be a consistent order. One that puts the first id before itself, as `<=` would, is caught at run time with a panic.

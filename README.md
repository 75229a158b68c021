# bridges

This package finds the single points of failure in a network, such as a town's water pipes or a game's map. You give it an undirected graph, and it finds each *bridge* (an edge) and each *cut node* whose loss would split that graph. It can also list the pieces that a loss would leave, build the graph's tree of blocks, and say who would lose their supply.

Disconnected graphs, parallel edges, self-loops and edges that are listed more than once are all fine. The method is Schmidt's chain decomposition. The answers are [proved](#whats-proved) for `Int` ids, and tested for other types.

## Find a network's weak points

Run these commands in this folder. They make a new program beside it, and add the package to that program.

```sh
package=$PWD
stet new ../water tool empty
cd ../water
stet add "$package" graphs/bridges
```

Put this in the new program's src/main.stet. The well, the mill and the inn are on a ring, and one pipe leads from the inn to the farm.

```stet
import graphs/bridges { Edge }

fn main() {
  // Each edge has an id, and then its two ends.
  pipes: List<Edge<Text, Int>> = [
    Edge(1, "well", "mill"),
    Edge(2, "mill", "inn"),
    Edge(3, "inn", "well"),
    Edge(4, "inn", "farm"),
  ]

  analysis = bridges.analyze(pipes)
  Console.print("Bridges: {analysis.bridges()}")
  Console.print("Cut nodes: {analysis.cut_nodes().join(", ")}")
  for piece in analysis.pieces_without_edge(4) {
    Console.print("A piece without pipe 4: {piece.sorted().join(", ")}")
  }
}
```

Then `stet run` prints this:

```text
Bridges: [4]
Cut nodes: inn
A piece without pipe 4: farm
A piece without pipe 4: inn, mill, well
```

These are all the questions that an analysis answers. The times don't count the binary search that finds an id. An id that isn't in the graph fails with `UnknownEdge` or `UnknownNode`.

| Method | Answer | Time |
|-|-|-|
| `bridges()`, `cut_nodes()` | Their ids, in ascending order | Linear |
| `is_bridge(edge)`, `is_cut_node(node)` | True or false | Constant |
| `pieces_without_edge(edge)`, `pieces_without_node(node)` | The nodes of each piece that would be left of that one component | In proportion to the list |
| `components()` | The nodes of each connected component | Linear |
| `blocks()` | Each block's `nodes` and `edges`, in ascending order | Linear |
| `block_trees()` | Each component's `blocks`, `cut_nodes` and `links`. A link joins a block to a cut node, by their indexes. | Linear |

A *block* is a largest connected part that no single node's loss would split. A bridge and its ends make a block, and so does a node with no neighbors. Two nodes with parallel edges make one too, unless another cycle holds them both. A self-loop is in no block, so the cut nodes are exactly the nodes that are in several. A self-loop or a parallel edge is never a bridge.

## Find who loses supply

A *supply study* adds sources and demands to an analysis, which stays usable for other studies. Add these lines to the end of `main` above:

```stet
  demands = [bridges.Demand<Text>("inn", 10), bridges.Demand<Text>("farm", 5)]
  study = analysis.study(["well"], demands)
  for node in study.worst_nodes() {
    dry = study.cut_off_by_node(node.id).sorted().join(", ")
    Console.print("Losing the {node.id} leaves a demand of {node.demand} unmet: {dry}")
  }
```

The program then also prints this:

```text
Losing the well leaves a demand of 15 unmet: farm, inn, mill, well
Losing the inn leaves a demand of 15 unmet: farm, inn
```

For a larger town with two sources, run `stet run demo/main.stet` in this folder.

A node is *supplied* if it's a source or is connected to one. A loss *cuts off* the nodes that were supplied before it and aren't afterward, which can include a lost node itself. A lost source supplies nobody. You may give no sources, or repeat one. A demand's amount is an `Int` of zero or more, and several for one node add up.

| Method | Answer | Time |
|-|-|-|
| `unsupplied()` | The `nodes` that have no supply with nothing lost, in ascending order, and their total `demand` | Linear |
| `impact_of_edge(edge)`, `impact_of_node(node)` | The total `demand` and the `node_count` that the loss cuts off | Constant |
| `cut_off_by_edge(edge)`, `cut_off_by_node(node)` | Those nodes, each once and not sorted | In proportion to the list |
| `worst_edges()`, `worst_nodes()` | The `id`, `demand` and `node_count` of each edge that cuts off a node, or each node that cuts off another. Greater demand comes first, then more nodes, and then the lower id. | Linear, and a sort |
| `dependencies(node)` | The `edges` and other `nodes` whose loss would cut it off, from the nearest to the farthest | In proportion to the lists |

A study matches and spells ids as its analysis does. Once it has found them, it takes linear time to make, which includes a copy of the analysis's ids. It fails for the first of these reasons that applies:
1. `UnknownNode` gives the lowest id that a source or a demand names and the graph doesn't have.
2. `NegativeDemand` gives the lowest node that has a negative amount, even if its other amounts outweigh that.
3. `TooMuchDemand` means that the amounts add up to more than `Int.max_value()`.

## Ways to give a graph

- Call `analyze(edges, nodes = [])` if your ids can be compared with `<`, as integers, text, tuples and records that say `is Ordered` can. The graph's nodes are the ends of its edges and any others in `nodes`, where repeats do no harm.
- Call `analyze_by(edges, node_before, edge_before, nodes = [])` to use your own comparisons. Each is a named function that says whether one id comes strictly before another, and it has to be [a consistent order](#faulty-comparisons). Two ids are the same if neither comes first. Answers then use the spelling that you gave first, looking in `nodes` before `edges`, and at an edge's `a` before its `b`.
- If your nodes and edges are already numbered from 0, write `import graphs/bridges/numbered { Ends }`, and pass the number of nodes and the edges, as in `numbered.analyze(2, [Ends { a: 0, b: 1 }])`. An edge's number is its index, so each place in the list is its own edge. It answers the same questions by number, and its studies have their own `Demand`, `NegativeDemand` and `TooMuchDemand`. A number that's out of range is a panic.

The first two sort your ids, which `numbered` skips, and the rest of the work takes linear time. Reordering their input changes no answer, nor the order within one, apart from those spellings.

You may list an edge any number of times and from either end, even a self-loop. Listings are one edge if your comparisons match both their ids and their ends. Edges with different ids are always different edges. If one id is listed with different ends, the call fails with `DuplicateEdge` and the lowest such `id`, as in "the edge 3 is listed with different ends". Skipping one of those listings could drop a real edge.

## What's proved

Here "connected" means that there's a walk along the edges that remain. The definitions are in core/reach.stet, core/block_rules.stet, core/supply_rules.stet and core/id_rules.stet.

**These hold for every graph that's given to `numbered`, and every study of one.**
- An edge is called a bridge exactly when its ends aren't connected without it. A node is called a cut node exactly when its loss parts two other nodes that were connected.
- The pieces of a removal list each remaining node of that component once, and nothing else. Two nodes share a piece exactly when they're still connected. The same goes for the components.
- A block's nodes stay connected to each other when any other node is lost, and no node could be added with that still true. Its edges are those that join two of its nodes. Every block is listed once, and nothing else is. Every node is in a block, and every edge but a self-loop is in exactly one.
- Each component has one tree of its own blocks and cut nodes. A cut node is linked once to each block that it's in, and to no other. The links join the whole tree, and make no cycle.
- Bridges, cut nodes and each block's lists are in ascending order. Components and trees are in order of their lowest nodes, and `blocks` follows the trees.
- A study's lists, counts, totals and rankings are exactly as its table above says, in the order given there, and nothing is listed twice.
- Making a study fails exactly when an amount is negative or the total is too large. It reports the lowest node that has a negative amount, if there is one.
- Every call finishes, and never panics on numbers that are in range, given enough memory. So no total overflows.

**These hold for `analyze` and `analyze_by` with `Int` ids,** if your comparisons are consistent on the ids that you give and ask about.
- The rules above hold with your ids in place of the numbers. An edge counts once however often it's listed, and answers use the spelling that was given first.
- Both calls fail exactly when an edge id is listed with different ends, and report the lowest such id. A question fails exactly when its id isn't in the graph.
- Making a study fails first of all if it names an unknown node, and reports the lowest such id as it was first given.
- Every call finishes and never panics, given enough memory, unless your comparison hangs or panics. So a consistent comparison is never refused.
- With `analyze`, reordering the nodes, the edges or an edge's ends changes no bridge, cut node or block, and nor does listing an edge again. No edge is twice among the bridges or in a block.

## What's only tested

- Ids of other types, such as text, floats and records, run the same code but are only tested.
- It's only tested that reordering the input or repeating an edge changes nothing else, such as the order of blocks, pieces or cut-off nodes, and that with `analyze_by` it changes only spellings.
- The words of each failure and refusal are only tested.
- The running times are only tested. test/large.stet and test/large_study.stet run awkward shapes of a million nodes, and fail if a part takes 30 s. That catches a step that's quadratic on those shapes, but not a small slowdown. A random graph of a million nodes and two million edges takes about 1 s by number, and 3 to 4 s with text ids. A path of a million nodes takes under 1 s to analyze, study and rank. So does analyzing that path listed from both ends, or shuffled and with your own comparisons, or one edge listed a million times.

As a check on the definitions, tests also compare the answers with a model that deletes and searches. They try every simple graph of up to 6 nodes, every choice of sources on those of up to 5, and generated graphs with parallel edges and self-loops.

To check all of this yourself, run `stet prove --thorough` and then `stet test --thorough --scripts`.

## Fine print

### Faulty comparisons

Once `analyze_by` has sorted your ids, it checks that both comparisons agree with that order, asked both ways round. It tries the two ends of every listing. It also tries each id that you gave against the id that stands for it in answers, the next lower and next higher ids, and the lowest id.

If a pair disagrees, the call panics with a message that begins "the comparison isn't a consistent order". That comes before any `DuplicateEdge`. The check takes at most eight comparisons for each id that you gave, and two more for each edge. `analyze` and `numbered` don't need it, and don't pay for it.

These pairs are checked on every call. For `Int` ids and any comparisons at all, it's proved that none is left out, and that the check has passed before you get an analysis or a `DuplicateEdge`. So you get no analysis if one node ties with every id, as NaN does, and some edge's ends don't tie.

Finding every mistake would take quadratic time. One that only shows on other pairs is missed, and can give wrong answers, such as no bridges in a graph that has some. Whether it's caught can depend on the order of your input. Ids that you name later, in a question or a study, aren't checked.

| Mistake | What's caught | What can be missed | What to do |
|-|-|-|-|
| `<=` | Any graph that has such an id. | Nothing. | Use `<`. |
| `a.x < b.x or a.y < b.y` | Any graph whose ids it's inconsistent on. | Nothing. | Write `(a.x, a.y) < (b.x, b.y)`. |
| `<` on floats, if one is NaN, which ties with every id | A NaN node, if any edge joins two different numbers. | Otherwise NaN can merge all the ids. NaN–1, NaN–2 becomes one node. A NaN edge id can make all the edges one, or cause a false `DuplicateEdge`. | Reject NaN first. |
| Treating ids as the same when they're close together | An id that's close to two of the ids that answers would use. | If ids within 1 are the same, 0, 0.8 and 1.6 become one node when 0.8 is given first. | Round them to a grid, and compare that. |
| An order that goes round in a circle | Any graph whose ids it's inconsistent on, if they're all on one dial, like hours or headings, and each comes before those that are less than half a turn on. | Other circles, such as rock, paper and scissors with a fourth id that's below all three. One id can then become two nodes, or two edges. | Choose where it starts. |

### Your own claims

If a claim of yours relies on one of the proved rules, Stet proves that rule again for your types of ids. That can take minutes, and may not succeed.

A file that says `must not panic` can't call this package, even by number, since that line doesn't use these proofs. Write `claim never panics` on your function instead, or `must only panic explicitly` in its file.

With `analyze_by`, a refusal is a panic, so `claim never panics` needs your comparisons to be consistent on every id that your function can pass. It's false of a function that takes any floats and compares them by `<`, though `must only panic explicitly` still holds.

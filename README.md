# bridges

Finds the single points of failure in an undirected graph: each *bridge* (an edge) and *cut node* whose loss would split it. It also builds each component's tree of blocks and cut nodes, and lists the pieces that any one removal would leave. Given sources and demands, it says who each loss cuts off, and ranks the losses. It uses Schmidt's chain decomposition. Disconnected graphs, parallel edges, self-loops and edges that are listed more than once are all fine.

Add it to your program with `stet add PATH/TO/THIS/FOLDER graphs/bridges`.

```stet
import graphs/bridges { Edge }

fn main() {
  // Each edge has an id, and then its two ends.
  pipes: List<Edge<Text, Int>> = [
    Edge(1, "well", "mill"),
    Edge(2, "mill", "inn"),
    Edge(3, "inn", "well"),
    Edge(4, "inn", "farm"),
  ]

  analysis = bridges.analyze(pipes)
  Console.print("{analysis.bridges()}")  // [4]
  Console.print(analysis.cut_nodes().join(" "))  // inn
  for piece in analysis.pieces_without_edge(4) {
    Console.print(piece.sorted().join(" "))  // "farm", and then "inn mill well"
  }
}
```

demo/main.stet is a longer example, which reports who loses water when a pipe bursts in a town with two sources.

## Giving it a graph

| Call | Use it when |
|-|-|
| `analyze(edges, nodes = [])` | Your ids can be compared with `<`: integers, text, tuples, or a record that `is Ordered`. |
| `analyze_by(edges, node_before, edge_before, nodes = [])` | You have your own comparisons. Each is a named function that says whether one id comes strictly before another. Two ids are the same if neither does, and answers use the one that was given first, looking in `nodes` before `edges`, and at an edge's `a` before its `b`. A comparison that's caught contradicting itself is [refused with a panic](#whats-checked-at-run-time). |

The graph's nodes are the ends of its edges and any others in `nodes`, where repeats do no harm. Both calls sort the ids to number them, and the rest takes linear time. Reordering the input changes no answer, nor the order within one, apart from which spelling stands for ids that your comparison ties.

An edge may be listed more than once, as when you join several districts' lists, or list each room's corridors.
- Listings with the same id and the same ends are one edge. It may come up any number of times, anywhere in the list and from either end, and so may a self-loop. Your comparisons match both the ids and the ends, and answers use the spellings that were given first.
- Edges with different ids are different edges, even between the same two nodes.
- If one id is listed with *different* ends, both calls fail with `DuplicateEdge` and the lowest such `id`, as in "the edge 3 is listed with different ends". Skipping the later listing could drop a real edge, and would let the order of your list change the answers.

If your nodes and edges are already numbered from 0, `import graphs/bridges/numbered { Ends }` and skip the sort. `numbered.analyze(2, [Ends { a: 0, b: 1 }])` takes the number of nodes and the edges, and answers the same questions by number. An edge's number is its index, so each place in the list is its own edge. A number that's out of range is a panic.

## Asking about it

| Method | Answer | Time, once an id is found |
|-|-|-|
| `bridges()`, `cut_nodes()` | Their ids, in ascending order. | Linear |
| `is_bridge(edge)`, `is_cut_node(node)` | True or false. | Constant |
| `pieces_without_edge(edge)`, `pieces_without_node(node)` | The nodes of each piece that would be left of that one component. | In proportion to the nodes listed |
| `components()` | The nodes of each connected component. | Linear |
| `blocks()` | Each block's `nodes` and `edges`, in ascending order. | Linear |
| `block_trees()` | For each component, its `blocks`, its `cut_nodes`, and the `links` that join them into a tree. A link has an index into each of those lists. | Linear |

An id is found by binary search, and one that isn't in the graph fails with `UnknownEdge` or `UnknownNode`.

A *block* is a largest connected part that no single node's loss would split.
- A bridge and its two ends are a block. So are two nodes with parallel edges, if no other cycle holds them both. A parallel edge is never a bridge.
- A node with no neighbors is a block with no edges.
- A self-loop is in no block, and is never a bridge. So the cut nodes are exactly the nodes that are in several blocks.

## Who loses supply

A *supply study* is made from an analysis, a list of sources and a list of demands. The analysis stays usable for other studies.

```stet
import graphs/bridges { Demand, Edge }

fn main() {
  pipes: List<Edge<Text, Int>> = [
    Edge(1, "well", "mill"),
    Edge(2, "spring", "mill"),
    Edge(3, "mill", "inn"),
    Edge(4, "inn", "farm"),
  ]

  analysis = bridges.analyze(pipes)
  study = analysis.study(["well", "spring"], [Demand("inn", 10), Demand("farm", 5)])
  for pipe in study.worst_edges() {
    dry = study.cut_off_by_edge(pipe.id).sorted().join(" ")
    Console.print("{pipe.id}: {pipe.demand}, {dry}")  // "3: 15, farm inn", and then "4: 5, farm"
  }

  Console.print(study.dependencies("farm").nodes.join(" "))  // inn mill
}
```

A node is *supplied* if it's a source or is connected to one. A loss *cuts off* the nodes that were supplied before it and aren't afterward. A lost node supplies nobody, even if it's a source, and is itself cut off if it was supplied. There may be no sources, and repeats do no harm. An amount is an `Int` of zero or more, and several for one node add up.

| Method | Answer | Time, once an id is found |
|-|-|-|
| `unsupplied()` | The `nodes` that have no supply with nothing lost, in ascending order, and their total `demand`. | Linear |
| `impact_of_edge(edge)`, `impact_of_node(node)` | The total `demand` and the `node_count` that its loss cuts off. | Constant |
| `cut_off_by_edge(edge)`, `cut_off_by_node(node)` | Those nodes, each once and not sorted. | In proportion to the nodes listed |
| `worst_edges()`, `worst_nodes()` | The `id`, `demand` and `node_count` of every edge that cuts off a node, or of every node that cuts off another. Greater demand comes first, then more nodes, then the lower id. | Linear, and a sort |
| `dependencies(node)` | The `edges` and the other `nodes` whose loss would cut it off, each from the nearest to the farthest. | In proportion to what's listed |

Ids are matched by the analysis's comparison, and answers use its spellings. Once they're found, making a study takes linear time, which includes a copy of the analysis's ids. It fails for the first of these that applies:
1. `UnknownNode`, with the lowest id that a source or a demand names and the graph doesn't have.
2. `NegativeDemand`, with the `id` of the lowest node that has a negative amount, even if others outweigh it.
3. `TooMuchDemand`, if all the amounts together are more than `Int.max_value()`.

An analysis from `numbered` has `study` too, with the same methods and its own `Demand`, `NegativeDemand` and `TooMuchDemand`. There a number that's out of range is a panic.

## What's proved

"Connected" means that a walk exists along the edges that remain. The definitions are in core/reach.stet, core/block_rules.stet, core/supply_rules.stet and core/id_rules.stet.

**For every graph that's given to `numbered`:**
- An edge is called a bridge exactly when its ends aren't connected without it.
- A node is called a cut node exactly when its loss parts two other nodes that were connected.
- The pieces of a removal list each remaining node of that component once, and nothing else. Two nodes are in the same piece exactly when they're still connected. The same goes for the components.
- Any two nodes of a block are connected, and stay so when any third node is lost. No node could be added with that still true. A block's edges are those that join two of its nodes.
- `blocks` and `block_trees` list every such block once, and nothing else. Every node is in a block, and so is every edge but a self-loop.
- Each component has one tree, with just its own blocks and cut nodes. A cut node is linked once to each block that it's in, and to no other. The links join the whole tree, and make no cycle.
- Bridges, cut nodes, and each block's nodes and edges are in ascending order. Components and trees are in order of their lowest nodes, and `blocks` follows the trees.
- Every call finishes, and never panics on numbers that are in range, given enough memory.

**For every study of such a graph,** where "supplied" means connected to a source that remains:
- The unsupplied nodes are exactly those that no source reaches, in ascending order, with their total demand.
- A loss is said to cut off exactly the nodes that were supplied before it and aren't afterward. Each is listed once, and the loss's count and total cover just those nodes.
- A ranking has exactly the edges that cut off a node, or the nodes that cut off another. Each is listed once, with its count and total. Greater demand comes first, then more nodes, then the lower id.
- A node depends on exactly the edges and other nodes whose loss cuts it off. Each is listed once, from the nearest to the farthest.
- Making a study fails exactly when an amount is negative or the total is too large. If any amount is negative, it reports the lowest node that has one.
- Every call finishes, and never panics on numbers that are in range, given enough memory. So no total overflows.

**For `analyze` and `analyze_by` with `Int` ids,** if your comparisons are consistent orders of the ids that you give and ask about:
- The rules above hold for your graph, sources and demands, with your ids in place of the numbers. An edge counts once, however often it's listed.
- Of ids that your comparison ties, answers use the one that was given first.
- Both calls fail exactly when an edge id is listed with different ends, and report the lowest such id. A question fails exactly when its id isn't in the graph.
- Making a study also fails if a source or a demand names an unknown node. That comes before its other failures, and reports the lowest such id, as it was first given.
- Every call finishes and never panics, given enough memory, unless your comparison hangs or panics. So a consistent comparison is never refused.
- With `analyze`, reordering the nodes, the edges or an edge's ends changes no bridge, cut node or block, and nor does listing an edge again. No edge is twice among the bridges or in a block.

**For `analyze_by` with `Int` ids and any comparisons at all,** the pairs that are listed under [What's checked at run time](#whats-checked-at-run-time) are checked on every call. It's proved that the check leaves none of them out, and that it has passed before you get an analysis or a `DuplicateEdge`. So you get no analysis if one node ties with every id, as NaN does, and some edge's ends don't tie.

Other types of ids, such as text, run the same code but are only tested. If a claim of your own relies on one of these rules, Stet proves it again for your types, which can take minutes and may not succeed.

A file that says `must not panic` can't call this package, even by number, since that line doesn't use these proofs. Write `claim never panics` on your function, or `must only panic explicitly`. With `analyze_by`, that claim needs your comparisons to be consistent on every id that your function can pass, since a refusal is a panic. So it's false of one that takes any floats and compares them by `<`, though `must only panic explicitly` still holds.

## What's only tested

- That reordering the input or repeating an edge changes nothing else, such as the order of blocks, of pieces or of the nodes that a loss cuts off, and changes only spellings with `analyze_by`.
- The running times. test/large.stet runs paths, stars and other awkward shapes of a million nodes, and asks millions of questions about them, by number and by id. test/large_study.stet does the same for studies, by id. Each fails if a part takes 30 s, so it catches a step that's quadratic on those shapes, but not a small slowdown. A random graph of a million nodes and two million edges takes about 1 s by number, and 3 to 4 s with text ids. Analyzing a path of a million nodes, studying it and ranking every loss takes under 1 s. So does analyzing that path listed from both ends, or one edge listed a million times, or that path shuffled and with your own comparisons.
- Ids of other types, such as text, floats and records.
- The words of each failure, and of the refusal of a comparison.

As a check on the definitions, the answers are also compared with a model that deletes and searches, on every simple graph of up to 6 nodes, and on generated graphs with parallel edges and self-loops. So are a study's, on such generated graphs, and with every choice of sources on every simple graph of up to 5 nodes.

## What's checked at run time

A number that's out of range for `numbered` is a panic.

`analyze_by` checks both of your comparisons, once it has put the ids in order. Asked both ways round, each has to agree with that order on:
- each id that you gave, and the id that stands for it in answers;
- each id that you gave, and the next lower and next higher ids in that order;
- each id that you gave, and the lowest id in that order;
- the two ends of each edge, every time that it's listed.

If one doesn't, the call panics with a message that begins "the comparison isn't a consistent order". That comes before any `DuplicateEdge`. The check takes at most eight comparisons for each id that you gave, and two more for each edge. `analyze` and `numbered` don't need it, and don't pay for it.

Finding every mistake would take quadratic time. One that only shows on other pairs is missed, and can give wrong answers, such as no bridges in a graph that has some. Whether it's caught can depend on the order of your input. Ids that you name later, in a question or a study, aren't checked.

| Mistake | What's caught | What can be missed | What to do |
|-|-|-|-|
| `<=` | Any graph that has such an id. | Nothing. | Use `<`. |
| `a.x < b.x or a.y < b.y` | Any graph whose ids it's inconsistent on. | Nothing. | Write `(a.x, a.y) < (b.x, b.y)`. |
| `<` on floats, if one is NaN, which ties with every id | A NaN node, if any edge joins two different numbers. | Otherwise NaN can merge all the ids. NaN–1, NaN–2 becomes one node. A NaN edge id can make all the edges one, or cause a false `DuplicateEdge`. | Reject NaN first. |
| Treating ids as the same when they're close together | An id that's close to two of the ids that answers would use. | If ids within 1 are the same, 0, 0.8 and 1.6 become one node when 0.8 is given first. | Round them to a grid, and compare that. |
| An order that goes round in a circle | Any graph whose ids it's inconsistent on, if they're all on one dial, like hours or headings, and each comes before those that are less than half a turn on. | Other circles, such as rock, paper and scissors with a fourth id that's below all three. One id can then become two nodes, or two edges. | Choose where it starts. |

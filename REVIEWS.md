# Reviews

## 2027-01-06, at 0ad068d (repeated edges)

**No bug found.** I tried these from programs that import the package:
- 6,000 generated graphs of up to 30 nodes, against a separate model that deletes and searches. Every answer of the analysis and of a study agreed, as did each failure to make one, and each spelling. They had parallel edges, self-loops, lone nodes, ids with conflicting ends, empty and non-ASCII ids, comparisons that ignore case or run backward, many tied demands, unknown sources, negative amounts, and totals at and just past `Int.max_value()`.
- Each of those again, shuffled, respelled, and with its edges listed up to three times from either end. Only spellings changed, and no list's order did.
- Eight shapes with text ids, shuffled and with each edge listed twice: a path, a ring, a star, separate pairs, two nodes with parallel edges and self-loops, two hubs that share all their neighbors, a chain of triangles and a binary tree. The numbers of bridges, cut nodes and blocks were right. Analyzing a million edges took 2 to 5 s, which is 5 to 7 times as long as a quarter of a million. Three studies, with 1, 1,000 and all nodes as sources, took about 4 s at most, with their rankings and questions.
- Ids that are the least and greatest `Int`, all 256 `u8`s, records, tuples, both zeros and infinity. Empty graphs, parallel edges by number, `<=` as a comparison, and README.md's two examples.
- A caller with text ids and `claim never panics` or `must only panic explicitly`. Both prove, as README.md says.

### For the owner to decide
Both are documented, so I don't count them as bugs.
1. **Should an inconsistent comparison be refused?** With `analyze_by`, it can give a wrong answer with no warning.
   - With `<` on floats, the path NaN–1–2–3 becomes the one node NaN, with no bridge or cut node. So one bad value in the data makes a network of three bridges look safe.
   - If floats within 1 of each other are the same node, the edges 0–10, 0.8–20 and 1.6–30 make two components, and swapping the first two edges makes them one.
2. **Should an edge id that's listed again with different ends be skipped?** 1 A–B, 1 B–C, 2 A–B fails with `DuplicateEdge`, though the ticket says to skip a listing whose id has come up before. That's the open question in NOTES.md. If the failure stays, its message could mislead: "more than one edge has the id 1" doesn't say that the ends differ, and a user's list may now have many harmless repeats.

## 2027-01-06, at 66ac5da (the package inside other programs)

**No bug found.** I looked where the review above didn't:
- **Larger graphs.** 150 graphs of 100 to 2,025 nodes, with repeated edges: grids with gaps, long trees with short cycles, and sparse random graphs. Blocks, links, bridges and cut nodes matched a separate Hopcroft–Tarjan search. Both rankings matched deleting every edge and node, and so did a sample of the pieces, the nodes cut off and the dependencies.
- **Other builds.** Those ran in a caller built for Python. Its JavaScript and Wasm builds gave the same bytes, also for totals over 2^53 and a path of 200,000 nodes. `stet release` passes for the package and for a caller, and so does a caller's `stet prove deps`.
- **The version before the ticket** (ef60943). On a million random edges, block trees, components, the node ranking and one loss's lists were the same, in the same order, and both versions analyzed it in about 1.4 s. A caller's claim that edges with the ids 0, 1, 2… are accepted proves with both, for `Int` and text nodes.
- **Many ties.** The first spelling was kept on paths of 1 to 600 edges, and five more up to 200,000. Each edge was listed up to six times in different spellings, in order, reversed and shuffled.
- **Costly ids.** Comparisons that hold a list or a map of a million entries, and ids that share their first 500 bytes. On half a million separate edges, analyzing took 1 to 5 s, a study that names every node 3 to 12 s, and 4.5 million questions 13 to 21 s. Nothing was quadratic, nor was it in a development build, or with ids in five orders that are awkward to sort.
- **Other uses.** Ids that are optionals, variants, lists, arrays, decimals, times, `u64`s, `i128`s and text with NULs. One analysis shared by tasks and by cores, one made in a constant, a study that outlives its analysis, and input and answers as JSON. In `numbered`, -1 and one past the end panic as an edge's end, a source, a demand's node and in every question, in development builds too.

### For the owner to decide
The two questions above are still open, and I found no new one. The first has another example, from a mistake that README.md warns of. Take a full 10 by 10 grid, listed row by row, and compare its points by `a.x < b.x or a.y < b.y`. It has 100 nodes, one component and no bridge, but gets 201 nodes, 41 components and 160 bridges, with no warning. A 3 by 3 grid gets the right counts, so a user's small test could miss it.

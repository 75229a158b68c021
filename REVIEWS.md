# Reviews

## 2027-01-06, at 0ad068d (repeated edges)

**No bug found.** I tried these from programs that import the package:
- 6,000 generated graphs of up to 30 nodes, against a separate model that deletes and searches. Every answer of the analysis and of a study agreed, as did each failure to make one, and each spelling. They had parallel edges, self-loops, lone nodes, ids with conflicting ends, empty and non-ASCII ids, comparisons that ignore case or run backward, many tied demands, unknown sources, negative amounts, and totals at and just past `Int.max_value()`.
- Each of those again, shuffled, respelled, and with its edges listed up to three times from either end. Only spellings changed, and no list's order did.
- Eight shapes with text ids, shuffled and with each edge listed twice: a path, a ring, a star, separate pairs, two nodes with parallel edges and self-loops, two hubs that share all their neighbors, a chain of triangles and a binary tree. The numbers of bridges, cut nodes and blocks were right. Analyzing a million edges took 2 to 5 s, which is 5 to 7 times as long as a quarter of a million. Three studies, with 1, 1,000 and all nodes as sources, took about 4 s at most, with their rankings and questions.
- Ids that are the least and greatest `Int`, all 256 `u8`s, records, tuples, both zeros and infinity. Empty graphs, parallel edges by number, `<=` as a comparison, and README.md's two examples.
- A caller with text ids and `claim never panics` or `must only panic explicitly`. Both prove, as README.md says.

### For the owner to decide
Both are documented, so I don't count them as bugs.
1. **Should an inconsistent comparison be refused?** With `analyze_by`, it can give a wrong answer with no warning.
   - With `<` on floats, the path NaN–1–2–3 becomes the one node NaN, with no bridge or cut node. So one bad value in the data makes a network of three bridges look safe.
   - If floats within 1 of each other are the same node, the edges 0–10, 0.8–20 and 1.6–30 make two components, and swapping the first two edges makes them one.
2. **Should an edge id that's listed again with different ends be skipped?** 1 A–B, 1 B–C, 2 A–B fails with `DuplicateEdge`, though the ticket says to skip a listing whose id has come up before. That's the open question in NOTES.md. If the failure stays, its message could mislead: "more than one edge has the id 1" doesn't say that the ends differ, and a user's list may now have many harmless repeats.

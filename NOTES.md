# Notes

## Open questions
- **Should `analyze_by` look harder for a comparison that isn't a consistent order?** Today it catches only `<=`, and other mistakes give wrong answers with no warning. With `<` on floats, the path NaN–1–2–3 becomes one node with no bridges. If ids within 10 of each other are the same, edges at 0, 8 and 16 make one component or two, depending on their order. We trust the comparison, as a sort does, since a full check compares every pair of ids. The alternative is a few more comparisons for each id, and a panic if they disagree with the sort. That would catch many such mistakes, but not all.
- **Do "the pieces" of a removal include the components that it doesn't touch?** We say no. The pieces are what's left of the one component that held the node or edge, so the cost of listing them doesn't grow with the rest of the graph.
- **Does a piece list its edges?** We say no. A piece is a list of nodes, and its size is their number.
- **Does "once nodes are numbered" cover edges too?** We say yes. Edge ids are sorted along with node ids, and a question about an id starts with a binary search for its number. Callers who already have numbers can skip both.

## Rules that must always hold
1. An edge is called a bridge exactly when deleting it leaves no way between its two ends.
2. A node is called a cut node exactly when deleting it parts two other nodes that were connected.
3. The pieces of a removal are what a search would find afterward. Nobody is left out, listed twice, or put with someone that they can't reach.
4. A block is a largest connected part that no single node's loss splits, and each component's blocks and cut nodes form one tree.
5. The order in which I list my nodes, my edges or an edge's two ends never changes an answer. The one exception is spelling: if my comparison ties several ids, answers use the one that I gave first, looking in `nodes` before `edges`, and at an edge's `a` before its `b`.
6. Once ids are numbered, the analysis takes linear time, and listing pieces takes time in proportion to their size, however deep or lopsided my graph is.

## Other rules
- The order of pieces, and of the nodes in a piece or a component, isn't promised beyond rule 5. They aren't sorted, since that would cost more than rule 6 allows.
- In `numbered`, an edge's place in the list is its id. So rule 5 doesn't cover moving it, which renames it and can change the order of blocks and pieces.
- If several edge ids are repeated, the lowest is the one reported.

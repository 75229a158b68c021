# Notes

## Rules that must always hold
The first five are for comparisons that are consistent on my ids.

1. Every answer agrees with really deleting the edge or node and searching what remains.
   - An edge is a bridge exactly when that leaves no way between its ends, and a node is a cut node exactly when that parts two other nodes that were connected.
   - The pieces are what the search finds. Nobody is left out, listed twice, or put with someone that they can't reach.
   - In a study, the search is from the sources that remain. It decides who is cut off, every count and total, and what a node depends on.
2. A block is a largest connected part that no single node's loss splits, and each component's blocks and cut nodes form one tree.
3. The order in which I list my nodes, my edges, an edge's two ends, my sources or my demands never changes an answer, its order, or a failure. The one exception is spelling: if my comparison ties several ids, answers use the one that I gave first, looking in `nodes` before `edges`, and at an edge's `a` before its `b`.
4. A pipe that I list twice is still one pipe. Its copy never hides a bridge, and no block, ranking or other list has it twice.
5. Apart from sorting my ids and finding one, these times hold however deep or lopsided my graph is, and however many sources I have.
   - Analyzing the graph and making a study take linear time. So does checking my comparisons, which `analyze` and `numbered` don't pay for.
   - A loss's count and total take constant time, and ranking every loss never takes quadratic time.
   - Listing pieces, who is cut off, or what a node depends on takes time in proportion to the list.
6. A comparison that's consistent on my graph's ids is never refused. One that disagrees with the sorted order of those ids on any of these pairs, asked either way round, is always refused, so I get neither an answer nor a `DuplicateEdge`:
   - each id that I gave, and the one that stands for it;
   - each id that I gave, and the next lower, next higher and lowest ones;
   - the two ends of each listing.

## Other rules
- The order of pieces, of the nodes in a piece or a component, and of the nodes that a loss cuts off isn't promised beyond rule 3. Sorting them would cost more than rule 5 allows.
- In `numbered`, moving an edge in the list renames it, so rule 3 doesn't cover that. It can change the order of blocks, pieces, the nodes that a loss cuts off, and edges that tie in a ranking.
- A `DuplicateEdge` has the id as it was first spelled. So does a study's `UnknownNode`, looking in `sources` before `demands`. A `NegativeDemand` has the analysis's spelling.
- A demand of zero still has to name a node of the graph, and the demands of unsupplied nodes count toward the limit on the total.
- In `numbered`, a source or a demand that's out of range is a panic even if an amount is also negative or too large.

# Notes

## Open questions
- **Should one id that the sort puts in two places always be refused?** Rule 11 checks an id each time that it's given, at the place that the sort gave it that time. If ids above the lowest go round in a circle, two copies of one id can each agree with the ids around them, and so become two nodes or two edges. Ids have no equality but the comparison. A binary search for each id would catch this, but would add n log n time, against rule 13. So it's left, and README.md lists it among what can be missed.

## Rules that must always hold
1. An edge is called a bridge exactly when deleting it leaves no way between its two ends.
2. A node is called a cut node exactly when deleting it parts two other nodes that were connected.
3. The pieces of a removal are what a search would find afterward. Nobody is left out, listed twice, or put with someone that they can't reach.
4. A block is a largest connected part that no single node's loss splits, and each component's blocks and cut nodes form one tree.
5. The order in which I list my nodes, my edges, an edge's two ends, my sources or my demands never changes an answer, its order, or a failure. The one exception is spelling: if my comparison ties several ids, answers use the one that I gave first, looking in `nodes` before `edges`, and at an edge's `a` before its `b`.
6. Once ids are numbered, the analysis takes linear time, and listing pieces takes time in proportion to their size, however deep or lopsided my graph is. Sorting edge ids and finding an id count as numbering.
7. In a supply study, who is cut off, every count and total, and what a node depends on all agree with really deleting the edge or node and searching from the sources that remain.
8. Once ids are found, making a study takes linear time, however many sources I have. A loss's count and total take constant time. Listing who it cuts off, or what a node depends on, takes time in proportion to the list.
9. Ranking every loss never takes quadratic time, whatever my graph's shape.
10. A pipe that I list twice is still one pipe. Its copy never hides a bridge, and no block, ranking or other list has it twice.
11. Once my graph's node ids and edge ids are in order, my comparisons, asked both ways round, must agree with that order on these pairs: each id that I gave and the one that stands for it, each id that I gave and the next lower, next higher and lowest ones, and the two ends of each listing. If they don't, I get a refusal, and never an answer or a `DuplicateEdge`.
12. A comparison that's consistent on my graph's ids is never refused.
13. Checking my comparisons adds only linear time, and none to `analyze` or `numbered`.

## Other rules
- The order of pieces, of the nodes in a piece or a component, and of the nodes that a loss cuts off isn't promised beyond rule 5. They aren't sorted, since that would cost more than rules 6 and 8 allow.
- Rules 1 to 10 are for comparisons that are consistent on my ids. One that isn't may pass rule 11's check in one order of the input, and be refused in another.
- In `numbered`, an edge's place in the list is its id. So rule 5 doesn't cover moving it, which renames it and can change the order of blocks, pieces, the nodes that a loss cuts off, and edges that tie in a ranking.
- Listings with the same id and the same ends, either way round, are one edge. Ids and ends are both matched by the user's comparisons. If several ids are each listed with different ends, the lowest is reported, as it was first spelled.
- A study's unknown node has no spelling in the analysis. If it's given in several, the first is reported, looking in `sources` before `demands`. A node with a negative amount is reported as the analysis spells it.
- A demand of zero still has to name a node of the graph, and the demands of unsupplied nodes count toward the limit on the total.
- In `numbered`, a source or a demand that's out of range is a panic even if an amount is also negative or too large.

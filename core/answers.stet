// The records that a supply study answers with, whether by number or by id.

// The nodes that have no supply with nothing lost, in ascending order, and their total demand.
pub data Unsupplied<NodeId: Owned> { nodes: List<NodeId>, demand: Int }

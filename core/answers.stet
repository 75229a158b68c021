// The records that a supply study answers with, whether by number or by id.

// The nodes that have no supply with nothing lost, in ascending order, and their total demand.
pub data Unsupplied<NodeId: Owned> { nodes: List<NodeId>, demand: Int }

// How many nodes a loss cuts off, and their total demand.
pub data Impact { demand: Int, node_count: Size }

// An edge or a node in a ranking, with the impact of its loss.
pub data Ranked<Id: Owned> { id: Id, demand: Int, node_count: Size }

// The edges and the other nodes whose loss would cut off one node. Each list runs from the nearest
// to that node to the farthest.
pub data Dependencies<NodeId: Owned, EdgeId: Owned> { edges: List<EdgeId>, nodes: List<NodeId> }

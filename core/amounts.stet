// What the nodes of a supply study ask for, and which lists of demands are refused.

// An amount that a node needs, which is zero or more. Several for one node add up.
pub data Demand<NodeId: Owned> { node: NodeId, amount: Int }

pub fn Demand.new(take node: NodeId, amount: Int) -> Demand<NodeId> {
  claim identical(result.node, node) and result.amount == amount

  Demand { node, amount }
}

// An amount for this node was below zero.
pub data NegativeDemand { id: Size }

// All the amounts together are more than an Int holds.
pub data TooMuchDemand {}

pub NegativeDemand is Shown {
  fn text(self) -> Text { negative_demand_text(@id) }
}

// A study by id has a failure of its own, with the same words.
pub fn negative_demand_text<NodeId: Shown>(id: NodeId) -> Text {
  "the node {id} has a negative demand"
}

pub TooMuchDemand is Shown {
  fn text(self) -> Text { "the demands add up to more than {Int.max_value()}" }
}

// Once some demands have passed this, no sum of any of them can overflow.
pub fn check(demands: [Demand<Size>]) fails NegativeDemand | TooMuchDemand {
  claim succeeds == are_allowed(demands)
  claim if fails NegativeDemand { id } { is_lowest_negative(id, demands) }
  claim if fails TooMuchDemand {} { not has_negative(demands) }
  claim never panics

  if demands.filter(demand => demand.amount < 0).min_by(demand => demand.node) is some(lowest) {
    fail NegativeDemand { id: lowest.node }
  }

  var total = 0
  for demand in demands {
    total = total.checked_add(demand.amount) else fail TooMuchDemand {}
  }
}

pub spec fn has_negative<NodeId: Copy + Owned>(demands: [Demand<NodeId>]) -> Bool {
  any demand in demands { demand.amount < 0 }
}

pub spec fn are_allowed<NodeId: Copy + Owned>(demands: [Demand<NodeId>]) -> Bool {
  not has_negative(demands) and demands.sum(demand => demand.amount) <= Int.max_value()
}

pub spec fn is_lowest_negative(node: Int, demands: [Demand<Size>]) -> Bool {
  (any demand in demands { demand.node == node and demand.amount < 0 })
    and every demand in demands { demand.node >= node or demand.amount >= 0 }
}

// The tree of amounts: awards, and the groups that hold them.

pub type Money = Decimal(2)
pub type Amount = Money where it >= 0

pub type Node {
  pub readonly name: Text,
  pub readonly amount: Amount,
  pub readonly award_count: Size,
  pub readonly children: List<Node>,  // largest first, and empty for an award
}

pub fn award(take name: Text, amount: Amount) -> Node {
  Node { name, amount, award_count: 1, children: [] }
}

// Children with equal amounts keep their order.
pub fn group(take name: Text, take children: List<Node>) -> Node {
  require not children.is_empty()

  children.sort_by_int(child => -child.amount.units)
  Node { name, amount: total(children), award_count: award_count(children), children }
}

pub fn Node.is_award(self) -> Bool { @children.is_empty() }

pub fn total(nodes: [Node]) -> Amount { Money.units(nodes.sum(node => node.amount.units)) }

pub fn award_count(nodes: [Node]) -> Size { nodes.sum(node => node.award_count) }

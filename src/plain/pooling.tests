// Decides which of a group's children are drawn, and pools the rest.
import ./budget { Amount, Node }

pub type MinArea = Int where it >= 1

// What one rectangle stands for. A pool's members are siblings.
pub type Content = single(read Node) | pool([Node])

pub type Piece {
  pub readonly content: Content,
  pub readonly amount: Amount,
  pub readonly award_count: Size,
}

pub fn Piece.name(self) -> Text {
  match @content {
    :single(node) => node.name
    :pool(_) => @award_count.with_noun("small award", "small awards")
  }
}

pub fn single(node: Node) -> Piece {
  Piece { content: :single(node), amount: node.amount, award_count: node.award_count }
}

fn pool(members: [Node]) -> Piece {
  Piece {
    content: :pool(members),
    amount: budget.total(members),
    award_count: budget.award_count(members),
  }
}

// Returns the pieces that share a group's `area` pixels, largest first. There's at most one pool,
// and at least a pixel for each piece.
pub fn pieces(group: Node, area: Int, min_area: MinArea) -> List<Piece> {
  require not group.is_award(), area >= 1

  children = group.children[..]
  drawn = drawn_count(group, area, min_area)
  var found = children[..drawn].map(child => single(child))
  if drawn < children.size {
    rest = pool(children[drawn..])
    found.insert(found.partition_point(piece => piece.amount >= rest.amount), rest)
  }

  found
}

// Returns how many of the children, from the largest, get a rectangle of their own.
fn drawn_count(group: Node, area: Int, min_area: MinArea) -> Size {
  require area >= 1

  children = group.children[..]
  count = children.find_where(child => is_too_small(child.amount, group.amount, area, min_area))
    else return children.size
  if count < area { return count }

  area - 1  // The pool needs a pixel too.
}

// Whether an amount's exact share of `area` pixels is less than `min_area`.
fn is_too_small(amount: Amount, total: Amount, area: Int, min_area: MinArea) -> Bool {
  amount == 0 or i128(amount.units) * area < i128(total.units) * min_area
}

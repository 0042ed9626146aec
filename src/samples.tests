// Budgets for the other modules' tests.
import random
import ./budget { Money, Node }
import ./rect { Rect }

pub type SmallSide = Int where 1 <= it <= 48

pub fn picture(width: Int, height: Int) -> Rect { Rect { x: 0, y: 0, width, height } }

// A ragged tree of up to four levels, whose amounts range from zero to millions. No two nodes have
// the same name.
pub fn any_budget(seed: u32) -> Node {
  var rng = random.new(seed)
  any_group(edit rng, "n", 3)
}

fn any_group(edit rng: random.Rng, name: Str, levels_below: Int) -> Node {
  var children = List<Node>()
  for at in 0..1 + rng.below(6) {
    children.push(
      if levels_below > 0 and rng.below(2) == 0 {
        any_group(edit rng, "{name} {at}", levels_below - 1)
      } else {
        budget.award("{name} {at}", Money.units(rng.below(1 << (5 * rng.below(7)))))
      }
    )
  }

  budget.group(name, children)
}

pub fn award_names(node: Node) -> List<Text> {
  if node.children.is_empty() { [node.name] } else { node.children.flat_map(award_names) }
}

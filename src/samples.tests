// Inputs and helpers for the other modules' tests.
import random
import ./amounts { Money }
import ./budget { Award, Budget, Children, Group }
import ./choices { Choices }
import ./filter { Condition }
import ./layout { Run }
import ./names { Names }
import ./rect { Rect }
import ./sheet

pub type SideUpTo24 = Int where 1 <= it <= 24
pub type SideUpTo48 = Int where 1 <= it <= 48
pub type SideUpTo260 = Int where 1 <= it <= 260
pub type SideUpTo700 = Int where 1 <= it <= 700
pub type SideUpTo2000 = Int where 1 <= it <= 2000

// Every text of `shortest` to `longest` symbols.
pub fn short_texts(symbols: [Str], shortest: Size, longest: Size) -> List<Text> {
  var texts = List<Text>()
  for size in shortest..=longest {
    for number in 0..symbols.size.pow(size) {
      picked = List.filled_by(size, at => symbols[number / symbols.size.pow(at) % symbols.size])
      texts.push(picked.join(""))
    }
  }

  texts
}

expect short_texts(["a", "£"], 0, 2) == ["", "a", "£", "aa", "£a", "a£", "££"]

pub fn picture(width: Int, height: Int) -> Rect { Rect { x: 0, y: 0, width, height } }

pub fn read_budget(input: [u8], chunk_size: Size = 1000, choices: Choices = Choices {}) -> Budget {
  var builder = sheet.Builder.new(choices)
  for chunk in input.chunks(chunk_size) { builder.add(sheet.scan(chunk, choices)) }
  builder.finish()
}

// A ragged tree of up to four levels, whose amounts range from zero to millions. No two nodes have
// the same name.
pub fn any_budget(seed: u32, title: Str = "") -> Budget {
  var rng = random.new(seed), names = Names.new()
  tree = any_group(edit rng, edit names, "n", 3)
  Budget { root: budget.group(title, tree.awards).with_subgroups(tree.subgroups), names }
}

fn any_group(edit rng: random.Rng, edit names: Names, name: Str, levels_below: Int) -> Group {
  var awards = List<Award>(), subgroups = List<Group>()
  for at in 0..1 + rng.below(6) {
    if levels_below > 0 and rng.below(2) == 0 {
      subgroups.push(any_group(edit rng, edit names, "{name} {at}", levels_below - 1))
    } else {
      amount = Money.units(rng.below(1 << (5 * rng.below(7))))
      awards.push(Award { name: names.add("{name} {at}"), amount })
    }
  }

  budget.group(name, awards).with_subgroups(subgroups)
}

// One of a run's tiles. `position` is that of the run.
pub data Tile { position: Size, at: Size, rect: Rect, parent: Size?, depth: Size, is_final: Bool }

pub fn tiles_of(runs: [Run]) -> List<Tile> {
  var tiles = List<Tile>()
  for position, run in runs {
    for at in 0..run.tiles.size {
      (parent, depth) = (run.parent, run.depth)
      tiles.push(Tile { position, at, rect: run.rect(at), parent, depth, is_final: run.is_final() })
    }
  }

  tiles
}

pub fn award_names(children: Children, names: Names) -> List<Text> {
  children.awards.map(award => copy names.text_of(award.name))
    + children.subgroups.flat_map(child => award_names(child.children(), names))
}

// Lists a group's awards, and then its subgroups.
fn group_text(group: Group, names: Names) -> Text {
  inside = group.awards.map(award => "{names.text_of(award.name)} {award.amount}")
    + group.subgroups.map(child => group_text(child, names))
  "{group.name} {group.amount} ({inside.join(", ")})"
}

pub fn tree_text(whole: Budget) -> Text { group_text(whole.root, whole.names) }

pub fn read_rows(rows: Str) -> Text {
  tree_text(read_budget("Faculty,Department,Award,Amount\n{rows}"))
}

// Reads the rows both plainly and as a batch.
pub fn expect_outcome(rows: Str, expected: Str) {
  header = "Faculty,Department,Award,Amount\n"
  for chunk_size in [1, header.size + rows.size] {
    outcome = tree_text(read_budget(header + rows, chunk_size)) catch refusal { refusal.message() }
    expect outcome == expected
  }
}

pub fn status(value: Str) -> Condition { Condition { heading: "Status", value } }

// The rows are read in chunks that would suit a batch, and in those that wouldn't.
pub fn read_filtered(rows: [u8], only: List<Condition> = [], skip: List<Condition> = []) -> Text {
  export = concat(["Status,Award,Amount\n", rows])
  tree_text(read_budget(export, each(1, 1000), Choices { only, skip })) catch refusal {
    refusal.message()
  }
}

fn listed(awards: [Award]) -> Text { awards.map(award => "{award.amount.units / 100}").join(" ") }

fn pieces_of(amounts: [Int], area: Int, min_area: MinArea) -> Text {
  var names = Names.new()
  name = names.add("award")
  group = budget.group("", amounts.map(amount => Award { name, amount: Money(amount) }))
  pieces(group, area, min_area)
    .map(piece => match piece.content {
      :awards(awards) => listed(awards)
      :group(child) => copy child.name
      :pool(members) => "[{listed(members.awards)}]={piece.amount}"
    })
    .join(" ")
}

test "an award is pooled only if its share is less than the smallest area" {
  expect pieces_of([84, 16], 100, 16) == "84 16"
  expect pieces_of([84, 16], 99, 16) == "84 [16]=16.00"
  expect pieces_of([5, 5], 10, 6) == "[5 5]=10.00"
}

test "a pool is placed by its total" {
  expect pieces_of([10, 50, 10, 20, 10], 100, 11) == "50 [10 10 10]=30.00 20"
}

test "awards of zero are pooled" {
  expect pieces_of([7, 0, 0], 100, 1) == "7 [0 0]=0.00"
  expect pieces_of([0, 0], 100, 1) == "[0 0]=0.00"
}

test "when every pixel is taken, the last award shares its pixel with the pool" {
  expect pieces_of([1, 1], 2, 1) == "1 1"
  expect pieces_of([1, 1, 0], 2, 1) == "1 [1 0]=1.00"
}

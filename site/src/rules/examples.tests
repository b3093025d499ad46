import ./samples { billed, left, moved }
import ./search { Checkout }

test "each example finds its own kind of search, wherever it starts" {
  turn = each(0..5)
  searches = [
    moved(12),
    billed(Checkout { final_price: 23_500, bags: 3500 }),
    billed(Checkout { final_price: 20_300, exchange: 300 }),
    billed(Checkout { final_price: 22_500, bags: 3500 }),
    left(),
  ]
  dull: List<Search> = [moved(0), moved(-10)]
  expect Example.all.filter_map(example => example.find(dull + searches + dull, turn)) == searches
  expect Example.all.all(example => example.find(dull, turn) is none)
}

test "there are no examples among no searches" { expect Example.real_rise.find([], 0) is none }

test "mixed searches take turns, even one whose currency takes off more than its bags add" {
  mixed = [
    billed(Checkout { final_price: 19_000, bags: 3500, exchange: -4500 }),
    billed(Checkout { final_price: 22_100, seats: 1800, exchange: 300 }),
  ]
  example = each(Example.extras, Example.currency)
  shown = List.filled_by(5, turn => example.find(mixed, turn))
  expect mixed.all(search => shown.has(search))
}

test "the receipts start in different places, and each tries them all before it repeats one" {
  expect Example.all.map(example => example.starting_place(0)) == [5, 24, 43, 62, 81]
  expect Set.of(List.filled_by(101, turn => Example.extras.starting_place(turn))).size == 101
}

import ./samples { left, moved }

test "a quote's band changes at each third hour" {
  bands = by_age([moved(5, age: 179), moved(-5, age: 180), left(age: 180), moved(0, age: 1439)])
  expect bands.map(band => band.checkouts()) == [1, 1, 0, 0, 0, 0, 0, 1]
  expect (bands[0].rises, bands[1].drops, bands[1].unknown) == (1, 1, 1)
}

test "each move includes the amount that names it" {
  moves =
    by_move([-26, -25, -1, 0, 1, 15, 16, 30, 31, 60, 61, 100, 101].map(dollars => moved(dollars)))
  expect moves.map(move => move.checkouts()) == [1, 2, 1, 2, 2, 2, 2, 1]
}

test "a shopper who never reached checkout didn't react to anything" {
  expect by_move([left()]).all(move => move == Tally {})
}

test "drops are in neither side of the reaction" {
  searches = [
    moved(-9, is_booked: true),
    moved(0, is_booked: true),
    moved(3),
    moved(400, is_booked: true),
  ]
  found = reaction(by_move(searches))
  expect (found.held.booked, found.held.checkouts()) == (1, 1)
  expect (found.rose.booked, found.rose.checkouts()) == (1, 2)
}

test "the likely range matches Wilson's published values" {
  half = observe(Tally { rises: 5, drops: 2, held: 3, unknown: 90 }, 5)
    else panic("there were checkouts")
  expect half.low.is_near(0.2366, 0.0001) and half.high.is_near(0.7634, 0.0001)
  nothing = observe(Tally { held: 20 }, 0) else panic("there were checkouts")
  expect nothing.low.is_near(0.0, 0.0001) and nothing.high.is_near(0.1611, 0.0001)
}

import ./samples { billed, left, moved }

test "a fare rises, drops or holds, to the cent" {
  expect billed(Checkout { final_price: 20_001 }).outcome() == :rose
  expect billed(Checkout { final_price: 19_999 }).outcome() == :dropped
  expect moved(0).outcome() == :held
}

test "bags, seats and currency are not a fare jump" {
  expect billed(Checkout { final_price: 23_500, bags: 3500 }).outcome() == :held
  expect billed(Checkout { final_price: 21_800, seats: 1800 }).outcome() == :held
  expect billed(Checkout { final_price: 20_412, exchange: 412 }).outcome() == :held
  expect billed(Checkout { final_price: 19_588, exchange: -412 }).outcome() == :held
}

test "a bag doesn't hide a drop, and a good exchange rate doesn't hide a rise" {
  expect billed(Checkout { final_price: 22_500, bags: 3500 }).fare_change() == -1000
  expect billed(Checkout { final_price: 19_900, exchange: -600 }).fare_change() == 500
}

test "a quote that never reached checkout is unknown" {
  expect left().outcome() == :unknown
  expect left().fare_change() is none
  expect not left().is_booked()
}

const usual = Prices { beef: 4.25, cutting: 1.15, fee: 62.50 }

// Beef, cutting, the fee, the total and the two shares.
fn figures(prices: Prices, weight: Weight) -> List<Usd> {
  Charges { beef, cutting, fee, total, shares } = Charges(prices, weight)
  [beef, cutting, fee, total, shares.first, shares.second]
}

test "each charge is rounded by itself, with half a cent going up" {
  expect figures(usual, 372.5) == [1_583.13, 428.38, 62.50, 2_074.01, 1_037.01, 1_037.00]
  expect figures(usual, 327.5) == [1_391.88, 376.63, 62.50, 1_831.01, 915.51, 915.50]
}

test "less than half a cent goes down" {
  expect figures(Prices { beef: 0.01, cutting: 0.04, fee: 0 }, 50.1)
    == [0.50, 2, 0, 2.50, 1.25, 1.25]
}

test "the dearest side, and the cheapest that costs anything" {
  expect figures(Prices { beef: 50, cutting: 50, fee: 1_000 }, 1_000)
    == [50_000, 50_000, 1_000, 101_000, 50_500, 50_500]
  expect figures(Prices { beef: 0, cutting: 0, fee: 0.01 }, 50) == [0, 0, 0.01, 0.01, 0.01, 0]
}

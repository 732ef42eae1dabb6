// What a side costs, and each customer's share of that.
import ../share/billing { PerPound, Prices, Usd, Weight }
import ../share/seats { Pair }

pub data Charges { beef: Usd, cutting: Usd, fee: Usd, total: Usd, shares: Pair<Usd> }

pub fn Charges.new(prices: Prices, weight: Weight) -> Charges {
  claim result.are_for(prices, weight)

  // Between them the customers pay all of it and no more, and neither pays the other's part.
  claim result.shares.first + result.shares.second == result.total
  claim -1 <= result.shares.first.units - result.shares.second.units <= 1
  claim result.shares.first >= 0 and result.shares.second >= 0

  (beef, cutting) = (cost(weight, prices.beef), cost(weight, prices.cutting))
  total = beef + cutting + prices.fee
  half = Usd.units(total.units / 2)
  Charges {
    beef,
    cutting,
    fee: prices.fee,
    total,
    shares: Pair { first: total - half, second: half },
  }
}

// Tenths of a pound times cents are tenths of a cent.
fn cost(weight: Weight, price: PerPound) -> Usd { Usd.units((weight.units * price.units + 5) / 10) }

// ## What the claims mean

// The first customer pays any odd cent.
pub spec fn Charges.are_for(self, prices: Prices, weight: Weight) -> Bool {
  is_nearest_cent(@beef, weight, prices.beef)
    and is_nearest_cent(@cutting, weight, prices.cutting)
    and @fee == prices.fee
    and @total.units == @beef.units + @cutting.units + @fee.units
    and @shares.first.units + @shares.second.units == @total.units
    and 0 <= @shares.first.units - @shares.second.units <= 1
}

// Half a cent goes up.
spec fn is_nearest_cent(charge: Usd, weight: Weight, price: PerPound) -> Bool {
  -5 < charge.units * 10 - weight.units * price.units <= 5
}

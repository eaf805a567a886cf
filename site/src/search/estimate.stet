// A floor under the cost of every solution, which lets the search skip most of them.
//
// Give each lot a going rate, and charge a toll for using up each limit. A package's *excess* is
// its cost and tolls, less its lots' rates. Any solution then costs at least all the rates, less
// the tolls on all the room there is, plus its packages' excesses. That's true of any rates, and
// any tolls that aren't negative, so tuning them only affects speed. This is known as Lagrangian
// relaxation. Its floats steer the search, and never reach a total.
import ./packages { Package, Puzzle }

pub data Estimate { floor: F64, excess: List<F64> }

// Lots and then limits are the *goods*. A package takes the whole of some, and a fraction of
// others.
type Share { good: Size, fraction: F64 }
type Basket { cost: F64, shares: List<Share> }

// The simplex method, on the puzzle as it would be if packages could be taken in part.
type Market {
  // A lot's price is its rate, and a limit's is minus the toll for using all of it.
  prices: List<F64>,
  // How much is taken of each basket that's in use.
  taken: List<F64>,
  // For each of those baskets, how much of it a whole good would displace.
  displaced: List<List<F64>>,
}

const trades_per_good = 20

pub fn Estimate.new(puzzle: Puzzle) -> Estimate {
  baskets = puzzle.packages.map(package => basket_of(puzzle, package))
  var prices = best_prices(puzzle, baskets)
  for good in puzzle.lot_count..prices.size { prices[good] = min(prices[good], 0.0) }

  // This is far more than the floats' rounding could add up to.
  margin = (F64(puzzle.open_cost) + prices.sum(price => price.abs())) * 1e-12
  Estimate { floor: prices.sum() - margin, excess: baskets.map(basket => basket.excess(prices)) }
}

// No solution awards more lots than this. It comes from the floor if only open lots had a cost.
pub fn most_lots(take puzzle: Puzzle) -> Int {
  puzzle.open_cost = 1
  for edit package in puzzle.packages { package.cost = Int(package.firm is none) }
  estimate = Estimate(puzzle)
  fewest_open = estimate.floor + estimate.excess.sum(excess => min(excess, 0.0))
  puzzle.lot_count - (fewest_open - 1e-6).ceil().to_int_clamped(0, puzzle.lot_count)
}

fn basket_of(puzzle: Puzzle, package: Package) -> Basket {
  lots = package.lots.map(lot => Share { good: lot, fraction: 1.0 })
  room = package.needs.filter(need => need.amount > 0).map(need => Share {
    good: puzzle.lot_count + need.limit,
    fraction: F64(need.amount) / F64(puzzle.room[need.limit]),
  })

  Basket { cost: F64(package.cost), shares: lots + room }
}

fn Basket.worth(self, prices: [F64]) -> F64 { @shares.sum(it => prices[it.good] * it.fraction) }
fn Basket.excess(self, prices: [F64]) -> F64 { @cost - @worth(prices) }

// Starts with every lot open, and trades in the best bargain until there's none left.
fn best_prices(puzzle: Puzzle, packages: [Basket]) -> List<F64> {
  (goods, open_cost) = (puzzle.lot_count + puzzle.room.size, F64(puzzle.open_cost))
  unused_room = List.filled_by(puzzle.room.size, limit => Basket {
    cost: 0.0,
    shares: [Share { good: puzzle.lot_count + limit, fraction: 1.0 }],
  })

  baskets = packages + unused_room
  var market = Market {
    prices: List.filled_by(goods, good => first_price(puzzle, good)),
    // These differ a little, so that ties don't send the trades round in a circle.
    taken: List.filled_by(goods, good => 1.0 + F64(good + 1).sqrt() * 1e-6),
    displaced: List.filled_by(goods, row => List.filled_by(goods, good => F64(Int(good == row)))),
  }

  for _ in 0..goods * trades_per_good {
    var bargain: Size? = none, least = open_cost * -1e-12
    for at, basket in baskets {
      excess = basket.excess(market.prices)
      if excess < least { (bargain, least) = (at, excess) }
    }

    market.trade_in(baskets[bargain else break])
  }

  market.prices
}

// A promised lot starts open too, but at more than all the rest cost, so it's soon traded away.
fn first_price(puzzle: Puzzle, good: Size) -> F64 {
  is_promised = puzzle.is_promised.get(good) else return 0.0
  F64(puzzle.open_cost) * if is_promised { F64(puzzle.lot_count + 1) } else { 1.0 }
}

// The basket takes the place of the one that it would use up first.
fn Market.trade_in(edit self, basket: Basket) {
  drain = @displaced.map(row => basket.worth(row))
  var leaving: Size? = none
  for row, rate in drain {
    if rate < 1e-7 { continue }
    if leaving is some(other) and @taken[other] / drain[other] <= @taken[row] / rate { continue }
    leaving = row
  }

  place = leaving else return
  (amount, excess) = (@taken[place] / drain[place], basket.excess(@prices))
  own = @displaced[place].map(part => part / drain[place])
  for good, part in own { @prices[good] += excess * part }
  for row, rate in drain {
    if rate == 0.0 { continue }
    @taken[row] -= rate * amount
    for good, part in own { @displaced[row][good] -= rate * part }
  }

  @taken[place] = amount
  @displaced[place] = own
}

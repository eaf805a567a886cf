// A floor under the cost of every solution, which lets the search skip most of them.
//
// Give each lot a going rate, and charge a toll for using up each limit. A package's *excess* is
// its cost and tolls, less its lots' rates. Any solution then costs at least all the rates, less
// the tolls on all the room there is, plus its packages' excesses. That's true of any rates, and
// any tolls that aren't negative, so tuning them only affects speed. This is known as Lagrangian
// relaxation. Its floats steer the search, and never reach a total.
import ./packages { Need, Package, Puzzle }

pub data Estimate { floor: F64, excess: List<F64> }

// A toll is what it costs to use the whole of a limit.
type Market { rates: List<F64>, tolls: List<F64> }

const rounds = 1_500
const cooling = 0.991

pub fn Estimate.new(puzzle: Puzzle) -> Estimate {
  var market = Market.filled(puzzle, 0.0, 0.0), stride = F64(puzzle.open_cost) / 5.0
  for _ in 0..rounds {
    market.shift(market.pressure(puzzle), stride)
    stride *= cooling
  }

  // This is far more than the floats' rounding could add up to.
  margin = F64(puzzle.open_cost) * 1e-10
  Estimate {
    floor: market.rates.sum() - market.tolls.sum() - margin,
    excess: puzzle.packages.map(package => market.excess(puzzle, package)),
  }
}

fn Market.filled(puzzle: Puzzle, rate: F64, toll: F64) -> Market {
  Market { rates: List.filled(puzzle.lot_count, rate), tolls: List.filled(puzzle.room.size, toll) }
}

fn Market.excess(self, puzzle: Puzzle, package: Package) -> F64 {
  tolls = package.needs.sum(need => @tolls[need.limit] * fraction(puzzle, need))
  F64(package.cost) + tolls - package.lots.sum(lot => @rates[lot])
}

// If every bargain were taken, a lot that nobody took should get a higher rate, and a limit that
// was overrun should get a higher toll.
fn Market.pressure(self, puzzle: Puzzle) -> Market {
  var pressure = Market.filled(puzzle, 1.0, -1.0)
  for package in puzzle.packages {
    if @excess(puzzle, package) >= 0.0 { continue }
    for lot in package.lots { pressure.rates[lot] -= 1.0 }
    for need in package.needs { pressure.tolls[need.limit] += fraction(puzzle, need) }
  }

  for at, toll in @tolls {
    if toll == 0.0 { pressure.tolls[at] = max(pressure.tolls[at], 0.0) }
  }

  pressure
}

fn Market.shift(edit self, toward: Market, stride: F64) {
  length = (toward.rates + toward.tolls).sum(part => part * part).sqrt()
  if length == 0.0 { return }
  for at, part in toward.rates { @rates[at] += part * stride / length }
  for at, part in toward.tolls { @tolls[at] = max(@tolls[at] + part * stride / length, 0.0) }
}

fn fraction(puzzle: Puzzle, need: Need) -> F64 { F64(need.amount) / F64(puzzle.room[need.limit]) }

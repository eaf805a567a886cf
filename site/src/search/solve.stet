// Finds a puzzle's cheapest solution, by trying packages lot by lot, and leaving each branch as
// soon as the estimate shows that it can't win.
import ./estimate { Estimate, most_lots }
import ./packages { Package, Puzzle }

// If the search ran out of steps, this is only the best that it had found. It has no packages if
// none was found that awards a lot.
pub data Solution { packages: List<Package>, is_finished: Bool }

// A way to cover a lot. `excess` is the lot's even share of that package's.
type Option { package: Size, excess: F64 }

type Search {
  puzzle: Puzzle,
  excess: List<F64>,
  // For each lot, with the most promising first.
  options: List<List<Option>>,
  is_covered: List<Bool>,
  steps_left: Int,
  chosen: List<Size> = [],
  best: List<Size> = [],
  best_cost: Int,
}

pub fn solve(take puzzle: Puzzle, max_steps: Int) -> Solution {
  // Without this, the estimate would count on fitting part of a lot into what room is left over.
  most = most_lots(puzzle)
  if most < puzzle.is_promised.count(it => it) {
    return Solution { packages: [], is_finished: true }
  }

  if most < puzzle.lot_count { puzzle.limit_lots(most) }

  estimate = Estimate(puzzle)
  var search = Search {
    puzzle,
    excess: estimate.excess,
    options: options_by_lot(puzzle, estimate),
    is_covered: List.filled(puzzle.lot_count, false),
    steps_left: max_steps,
    best_cost: puzzle.lot_count * puzzle.open_cost,
  }

  search.explore(0, estimate.floor)
  Solution {
    packages: search.best.map(at => puzzle.packages[at]),
    is_finished: search.steps_left > 0,
  }
}

fn options_by_lot(puzzle: Puzzle, estimate: Estimate) -> List<List<Option>> {
  var options = List.filled(puzzle.lot_count, List<Option>())
  for at, package in puzzle.packages {
    excess = estimate.excess[at] / F64(package.lots.size)
    for lot in package.lots { options[lot].push(Option { package: at, excess }) }
  }

  for edit list in options { list.sort_with((a, b) => a.excess < b.excess) }
  options
}

// `floor` includes the excess of the packages chosen so far, and `spent` is what they cost.
fn Search.explore(edit self, spent: Int, floor: F64) {
  if @steps_left == 0 { return }
  @steps_left -= 1
  if spent >= @best_cost { return }

  (least_excess, most_urgent) = @survey() else return
  lot = most_urgent else return @keep_as_best(spent)
  for rank in 0..@options[lot].size {
    if floor + least_excess > F64(@best_cost - 1) { return }
    at = @options[lot][rank].package
    if not @fits(at) { continue }
    @choose(at)
    @explore(spent + @puzzle.packages[at].cost, floor + @excess[at])
    @put_back(at)
  }
}

// Returns the least excess that the uncovered lots will add, and the one that has most to lose by
// missing its first option, or none if a promised lot no longer fits. Those lots come first, since
// only they can lead to a dead end.
fn Search.survey(self) -> (F64, Size?)? {
  var least = 0.0, most_urgent: Size? = none, most_to_lose = -1.0, has_promised = false
  for lot, options in @options {
    if @is_covered[lot] { continue }
    rank = try options.find_where(it => @fits(it.package))
    (first, second) = (options[rank], options[rank + 1..].first_where(it => @fits(it.package)))
    least += first.excess
    to_lose = if second is some(next) { next.excess - first.excess } else { F64(@puzzle.open_cost) }
    is_promised = @puzzle.is_promised[lot]
    is_more_urgent = if is_promised == has_promised { to_lose > most_to_lose } else { is_promised }
    if is_more_urgent {
      (most_urgent, most_to_lose, has_promised) = (lot, to_lose, is_promised)
    }
  }

  (least, most_urgent)
}

fn Search.fits(self, at: Size) -> Bool {
  package = @puzzle.packages[at]
  package.needs.all(need => need.amount <= @puzzle.room[need.limit])
    and not package.lots.any(lot => @is_covered[lot])
}

fn Search.choose(edit self, at: Size) {
  for lot in @puzzle.packages[at].lots { @is_covered[lot] = true }
  for need in @puzzle.packages[at].needs { @puzzle.room[need.limit] -= need.amount }
  @chosen.push(at)
}

fn Search.put_back(edit self, at: Size) {
  for lot in @puzzle.packages[at].lots { @is_covered[lot] = false }
  for need in @puzzle.packages[at].needs { @puzzle.room[need.limit] += need.amount }
  _ = @chosen.pop()
}

fn Search.keep_as_best(edit self, cost: Int) { (@best, @best_cost) = (@chosen, cost) }

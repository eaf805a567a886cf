// Choosing among discounts that overlap, so that no lot is discounted twice.
import ./money { Cents }
import ./tender { BundleId, LotId }

// A bundle that a firm has earned, and what it's worth.
pub data Discount { bundle: BundleId, lots: List<LotId>, amount: Cents } where lots.size >= 2

pub fn are_apart(a: Discount, b: Discount) -> Bool {
  claim result == every lot in a.lots { not b.lots.has(lot) }

  not a.lots.any(lot => b.lots.has(lot))
}

pub spec fn share_no_lot(discounts: [Discount]) -> Bool {
  every j in 0..discounts.size {
    every i in 0..j { are_apart(discounts[i], discounts[j]) }
  }
}

pub fn amount(discount: Discount) -> Int { discount.amount }

// The combination that saves the buyer most. In a tie, the earlier discount is used.
pub spec fn best_of(earned: [Discount]) -> [Discount] {
  claim every discount in result { earned.has(discount) }
  claim share_no_lot(result)
  decreases earned.size

  first = earned.first() else return []
  with_first = [first] + best_of(earned[1..].filter(other => are_apart(first, other)))
  without_first = best_of(earned[1..])
  if with_first.sum(amount) >= without_first.sum(amount) { with_first } else { without_first }
}

// No other way of combining the same discounts saves more.
pub proof fn none_saves_more(earned: [Discount], other: [Discount]) {
  require every discount in other { earned.has(discount) }
  require share_no_lot(other)
  claim other.sum(amount) <= best_of(earned).sum(amount)
  decreases earned.size

  first = earned.first() else return
  if other.find(first) is some(at) {
    none_saves_more(earned[1..].filter(it => are_apart(first, it)), other.without(at))
  } else {
    none_saves_more(earned[1..], other)
  }
}

// A discount is only left out for one that shares a lot with it.
pub proof fn left_out_overlaps(earned: [Discount], discount: Discount) {
  require earned.has(discount)
  claim best_of(earned).has(discount)
    or any used in best_of(earned) { not are_apart(used, discount) }
  decreases earned.size

  first = earned[0]
  compatible = earned[1..].filter(other => are_apart(first, other))
  rest = best_of(earned[1..])
  if discount != first {
    left_out_overlaps(earned[1..], discount)
    if are_apart(first, discount) { left_out_overlaps(compatible, discount) }
  } else if every used in rest { are_apart(first, used) } {
    // None of the rest are in its way, so adding it to them would save no less.
    none_saves_more(compatible, rest)
  }
}

// `best_of` tries every combination, which would take hours for a chain of fifty discounts.
pub fn best_combination(earned: [Discount]) -> List<Discount> {
  claim result == best_of(earned)
  claim every discount in result { earned.has(discount) }
  claim share_no_lot(result)

  // A discount that's in no other's way is always worth using.
  first = earned.first() else return []
  if earned[1..].all(other => are_apart(first, other)) {
    prove earned[1..].filter(other => are_apart(first, other)) == earned[1..]
    return [first] + best_combination(earned[1..])
  }

  var savings = Savings { earned, places: sweep(earned) }
  all: List<Size> = List.filled_by(earned.size, at => at)
  prove picked(earned, all) == earned
  savings.choose(all, savings.most(all))
}

// The most that's saved by each pick of the earned discounts that has come up so far.
type Savings { earned: List<Discount>, places: List<Int>, known: Map<List<Size>, Int> = Map() }
  claim @places.size == @earned.size
  claim every pick, cents in @known { cents == best_of(picked(@earned, pick)).sum(amount) }

// A pick is a list of positions.
spec fn picked(earned: [Discount], pick: [Size]) -> [Discount] {
  pick.filter_map(at => earned.get(at))
}

fn Savings.choose(edit self, pick: [Size], goal: Int) -> List<Discount> {
  proved require every at in pick { at < @earned.size }
  proved require goal == best_of(picked(@earned, pick)).sum(amount)
  claim result == best_of(picked(old @earned, pick))

  first = copy @earned[pick.first() else return []]
  compatible = apart_from_first(@earned, pick)
  spec with_first = [first] + best_of(picked(@earned, compatible))
  spec without_first = best_of(picked(@earned, pick[1..]))
  prove with_first.sum(amount) == first.amount + best_of(picked(@earned, compatible)).sum(amount)
  prove best_of(picked(@earned, pick))
    == if with_first.sum(amount) >= without_first.sum(amount) { with_first } else { without_first }
  if first.amount + @most(compatible) < goal { return @choose(pick[1..], goal) }
  [first] + @choose(compatible, goal - first.amount)
}

// Any order gives the same answer. In the sweep's, the same few picks keep coming up.
fn Savings.most(edit self, pick: [Size]) -> Int {
  proved require every at in pick { at < @earned.size }
  claim identical(@earned, old @earned) and result == best_of(picked(@earned, pick)).sum(amount)

  swept = pick.sorted_by(at => @places[at])
  proof none_saves_more(picked(@earned, pick), best_of(picked(@earned, swept)))
  proof none_saves_more(picked(@earned, swept), best_of(picked(@earned, pick)))
  @most_in_order(swept)
}

fn Savings.most_in_order(edit self, pick: [Size]) -> Int {
  proved require every at in pick { at < @earned.size }
  claim identical(@earned, old @earned) and result == best_of(picked(@earned, pick)).sum(amount)

  if @known.get(pick) is some(cents) { return cents }
  own = @earned[pick.first() else return 0].amount
  most = max(own + @most_in_order(apart_from_first(@earned, pick)), @most_in_order(pick[1..]))
  @known[pick] = most
  most
}

fn apart_from_first(earned: [Discount], pick: [Size]) -> List<Size> {
  proved require pick.size > 0 and every at in pick { at < earned.size }
  spec rest = picked(earned, pick[1..])
  claim picked(earned, result) == rest.filter(other => are_apart(earned[pick[0]], other))

  pick[1..].filter(at => are_apart(earned[pick[0]], earned[at]))
}

// Numbers the discounts from 1, a lot at a time. Each lot that's begun and not finished can double
// the picks that come up, so the next to be finished is the one that begins the fewest.
fn sweep(earned: [Discount]) -> List<Int> {
  claim result.size == earned.size

  // For each unfinished lot, the lots that finishing it would begin.
  var begins = Map<LotId, List<LotId>>()
  for discount in earned {
    for lot in discount.lots {
      edit lots = begins.get_or_insert(lot, [])
      lots.append(discount.lots.filter(it => not lots.has(it)))
    }
  }

  var places = List.filled(earned.size, 0), placed = 0
  while begins.keys().min_by(it => begins[it].size) is some(lot) {
    begun = begins.swap_remove(lot) else panic("it's one of the keys")
    for _, edit lots in begins { lots.retain(it => not begun.has(it)) }
    for at, discount in earned {
      if places[at] > 0 or not discount.lots.has(lot) { continue }
      placed += 1
      places[at] = placed
    }
  }

  places
}

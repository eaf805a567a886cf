// Choosing among discounts that overlap, so that no lot is discounted twice.
import ./money { Cents }
import ./tender { BundleId, LotId }

// A bundle that a firm has earned, and what it's worth.
pub data Discount { bundle: BundleId, lots: List<LotId>, amount: Cents } where lots.size >= 2

pub fn are_apart(a: Discount, b: Discount) -> Bool {
  claim result == every lot in a.lots { not b.lots.has(lot) }

  not a.lots.any(lot => b.lots.has(lot))
}

pub spec fn share_no_lot(discounts: [Discount]) -> Bool {
  every j in 0..discounts.size {
    every i in 0..j { are_apart(discounts[i], discounts[j]) }
  }
}

pub fn amount(discount: Discount) -> Int { discount.amount }

// Returns the combination that saves the buyer most. In a tie, the earlier discount is used.
pub fn best_combination(earned: [Discount]) -> List<Discount> {
  claim every discount in result { earned.has(discount) }
  claim share_no_lot(result)

  first = earned.first() else return []
  compatible = earned[1..].filter(other => are_apart(first, other))
  with_first = [first] + best_combination(compatible)

  // A discount that's in no other's way is always worth using.
  if earned[1..].all(other => are_apart(first, other)) { return with_first }

  without_first = best_combination(earned[1..])
  if with_first.sum(amount) >= without_first.sum(amount) { with_first } else { without_first }
}

// No other way of combining the same discounts saves more.
pub proof fn none_saves_more(earned: [Discount], other: [Discount]) {
  require every discount in other { earned.has(discount) }
  require share_no_lot(other)
  claim if best_combination(earned) returns best { other.sum(amount) <= best.sum(amount) }
  decreases earned.size

  first = earned.first() else return
  if other.find(first) is some(at) {
    none_saves_more(earned[1..].filter(it => are_apart(first, it)), other.without(at))
  } else {
    none_saves_more(earned[1..], other)
  }
}

// A discount is only left out for one that shares a lot with it.
pub proof fn left_out_overlaps(earned: [Discount], discount: Discount) {
  require earned.has(discount)
  claim if best_combination(earned) returns best {
    best.has(discount) or any used in best { not are_apart(used, discount) }
  }

  decreases earned.size

  first = earned[0]
  compatible = earned[1..].filter(other => are_apart(first, other))
  if discount != first {
    left_out_overlaps(earned[1..], discount)
    if are_apart(first, discount) { left_out_overlaps(compatible, discount) }
  } else if best_combination(earned[1..]) returns rest {
    // If none of the rest were in its way, adding it to them would save no less.
    if every used in rest { are_apart(first, used) } { none_saves_more(compatible, rest) }
  }
}

// Sharing an amount in proportion to some weights, without making or losing a cent.

// Each share is rounded down, and the cents that are left go to those that lost most by it.
pub fn share_out(amount: Int, weights: [Int]) -> List<Int> {
  require every weight in weights { weight >= 0 }
  require 0 <= amount <= weights.sum()
  claim are_shares(amount, weights, result)

  // Nobody is given more than their weight, so no lot's discount is more than its bid.
  claim every at, share in result { 0 <= share <= weights[at] }

  if amount == 0 { return List.filled(weights.size, 0) }
  whole = weights.sum()
  var shares = List<Int>(), shortfalls = List<Int>()
  for at, weight in weights {
    invariant shares.size == at and shortfalls.size == at
    invariant every i in 0..at {
      shortfalls[i] == amount * weights[i] - shares[i] * whole and 0 <= shortfalls[i] < whole
    }

    invariant shortfalls.sum() == amount * weights[..at].sum() - shares.sum() * whole

    exact = i128(amount) * weight
    shares.push(Int(exact / whole))
    shortfalls.push(Int(exact % whole))
  }

  left = amount - shares.sum()
  for given in 0..left {
    invariant shares.size == weights.size and shortfalls.size == weights.size
    invariant shares.sum() == amount - left + given and shortfalls.sum() == (left - given) * whole
    invariant every i in 0..weights.size {
      shortfalls[i] == amount * weights[i] - shares[i] * whole and -whole < shortfalls[i] < whole
    }

    invariant every i, a in shortfalls {
      every j, b in shortfalls { a - b < whole or (a - b == whole and j < i) }
    }

    most = shortfalls.max() else panic("the weights add up to something")
    at = shortfalls.find(most) else panic("it's one of them")
    shares[at] += 1
    shortfalls[at] -= whole
  }

  shares
}

// The shares add up to the amount, and each is less than a cent from its exact proportion. Moving a
// cent from one to another would bring them no closer, and in a tie the earlier one has it.
pub spec fn are_shares(amount: Int, weights: [Int], shares: [Int]) -> Bool {
  whole = weights.sum()
  shares.size == weights.size and shares.sum() == amount and every i in 0..shares.size {
    short = amount * weights[i] - shares[i] * whole
    (whole == 0 or -whole < short < whole) and every j in 0..shares.size {
      lead = short - (amount * weights[j] - shares[j] * whole)
      whole == 0 or lead < whole or (lead == whole and j < i)
    }
  }
}

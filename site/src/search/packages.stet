// A tender, restated as a puzzle: cover each lot with exactly one package, at the least cost, and
// without running out of any firm's room. Lots and limits are known here by their positions.
import ../rules/limits { Limit, allowance }
import ../rules/locks { Locks }
import ../rules/pricing { list_price, worth }
import ../rules/tender { FirmId, LotId, Tender }

// One valid bid, or a whole bundle at its discounted price. With no firm, it leaves its lot open.
pub data Package { firm: FirmId?, lots: List<Size>, cost: Int, needs: List<Need> = [] }

pub data Need { limit: Size, amount: Int }

// `room` has an entry for each limit of each firm. `open_cost` is more than any award costs, so a
// lot is only left open when there's no way to award more of them.
pub data Puzzle {
  lot_count: Size,
  open_cost: Int,
  // Whether each lot is locked to a firm. Such a lot has no package that leaves it open.
  is_promised: List<Bool>,
  packages: List<Package> = [],
  room: List<Int> = [],
}

pub fn Puzzle.new(tender: Tender, locks: Locks) -> Puzzle {
  lots = tender.lots.keys()
  open_cost = 1 + lots.sum(lot => highest_bid(tender, lot))
  is_promised = lots.map(lot => locks.get(lot) is some(some(_)))
  var puzzle = Puzzle { lot_count: lots.size, open_cost, is_promised }
  for firm, _ in tender.firms { puzzle.add_firm(tender, firm) }
  for lot in 0..tender.lots.size {
    puzzle.packages.push(Package { firm: none, lots: [lot], cost: open_cost })
  }

  puzzle.packages.retain(package => {
    package.lots.all(at => not locks.has(lots[at]) or locks[lots[at]] == package.firm)
  })

  puzzle
}

// Adds a limit that all the firms share, on how many lots are awarded.
pub fn Puzzle.limit_lots(edit self, most: Int) {
  for edit package in @packages {
    if package.firm is none { continue }
    package.needs.push(Need { limit: @room.size, amount: package.lots.size })
  }

  @room.push(most)
}

fn highest_bid(tender: Tender, lot: LotId) -> Int {
  tender.firms.keys().filter_map(firm => tender.bid(lot, firm)?.price).max() else 0
}

fn Puzzle.add_firm(edit self, tender: Tender, firm: FirmId) {
  var limits = List<(Limit, Size)>()
  for limit in Limit.all {
    most = allowance(tender, firm, limit) else continue
    limits.push((limit, @room.size))
    @room.push(most)
  }

  all_lots = tender.lots.keys()
  for (lots, cost) in offers(tender, firm) {
    needs =
      limits.map(((limit, at)) => Need { limit: at, amount: weight(tender, lots, cost, limit) })
    if needs.any(need => need.amount > @room[need.limit]) { continue }
    @packages.push(Package { firm, lots: lots.filter_map(lot => all_lots.find(lot)), cost, needs })
  }
}

// Each set of lots that a firm has validly priced.
fn offers(tender: Tender, firm: FirmId) -> List<(List<LotId>, Int)> {
  var found = List<(List<LotId>, Int)>()
  for lot, bid in tender.firms[firm].bids { found.push(([lot], Int(bid.price))) }
  for _, bundle in tender.bundles {
    if bundle.firm != firm { continue }
    saving = worth(tender, bundle) else continue
    lots = tender.lots.keys().filter(lot => bundle.lots.has(lot))
    found.push((lots, list_price(tender, bundle) - saving))
  }

  found.filter(((lots, _)) => lots.all(lot => tender.is_eligible(lot, firm)))
}

fn weight(tender: Tender, lots: [LotId], cost: Int, limit: Limit) -> Int {
  match limit {
    :capacity | :share => lots.sum(lot => Int(tender.lots[lot].units))
    :lots => lots.size
    :value => cost
  }
}

// How much one firm may take: its own capacity, and the tender's three caps.
import ./ledger { Ledger }
import ./pricing { Contract, contract }
import ./tender { Award, FirmId, Tender }

pub table Limit | label: Str {
  capacity      | "capacity"
  lots          | "lot cap"
  share         | "share cap"
  value         | "value cap"
}

// How much of a limit a firm has used. A value is in cents, and a capacity or a share in units.
pub data Load { firm: FirmId, limit: Limit, used: Int, most: Int }

pub fn Load.is_over(self) -> Bool { @used > @most }

// The most that a limit allows, or none if it isn't set.
pub fn allowance(tender: Tender, firm: FirmId, limit: Limit) -> Int? {
  match limit {
    :capacity => Int(try (try tender.firms.get(firm)).capacity)
    :lots => Int(try tender.caps.lots)
    :share => tender.units() * (try tender.caps.share) / 10_000
    :value => Int(try tender.caps.value)
  }
}

pub fn usage(won: Contract, limit: Limit) -> Int {
  match limit {
    :capacity | :share => won.units
    :lots => won.lots.size
    :value => won.net()
  }
}

// A firm's load for each limit that's set.
pub fn loads(ledger: Ledger, firm: FirmId) -> List<Load> {
  tender = ledger.tender()
  won = ledger.won(firm)
  Limit.all.filter_map(limit => {
    Load { firm, limit, used: usage(won, limit), most: try allowance(tender, firm, limit) }
  })
}

pub fn breaches_by(ledger: Ledger, firm: FirmId) -> List<Load> {
  spec tender = ledger.tender()
  spec award = ledger.award
  claim can_be_weighed(tender, award, firm)
  claim every load in result { load.firm == firm and is_breach(tender, award, load) }
  claim result.is_empty() == keeps_limits(tender, firm, contract(tender, award, firm))
  claim every limit: Limit {
    is_over(tender, award, firm, limit) == any load in result { load.limit == limit }
  }

  loads(ledger, firm).filter(load => load.is_over())
}

pub fn breaches(tender: Tender, award: Award) -> List<Load> {
  claim result.is_empty() == all_keep_limits(tender, award)

  ledger = Ledger(tender, award)
  var found = List<Load>()
  for firm, _ in tender.firms { found.append(breaches_by(ledger, firm)) }
  found
}

// The firm's loads can be worked out. A ledger skips some of these calls, so proofs have to be
// told.
pub spec fn can_be_weighed(tender: Tender, award: Award, firm: FirmId) -> Bool {
  contract(tender, award, firm) returns _ and every limit: Limit {
    allowance(tender, firm, limit) returns _
      and usage(contract(tender, award, firm), limit) returns _
  }
}

// The limit is set, its figures are right, and the firm is over it.
pub spec fn is_breach(tender: Tender, award: Award, load: Load) -> Bool {
  allowance(tender, load.firm, load.limit) == load.most
    and usage(contract(tender, award, load.firm), load.limit) == load.used
    and load.used > load.most
}

// A breach cites the rule that's really broken, with the tender's own figure for it.
pub proof fn cites_its_rule(tender: Tender, award: Award, load: Load) {
  claim if contract(tender, award, load.firm) returns won and is_breach(tender, award, load) {
    match load.limit {
      :capacity => load.used == won.units and tender.firms.get(load.firm)?.capacity == load.most
      :lots => load.used == won.lots.size and tender.caps.lots == load.most
      :share => load.used == won.units
        and tender.caps.share is some(share)
        and load.most * 10_000 <= tender.units() * share < (load.most + 1) * 10_000
      :value => load.used == won.net() and tender.caps.value == load.most
    }
  }
}

pub spec fn is_over(tender: Tender, award: Award, firm: FirmId, limit: Limit) -> Bool {
  allowance(tender, firm, limit) is some(most)
    and usage(contract(tender, award, firm), limit) > most
}

// The limits as the tender would word them, with no rounding.
pub spec fn keeps_limits(tender: Tender, firm: FirmId, won: Contract) -> Bool {
  (if tender.firms.get(firm)?.capacity is some(most) { won.units <= most })
    and (if tender.caps.lots is some(most) { won.lots.size <= most })
    and (if tender.caps.share is some(most) { won.units * 10_000 <= tender.units() * most })
    and (if tender.caps.value is some(most) { won.net() <= most })
}

pub spec fn all_keep_limits(tender: Tender, award: Award) -> Bool {
  every firm, _ in tender.firms { keeps_limits(tender, firm, contract(tender, award, firm)) }
}

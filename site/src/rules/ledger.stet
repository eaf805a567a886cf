// An award with each firm's contract worked out. Choosing among a firm's discounts can be slow, and
// the page weighs a move for every bid, so it chooses again only where a move could change them.
import ./discounts { Discount }
import ./pricing { Contract, applied_in, contract, contract_after, total_of }
import ./tender { Award, FirmId, Tender }

pub type Ledger {
  shared: Frozen<Tender>,
  pub readonly award: Award,
  contracts: Map<FirmId, Contract>,
}
  claim every firm, _ in @shared.firms { @contracts.has(firm) }
  claim every firm, won in @contracts {
    contract(@shared.value, @award, firm) returns _ and won == contract(@shared.value, @award, firm)
  }

pub fn Ledger.new(tender: Tender, award: Award) -> Ledger {
  claim identical(result.tender(), tender) and identical(result.award, award)

  contracts = Map.of(tender.firms.keys(), firm => (firm, contract(tender, award, firm)))
  Ledger { shared: Frozen.of(tender), award, contracts }
}

pub fn Ledger.tender(self) -> read Tender { @shared.value }

pub fn Ledger.won(self, firm: FirmId) -> read Contract {
  claim contract(@tender(), @award, firm) returns _ and result == contract(@tender(), @award, firm)

  @contracts[firm]
}

pub fn Ledger.total(self) -> Int {
  claim pricing.total(@tender(), @award) returns _ and result == pricing.total(@tender(), @award)

  total_of(@in_order())
}

pub fn Ledger.applied(self) -> List<Discount> {
  claim pricing.applied(@tender(), @award) returns _
    and result == pricing.applied(@tender(), @award)

  applied_in(@in_order())
}

fn Ledger.in_order(self) -> List<Contract> {
  claim pricing.contracts(@tender(), @award) returns _
    and result == pricing.contracts(@tender(), @award)

  @shared.firms.keys().map(firm => @contracts[firm])
}

// The same tender's ledger under another award.
pub fn Ledger.under(self, award: Award) -> Ledger {
  claim identical(result.tender(), @tender()) and identical(result.award, award)

  var contracts = Map<FirmId, Contract>()
  for firm, had in @contracts {
    contracts[firm] = contract_after(@tender(), @award, had, award, firm)
  }

  Ledger { shared: @shared, award, contracts }
}

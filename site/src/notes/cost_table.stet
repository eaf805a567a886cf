// The rows of "What each lot costs". The screen and the plain text both take their words from here.
import ../rules/costs { Cost, added_up, lot_costs }
import ../rules/ledger { Ledger }
import ../rules/money { Currency }

pub const cost_heading = "What each lot costs"

// An open lot's amounts are blank, and so is the total's firm.
pub data CostRow { lot: Text, firm: Text, bid: Text = "", discount: Text = "", to_pay: Text = "" }

// A row for each lot and then the total, or no rows if there are no lots.
pub fn cost_rows(ledger: Ledger) -> List<CostRow> {
  tender = ledger.tender()
  if tender.lots.is_empty() { return [] }
  costs = lot_costs(ledger)
  var rows = List<CostRow>()
  for at, lot in tender.lots.keys() {
    name = tender.lots[lot].name
    rows.push(match ledger.award.get(lot) {
      some(firm) => priced_row(name, tender.firms[firm].name, costs[at], tender.currency)
      none => CostRow { lot: name, firm: "Not awarded" }
    })
  }

  rows.push(priced_row("Total", "", added_up(costs), tender.currency))
  rows
}

fn priced_row(lot: Str, firm: Str, cost: Cost, currency: Currency) -> CostRow {
  CostRow {
    lot,
    firm,
    bid: currency.show(cost.bid),
    discount: currency.show(cost.discount),
    to_pay: currency.show(cost.to_pay()),
  }
}

// As in "North: Ash, $100.00 less $20.00, $80.00 to pay".
pub fn CostRow.line(self) -> Text {
  if @bid.is_empty() { return "{@lot}: {@firm}" }
  payee = if @firm.is_empty() { "" } else { "{@firm}, " }
  "{@lot}: {payee}{@bid} less {@discount}, {@to_pay} to pay"
}

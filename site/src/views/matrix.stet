// A table with a row for each lot and a column for each bidder.
import fields
import extra/data_table { Width }
import ../desk
import ../rules/tender { FirmId, LotId }
import ./marks { firm_color }

data LotRow { id: Int, name: Text }
LotRow is fields.Fields

pub view Matrix(
  label: Str,
  lot_cell: view(LotId),
  firm_header: view(FirmId),
  bid_cell: view(LotId, FirmId),
) {
  live rows = desk.tender.lots.map((id, lot) => LotRow { id: Int(id), name: lot.name })
  live width: Width = if has_long_prices() { 190 } else { 142 }
  live columns = [data_table.column("name", "Lot", sortable: false, width: 144)]
    + desk.tender.firms.map(
      (id, firm) => data_table.column(field_of(id), firm.name, width: @width, has_data: false)
    )
  live table = data_table.table(@rows, row => "{row.id}", @columns, is_paged: false)

  <data_table.Table
    table={@table}
    label={label}
    empty="There are no lots yet."
    cards={false}
    class="matrix pin-first"
  >
    view header(index, column) {
      if firm_in(column.field) is some(firm) {
        <th scope="col" class="firm-{firm_color(firm)}">firm_header(firm)</th>
      } else {
        <data_table.Header table={@table} index={index} column={column}/>
      }
    }
    view cell(row, field) {
      lot = LotId(row.id)
      if firm_in(field) is some(firm) { bid_cell(lot, firm) } else { lot_cell(lot) }
    }
  </data_table.Table>
}

fn has_long_prices() -> Bool {
  desk.tender.firms.any((_, firm) => firm.bids.any((_, bid) => bid.price >= 1_000_000_00))
}

fn field_of(firm: FirmId) -> Text { "firm{Int(firm)}" }

fn firm_in(field: Str) -> FirmId? {
  desk.tender.firms.keys().first_where(id => field_of(id) == field)
}

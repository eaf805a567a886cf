// The table of what each lot costs, from which the buyer raises her purchase orders.
import fields
import extra/data_table
import ../desk
import ../notes/cost_table { CostRow, cost_heading, cost_rows }

// Its id is its position, since a lot may be named "Total".
data Line { id: Int, row: CostRow }
Line is fields.Fields

pub view LotCosts() {
  live rows = cost_rows(desk.ledger)
  live lines = List.filled_by(@rows.size, at => Line { id: at, row: @rows[at] })
  live columns = [
    data_table.column("row.lot", "Lot", sortable: false, cell_class: "wrap"),
    data_table.column("row.firm", "Firm", sortable: false, cell_class: "wrap"),
    data_table.column("row.bid", "Bid", sortable: false, numeric: true),
    data_table.column("row.discount", "Discount", sortable: false, numeric: true),
    data_table.column("row.to_pay", "To pay", sortable: false, numeric: true),
  ]

  // One page holds every row. An unpaged table draws, and so prints, just those in view.
  live query = data_table.Query { page_size: @lines.size }
  live table = data_table.table(@lines, line => "{line.id}", @columns, @query)

  <section class="costs">
    <h3>{cost_heading}</h3>
    <data_table.Table table={@table} label={cost_heading}/>
  </section>
}

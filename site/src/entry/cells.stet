// Cuts a paste into cells. A spreadsheet puts quotes around a cell that wraps, and an apostrophe
// before one such as @Home. Those marks are dropped, unless they're part of a name that the tender
// has, as in "Acme" or '@Home'.
import csv
import ../rules/tender { Tender }
import ./names { firm_named, lot_named }

pub fn read_cells(tender: Tender, pasted: Str) -> List<List<Text>> {
  unmarked_cells(tender, pasted) else pasted.lines().map(line => line.split('\t').list().map(Text))
}

// This is none if any quote isn't a spreadsheet's own, and then no other mark is taken to be.
fn unmarked_cells(tender: Tender, pasted: Str) -> List<List<Text>>? {
  var rows = csv.reader_with_blank_lines(pasted, '\t').read_all() catch _ { return none }

  // These still have their marks. A cell that holds a tab or a line break takes up several.
  pieces = pasted.replace("\n", "\t").split('\t').list()
  var next = 0
  for edit row in rows {
    for column, edit cell in row {
      written = pieces[next]
      next += 1 + cell.bytes.count(it => it is '\t' | '\n')
      if written.starts_with(`"`) and is_name(tender, column, written) { return none }
      if written.starts_with("'") and is_name(tender, column, written) { continue }
      cell = csv.unescape_formula(cell)
    }
  }

  rows
}

fn is_name(tender: Tender, column: Int, text: Str) -> Bool {
  if column == 0 {
    lot_named(tender, text) is not none
  } else {
    firm_named(tender, text) is not none
  }
}

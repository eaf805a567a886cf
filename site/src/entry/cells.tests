import ../rules/fixtures { north, oak, small_tender }

// The tender has a lot called '@Work' and a firm of this name. A bar ends each cell.
fn cells(firm: Str, pasted: Str) -> List<Text> {
  var tender = small_tender()
  tender.lots[north].name = "'@Work'"
  tender.firms[oak].name = firm
  read_cells(tender, pasted).map(row => row.map(cell => "{cell}|").join(""))
}

test "a spreadsheet's own marks are dropped, and a blank line is still a row" {
  expect cells("Oak", "\"Yew\nLtd\"\t'@Home\r\n\r\n\"60\"\" wide\"\t'Tis\n")
    == ["Yew\nLtd|@Home|", "|", "60\" wide|'Tis|"]
}

test "an apostrophe stays in a lot's name in the first column, and in a firm's in any other" {
  expect cells("'@Home'", "'@Home'\t'@Work'\n'@Work'\t'@Home'")
    == ["@Home'|@Work'|", "'@Work'|'@Home'|"]
}

test "that holds after a cell that has a line break and a tab, and for no other spelling" {
  expect cells("'@Home", "\"a\nb\tc\"\t@Home\t'@Home\t\"'@Home\"")
    == ["a\nb\tc|@Home|'@Home|@Home|"]
}

test "where a quote is part of a name, every cell is taken as it's written" {
  name = each(`"Acme"`, `60" wide`)
  expect cells("“Acme”", "Lot\t{name}\t'@Home\t\"Yew\nLtd\"")
    == ["Lot|{name}|'@Home|\"Yew|", "Ltd\"|"]
}

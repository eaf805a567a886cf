import json
import test_tabs { css, open_tab }
import ../rules/dossier { Dossier }
import ../rules/fixtures { ash, every_pair, oak, paired_tender, row_pairs, small_tender }
import ../rules/tender { Firm, FirmId }
import ./helpers { add_discount, choose, open, open_with }

with test_tabs

fn too_many(lots: Int) -> Text {
  "Oak's overlapping discounts list {lots} lots, counting a lot once for each discount that it's in. "
    + "The limit for one firm is 100."
}

test "a file with every pair of 24 lots is refused, and the open tender stays" {
  tab = open_with(small_tender(), [ash])
  saved = tab.stored(:local, "dossier")
  open(tab, json.encode(Dossier(paired_tender(24, every_pair(24)))))
  expect tab.is_visible("That file wasn't opened. {too_many(552)}")
  expect tab.count(css("dialog")) == 0 and tab.stored(:local, "dossier") == saved
  expect tab.texts(css("h1, #total")) == ["Desks", "$95.00"]
}

test "the dialog takes a discount that reaches the limit, and refuses the next" {
  set_time_limit(120s)
  tab = open_with(paired_tender(50, row_pairs(50)))
  add_discount(tab, "Oak", "5", ["Lot 20", "Lot 30"])
  add_discount(tab, "Oak", "5", ["Lot 21", "Lot 31"])
  expect tab.texts(css("dialog .alert")) == ["With this one, {too_many(102)}"]
  tab.click("Cancel")
  expect tab.count(css(".discounts .line")) == 50
}

test "every pair of 8 lots opens from a file, and so does each neighboring pair of 50" {
  set_time_limit(120s)
  (count, pairs, total) = each((8, every_pair(8), "$760.00"), (50, row_pairs(50), "$4,750.00"))
  var tender = paired_tender(count, pairs)
  for _, edit bundle in tender.bundles { bundle.offer = :amount(10_00) }
  var dossier = Dossier(tender)
  for lot, _ in tender.lots { dossier.give(lot, oak) }
  tab = open_tab("/")
  open(tab, json.encode(dossier))
  expect tab.texts(css("#total")) == [total]
}

test "a tender that the browser keeps may be beyond the limit, and loses nothing" {
  set_time_limit(120s)
  tab = open_with(paired_tender(11, every_pair(11)), List.filled(11, some(oak)))
  expect tab.texts(css("#total")) == ["$1,080.00"]
  tab.click("Discounts and caps")
  tab.click("Edit 2% off Lot 1 and Lot 2")
  tab.type("Percent off", "3")
  tab.click("Save")
  add_discount(tab, "Elm", "5", ["Lot 2", "Lot 3"])
  add_discount(tab, "Oak", "5", ["Lot 2", "Lot 3", "Lot 4"])
  expect tab.texts(css("dialog .alert")) == ["With this one, {too_many(113)}"]
  tab.reload()
  expect tab.texts(css("#total")) == ["$1,078.00"] and tab.count(css(".standing")) == 56

  choose(tab, "Save to a file")
  expect json.decode<Dossier>(tab.downloads()[0].body).tender.bundles.size == 56
  expect tab.is_visible("The file was saved, but this page won't open it. {too_many(110)}")
  choose(tab, "Start a new tender")
  expect tab.has_text(css("dialog"), "A file of this one won't open again.")
}

// The pairs make 16 rows of four lots, which all begin at Lot 1.
test "the page keeps up with discounts that branch out from one lot" {
  set_time_limit(60s)
  pairs = List.filled_by(48, at => (if at % 3 == 0 { 1 } else { at + 1 }, at + 2))
  var tender = paired_tender(49, pairs)
  for n in 3..=10 {
    tender.firms[FirmId(n)] = Firm { ..tender.firms[oak], name: "Firm {n}" }
  }

  tab = open_with(tender, List.filled(49, some(oak)))
  expect tab.texts(css("#total")) == ["$4,832.00"]
  tab.click("Notes")
  expect tab.is_visible("Lots explained: 17 of 49")
}

test "it keeps up with 50 tangled pairs, though 29 rivals tie for each lot" {
  set_time_limit(60s)
  pairs = List.filled_by(50, at => (at / 2 + 1, (at / 2 + 1 + at % 2 * 6) % 25 + 1))
  var tender = paired_tender(25, pairs)
  for n in 2..=30 {
    tender.firms[FirmId(n)] = Firm { ..tender.firms[oak], name: "Firm {n}" }
  }

  // This times the page's own thread, so it waits for only the first few of the 725 figures.
  tab = open_with(tender, List.filled(25, some(oak)), waiting: 50ms)
  expect tab.texts(css("#total")) == ["$2,452.00"]
  tab.click("Notes")
  expect tab.is_visible("Lots explained: 0 of 25") and tab.count(css(".note li")) == 25 * 29
}

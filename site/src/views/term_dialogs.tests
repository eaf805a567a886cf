import random
import test_tabs { BrowserTab, css, open_tab, role }
import ../rules/fixtures { ash, east, north, small_tender, south, tender_of }
import ../rules/phrases { listed }
import ../rules/tender { Lot, LotId, Tender }
import ./helpers { open_with, pick, start_discount }

with test_tabs

const field = "If it wins all of"

fn enter(tab: BrowserTab, text: Str) {
  tab.type(field, text)
  tab.press("enter")
}

fn chips(tab: BrowserTab) -> List<Text> {
  tab.texts(css("dialog .chip")).map(chip => chip.replace(" ×", ""))
}

fn offers(tab: BrowserTab) -> List<Text> { tab.texts(css(".discounts .line p:first-child")) }

fn unpicked(text: Str) -> Text {
  "The field of lots still holds “{text}”. Pick it from the list, or erase it."
}

test "a lot that's typed but not picked stops the save, until it's picked or erased" {
  tab = open_tab("/")
  start_discount(tab, "Alder Works", "10")
  for lot in ["North Coast", "Highlands"] { enter(tab, lot) }
  tab.type(field, "River Valley")
  tab.press("tab")
  saved = tab.stored(:local, "dossier")
  tab.click("Save")
  expect tab.texts(css("dialog .alert")) == [unpicked("River Valley")]
  expect tab.stored(:local, "dossier") == saved
  expect chips(tab) == ["North Coast", "Highlands"]
  expect tab.value(field) == "River Valley" and tab.value("Percent off") == "10"

  is_picked = each(true, false)
  if is_picked { pick(tab, "River Valley") } else { tab.type(field, "") }
  tab.click("Save")
  (lots, total) = if is_picked {
    ("North Coast, Highlands and River Valley", "$1,051,308.10")
  } else {
    ("North Coast and Highlands", "$1,043,291.40")
  }

  expect offers(tab)[4..] == ["Alder Works: 10% off {lots}"]
  tab.click("Award")
  expect tab.texts(css("#total")) == [total]
}

test "so does a name that's no lot's when a discount is edited, though it can still be removed" {
  tab = open_tab("/")
  tab.click("Discounts and caps")
  tab.click("Edit 2% off Capital and River Valley")
  enter(tab, "Atlantis")
  expect tab.texts(css("dialog .alert")) == [unpicked("Atlantis")]
  tab.click("Remove discount")
  expect offers(tab).size == 3
}

const typings: List<Text> = ["North", "south", "Ea", "th", "Atlantis", " East ", "  ", "\u{A0}", ""]

// Does one thing in the field of lots, as a person might.
fn fumble(tab: BrowserTab, edit dice: random.Rng) {
  text = typings[dice.below(typings.size)]
  match dice.below(8) {
    0 => tab.type(field, text)
    1 => tab.paste(field, text)
    2 => tab.press_in(field, ["tab", "enter", "down", "backspace"][dice.below(4)])
    3 => if chips(tab).first() is some(lot) { tab.click("Remove: {lot}") }
    4 => if tab.attribute(field, "aria-expanded") == "true" { tab.press_in(field, "escape") }
    else => enter(tab, text)
  }
}

test "whatever is done in its field, a discount is saved with just the lots shown, or is kept open" {
  set_time_limit(120s)
  var dice = random.new(each(1, 2, 3))
  tab = open_with(small_tender())
  tab.click("Discounts and caps")
  for _ in 0..8 {
    before = offers(tab)
    start_discount(tab, "Oak", "")  // With a percentage, Enter in the field could save it.
    for lot in ["North", "South", "East"] {
      if dice.below(4) > 0 { pick(tab, lot) }
    }

    for _ in 0..1 + dice.below(4) { fumble(tab, edit dice) }
    tab.focus("Percent off")
    tab.type("Percent off", "10")
    (shown, text) = (chips(tab), tab.value(field))
    tab.click("Save")
    if text.is_blank() and shown.size >= 2 {
      lots = small_tender().lots.values().map(lot => lot.name).filter(name => shown.has(name))
      expect offers(tab) == before + ["Oak: 10% off {listed(lots)}"]
    } else {
      expect offers(tab) == before
      expect chips(tab) == shown and tab.value(field) == text
      expect text.is_blank() or tab.has_text(css("dialog .alert"), "still holds")
      tab.click("Cancel")
    }
  }
}

// Ash holds North and South, and North East is listed before them.
fn two_norths() -> BrowserTab {
  var tender = tender_of([(east, ash, 100), (north, ash, 200), (south, ash, 300)])
  tender.lots[east].name = "North East"
  tab = open_with(tender, [ash, ash])
  start_discount(tab, "Ash", "10")
  tab
}

test "a lot's whole name picks that lot, though a longer name is listed first" {
  tab = two_norths()
  for lot in [each("North", "north"), "South"] { enter(tab, lot) }
  tab.click("Save")
  expect offers(tab) == ["Ash: 10% off North and South"]
  tab.click("Award")
  expect tab.texts(css("#total")) == ["$450.00"]
}

test "part of a name picks the first lot that has it" {
  tab = two_norths()
  enter(tab, "Nor")
  expect chips(tab) == ["North East"]
}

test "the name of a lot that's already picked picks no other, though the list still offers them" {
  tab = two_norths()
  pick(tab, "North")
  enter(tab, "North")
  expect chips(tab) == ["North"] and tab.value(field) == ""
  tab.type(field, "North")
  expect tab.texts(css("[role=listbox] [role=option]")) == ["North (already picked)", "North East"]
  tab.click(role(:option, "North East"))
  expect chips(tab) == ["North", "North East"]
}

const near_names: List<Text> = [
  "North", "North East", "Far North East", "Lot 1", "Lot 10", "Cafe", "Café", "Strasse",
  "Grosse Strasse",
]

// The same name, as the page counts names.
fn respelled(name: Str, edit dice: random.Rng) -> Text {
  match dice.below(5) {
    0 => name.upper_ascii()
    1 => " {name.replace(" ", " \u{A0}")} "
    2 => "{name.first_bytes(2)}\u{200B}{name.strip_prefix(name.first_bytes(2)) else ""}"
    else => name
  }
}

test "in any order and spelling, a whole name and Enter adds that lot once, and never another" {
  set_time_limit(120s)
  var dice = random.new(each(1, 2, 3)), names = near_names, tender = Tender {}
  dice.shuffle(edit names)
  for at, name in names { tender.lots[LotId(at + 1)] = Lot { name, units: 1 } }
  tab = open_with(tender)
  for label in ["Discounts and caps", "Add discount"] { tab.click(label) }
  dice.shuffle(edit names)
  for at, name in names {
    for _ in 0..2 {
      enter(tab, respelled(name, edit dice))
      expect chips(tab) == names[..at + 1]
    }
  }
}

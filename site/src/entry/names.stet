// When two names are the same. Caps and disqualifications go by bidder, so one firm mustn't get in
// under two names that read alike.
import text_search
import unicode
import ../rules/tender { FirmId, LotId, Tender }
import ../rules/writing { single_spaced, without_hidden }

pub fn lot_named(tender: Tender, name: Str) -> LotId? {
  tender.lots.keys()[try find_name(tender.lots.map((_, lot) => lot.name), name)]
}

pub fn firm_named(tender: Tender, name: Str) -> FirmId? {
  tender.firms.keys()[try find_name(tender.firms.map((_, firm) => firm.name), name)]
}

// Names are the same whatever their case, spacing, hidden characters and style of quotes. An older
// tender may have two that differ only in their quotes, and then it's the one that's spelled the
// same, or else the first.
fn find_name(names: [Text], name: Str) -> Size? {
  (known, wanted) = (names.map(it => as_read(it)), as_read(name))
  if known.find(wanted) is some(at) { return at }
  plain = straight_quotes(wanted)
  known.find_where(it => straight_quotes(it) == plain)
}

// For searching a list by part of a name.
pub fn has_part(name: Str, part: Str) -> Bool {
  text_search.contains(straight_quotes(name), straight_quotes(part))
}

// The test for a file's names. It has to stay looser than `find_name`, since tightening it would
// lock the buyer out of a file that she has already saved.
pub fn tell_apart(names: [Text]) -> Bool {
  not names.any(name => name.is_blank())
    and Set.of(names.map(name => unicode.name_key(name))).size == names.size
}

fn as_read(name: Str) -> Text { unicode.name_key(single_spaced(without_hidden(name))) }

fn straight_quotes(text: Str) -> Text {
  text.replace("‘", "'").replace("’", "'").replace("“", `"`).replace("”", `"`)
}

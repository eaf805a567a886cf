import json
import random
import ../rules/dossier { Dossier }
import ../rules/fixtures { elm, oak, paired_tender }
import ./saved_file { open_dossier }

// A plain model, which shares no code with the limit that it checks.
fn listed_by_overlapping(tender: Tender, firm: FirmId) -> Int {
  var listed = 0
  for id, bundle in tender.bundles {
    overlaps = tender.bundles.any((other_id, other) => {
      other_id != id and other.firm == firm and other.lots.any(lot => bundle.lots.has(lot))
    })

    if bundle.firm == firm and overlaps { listed += bundle.lots.size }
  }

  listed
}

fn opens(tender: Tender) -> Bool {
  _ = open_dossier(json.encode(Dossier(tender))) catch _ { return false }
  true
}

test "a discount is saved, and its file opens, just if every firm stays within the limit" (
  seed: u32,
) {
  set_time_limit(120s)
  var dice = random.new(seed)
  var tender = paired_tender(12 + dice.below(300), []), lots = tender.lots.keys()
  for turn in 1..=60 {
    dice.shuffle(edit lots)
    (id, firm) = (BundleId(1 + dice.below(turn * 2)), if dice.below(4) == 0 { elm } else { oak })
    chosen = copy lots[..2 + dice.below(10)]
    var wanted = copy tender
    wanted.bundles[id] = Bundle { firm, lots: chosen, offer: :percent(5_00) }
    is_within = [oak, elm].all(it => listed_by_overlapping(wanted, it) <= 100)
    expected = if is_within { copy wanted } else { copy tender }
    save_bundle(edit tender, id, BundleForm { firm, lots: chosen, size: "5" }) catch refused {
      expect refused.message.ends_with("The limit for one firm is 100.")
    }

    expect tender.bundles == expected.bundles
    if turn % 10 == 0 { expect opens(wanted) == is_within and opens(tender) }
  }
}

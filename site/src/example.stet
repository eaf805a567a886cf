// The made-up tender that a first visit opens with. Its award is lawful, but not the cheapest.
import ./rules/dossier { Dossier }
import ./rules/money { Price }
import ./rules/tender { Bid, Bundle, BundleId, Caps, Firm, FirmId, Lot, LotId, Tender }

table Region | title: Str     | desks: Int {
  coast      | "North Coast"  | 240
  highlands  | "Highlands"    | 110
  lakes      | "Lakes"        | 150
  capital    | "Capital"      | 420
  valley     | "River Valley" | 260
  plains     | "Plains"       | 180
  bay        | "South Bay"    | 300
  islands    | "Islands"      | 60
}

table Maker | title: Str {
  alder     | "Alder Works"
  birch     | "Birch & Co"
  cedar     | "Cedarline"
  dovetail  | "Dovetail"
  elmstead  | "Elmstead"
}

fn Region.id(self) -> LotId { LotId(Int(self) + 1) }
fn Maker.id(self) -> FirmId { FirmId(Int(self) + 1) }

// In cents, for each maker in turn.
table prices(region: Region) -> List<Price?> {
  :coast     => [151_200_00, 148_560_00, 156_000_00, none, 153_840_00]
  :highlands => [72_490_00, 76_450_00, none, 70_895_50, 74_800_00]
  :lakes     => [95_250_00, 97_125_00, 98_700_00, 93_450_00, none]
  :capital   => [262_500_00, 249_900_00, 254_100_00, none, 238_980_00]
  :valley    => [166_400_00, 158_340_00, 161_980_00, 154_700_00, 163_150_00]
  :plains    => [none, 110_610_00, 114_300_00, 109_980_75, 112_950_00]
  :bay       => [192_000_00, 183_300_00, 186_750_00, none, 189_900_00]
  :islands   => [none, none, 45_870_40, 44_520_00, 47_400_00]
}

table first_draft(region: Region) -> Maker {
  :coast or :highlands or :lakes => :alder
  :capital or :bay               => :birch
  :valley                        => :dovetail
  :plains                        => :elmstead
  :islands                       => :cedar
}

pub fn example() -> Dossier {
  var dossier = Dossier(example_tender())
  for region in Region.all { dossier.give(region.id(), first_draft(region).id()) }
  dossier
}

fn example_tender() -> Tender {
  var tender = Tender {
    title: "Desks for the regional offices",
    lots: Map.of(Region.all, it => (it.id(), Lot { name: it.title, units: it.desks })),
    firms: Map.of(Maker.all, it => (it.id(), Firm { name: it.title, bids: bids_of(it) })),
    caps: Caps { lots: 3, share: 45_00, value: 450_000_00 },
  }

  tender.firms[Maker.alder.id()].capacity = 600
  tender.firms[Maker.dovetail.id()].capacity = 300
  tender.firms[Maker.elmstead.id()].bids[Region.capital.id()].disqualified =
    "No fire safety certificate"
  for at, bundle in bundles() { tender.bundles[BundleId(at + 1)] = bundle }
  tender
}

fn bids_of(maker: Maker) -> Map<LotId, Bid> {
  var bids = Map<LotId, Bid>()
  for region in Region.all {
    if prices(region)[Int(maker)] is some(price) { bids[region.id()] = Bid { price } }
  }

  bids
}

fn bundles() -> List<Bundle> {
  [
    Bundle {
      firm: Maker.alder.id(),
      lots: ids([:coast, :highlands, :lakes]),
      offer: :percent(4_50),
    },
    Bundle { firm: Maker.alder.id(), lots: ids([:highlands, :lakes]), offer: :amount(5_000_00) },
    Bundle { firm: Maker.birch.id(), lots: ids([:capital, :valley]), offer: :percent(2_00) },
    Bundle { firm: Maker.cedar.id(), lots: ids([:bay, :islands]), offer: :percent(3_50) },
  ]
}

fn ids(regions: [Region]) -> List<LotId> { regions.map(region => region.id()) }

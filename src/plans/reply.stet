// A plan as it's sent.
part of plans

data Plan is Json {
  settings: Flat<Settings>,
  pairings: List<PairingView>,  // The rest of the plan is about the parts that these don't hold.
  fits: List<Fit> = [],
  near_misses: List<NearMiss> = [],
  purchases: List<Purchase> = [],
  spare_sleeves: List<Label> = [],
  worn_out: List<Label> = [],
  waiting: List<Label> = [],       // These are left out until they're measured again.
  before_buying: List<Task> = [],  // Until this is empty, the purchases could still change.
}

data Fit { shaft: Label, sleeve: Label, gaps: Gaps }
data NearMiss { shaft: Label, sleeve: Label, cut: Cut }

type Purchase = sleeve(SleevePurchase) | shaft(ShaftPurchase) | shaft_and_sleeve(SetPurchase)
Purchase is Json { tag = :member("buy") }

data SleevePurchase { for_shaft: Label, bore: Sizes, turn_first: Cut? }
data ShaftPurchase { replaces: Label, for_sleeve: Label, diameter: Sizes }
data SetPurchase { replaces: Label, min_diameter_um: Length }

type Step = measure | release | turn
data Task { part: Label, step: Step }

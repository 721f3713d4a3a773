// All that the family has entered, which is what the browser saves.
import json { Json }
import ./buyers { Buyers }
import ./market { Market, Rupiah }
import ./tree { Years }
import ./trees { Trees }

pub data Plot {
  // It's 0 until a sum has been given.
  need: Rupiah,
  // A save from before this field has it false, even if the family had given its sum. So a sum that
  // isn't the example's counts as given too.
  has_given_need: Bool = false,
  trees: Trees,
  buyers: Buyers,
  horizon: Years,
}

pub Plot is Json {
  is_saved = true
  version = 2

  fn upgrade(take old: PlotV1) -> Plot {
    Plot {
      need: old.need,
      has_given_need: old.has_given_need,
      trees: old.trees,
      buyers: Buyers.only(old.market, has_checked_figures: old.has_checked_figures),
      horizon: old.horizon,
    }
  }
}

// A plot as it was saved while there was room for only one buyer.
data PlotV1 {
  need: Rupiah,
  has_given_need: Bool = false,
  trees: Trees,
  market: Market,
  horizon: Years,
  has_checked_figures: Bool = false,
}

pub PlotV1 is Json

pub fn Plot.set_need(edit self, sum: Rupiah) {
  claim self == Plot { ..old self, need: sum, has_given_need: true }

  @need = sum
  @has_given_need = true
}

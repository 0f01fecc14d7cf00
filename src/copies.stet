// Counts each feature's copies across all allowances.
//
// Slot numbers keep an allowance within its count, which is enough until licenses.json is edited.
// After that, a running job's slot may have features that now belong to another allowance, or runs
// that may no longer share one copy.
import ./licenses { Name }
import ./slots { Mode, Slot, Stock }

// What's bought and not in use, of all copies and of those that aren't set aside. An edit can make
// either negative.
data Spare { in_all: i128, for_batch: i128 }

// The spare copies of each feature that's in use.
pub type Ledger { spare: Map<Name, Spare> }

pub fn Ledger.new(stocks: [Stock]) -> Ledger {
  in_use = Set.of(stocks.flat_map(stock => stock.taken.values().flat_map(slot => slot.features)))
  Ledger { spare: Map.of(in_use.keys(), feature => (feature, spare_of(feature, stocks))) }
}

fn spare_of(feature: Name, stocks: [Stock]) -> Spare {
  var in_all: i128 = 0, for_batch: i128 = 0
  for stock in stocks {
    terms = stock.allowance
    if terms.features.has(feature) {
      in_all += terms.count
      for_batch += terms.count - terms.interactive
    }

    for _, slot in stock.taken {
      if not slot.features.has(feature) { continue }
      copies = slot.copies(terms.sharing)
      in_all -= copies
      if slot.has_batch_run { for_batch -= copies }
    }
  }

  Spare { in_all, for_batch }
}

pub fn Ledger.allows_opening(self, features: [Name], mode: Mode) -> Bool {
  features.all(feature => {
    spare = @spare.get(feature) else return true
    spare.in_all >= 1 and (mode == :interactive or spare.for_batch >= 1)
  })
}

// Joining takes no copy, but it would keep one that's over the purchase in use for longer.
pub fn Ledger.allows_joining(self, slot: Slot, mode: Mode) -> Bool {
  slot.features.all(feature => {
    spare = @spare.get(feature) else return true
    wanted_for_batch = if slot.has_batch_run { 0 } else { 1 }
    spare.in_all >= 0 and (mode == :interactive or spare.for_batch >= wanted_for_batch)
  })
}

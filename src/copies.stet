// Counts each feature's copies across all allowances.
//
// Slot numbers keep an allowance within its count, which is enough until licenses.json is edited.
// After that, a running job's slot may have features that now belong to another allowance, or runs
// that may no longer share one copy.
import ./licenses { Name, Sharing }
import ./slots { Mode, Offer, Request, Slot, Stock }

// A feature has two limits: one on all jobs, and a lower one on batch jobs.
pub type Limit = all_jobs | batch_jobs

pub spec fn bought(stocks: [Stock], feature: Name, limit: Limit) -> Int {
  stocks.sum(stock => bought_in(stock, feature, limit))
}

spec fn bought_in(stock: Stock, feature: Name, limit: Limit) -> Int {
  terms = stock.allowance
  set_aside = if limit == :batch_jobs { terms.interactive } else { 0 }
  if terms.features.has(feature) { terms.count - set_aside } else { 0 }
}

pub spec fn in_use(stocks: [Stock], feature: Name, limit: Limit) -> Int {
  stocks.sum(stock => in_use_in(stock, feature, limit))
}

spec fn in_use_in(stock: Stock, feature: Name, limit: Limit) -> Int {
  stock.taken.values().sum(slot => counted(slot, stock.allowance.sharing, feature, limit))
}

pub spec fn counted(slot: Slot, terms: Sharing, feature: Name, limit: Limit) -> Int {
  if not slot.features.has(feature) or (limit == :batch_jobs and not slot.has_batch_run) {
    0
  } else if slot.runs <= 1 or slot.is_within(terms) {
    1
  } else {
    slot.runs
  }
}

// Whether `more` copies can be added to those in use.
pub spec fn has_room(stocks: [Stock], feature: Name, limit: Limit, more: Int) -> Bool {
  in_use(stocks, feature, limit) + more <= bought(stocks, feature, limit)
}

// Whether every feature of the slot is within its limits once a job has it.
pub spec fn can_afford(stocks: [Stock], stock: Stock, offer: Offer, mode: Mode) -> Bool {
  match stock.taken.get(offer.number) {
    some(slot) => every feature in slot.features {
      has_room(stocks, feature, :all_jobs, 0)
        and (mode == :interactive
          or has_room(stocks, feature, :batch_jobs, if slot.has_batch_run { 0 } else { 1 }))
    }
    none => every feature in offer.features {
      has_room(stocks, feature, :all_jobs, 1)
        and (mode == :interactive or has_room(stocks, feature, :batch_jobs, 1))
    }
  }
}

// What's bought and not in use, of all copies and of those that aren't set aside. An edit can make
// either negative.
data Spare { in_all: i128, for_batch: i128 }

// The spare copies of each feature that's in use.
pub type Ledger { spare: Map<Name, Spare> }

pub spec fn Ledger.is_of(self, stocks: [Stock]) -> Bool {
  every feature: Name {
    match @spare.get(feature) {
      some(spare) => is_spare(spare, feature, stocks)
      none => every stock in stocks {
        every _, slot in stock.taken { not slot.features.has(feature) }
      }
    }
  }
}

spec fn is_spare(spare: Spare, feature: Name, stocks: [Stock]) -> Bool {
  spare.in_all == bought(stocks, feature, :all_jobs) - in_use(stocks, feature, :all_jobs)
    and spare.for_batch
      == bought(stocks, feature, :batch_jobs) - in_use(stocks, feature, :batch_jobs)
}

pub fn Ledger.new(stocks: [Stock]) -> Ledger {
  claim result.is_of(stocks)

  var spare = Map<Name, Spare>()
  for feature in stocks.flat_map(stock => stock.taken.values().flat_map(slot => slot.features)) {
    invariant every known, amounts in spare { is_spare(amounts, known, stocks) }

    if not spare.has(feature) { spare[feature] = spare_of(feature, stocks) }
  }

  Ledger { spare }
}

fn spare_of(feature: Name, stocks: [Stock]) -> Spare {
  claim is_spare(result, feature, stocks)

  Spare {
    in_all: spare_within(:all_jobs, feature, stocks),
    for_batch: spare_within(:batch_jobs, feature, stocks),
  }
}

fn spare_within(limit: Limit, feature: Name, stocks: [Stock]) -> i128 {
  claim result == bought(stocks, feature, limit) - in_use(stocks, feature, limit)

  var spare: i128 = 0
  for stock in stocks { spare += spare_in(stock, feature, limit) }

  spare
}

fn spare_in(stock: Stock, feature: Name, limit: Limit) -> Int {
  claim result == bought_in(stock, feature, limit) - in_use_in(stock, feature, limit)

  terms = stock.allowance
  var spare = 0
  if terms.features.has(feature) {
    spare = if limit == :all_jobs { terms.count } else { terms.count - terms.interactive }
  }

  for _, slot in stock.taken {
    if slot.features.has(feature) and (limit == :all_jobs or slot.has_batch_run) {
      spare -= slot.copies(terms.sharing)
    }
  }

  spare
}

pub fn Ledger.allows_opening(self, features: [Name], mode: Mode) -> Bool {
  features.all(feature => {
    spare = @spare.get(feature) else return true
    spare.in_all >= 1 and (mode == :interactive or spare.for_batch >= 1)
  })
}

// Joining takes no copy, but it would keep one that's over the purchase in use for longer.
pub fn Ledger.allows_joining(self, slot: Slot, mode: Mode) -> Bool {
  slot.features.all(feature => {
    spare = @spare.get(feature) else return true
    wanted_for_batch = if slot.has_batch_run { 0 } else { 1 }
    spare.in_all >= 0 and (mode == :interactive or spare.for_batch >= wanted_for_batch)
  })
}

// The ledger allows just the slots that can be afforded.
pub proof fn ledger_is_exact(
  ledger: Ledger,
  stocks: [Stock],
  stock: Stock,
  offer: Offer,
  request: Request,
) {
  require ledger.is_of(stocks) and stocks.has(stock) and stock.permits(offer, request)
  claim stock.fits(offer, request, ledger) == can_afford(stocks, stock, offer, request.mode)

  prove every feature in stock.allowance.features {
    ledger.spare.has(feature)
      or (has_room(stocks, feature, :all_jobs, 1)
        and (request.mode == :interactive or has_room(stocks, feature, :batch_jobs, 1)))
  } by {
    if not ledger.spare.has(feature) {
      // The ledger leaves out a feature that no slot has, so all that was bought is spare.
      none_in_use(stocks, feature, :all_jobs)

      // That goes for batch jobs too.
      none_in_use(stocks, feature, :batch_jobs)
    }
  }
}

proof fn none_in_use(stocks: [Stock], feature: Name, limit: Limit) {
  require every stock in stocks {
    every _, slot in stock.taken { not slot.features.has(feature) }
  }

  claim in_use(stocks, feature, limit) == 0
}

// Whether all of an allowance's taken slots could have been given out under its present terms.
spec fn is_up_to_date(stock: Stock) -> Bool {
  terms = stock.allowance
  stock.taken.size <= terms.count
    and stock.taken.count((number, _) => number > terms.interactive)
      <= terms.count - terms.interactive
    and every number, slot in stock.taken {
      slot.features == terms.features
        and (slot.runs <= 1 or slot.is_within(terms.sharing))
        and (number > terms.interactive or not slot.has_batch_run)
    }
}

// Counting features keeps no job from a slot, unless one is left over from before an edit.
pub proof fn only_edits_cause_waits(stocks: [Stock], at: Int, offer: Offer, request: Request) {
  require every stock in stocks { is_up_to_date(stock) }
  require 0 <= at < stocks.size and stocks[at].permits(offer, request)
  claim can_afford(stocks, stocks[at], offer, request.mode)

  stock = stocks[at]
  prove every feature in offer.features {
    has_spare_of(stocks, stock, feature, :all_jobs)
      and has_spare_of(stocks, stock, feature, :batch_jobs)
      and is_counted_by_slots(stock, feature)
  } by {
    spare_adds_up(stocks, at, feature, :all_jobs)

    // No other allowance is over either limit, so the room in this one is room in the whole pool.
    spare_adds_up(stocks, at, feature, :batch_jobs)
    counts_slots(stock, feature)
  }
}

spec fn is_counted_by_slots(stock: Stock, feature: Name) -> Bool {
  terms = stock.allowance
  if terms.features.has(feature) {
    in_use_in(stock, feature, :all_jobs) == stock.taken.size
      and in_use_in(stock, feature, :batch_jobs)
        == stock.taken.count((_, slot) => slot.has_batch_run)
      and in_use_in(stock, feature, :batch_jobs)
        <= stock.taken.count((number, _) => number > terms.interactive)
      and every number, slot in stock.taken {
        if number > terms.interactive and not slot.has_batch_run {
          in_use_in(stock, feature, :batch_jobs)
            < stock.taken.count((other, _) => other > terms.interactive)
        }
      }
  } else {
    in_use_in(stock, feature, :all_jobs) == 0 and in_use_in(stock, feature, :batch_jobs) == 0
  }
}

proof fn counts_slots(stock: Stock, feature: Name) {
  require is_up_to_date(stock)
  claim is_counted_by_slots(stock, feature)
}

// Whether all the allowances together have as many copies to spare as this one.
spec fn has_spare_of(stocks: [Stock], stock: Stock, feature: Name, limit: Limit) -> Bool {
  has_room(
    stocks,
    feature,
    limit,
    bought_in(stock, feature, limit) - in_use_in(stock, feature, limit),
  )
}

proof fn spare_adds_up(stocks: [Stock], at: Int, feature: Name, limit: Limit) {
  require 0 <= at < stocks.size and every stock in stocks { is_up_to_date(stock) }
  claim has_spare_of(stocks, stocks[at], feature, limit)

  others = stocks.without(at)
  prove every stock in others {
    in_use_in(stock, feature, limit) <= bought_in(stock, feature, limit)
  }
}

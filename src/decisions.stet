// Decides a whole request: the job gets slots for all of its needs, or for none.
import ./copies { Ledger }
import ./covers
import ./licenses { Name }
import ./slots { Mode, Offer, Request, Stock }

// Why a job can't have a feature.
pub table Cause    | description: Str                 | can_pass: Bool {
  in_use           | "all in use"                     | true
  set_aside        | "set aside for interactive work" | true
  at_limit         | "at the engineer's limit"        | true
  interactive_only | "only for interactive work"      | false
  not_purchased    | "not purchased"                  | false
}

pub data Shortage { feature: Name, cause: Cause }

pub fn describe(shortages: [Shortage]) -> Text {
  shortages.map(each => "{each.feature} ({each.cause.description})").join(", ")
}

pub type Decision = granted(List<Offer>) | short(List<Shortage>)

fn offers_for(stocks: [Stock], request: Request, ledger: Ledger) -> List<Offer> {
  proved require ledger.is_of(stocks)
  claim every offer in result { is_permitted(offer, stocks, request) }
  claim every slot: Offer {
    if is_permitted(slot, stocks, request) { covers.has_stand_in(result, slot) }
  }

  claim if have_different_names(stocks) {
    every a in result {
      every b in result { a.allowance != b.allowance or a == b }
    }
  }

  proof ledger_fits(stocks, request, ledger)
  stocks.filter_map(stock => stock.offer_within_limit(request, ledger))
}

proof fn ledger_fits(stocks: [Stock], request: Request, ledger: Ledger) {
  require ledger.is_of(stocks)
  claim every stock in stocks {
    every offer: Offer {
      if stock.permits(offer, request) {
        stock.fits(offer, request, ledger) == copies.can_afford(stocks, stock, offer, request.mode)
      }
    }
  } by {
    if stock.permits(offer, request) {
      copies.ledger_is_exact(ledger, stocks, stock, offer, request)
    }
  }
}

fn is_offered_but_for_limits(
  need: Name,
  stocks: [Stock],
  request: Request,
  ledger: Ledger,
) -> Bool {
  proved require ledger.is_of(stocks)
  claim result == is_available_but_for_limits(need, stocks, request)

  proof ledger_fits(stocks, request, ledger)
  covers.is_offered(stocks.filter_map(stock => stock.offer(request, ledger)), need)
}

// Explains a need that no slot is offered for.
fn cause_of(need: Name, stocks: [Stock], request: Request, ledger: Ledger) -> Cause {
  proved require ledger.is_of(stocks)
  claim is_cause(result, need, stocks, request)

  if is_offered_but_for_limits(need, stocks, request, ledger) { return :at_limit }

  purchased =
    stocks.filter(stock => stock.allowance.features.has(need) and stock.allowance.count > 0)
  if purchased.is_empty() { return :not_purchased }
  if request.mode == :interactive { return :in_use }
  if purchased.all(stock => stock.allowance.interactive == stock.allowance.count) {
    return :interactive_only
  }

  as_interactive = Request { ..request, mode: :interactive }
  if covers.is_offered(offers_for(stocks, as_interactive, ledger), need) {
    :set_aside
  } else {
    :in_use
  }
}

spec fn is_permitted(offer: Offer, stocks: [Stock], request: Request) -> Bool {
  any stock in stocks {
    stock.permits(offer, request)
      and copies.can_afford(stocks, stock, offer, request.mode)
      and stock.is_within_limit(offer, request.owner.engineer)
  }
}

spec fn is_available(need: Name, stocks: [Stock], request: Request) -> Bool {
  any offer: Offer {
    is_permitted(offer, stocks, request) and offer.features.has(need)
  }
}

spec fn is_available_but_for_limits(need: Name, stocks: [Stock], request: Request) -> Bool {
  any stock in stocks {
    any offer: Offer {
      stock.permits(offer, request)
        and copies.can_afford(stocks, stock, offer, request.mode)
        and offer.features.has(need)
    }
  }
}

// Whether a slot with this feature was bought that a job of this kind may use.
spec fn is_purchased_for(mode: Mode, need: Name, stocks: [Stock]) -> Bool {
  any stock in stocks {
    terms = stock.allowance
    terms.features.has(need) and terms.count > (if mode == :batch { terms.interactive } else { 0 })
  }
}

// What each cause tells the user about a feature that's short. Just one is ever true.
spec fn is_cause(cause: Cause, need: Name, stocks: [Stock], request: Request) -> Bool {
  is_purchased = is_purchased_for(:interactive, need, stocks)
  is_for_this_job = is_purchased_for(request.mode, need, stocks)
  is_kept_back =
    request.mode == :batch and is_available(need, stocks, Request { ..request, mode: :interactive })
  is_limited = is_available_but_for_limits(need, stocks, request)
  match cause {
    :at_limit => is_for_this_job and is_limited
    :in_use => is_for_this_job and not is_limited and not is_kept_back
    :set_aside => is_for_this_job and not is_limited and is_kept_back
    :interactive_only => is_purchased and not is_for_this_job
    :not_purchased => not is_purchased
  }
}

spec fn is_permitted_cover(cover: [Offer], stocks: [Stock], request: Request) -> Bool {
  (every offer in cover { is_permitted(offer, stocks, request) })
    and (every need in request.needs {
      any offer in cover { offer.features.has(need) }
    })
}

spec fn have_different_names(stocks: [Stock]) -> Bool {
  every a in stocks {
    every b in stocks {
      if a.allowance.name == b.allowance.name { identical(a, b) }
    }
  }
}

// Whether an empty pool could serve the request.
pub fn can_ever_start(stocks: [Stock], request: Request) -> Bool {
  claim result == every need in request.needs { is_purchased_for(request.mode, need, stocks) }
  claim result or not can_start(stocks, request)

  request.needs.all(need => stocks.any(stock => {
    terms = stock.allowance
    terms.features.has(need) and terms.count >= slots.first_slot(terms, request.mode)
  }))
}

pub spec fn can_start(stocks: [Stock], request: Request) -> Bool {
  every need in request.needs { is_available(need, stocks, request) }
}

// Whether `decide` would grant the request. This is quick, as it doesn't search for the best cover.
pub fn has_cover(stocks: [Stock], request: Request, ledger: Ledger) -> Bool {
  proved require ledger.is_of(stocks)
  claim result == can_start(stocks, request)

  proof ledger_fits(stocks, request, ledger)
  request.needs.all(need => stocks.any(stock => {
    stock.allowance.features.has(need) and stock.offer_within_limit(request, ledger) is not none
  }))
}

pub fn decide(stocks: [Stock], request: Request) -> Decision {
  // A job gets all that it needs, within the rules, and nothing else within them wastes less.
  claim if result is :granted(cover) { is_permitted_cover(cover, stocks, request) }
  claim if result is :granted(cover) {
    every other: [Offer] {
      if is_permitted_cover(other, stocks, request) { covers.is_no_worse(cover, other) }
    }
  }

  claim (result is :granted(_)) == can_start(stocks, request)

  // It waits only for a shortage, and exactly the features that it can't have are blamed.
  claim if result is :short(shortages) {
    not shortages.is_empty()
      and (every shortage in shortages {
        request.needs.has(shortage.feature) and not is_available(shortage.feature, stocks, request)
      })
      and (every need in request.needs {
        is_available(need, stocks, request)
          or any shortage in shortages { shortage.feature == need }
      })
  }

  claim if result is :short(shortages) {
    every shortage in shortages { is_cause(shortage.cause, shortage.feature, stocks, request) }
  }

  // The harms to a feature. No job starts if that takes one of its needs over what was bought, or
  // leaves too few copies of it for interactive work.
  claim if result is :granted(cover) {
    every offer in cover {
      more = if offer.is_reused { 0 } else { 1 }
      every need in request.needs {
        if offer.features.has(need) {
          copies.has_room(stocks, need, :all_jobs, more)
            and (request.mode == :interactive or copies.has_room(stocks, need, :batch_jobs, more))
        }
      }
    }
  }

  // The harms to an allowance. None gives two slots at once, or goes over its count, or loses an
  // interactive place to a batch job, and nobody is put in another engineer's slot.
  claim if result is :granted(cover) and have_different_names(stocks) {
    every stock in stocks {
      every offer in cover {
        if offer.allowance == stock.allowance.name {
          (every other in cover { other.allowance != offer.allowance or other == offer })
            and (stock.taken.has(offer.number) or stock.taken.size < stock.allowance.count)
            and (request.mode == :interactive or offer.number > stock.allowance.interactive)
            and (if stock.taken.get(offer.number) is some(slot) {
              slot.owner.engineer == request.owner.engineer
            })
        }
      }
    }
  }

  // The harm to colleagues. Whoever is given another slot that's open to all is then within the
  // limit on those.
  claim if result is :granted(cover) and have_different_names(stocks) {
    every stock in stocks {
      terms = stock.allowance
      every offer in cover {
        if offer.allowance == terms.name and terms.per_engineer is some(limit) {
          stock.taken.has(offer.number)
            or offer.number <= terms.interactive
            or stock.counted_for(request.owner.engineer) < limit
        }
      }
    }
  }

  ledger = Ledger(stocks)
  offers = offers_for(stocks, request, ledger)
  missing = request.needs.filter(need => not covers.is_offered(offers, need))
  if not missing.is_empty() {
    return :short(missing.map(need => Shortage {
      feature: need,
      cause: cause_of(need, stocks, request, ledger),
    }))
  }

  best = covers.least_wasteful(offers, request.needs)
  prove every other: [Offer] {
    if is_permitted_cover(other, stocks, request) { covers.is_no_worse(best, other) }
  } by {
    if is_permitted_cover(other, stocks, request) {
      covers.beats_other_slots(best, other, offers, request.needs)
    }
  }

  :granted(best)
}

pub spec fn will_last(shortages: [Shortage]) -> Bool {
  any shortage in shortages { not shortage.cause.can_pass }
}

spec fn is_hopeless(decision: Decision) -> Bool {
  decision is :short(shortages) and will_last(shortages)
}

// Whether `idle` has the same allowances as `stocks`, and no slot taken.
spec fn is_emptied(idle: [Stock], stocks: [Stock]) -> Bool {
  idle.size == stocks.size and every at in 0..stocks.size {
    idle[at].allowance == stocks[at].allowance and idle[at].taken.is_empty()
  }
}

// A job is refused for good if an empty pool couldn't serve it either, and only then.
pub proof fn is_hopeless_just_if_an_empty_pool_is_short(
  stocks: [Stock],
  idle: [Stock],
  request: Request,
) {
  require is_emptied(idle, stocks)
  claim is_hopeless(decide(stocks, request)) == (decide(idle, request) is :short(_))

  prove every need in request.needs {
    is_available(need, idle, request) == is_purchased_for(request.mode, need, stocks)
      and (if is_available(need, stocks, request) { is_purchased_for(request.mode, need, stocks) })
  } by {
    empty_pool_has_each_purchase(idle, stocks, need, request)
  }

  can_ever_start = every need in request.needs { is_purchased_for(request.mode, need, stocks) }
  prove is_hopeless(decide(stocks, request)) == not can_ever_start
  prove (decide(idle, request) is :short(_)) == not can_ever_start
}

proof fn empty_pool_has_each_purchase(
  idle: [Stock],
  stocks: [Stock],
  need: Name,
  request: Request,
) {
  require is_emptied(idle, stocks)
  claim is_available(need, idle, request) == is_purchased_for(request.mode, need, stocks)

  prove every at in 0..idle.size {
    terms = idle[at].allowance
    if terms.count > (if request.mode == :batch { terms.interactive } else { 0 }) {
      is_permitted(last_slot(terms), idle, request)
    }
  }
}

spec fn last_slot(terms: licenses.Allowance) -> Offer {
  Offer { allowance: terms.name, number: terms.count, features: terms.features, is_reused: false }
}

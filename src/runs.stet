// Proves that what a slot's record says is true of the runs that are really in it. The program
// can't see those runs, so these lemmas hold for any list of them, and under any terms.
import ./copies { Limit }
import ./licenses { Name, Sharing }
import ./slots { Entry, Offer, Owner, Request, Slot, Stock }

// A job in one of its slots.
pub data Run { request: Request, offer: Offer }

spec fn Run.uses(self, feature: Name) -> Bool {
  @request.needs.has(feature) and @offer.features.has(feature)
}

pub spec fn accounts_for(slot: Slot, runs: [Run]) -> Bool {
  runs.size <= slot.runs and every run in runs {
    run.request.owner.engineer == slot.owner.engineer
      and (slot.has_other_study or run.request.owner.study == slot.owner.study)
      and (slot.has_batch_run or run.request.mode == :interactive)
      and (every feature: Name {
        if run.uses(feature) { slot.features.has(feature) }
      })
  }
}

pub proof fn opening_is_recorded(request: Request, offer: Offer) {
  claim accounts_for(
    Slot { owner: request.owner, features: offer.features }.after(Entry(request, request.owner)),
    [Run { request, offer }],
  )
}

pub proof fn joining_is_recorded(
  stock: Stock,
  slot: Slot,
  runs: [Run],
  request: Request,
  offer: Offer,
) {
  require stock.permits(offer, request) and stock.taken.get(offer.number) == slot
  require accounts_for(slot, runs)
  claim accounts_for(slot.after(Entry(request, slot.owner)), runs + [Run { request, offer }])
}

pub proof fn ending_needs_no_record(slot: Slot, runs: [Run], ended: Int) {
  require accounts_for(slot, runs) and 0 <= ended < runs.size
  claim accounts_for(slot, runs.without(ended))
}

spec fn are_related(a: Owner, b: Owner, terms: Sharing) -> Bool {
  match terms {
    :off => false
    :engineer => a.engineer == b.engineer
    :study => a.engineer == b.engineer and a.study is not none and a.study == b.study
  }
}

// A job only joins a slot if today's terms let it share with every run that's there.
pub proof fn joins_only_related_runs(
  stock: Stock,
  slot: Slot,
  runs: [Run],
  request: Request,
  offer: Offer,
) {
  require stock.permits(offer, request) and stock.taken.get(offer.number) == slot
  require accounts_for(slot, runs)
  claim every run in runs {
    are_related(run.request.owner, request.owner, stock.allowance.sharing)
  }
}

// The runs that use a feature are one copy of it if they're all related, and else a copy each.
spec fn copies_running(runs: [Run], terms: Sharing, feature: Name, limit: Limit) -> Int {
  users =
    runs.count(run => run.uses(feature) and (limit == :all_jobs or run.request.mode == :batch))
  may_share = every a in runs {
    every b in runs { are_related(a.request.owner, b.request.owner, terms) }
  }

  if may_share { min(users, 1) } else { users }
}

pub proof fn every_copy_is_counted(
  slot: Slot,
  runs: [Run],
  terms: Sharing,
  feature: Name,
  limit: Limit,
) {
  require accounts_for(slot, runs)
  claim copies_running(runs, terms, feature, limit) <= copies.counted(slot, terms, feature, limit)
}

// A job that joins a slot adds no copy to it.
pub proof fn joining_is_free(
  stock: Stock,
  slot: Slot,
  request: Request,
  offer: Offer,
  feature: Name,
) {
  require stock.permits(offer, request) and stock.taken.get(offer.number) == slot
  claim copies.counted(
    slot.after(Entry(request, slot.owner)),
    stock.allowance.sharing,
    feature,
    :all_jobs,
  ) == copies.counted(slot, stock.allowance.sharing, feature, :all_jobs)
}

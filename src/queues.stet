// The order of the waiting jobs, and whose turn it is.
import json { Json }
import ./copies { Ledger }
import ./decisions
import ./instants { Instant }
import ./licenses { Name }
import ./slots { Label, Request, Stock }

// A waiting job. One that's passed over, as when it's suspended, keeps its place but gets no turn.
pub data Place { id: Text, request: Request, arrived: Instant, is_passed_over: Bool = false }

// `last_starts` has when each engineer last started a job that needs each feature. The order
// depends on the slots that are taken, so `places` is unsorted.
pub data Queue { places: List<Place> = [], last_starts: Map<Label, Map<Name, Instant>> = Map() }

pub Queue is Json { is_saved = true }

// A job with a lower rank is ahead. These are: whether it's a batch job, its engineer's slots, when
// its clock started and when it arrived. The id makes sure that no two jobs are level.
pub type Rank = (Bool, Int, Instant, Instant, Text)

pub fn Queue.rank(self, stocks: [Stock], place: Place) -> Rank {
  request = place.request
  (
    request.mode == :batch,
    slots_held(stocks, request),
    @clock_start(place),
    place.arrived,
    place.id,
  )
}

// How many slots the job's engineer has with a feature that it needs.
fn slots_held(stocks: [Stock], request: Request) -> Int {
  stocks.sum(stock => stock.taken.count((_, slot) => {
    slot.owner.engineer == request.owner.engineer
      and request.needs.any(need => slot.features.has(need))
  }))
}

// Whether the job's engineer last started one that has one of its needs at this time.
spec fn Queue.restarts(self, place: Place, time: Instant) -> Bool {
  @last_starts.get(place.request.owner.engineer) is some(starts)
    and any need in place.request.needs { starts.get(need) == time }
}

fn Queue.clock_start(self, place: Place) -> Instant {
  claim result >= place.arrived and (result == place.arrived or @restarts(place, result))
  claim every time: Instant {
    if @restarts(place, time) { time <= result }
  }

  starts = @last_starts.get(place.request.owner.engineer) else return place.arrived
  var latest = place.arrived
  for need in place.request.needs {
    if starts.get(need) is some(start) { latest = max(latest, start) }
  }

  latest
}

// Restarts the clocks of the engineer's jobs that have a need in common with this one.
pub fn Queue.note_start(edit self, request: Request, now: Instant) {
  edit starts = @last_starts.get_or_insert(request.owner.engineer, Map())
  for need in request.needs { starts[need] = now }
}

// The clock starts again with the machine, so a start that seems yet to come was before that.
pub fn Queue.forget_starts_after(edit self, now: Instant) {
  @last_starts.retain((_, starts) => starts.all((_, start) => start <= now))
}

// A start makes no difference to a job that arrives after it.
pub fn Queue.forget_idle_engineers(edit self) {
  waiting = Set.of(@places.map(place => place.request.owner.engineer))
  @last_starts.retain((engineer, _) => waiting.has(engineer))
}

spec fn is_ready(place: Place, stocks: [Stock]) -> Bool {
  not place.is_passed_over and decisions.can_start(stocks, place.request)
}

// The team's four rules, each of which breaks the ties of those before it.
spec fn Queue.is_ahead(self, stocks: [Stock], a: Place, b: Place) -> Bool {
  if a.request.mode != b.request.mode { return a.request.mode == :interactive }
  (held_a, held_b) = (slots_held(stocks, a.request), slots_held(stocks, b.request))
  if held_a != held_b { return held_a < held_b }
  if @clock_start(a) != @clock_start(b) { return @clock_start(a) < @clock_start(b) }
  a.arrived < b.arrived
}

spec fn has_use_for(request: Request, stock: Stock) -> Bool {
  any need in request.needs { stock.allowance.features.has(need) }
}

// Whether no job that's ahead of this one and ready has a use for an allowance that it does.
pub spec fn Queue.is_turn_of(self, stocks: [Stock], place: Place) -> Bool {
  every other in @places {
    if is_ready(other, stocks) and @is_ahead(stocks, other, place) {
      every stock in stocks {
        not (has_use_for(other.request, stock) and has_use_for(place.request, stock))
      }
    }
  }
}

// Whether a job that's ready isn't behind this one.
pub spec fn Queue.has_ready_job_before(self, stocks: [Stock], place: Place) -> Bool {
  any other in @places {
    other != place and is_ready(other, stocks) and not @is_ahead(stocks, place, other)
  }
}

// The first of the jobs that have a cover now.
pub fn Queue.next(self, stocks: [Stock]) -> Place? {
  claim if result is some(first) { @places.has(first) and is_ready(first, stocks) }
  claim every other in @places {
    if is_ready(other, stocks) {
      result is some(first) and not @is_ahead(stocks, other, first)
    }
  }

  @ready(stocks, Ledger(stocks)).min_by(place => @rank(stocks, place))
}

fn Queue.ready(self, stocks: [Stock], ledger: Ledger) -> List<Place> {
  proved require ledger.is_of(stocks)
  claim every place in result { @places.has(place) and is_ready(place, stocks) }
  claim every place in @places {
    if is_ready(place, stocks) { result.has(place) }
  }

  @places.filter(
    place => not place.is_passed_over and decisions.has_cover(stocks, place.request, ledger)
  )
}

// Whether a job has to let one that's ahead of it start first. That's only so for a *rival*, since
// it makes no difference to other jobs which of them starts first.
pub fn Queue.has_rival_ahead(self, stocks: [Stock], place: Place) -> Bool {
  claim if result { @has_ready_job_before(stocks, place) } else { @is_turn_of(stocks, place) }

  ledger = Ledger(stocks)
  rank = @rank(stocks, place)

  // After an edit, two allowances may have one copy left between them of a feature that neither job
  // needs. That's why this takes a second step.
  contested = bundled_with(stocks, bundled_with(stocks, Set.of(place.request.needs)))
  @places.any(other => {
    not other.is_passed_over
      and other.request.needs.any(need => contested.has(need))
      and decisions.has_cover(stocks, other.request, ledger)
      and @rank(stocks, other) < rank
  })
}

// All the features of each allowance that has one of `features`, or had when a slot was opened.
fn bundled_with(stocks: [Stock], features: Set<Name>) -> Set<Name> {
  claim every stock in stocks {
    bundle = stock.allowance.features
    if any feature in bundle { features.has(feature) } {
      every feature in bundle { result.has(feature) }
    }
  }

  Set.of(
    stocks
      .map(stock => stock.allowance.features + stock.taken.values().flat_map(slot => slot.features))
      .filter(bundle => bundle.any(feature => features.has(feature)))
      .flat_map(bundle => bundle)
  )
}

// Checks the order, the forecasts and the rule for rivals against a slow model of README.md's
// rules for taking turns, on random pools that have been edited under their jobs.
import random
import ./licenses { Allowance, Features, Name, Sharing }
import ./slots { Label, Owner, Slot }

const engineers: List<Label> = ["ann", "ann", "bob", "cat"]
const studies: List<Label> = ["hot", "cold"]
const feature_sets: List<Features> = [["a"], ["a"], ["b"], ["c"], ["d"], ["a", "b"], ["c", "b"]]

fn one_of<T: Copy + Owned>(edit rng: random.Rng, items: [T]) -> T { items[rng.below(items.size)] }

fn any_request(edit rng: random.Rng) -> Request {
  Request {
    owner: Owner { engineer: one_of(edit rng, engineers), study: one_of(edit rng, studies) },
    mode: if rng.below(5) == 0 { :interactive } else { :batch },
    needs: one_of(edit rng, feature_sets),
  }
}

fn any_allowance(edit rng: random.Rng, name: Name) -> Allowance {
  count = 1 + rng.below(4)
  Allowance {
    name,
    features: one_of(edit rng, feature_sets),
    count,
    interactive: rng.below(2),
    sharing: one_of(edit rng, Sharing.all),
    per_engineer: licenses.SlotLimit.of(rng.below(3)),
  }
}

// `clock` is when the job's clock last started.
data Job { place: Place, clock: Instant }
data Model { stocks: List<Stock>, waiting: List<Job>, now: Instant = 0 }

fn Model.in_order(self) -> List<Job> {
  @waiting.filter(job => not job.place.is_passed_over).sorted_by(job => {
    request = job.place.request
    held = @stocks
      .flat_map(stock => stock.taken.values())
      .filter(slot => slot.owner.engineer == request.owner.engineer)
      .filter(slot => Set.of(slot.features).has_any(Set.of(request.needs)))
    (if request.mode == :interactive { 1 } else { 2 }, held.size, job.clock, job.place.arrived)
  })
}

fn Model.decide(self, job: Job) -> decisions.Decision {
  decisions.decide(@stocks, job.place.request)
}

fn Model.has_cover(self, job: Job) -> Bool { @decide(job) is :granted(_) }

fn Model.ready_ahead_of(self, job: Job) -> List<Job> {
  order = @in_order()
  at = order.find_where(other => other.place == job.place) else panic("the job is waiting")
  order[..at].filter(other => @has_cover(other))
}

fn Model.start(edit self, job: Job) {
  request = job.place.request
  :granted(cover) = @decide(job) else panic("only a job with a cover is started")
  for edit stock in @stocks {
    for offer in cover.filter(offer => offer.allowance == stock.allowance.name) {
      edit slot = stock.taken.get_or_insert(offer.number, Slot {
        owner: request.owner,
        features: offer.features,
      })

      slot.runs += 1
      if request.mode == :batch { slot.has_batch_run = true }
      if request.owner.study != slot.owner.study { slot.has_other_study = true }
    }
  }

  @now += 1
  @waiting.retain(other => other.place != job.place)
  for edit other in @waiting {
    if other.place.request.owner.engineer == request.owner.engineer
        and Set.of(other.place.request.needs).has_any(Set.of(request.needs)) {
      other.clock = @now
    }
  }
}

fn Model.forecast(take self, job: Job) -> Forecast {
  var starters = List<Place>()
  while @ready_ahead_of(job).first() is some(next) {
    starters.push(next.place)
    @start(next)
  }

  :short(shortages) = @decide(job) else return Forecast { starters, shortages: [] }
  Forecast { starters, shortages }
}

// Jobs arrive and start in any order, and allowances change, so that any state can come of it.
fn any_pool(seed: u64) -> (Model, Queue) {
  var rng = random.new(seed), queue = Queue {}
  stocks =
    List.filled_by(5, n => Stock { allowance: any_allowance(edit rng, "p{n}"), taken: Map() })
  var model = Model { stocks, waiting: [] }
  for n in 0..rng.below(30) {
    model.now += 1
    request = any_request(edit rng)
    place = Place { id: "{n}", request, arrived: model.now, is_passed_over: rng.below(8) == 0 }
    model.waiting.push(Job { place, clock: model.now })
    job = one_of(edit rng, model.waiting)
    if rng.below(3) == 0 and model.has_cover(job) {
      model.start(job)
      queue.note_start(job.place.request, model.now)
    }

    edit stock = model.stocks[rng.below(5)]
    if rng.below(8) == 0 {
      stock.allowance = any_allowance(edit rng, stock.allowance.name)
    }
  }

  queue.places = model.waiting.map(job => job.place)
  rng.shuffle(edit queue.places)
  (model, queue)
}

test "the next job, and what's left for each, are the model's" (seed: u64) {
  (model, queue) = any_pool(seed)
  expect queue.next(model.stocks)
    == model.in_order().first_where(job => model.has_cover(job))?.place
  for job in model.in_order() {
    expect for_job(queue, model.stocks, job.place, model.now) == model.forecast(job)
  }
}

test "a job with no rival ahead changes no cover of those ahead, and they don't change its own" (
  seed: u64,
) {
  (model, queue) = any_pool(seed)
  for job in model.in_order() {
    ahead = model.ready_ahead_of(job)
    if queue.has_rival_ahead(model.stocks, job.place) {
      expect not ahead.is_empty()
      continue
    }

    for other in ahead {
      var after_other = copy model
      after_other.start(other)
      expect after_other.decide(job) == model.decide(job)
      if model.has_cover(job) {
        var after_job = copy model
        after_job.start(job)
        expect after_job.decide(other) == model.decide(other)
      }
    }
  }
}

test "what every job is short of, once all that can have started, is the model's" (seed: u64) {
  (model, queue) = any_pool(seed)
  var later = copy model
  while later.in_order().first_where(job => later.has_cover(job)) is some(next) {
    later.start(next)
  }

  found = for_all(queue, model.stocks, model.now, () => true)
  expect found.values().sum(ids => ids.size) == queue.places.size
  for job in model.waiting {
    var expected = List<Shortage>()
    if later.waiting.any(other => other.place == job.place)
        and later.decide(job) is :short(shortages)
        and shortages.all(shortage => shortage.cause.can_pass) {
      expected = shortages
    }

    expect found.get(expected) is some(ids) and ids.has(job.place.id)
  }
}

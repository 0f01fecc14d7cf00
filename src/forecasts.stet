// Works out what will be left for a job once those ahead of it have started.
import ./copies { Ledger }
import ./decisions { Shortage }
import ./instants { Instant }
import ./queues { Place, Queue, Rank }
import ./slots { Request, Stock }

// `starters` start before the job, in this order. `shortages` is empty if it then has a cover.
pub data Forecast { starters: List<Place>, shortages: List<Shortage> }

// Jobs with the same request always go in the order that they arrived, so only the first of each
// such *lane* has to be ranked. It's at the lane's end.
fn lanes_of(queue: Queue) -> List<List<Place>> {
  queue.places
    .filter(place => not place.is_passed_over)
    .sorted_by(place => (place.arrived, place.id))
    .reversed()
    .group_by(place => place.request)
    .values()
}

fn is_before(a: (Rank, Int), b: (Rank, Int)) -> Bool { a < b }

// A start never improves a job's rank, nor gives a cover to one that had none. So a job is only
// ranked again when it comes to the front, and a lane is dropped at its first job with no cover.
// `goes_on` is asked about each job's rank, as things then stand. Returns the jobs that started.
fn start_in_turn(
  take queue: Queue,
  edit stocks: List<Stock>,
  now: Instant,
  goes_on: fn(Rank, Queue, [Stock]) -> Bool,
) -> List<Place> {
  var lanes = lanes_of(queue), ledger = Ledger(stocks), starters = List<Place>()
  var front = Heap<(Rank, Int)>()
  for at, lane in lanes {
    if lane.last() is some(first) { front.push((queue.rank(stocks, first), at), is_before) }
  }

  while front.pop(is_before) is some((known_rank, at)) {
    place = lanes[at].pop() else panic("only a lane with a job is ranked")
    if queue.rank(stocks, place) != known_rank {
      lanes[at].push(place)
    } else if not goes_on(known_rank, queue, stocks) {
      break
    } else if decisions.has_cover(stocks, place.request, ledger) {
      start(edit stocks, place.request)
      ledger = Ledger(stocks)
      starters.push(place)
      queue.note_start(place.request, now.plus(1us * starters.size))
    } else {
      continue
    }

    if lanes[at].last() is some(first) { front.push((queue.rank(stocks, first), at), is_before) }
  }

  starters
}

pub fn for_job(take queue: Queue, take stocks: List<Stock>, job: Place, now: Instant) -> Forecast {
  starters =
    start_in_turn(queue, edit stocks, now, (rank, order, taken) => rank < order.rank(taken, job))
  Forecast { starters, shortages: shortages_of(job.request, stocks, Ledger(stocks)) }
}

// The ids of the waiting jobs, by what they'll be short of once all that can start have done so.
// Starts are only counted while it `has_time`. A job that can never start is short of nothing, as
// it won't go on waiting.
pub fn for_all(
  queue: Queue,
  take stocks: List<Stock>,
  now: Instant,
  has_time: fn() -> Bool,
) -> Map<List<Shortage>, List<Text>> {
  starters = start_in_turn(queue, edit stocks, now, (_, _, _) => has_time())
  starting = Set.of(starters.map(place => place.id))
  ledger = Ledger(stocks)
  var found = Map<Request, List<Shortage>>(), ids = Map<List<Shortage>, List<Text>>()
  for place in queue.places {
    request = place.request
    var shortages = List<Shortage>()
    if not starting.has(place.id) and decisions.can_ever_start(stocks, request) {
      shortages = found.get_or_insert_by(request, () => shortages_of(request, stocks, ledger))
    }

    ids.get_or_insert(shortages, []).push(place.id)
  }

  ids
}

// This doesn't search for a cover, if there is one.
fn shortages_of(request: Request, stocks: [Stock], ledger: Ledger) -> List<Shortage> {
  proved require ledger.is_of(stocks)

  if decisions.has_cover(stocks, request, ledger) { return [] }
  if decisions.decide(stocks, request) is :short(shortages) { shortages } else { [] }
}

fn start(edit stocks: List<Stock>, request: Request) {
  :granted(cover) = decisions.decide(stocks, request) else panic("the job has a cover")
  for offer in cover {
    edit stock = stocks.first_where(each => each.allowance.name == offer.allowance)
      else panic("an offer comes from a stock")
    stock.admit(request, offer)
  }
}

// Works out what will be left for a job once those ahead of it have started.
import ./copies { Ledger }
import ./decisions { Shortage }
import ./queues { Place, Queue, Rank, Time }
import ./slots { Request, Stock }

// `starters` start before the job, in this order. `shortages` is empty if it then has a cover.
pub data Forecast { starters: List<Place>, shortages: List<Shortage> }

// An engineer's jobs of one kind with the same needs always go in the order that they arrived, so
// only the first of each such *lane* has to be ranked. It's at the lane's end.
fn lanes_of(queue: Queue) -> List<List<Place>> {
  queue.places
    .filter(place => not place.is_passed_over)
    .sorted_by(place => (place.arrived, place.id))
    .reversed()
    .group_by(place => (place.request.owner.engineer, place.request.mode, place.request.needs))
    .values()
}

fn is_before(a: (Rank, Int), b: (Rank, Int)) -> Bool { a < b }

// A start never improves a job's rank, nor gives a cover to one that had none. So a job is only
// ranked again when it comes to the front, and is only tried once.
pub fn for_job(take queue: Queue, take stocks: List<Stock>, job: Place, now: Time) -> Forecast {
  var lanes = lanes_of(queue), ledger = Ledger(stocks), starters = List<Place>()
  var front = Heap<(Rank, Int)>()
  for at, lane in lanes {
    if lane.last() is some(first) { front.push((queue.rank(stocks, first), at), is_before) }
  }

  while front.pop(is_before) is some((known_rank, at)) {
    place = lanes[at].pop() else panic("only a lane with a job is ranked")
    if queue.rank(stocks, place) != known_rank {
      lanes[at].push(place)
    } else if known_rank >= queue.rank(stocks, job) {
      break
    } else if decisions.has_cover(stocks, place.request, ledger) {
      start(edit stocks, place.request)
      ledger = Ledger(stocks)
      starters.push(place)
      queue.note_start(place.request, now + starters.size)
    }

    if lanes[at].last() is some(first) { front.push((queue.rank(stocks, first), at), is_before) }
  }

  if not decisions.has_cover(stocks, job.request, ledger)
      and decisions.decide(stocks, job.request) is :short(shortages) {
    return Forecast { starters, shortages }
  }

  Forecast { starters, shortages: [] }
}

fn start(edit stocks: List<Stock>, request: Request) {
  :granted(cover) = decisions.decide(stocks, request) else panic("the job has a cover")
  for offer in cover {
    edit stock = stocks.first_where(each => each.allowance.name == offer.allowance)
      else panic("an offer comes from a stock")
    stock.admit(request, offer)
  }
}

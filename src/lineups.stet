// The queue as it's kept in the pool, in queue/order.json, and as one job sees it during a turn.
//
// A job can't take itself out when it's killed or suspended. So whenever the queue would have this
// job wait for another, that one's ticket is checked first.
import json
import ./bells
import ./copies { Ledger }
import ./decisions
import ./forecasts
import ./instants
import ./outcomes { Outcome }
import ./pool { Turn }
import ./queues { Place, Queue }
import ./slots { Stock }
import ./team_files
import ./wait_log
import ./waits { Wait }

const folder_name = "queue"
const file_name = "order.json"

// `queue` has the job's `own` place until it leaves. `saved` is what the file had. `next` is the id
// of the job whose turn it is, once the queue has been saved.
pub type Lineup {
  pub readonly queue: Queue,
  pub readonly own: Place,
  saved: Queue,
  next: Text? = none,
}

// A file that's damaged, as by a power cut, counts as empty, and each job puts itself back in it.
fn read_queue(turn: Turn) -> Queue {
  record = turn.folder.read("{folder_name}/{file_name}") catch e {
    if e.reason is :missing | :not_folder { return Queue {} }
    fail e
  }

  json.decode<Queue>(record) catch json.Error(_) { Queue {} }
}

// A job of an earlier version has no place, so it's shown where it would have had one.
pub fn in_order(turn: Turn, stocks: [Stock], waiting: [Wait]) -> List<Wait> {
  queue = read_queue(turn)
  arrivals = Map.of(queue.places, place => (place.id, place.arrived))
  (now, wall_now) = (instants.now(), Clock.now())
  ranks = Map.of(waiting, wait => {
    arrived = arrivals.get(wait.id) else now.plus(wait.began - wall_now)
    (wait.id, queue.rank(stocks, Place { id: wait.id, request: wait.request, arrived }))
  })

  waiting.sorted_by(wait => ranks.get(wait.id) else panic("each wait was just ranked"))
}

pub fn Lineup.new(turn: Turn, own: Place) -> Lineup {
  claim if succeeds { result.own == own }

  saved = read_queue(turn)
  var lineup = Lineup { queue: saved, own, saved }
  lineup.queue.forget_starts_after(instants.now())
  if edit lineup.queue.places.first_where(place => place.id == own.id) is some(place) {
    place = own
  } else {
    // Jobs that died without a cover are never waited for, so only this keeps them from piling up.
    if not saved.places.is_empty() {
      sample = saved.places[Random.below(saved.places.size)]
      if wait_log.presence_of(turn, sample.id) == :gone { lineup.call_roll(turn, _ => true) }
    }

    lineup.queue.places.push(own)
  }

  lineup
}

fn is_present(turn: Turn, place: Place) -> Bool { wait_log.presence_of(turn, place.id) == :present }

// Drops the jobs that have gone, and passes over just those that are silent.
fn Lineup.call_roll(edit self, turn: Turn, is_asked: fn(Place) -> Bool) {
  var gone = Set<Text>()
  for edit place in @queue.places {
    if place.id == @own.id or not is_asked(place) { continue }
    presence = wait_log.presence_of(turn, place.id)
    place.is_passed_over = presence == :silent
    if presence == :gone { gone.add(place.id) }
  }

  @queue.places.retain(place => not gone.has(place.id))
}

// A job that has been resumed has its place again, even if it hasn't yet had a look.
fn Lineup.recall_passed_over(edit self, turn: Turn) {
  @call_roll(turn, place => place.is_passed_over)
}

// Returns none unless the job has to let a rival start first. What that will leave for it is only
// worked out if it `needs_forecast`, as that repeats the searches of those ahead.
pub fn Lineup.yield_to_rivals(
  edit self,
  turn: Turn,
  stocks: [Stock],
  needs_forecast: Bool,
) -> Outcome? {
  claim @own == old @own
  claim if result is some(outcome) {
    outcome.yields_to_rival() and @queue.has_ready_job_before(stocks, @own)
  } else {
    @queue.is_turn_of(stocks, @own)
  }

  if decisions.has_cover(stocks, @own.request, Ledger(stocks)) { @recall_passed_over(turn) }
  while @queue.has_rival_ahead(stocks, @own) {
    if needs_forecast {
      forecast = forecasts.for_job(copy @queue, copy stocks, @own, instants.now())
      if forecast.starters.all(place => is_present(turn, place)) {
        return if forecast.shortages.is_empty() { :due } else { :outrun(forecast.shortages) }
      }
    } else if @queue.next(stocks) is some(next) and is_present(turn, next) {
      return :behind
    }

    @call_roll(turn, _ => true)
  }

  none
}

// Restarts the clocks of the engineer's other jobs.
pub fn Lineup.note_start(edit self) { @queue.note_start(@own.request, instants.now()) }

pub fn Lineup.leave(edit self) {
  id = @own.id
  @queue.places.retain(place => place.id != id)
}

// Saves the queue, and finds whose turn it now is. `stocks` have to include any slots that this job
// has just taken.
pub fn Lineup.save(edit self, turn: Turn, stocks: [Stock]) {
  next = @find_next(turn, stocks)
  @queue.forget_idle_engineers()
  if @queue != @saved {
    folder = team_files.open_folder(turn.folder, folder_name)
    team_files.save(folder, file_name, json.encode(@queue))
    staying = Set.of(@queue.places.map(place => place.id))
    for place in @saved.places {
      if not staying.has(place.id) { bells.remove(turn, place.id) }
    }
  }

  @next = next
}

pub fn Lineup.wake_next(self, turn: Turn) {
  if @next is some(id) { bells.ring(turn, id) }
}

fn Lineup.find_next(edit self, turn: Turn, stocks: [Stock]) -> Text? {
  loop {
    next = try @queue.next(stocks)
    if is_present(turn, next) { return next.id }
    if next.id == @own.id { return none }
    @call_roll(turn, _ => true)
  }
}

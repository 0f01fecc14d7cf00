// Keeps a job waiting until it's its turn, and all of its request can be granted at once.
import io
import sockets
import system
import unix { Stderr }
import ./bulletins { Board, Sighting }
import ./decisions { Shortage }
import ./forecasts
import ./instants { Instant }
import ./lineups { Lineup }
import ./outcomes { Outcome }
import ./pacing { Pacer }
import ./pool { Caller, Hold }
import ./processes
import ./queues { Place }
import ./slots { Request, Stock }
import ./wait_log { Recorder }

pub type Refusal = hopeless(List<Shortage>) | gave_up(obstacle: Text)

pub Refusal is Shown {
  fn text(self) -> LogLine {
    system.unquoted_line(match self {
      :hopeless(shortages) => "this job can never get {decisions.describe(shortages)}"
      :gave_up(obstacle) => "gave up waiting for {obstacle}"
    })
  }
}

// Puts off Ctrl-Z until `work` is done, since a turn that's suspended holds up the whole team.
pub fn with_turn<R: Owned>(
  folder: Path,
  caller: Caller,
  work: fn(pool.Turn) -> R fails io.Error | pool.Invalid,
) -> R {
  // However the turn ends, a Ctrl-Z that was put off is looked for.
  claim sockets.SignalQueue.next called

  // Nothing is printed during it, since a full pipe or Ctrl-S would hold up the team too.
  claim never uses Stdout
  claim never uses Stderr

  sockets.receive_signals([:tstp], ctrl_z => {
    outcome = work(pool.take_turn(folder, caller)) catch e {
      suspend_if_asked(ctrl_z)
      fail e
    }

    suspend_if_asked(ctrl_z)
    outcome
  })
}

fn suspend_if_asked(ctrl_z: sockets.SignalQueue) {
  if ctrl_z.next(wait: 0s) is not none and processes.can_suspend_self() { processes.suspend_self() }
}

// One job's wait. `announced` has the messages that it has printed, so that none is repeated.
// It `is_stuck` if its last look failed in a way that others' may not, as for lack of a permission.
// It then stops touching its ticket, or it could hold up everyone behind it for ever.
type Waiter {
  place: Place,
  recorder: Recorder,
  board: Board,
  pacer: Pacer,
  announced: Set<Text>,
  is_stuck: Bool = false,
}

fn Waiter.announce(edit self, message: Str) {
  if @announced.add(message) { io.print_error("seats: {message}") }
}

fn try_to_start(
  turn: pool.Turn,
  stocks: [Stock],
  edit lineup: Lineup,
  needs_forecast: Bool,
) -> Outcome {
  // No job takes a slot that one ahead of it is ready to start on.
  claim if succeeds and result is :held(_) { lineup.queue.is_turn_of(stocks, lineup.own) }

  // It's kept from starting only by a job that has a cover, or by a shortage of its own.
  claim if succeeds and result.yields_to_rival() {
    lineup.queue.has_ready_job_before(stocks, lineup.own)
      and decisions.can_ever_start(stocks, lineup.own.request)
  }

  claim if succeeds and result is :short(_) | :hopeless(_) {
    not decisions.can_start(stocks, lineup.own.request)
  }

  claim lineup.own == old lineup.own

  request = lineup.own.request
  if decisions.can_ever_start(stocks, request)
      and lineup.yield_to_rivals(turn, stocks, needs_forecast) is some(outcome) {
    return outcome
  }

  match take turn.attempt(stocks, request) {
    :held(hold) => :held(hold)
    :short(shortages) => {
      lasting = shortages.filter(shortage => not shortage.cause.can_pass)
      if lasting.is_empty() { :short(shortages) } else { :hopeless(lasting) }
    }
  }
}

// The job matters more than the report or its place, so it goes on if one of the steps that keep
// those fails, and so do the other steps. `failure` then says why.
fn do_if_possible<E: Shown>(edit failure: Text?, step: fn() fails E) {
  step() catch e { failure = "{e}" }
}

// Does all that a job does during its turn. The second result says why some of it failed.
fn Waiter.attempt(edit self, turn: pool.Turn) -> (Outcome, Text?) {
  // What's recorded is what this look found short, or will be once those ahead have started.
  claim before Recorder.record(_, _, sighting) {
    recorded = sighting.shortages
    recorded.is_empty()
      or (any pool.Turn.attempt(_, _, _) returned :short(shortages) { shortages == recorded })
      or (last forecasts.for_job(_, _, _, _) returned forecast and forecast.shortages == recorded)
  }

  began = instants.now()
  stocks = turn.stocks()
  var lineup = Lineup(turn, @place), failure: Text? = none
  outcome = try_to_start(turn, stocks, edit lineup, @needs_forecast(began))
  do_if_possible(edit failure, () => @record(turn, outcome, began))
  do_if_possible(edit failure, () => @tell_others(turn, outcome, began, edit lineup, stocks))
  do_if_possible(edit failure, () => @pace(turn, outcome, began, lineup.queue.places.size))
  lineup.wake_next(turn)  // This comes last, so that the pool is unlocked by the time it wakes.
  (outcome, failure)
}

fn Waiter.has_time(self, at: Instant) -> Bool { at < @pacer.deadline }

// In the middle of a wait, the bulletin says what's left once others have started.
fn Waiter.needs_forecast(self, at: Instant) -> Bool {
  not @has_time(at) or not @recorder.has_ticket()
}

fn Waiter.record(edit self, turn: pool.Turn, outcome: Outcome, at: Instant) {
  match outcome {
    :held(_) | :hopeless(_) => @recorder.finish(turn, at)
    :short(shortages) | :outrun(shortages) => @recorder.record(turn, Sighting { at, shortages })
    :due => @recorder.record(turn, Sighting { at, shortages: [] })
    :behind => @recorder.save()
  }
}

// Brings the queue and the bulletin up to date. `found` are the stocks that the look began with.
fn Waiter.tell_others(
  edit self,
  turn: pool.Turn,
  outcome: Outcome,
  began: Instant,
  edit lineup: Lineup,
  found: [Stock],
) {
  stocks = if outcome is :held(_) { turn.stocks() } else { copy found }
  if outcome is :held(_) { lineup.note_start() }

  // Without a ticket, the others would take the job for gone.
  keeps_place = outcome.keeps_waiting(@has_time(began)) and @recorder.has_ticket()
  if not keeps_place { lineup.leave() }
  lineup.save(turn, stocks)
  if keeps_place { @pacer.install_bell(turn, @place.id) }
  @board.publish(turn, lineup.queue, stocks, began)
}

fn Waiter.pace(edit self, turn: pool.Turn, outcome: Outcome, began: Instant, crowd: Int) {
  if outcome is :held(_) { @pacer.note_start() }
  if outcome.keeps_waiting(@has_time(began)) { @pacer.begin_rest(turn, began, crowd) }
}

// Says what the job is waiting for, or gives up if its time has run out.
fn Waiter.wait_for(edit self, obstacle: Str) {
  if not @has_time(instants.now()) { fail Refusal.gave_up(obstacle) }
  @announce("waiting for {obstacle}")
}

// Returns none if the job has to look again. One that's already waiting outlasts a bad pool, so
// that one typo in licenses.json or a disk that's full for a while doesn't cost a night's jobs.
fn Waiter.look(edit self, folder: Path, caller: Caller) -> Hold? {
  began = instants.now()
  is_waiting = caller != :new_job
  (outcome, complaint) = with_turn(folder, caller, turn => @attempt(turn)) catch e {
    is_busy = e is io.Error(failure) and failure.reason is :busy
    if not is_waiting and not is_busy { fail e }
    if is_waiting and is_busy and not @pacer.note_lockout() { return none }
    @is_stuck = e is io.Error(failure) and not is_busy and not pool.lacks_licenses(failure)
    @pacer.note_look(began)
    @recorder.miss_look()
    @wait_for("the pool: {e}")
    return none
  }

  @is_stuck = false
  @pacer.note_look(began)
  if complaint is some(failure) { @announce("can't record this wait: {failure}") }
  match take outcome {
    :held(hold) => return hold
    :hopeless(shortages) => fail Refusal.hopeless(shortages)
    :short(shortages) | :outrun(shortages) => @wait_for(decisions.describe(shortages))
    :due | :behind => {}
  }

  none
}

// Returns when it's time for another look. Only the job whose turn it is waits for the pool's lock,
// since any other would be in its way.
fn Waiter.pause(edit self) -> Caller {
  claim before Recorder.hear(_, heard) {
    last Board.latest(_) returned some(sighting) and sighting == heard
  }

  loop {
    waking = @pacer.nap()

    // A job that has been passed over gets its turn back by looking.
    is_passed_over = @is_stuck or not @recorder.touch()
    if not @is_stuck and @board.latest() is some(sighting) { @recorder.hear(sighting) }
    if is_passed_over or waking == :rung { @pacer.hurry() }
    if waking == :rung { return :next_job }
    if is_passed_over or waking == :may_look { return :waiting_job }
  }
}

pub fn acquire(folder: Path, request: Request, max_wait: Duration) -> Hold {
  claim before pool.Turn.attempt(_, _, asked) { asked == request }

  // A job is told that it can never start just when that was decided, and then it doesn't wait.
  claim (fails Refusal.hopeless(_))
    == any pool.Turn.attempt(_, _, _) returned :short(shortages) { decisions.will_last(shortages) }
  claim before Waiter.pause(_) {
    every pool.Turn.attempt(_, _, _) returned attempt {
      if attempt is :short(shortages) { not decisions.will_last(shortages) }
    }
  }

  // Once it has begun to wait, only that or its own time limit can turn it away.
  claim if fails and not (fails Refusal) { Waiter.pause never called }

  recorder = Recorder(request)
  place = Place { id: recorder.id(), request, arrived: instants.now() }
  var waiter = Waiter {
    place,
    recorder,
    board: Board(place.id),
    pacer: Pacer(max_wait),
    announced: Set(),
  }

  var caller: Caller = :new_job
  loop {
    invariant if caller == :new_job { Waiter.pause never called }

    if waiter.look(folder, caller) is some(hold) { return hold }
    caller = waiter.pause()
  }
}

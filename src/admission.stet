// Keeps a job waiting until it's its turn, and all of its request can be granted at once.
import io
import sockets
import system
import unix { Stderr }
import ./instants
import ./bells
import ./bulletins { Board, Sighting }
import ./decisions { Shortage }
import ./forecasts
import ./lineups { Fate, Lineup }
import ./pacing { Pacer }
import ./pool { Caller, Hold }
import ./processes
import ./queues { Place }
import ./slots { Request, Stock }
import ./wait_log { Recorder }

pub type Refusal = hopeless(List<Shortage>) | gave_up(obstacle: Text)

pub Refusal is Shown {
  fn text(self) -> LogLine {
    system.unquoted_line(match self {
      :hopeless(shortages) => "this job can never get {decisions.describe(shortages)}"
      :gave_up(obstacle) => "gave up waiting for {obstacle}"
    })
  }
}

// Puts off Ctrl-Z until `work` is done, since a turn that's suspended holds up the whole team.
pub fn with_turn<R: Owned>(
  folder: Path,
  caller: Caller,
  work: fn(pool.Turn) -> R fails io.Error | pool.Invalid,
) -> R {
  // However the turn ends, a Ctrl-Z that was put off is looked for.
  claim sockets.SignalQueue.next called

  // Nothing is printed during it, since a full pipe or Ctrl-S would hold up the team too.
  claim never uses Stdout
  claim never uses Stderr

  sockets.receive_signals([:tstp], ctrl_z => {
    outcome = work(pool.take_turn(folder, caller)) catch e {
      suspend_if_asked(ctrl_z)
      fail e
    }

    suspend_if_asked(ctrl_z)
    outcome
  })
}

fn suspend_if_asked(ctrl_z: sockets.SignalQueue) {
  if ctrl_z.next(wait: 0s) is not none and processes.can_suspend_self() { processes.suspend_self() }
}

// One job's wait. `announced` has the messages that it has printed, so that none is repeated.
// It `is_stuck` if its last look failed in a way that others' may not, as for lack of a permission.
// It then stops touching its ticket, or it could hold up everyone behind it for ever.
type Waiter {
  place: Place,
  recorder: Recorder,
  board: Board,
  pacer: Pacer,
  announced: Set<Text>,
  is_stuck: Bool = false,
}

// A job that's behind a rival has the shortages that it will have once those ahead have started. If
// it knows of none, it's *due*, and waits the moment that they take even if its time is up.
type Outcome = held(Hold) | short(List<Shortage>) | behind(List<Shortage>)

type Look = held(Hold) | blocked(obstacle: Text) | due | locked_out

fn Waiter.announce(edit self, message: Str) {
  if @announced.add(message) { io.print_error("seats: {message}") }
}

fn try_to_start(
  turn: pool.Turn,
  stocks: [Stock],
  edit lineup: Lineup,
  needs_forecast: Bool,
) -> Outcome {
  // No job takes a slot that one ahead of it is ready to start on.
  claim if succeeds and result is :held(_) { lineup.queue.is_turn_of(stocks, lineup.own) }

  // It's kept from starting only by a job that has a cover, or by a shortage of its own.
  claim if succeeds and result is :behind(_) {
    lineup.queue.has_ready_job_before(stocks, lineup.own)
      and decisions.can_ever_start(stocks, lineup.own.request)
  }

  claim if succeeds and result is :short(_) { not decisions.can_start(stocks, lineup.own.request) }
  claim lineup.own == old lineup.own

  request = lineup.own.request
  if decisions.can_ever_start(stocks, request)
      and lineup.yield_to_rivals(turn, stocks, needs_forecast) is some(shortages) {
    return :behind(shortages)
  }

  match take turn.attempt(stocks, request) {
    :held(hold) => :held(hold)
    :short(shortages) => :short(shortages)
  }
}

// The job matters more than the report or its place, so it goes on if its wait can't be recorded.
// The second result then says why.
fn Waiter.attempt(edit self, turn: pool.Turn) -> (Outcome, Text?) {
  // What's recorded is what this look found short, or will be once those ahead have started.
  claim before Recorder.record(_, _, sighting, _) {
    recorded = sighting.shortages
    recorded.is_empty()
      or (any pool.Turn.attempt(_, _, _) returned :short(shortages) { shortages == recorded })
      or (last forecasts.for_job(_, _, _, _) returned forecast and forecast.shortages == recorded)
  }

  began = instants.now()
  stocks = turn.stocks()
  var lineup = Lineup(turn, @place), failure: Text? = none
  is_overdue = began >= @pacer.deadline

  // In the middle of a wait, the bulletin says what's left once others have started.
  needs_forecast = is_overdue or not @recorder.has_ticket()
  outcome = try_to_start(turn, stocks, edit lineup, needs_forecast)
  waits_for: List<Shortage> = match outcome {
    :short(shortages) if lasting(shortages).is_empty() => shortages
    :behind(shortages) => shortages
    else => []
  }

  is_due = outcome is :behind(_) and waits_for.is_empty()
  goes_on = is_due or (not waits_for.is_empty() and not is_overdue)
  {
    if is_due and not needs_forecast {
      @recorder.save()
    } else {
      @recorder.record(turn, Sighting { at: began, shortages: waits_for }, is_due)
    }
  } catch e {
    failure = "{e}"
  }

  // Without a ticket, the others would take the job for gone.
  fate: Fate = if outcome is :held(_) {
    :starts
  } else if goes_on and @recorder.has_ticket() {
    :stays
  } else {
    :leaves
  }

  var next: Text? = none
  {
    stocks_now = if fate == :starts { turn.stocks() } else { copy stocks }
    next = lineup.save(turn, stocks_now, fate)
    if fate == :stays { @pacer.install_bell(turn, @place.id) }
    @board.publish(turn, lineup.queue, stocks_now, began)
  } catch e {
    failure = "{e}"
  }

  {
    if fate == :starts { @pacer.note_start() }
    if goes_on { @pacer.begin_rest(turn, began, lineup.queue.places.size) }
  } catch e {
    failure = "{e}"
  }

  // This comes last, so that the pool is unlocked by the time that job wakes.
  if next is some(id) { bells.ring(turn, id) }
  (outcome, failure)
}

fn lasting(shortages: [Shortage]) -> List<Shortage> {
  shortages.filter(shortage => not shortage.cause.can_pass)
}

// A job that's already waiting outlasts a bad pool, so that one typo in licenses.json or a disk
// that's full for a while doesn't cost a night's jobs.
fn Waiter.look(edit self, folder: Path, caller: Caller) -> Look {
  began = instants.now()
  is_waiting = caller != :new_job
  (outcome, complaint) = with_turn(folder, caller, turn => @attempt(turn)) catch e {
    is_busy = e is io.Error(failure) and failure.reason is :busy
    if not is_waiting and not is_busy { fail e }
    if is_waiting and is_busy and not @pacer.note_lockout() { return :locked_out }
    @is_stuck = e is io.Error(failure) and not is_busy and not pool.lacks_licenses(failure)
    @pacer.note_look(began)
    @recorder.miss_look()
    return :blocked("the pool: {e}")
  }

  @is_stuck = false
  @pacer.note_look(began)
  if complaint is some(failure) { @announce("can't record this wait: {failure}") }
  match take outcome {
    :held(hold) => :held(hold)
    :short(shortages) => {
      if not lasting(shortages).is_empty() { fail Refusal.hopeless(lasting(shortages)) }
      :blocked(decisions.describe(shortages))
    }
    :behind(shortages) => if shortages.is_empty() {
      :due
    } else {
      :blocked(decisions.describe(shortages))
    }
  }
}

// Returns when it's time for another look. Only the job whose turn it is waits for the pool's lock,
// since any other would be in its way.
fn Waiter.pause(edit self) -> Caller {
  claim before Recorder.hear(_, heard) {
    last Board.latest(_) returned some(sighting) and sighting == heard
  }

  loop {
    waking = @pacer.nap()

    // A job that has been passed over gets its turn back by looking.
    is_passed_over = @is_stuck or not @recorder.touch()
    if not @is_stuck and @board.latest() is some(sighting) { @recorder.hear(sighting) }
    if is_passed_over or waking == :rung { @pacer.hurry() }
    if waking == :rung { return :next_job }
    if is_passed_over or waking == :may_look { return :waiting_job }
  }
}

pub fn acquire(folder: Path, request: Request, max_wait: Duration) -> Hold {
  claim before pool.Turn.attempt(_, _, asked) { asked == request }

  // A job is told that it can never start just when that was decided, and then it doesn't wait.
  claim (fails Refusal.hopeless(_))
    == any pool.Turn.attempt(_, _, _) returned :short(shortages) { decisions.will_last(shortages) }
  claim before Waiter.pause(_) {
    every pool.Turn.attempt(_, _, _) returned attempt {
      if attempt is :short(shortages) { not decisions.will_last(shortages) }
    }
  }

  // Once it has begun to wait, only that or its own time limit can turn it away.
  claim if fails and not (fails Refusal) { Waiter.pause never called }

  recorder = Recorder(request)
  place = Place { id: recorder.id(), request, arrived: instants.now() }
  var waiter = Waiter {
    place,
    recorder,
    board: Board(place.id),
    pacer: Pacer(max_wait),
    announced: Set(),
  }

  var caller: Caller = :new_job
  loop {
    invariant if caller == :new_job { Waiter.pause never called }

    match waiter.look(folder, caller) {
      :held(hold) => return hold
      :blocked(obstacle) => {
        if instants.now() >= waiter.pacer.deadline { fail Refusal.gave_up(obstacle) }
        waiter.announce("waiting for {obstacle}")
      }
      :due | :locked_out => {}
    }

    caller = waiter.pause()
  }
}

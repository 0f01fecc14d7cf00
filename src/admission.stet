// Keeps a job waiting until all of its request can be granted at once.
import io
import sockets
import system
import unix { Stderr }
import ./decisions { Shortage }
import ./pacing { Pacer }
import ./pool { Hold, Patience }
import ./processes
import ./slots { Request }
import ./wait_log { Recorder }

pub type Refusal = hopeless(List<Shortage>) | gave_up(obstacle: Text)

pub Refusal is Shown {
  fn text(self) -> LogLine {
    system.unquoted_line(match self {
      :hopeless(shortages) => "this job can never get {decisions.describe(shortages)}"
      :gave_up(obstacle) => "gave up waiting for {obstacle}"
    })
  }
}

// Puts off Ctrl-Z until `work` is done, since a turn that's suspended holds up the whole team.
pub fn with_turn<R: Owned>(
  folder: Path,
  patience: Patience,
  work: fn(pool.Turn) -> R fails io.Error | pool.Invalid,
) -> R {
  // However the turn ends, a Ctrl-Z that was put off is looked for.
  claim sockets.SignalQueue.next called

  // Nothing is printed during it, since a full pipe or Ctrl-S would hold up the team too.
  claim never uses Stdout
  claim never uses Stderr

  sockets.receive_signals([:tstp], ctrl_z => {
    outcome = work(pool.take_turn(folder, patience)) catch e {
      suspend_if_asked(ctrl_z)
      fail e
    }

    suspend_if_asked(ctrl_z)
    outcome
  })
}

fn suspend_if_asked(ctrl_z: sockets.SignalQueue) {
  if ctrl_z.next(wait: 0s) is not none and processes.can_suspend_self() { processes.suspend_self() }
}

// One job's wait. `announced` has the messages that it has printed, so that none is repeated.
type Waiter { request: Request, recorder: Recorder, pacer: Pacer, announced: Set<Text> }

type Look = held(Hold) | blocked(obstacle: Text) | locked_out

fn Waiter.announce(edit self, message: Str) {
  if @announced.add(message) { io.print_error("seats: {message}") }
}

// The job matters more than the report, so it goes on if its wait can't be recorded. The second
// result then says why.
fn Waiter.attempt(edit self, turn: pool.Turn) -> (pool.Attempt, Text?) {
  // What's recorded is what this look found short.
  claim before Recorder.record(_, _, recorded) {
    recorded.is_empty()
      or (last decisions.decide(_, _) returned :short(shortages) and shortages == recorded)
  }

  began = Clock.monotonic()
  attempt = turn.attempt(@request)
  waits_for: List<Shortage> = match attempt {
    :short(shortages) if lasting(shortages).is_empty() => shortages
    else => []
  }

  {
    @recorder.record(turn, waits_for)
    if not waits_for.is_empty() { @pacer.begin_rest(turn, began) }
  } catch e {
    return (attempt, "can't record this wait: {e}")
  }

  (attempt, none)
}

fn lasting(shortages: [Shortage]) -> List<Shortage> {
  shortages.filter(shortage => not shortage.cause.can_pass)
}

// A job that's already waiting outlasts a bad pool, so that one typo in licenses.json or a disk
// that's full for a while doesn't cost a night's jobs.
fn Waiter.look(edit self, folder: Path, is_waiting: Bool) -> Look {
  began = Clock.monotonic()
  patience: Patience = if is_waiting { :once } else { :patient }
  (attempt, complaint) = with_turn(folder, patience, turn => @attempt(turn)) catch e {
    is_busy = e is io.Error(failure) and failure.reason is :busy
    if not is_waiting and not is_busy { fail e }
    if is_waiting and is_busy and not @pacer.note_lockout() { return :locked_out }
    @pacer.note_look(began)
    @recorder.miss_look()
    return :blocked("the pool: {e}")
  }

  @pacer.note_look(began)
  if complaint is some(message) { @announce(message) }
  match take attempt {
    :held(hold) => :held(hold)
    :short(shortages) => {
      if not lasting(shortages).is_empty() { fail Refusal.hopeless(lasting(shortages)) }
      :blocked(decisions.describe(shortages))
    }
  }
}

// Returns when it's time for another look.
fn Waiter.pause(self, was_locked_out: Bool) {
  var is_crowded = was_locked_out
  while not @pacer.nap(is_crowded) { is_crowded = true }
}

pub fn acquire(folder: Path, request: Request, max_wait: Duration) -> Hold {
  claim before decisions.decide(_, asked) { asked == request }

  // A job is told that it can never start just when that was decided, and then it doesn't wait.
  claim (fails Refusal.hopeless(_))
    == any decisions.decide(_, _) returned decision { decisions.is_hopeless(decision) }
  claim before Waiter.pause(_, _) {
    every decisions.decide(_, _) returned decision { not decisions.is_hopeless(decision) }
  }

  // Once it has begun to wait, only that or its own time limit can turn it away.
  claim if fails and not (fails Refusal) { Waiter.pause never called }

  pacer = Pacer(max_wait)
  var waiter = Waiter { request, recorder: Recorder(request), pacer, announced: Set() }
  var is_waiting = false
  loop {
    match waiter.look(folder, is_waiting) {
      :held(hold) => return hold
      :blocked(obstacle) => {
        if Clock.monotonic() >= waiter.pacer.deadline { fail Refusal.gave_up(obstacle) }
        waiter.announce("waiting for {obstacle}")
        waiter.pause(was_locked_out: false)
      }
      :locked_out => waiter.pause(was_locked_out: true)
    }

    is_waiting = true
  }
}

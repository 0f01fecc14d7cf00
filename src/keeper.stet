// The keeper is a second copy of this program, between the wrapper and a job that has the terminal.
// Both hold the slots, and both adopt what's left below them, so either can be killed alone.
//
// Both time the job too, but the wrapper leaves ending it to the keeper for as long as that lives.
//
// To lend the terminal to a group that the first process made after it started, the keeper needs a
// new `Child` for that process. It can only get one by restarting itself, which it does at most
// once.
import cli
import error
import exec
import sockets
import tasks
import unix { SignalKind }
import ./descriptors
import ./families { Family }
import ./job_control { JobControl }
import ./jobs { Ending, Job }
import ./lines { FromWrapper, KeeperEnd, WrapperEnd }
import ./orphans { Orphans }
import ./pool
import ./processes
import ./relays
import ./timers { Timer }

pub data Orders {
  slots: List<Text>,   // a slot that the wrapper holds
  line: Int,           // the descriptor of the line to the wrapper
  max_run: Duration?,  // how long the job may run
  first: Int? = none,  // the job's first process, if that's already running
}

pub Orders is cli.Cli { slots as "--slot NAME", max_run as "--max-run TIME" }

// The command line that starts a keeper.
pub fn command_for(folder: Path, job: Job, orders: Orders) -> Job {
  var arguments: List<Text> = [
    "--pool={exec.path_argument(folder)}",
    "keep",
    "--line={orders.line}",
  ]
  for slot in orders.slots { arguments.push("--slot={slot}") }
  if orders.max_run is some(limit) { arguments.push("--max-run={limit.micros()}us") }
  if orders.first is some(pid) { arguments.push("--first={pid}") }
  Job { program: "/proc/self/exe", arguments: arguments + ["--", job.program] + job.arguments }
}

// A job is `abandoned` if its keeper was killed, or failed, while it may have had processes.
pub type Parting = finished | abandoned

// The wrapper's side of the line. Returns once the keeper has let go of it.
pub fn attend(
  keeper: exec.Child,
  line: WrapperEnd,
  signals: sockets.SignalQueue,
  edit timer: Timer,
) -> Parting {
  claim timer.has_run_out() == ((old timer).has_run_out() or Timer.run_out called)

  var parting: Parting = :finished
  loop {
    rest = timer.rest()
    (message, first) = tasks.race(() => line.receive(), () => signals.next(wait: rest))
    timer.watch()
    if message is some(:report(:time_is_up)) {
      timer.run_out()
      timer.announce()
    }

    if message is some(:keeper_gone) { return parting }

    var received = first else signals.next(wait: 0s)
    while received is some(signal) {
      relays.handle(signal, timer, () => relays.to_keeper(signal, keeper, line))
      received = signals.next(wait: 0s)
    }

    if message is some(:report(:job_is_over)) { parting = :finished }
    if message is some(:report(:question)) {
      parting = :abandoned  // The keeper starts the job at the first answer.
      line.answer()
    }
  }
}

// Returns none at a signal of the keeper's own, such as SIGCHLD, or after `rest`.
fn next_message(line: KeeperEnd, own_signals: sockets.SignalQueue, rest: Duration) -> FromWrapper? {
  (message, own) = tasks.race(() => line.receive(), () => own_signals.next(wait: rest))

  // A closed line will show again, and the caller mustn't sleep through what the signal means.
  if own is not none and message is some(:wrapper_gone) { none } else { message }
}

// The first process dies with the wrapper, since it's the one that a person meant to kill.
// `restart` is passed the time that the job has left.
fn supervise(
  child: exec.Child,
  line: KeeperEnd,
  own_signals: sockets.SignalQueue,
  edit timer: Timer,
  edit control: JobControl,
  restart: fn(Duration?),
) -> Ending {
  while not Exec.has_ended(child) {
    timer.enforce(line)
    outcome = control.look(may_suspend: relays.may_suspend(timer))
    if outcome == :cannot_lend and not timer.has_run_out() { restart(timer.time_left()) }

    message = next_message(line, own_signals, min(timer.rest(), job_control.look_interval))
    orphans.reap()
    if message is some(:signal(signal)) { relays.to_first_process(signal, child, edit control) }
    if message is some(:wrapper_gone) {
      relays.to_first_process(:kill, child, edit control)
      control.abandon()
      return jobs.ending_of(child)
    }
  }

  control.finish()
  jobs.ending_of(child)
}

fn outlast(left: Orphans, line: KeeperEnd, own_signals: sockets.SignalQueue, edit timer: Timer) {
  while left.are_running() {
    timer.enforce(line)
    rest = min(timer.rest(), 1s)
    message = next_message(line, own_signals, rest)
    if message is some(:signal(signal)) { relays.to_orphans(signal, left) }
    if message is some(:wrapper_gone) { _ = own_signals.next(wait: rest) }
  }
}

spec fn has_job() -> Bool {
  exec.start returned :started(_) or Exec.take_adopted returned :ok(_)
}

fn first_process(job: Job, orders: Orders, hold: pool.SecondHold, line: KeeperEnd) -> exec.Child {
  if orders.first is some(pid) {
    :ok(child) = Exec.take_adopted(pid) else fail error.other("the keeper has lost its job")
    return child
  }

  jobs.start_in_foreground(job, hold.tokens, orders.line) catch e {
    _ = line.tell(:job_is_over)
    fail e
  }
}

// Returns how the job's first process ended, once all of its processes have.
pub fn keep(folder: Path, job: Job, orders: Orders) -> Ending {
  // The job inherits every token, and starts only if the wrapper answered once they were locked.
  claim before exec.start(_, options) {
    any pool.hold_again(_, slots) returned hold {
      slots == orders.slots and descriptors.passes_all(options, hold.tokens)
    }
  }

  claim before KeeperEnd.catch_up(_) { pool.hold_again returned _ }
  claim before exec.start(_, _) { KeeperEnd.catch_up returned some(_) }

  claim before Timer.new(limit, _, _) { limit == orders.max_run and has_job() }

  // A restart starts no second job, and has the same slots and the time that the job had left.
  claim if orders.first is not none { exec.start never called and exec.replace never called }

  claim before jobs.restart_keeper(_, _, next, _) {
    next.slots == orders.slots
      and next.first is not none
      and last Timer.time_left(_) returned left
      and next.max_run == left
  }

  // It keeps the locks that the job can't release.
  claim before jobs.restart_keeper(_, _, _, kept) {
    any pool.hold_again(_, _) returned hold {
      kept.size == hold.files.size
        and every at in 0..kept.size { identical(kept[at], hold.files[at]) }
    }
  }

  // Whatever becomes of the wrapper, the slots are held until the job's first process has ended,
  // and a later look has found nothing that it left behind.
  claim never uses files except [
    exec.start_detached,
    exec.replace,
    job_control.open_terminal,
    pool.hold_again,
    processes.status_of,
    processes.children_of,
  ]
  claim exec.start.calls.size <= 1
  claim not has_job() or any Exec.wait(_) returned event { event is :exited(_) | :killed(_) }
  claim before orphans.adopt(_) { exec.start never called }
  claim if succeeds {
    jobs.has_no_orphans() and after Exec.wait(_) returned _ { orphans.running_children returned _ }
  }

  line = lines.inherit(orders.line)
  hold = pool.hold_again(folder, orders.slots)

  // The wrapper's answer shows that it kept the slots until they were locked here too.
  is_restarted = orders.first is not none
  early: List<SignalKind> = if is_restarted {
    []
  } else {
    line.catch_up() else fail error.other("the wrapper has ended")
  }

  relays.catch_signals((own_signals, resumes) => {
    left = orphans.adopt(has_only_job: true)
    child = first_process(job, orders, hold, line)
    family = Family { child, kind: :first_process, mode: :interactive, left }
    var timer = Timer(orders.max_run, family, resumes)
    for signal in early {
      // These came before there was a job, so it has had none of them from the terminal.
      if signal != :tstp { _ = Exec.signal(child, signal, group: false) }
    }

    var control = JobControl(family, is_owed_terminal: is_restarted)
    ending = supervise(child, line, own_signals, edit timer, edit control, max_run => {
      if is_restarted { return }
      next = Orders { ..orders, max_run, first: Exec.pid(child) }
      jobs.restart_keeper(folder, job, next, hold.files)
    })

    // The Ctrl-C that ended the first process may still be on its way, and isn't for the others.
    // But a wrapper that doesn't answer mustn't put off killing them.
    if not timer.has_run_out() { _ = line.catch_up() }
    outlast(left, line, own_signals, edit timer)
    _ = line.tell(:job_is_over)
    jobs.ending_under(timer, ending)
  })
}

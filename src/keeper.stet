// The keeper is a second copy of this program, between the wrapper and a job that has the terminal.
// Both hold the slots, and both adopt what's left below them, so either can be killed alone. Both
// time the job too, but the wrapper leaves ending it to the keeper for as long as that lives.
//
// To lend the terminal to a group that the first process made after it started, the keeper needs a
// new `Child` for that process. It can only get one by restarting itself. So a keeper begins in one
// of two ways: it starts the job, or it takes over the job that it had before its restart.
import error
import exec
import sockets { SignalQueue }
import tasks
import ./descriptors
import ./families { Family }
import ./job_control { JobControl }
import ./jobs { Ending, Job }
import ./keeper_orders { Orders }
import ./lines { FromWrapper, KeeperEnd }
import ./orphans { Orphans }
import ./pool { HeldSlot }
import ./processes
import ./relays
import ./timers { Timer }

type Keeper {
  folder: Path,
  job: read Job,
  orders: read Orders,
  slots: [HeldSlot],
  line: read KeeperEnd,
}

spec fn has_job() -> Bool {
  exec.start returned :started(_) or Exec.take_adopted returned :ok(_)
}

// Returns how the job's first process ended, once all of its processes have.
pub fn keep(folder: Path, job: Job, orders: Orders) -> Ending {
  // The job inherits every token, and starts only if the wrapper answered once they were locked.
  claim before exec.start(_, options) {
    any pool.hold_again(_, names) returned held {
      names == orders.slots and descriptors.passes_tokens(options, held)
    }
  }

  claim before KeeperEnd.catch_up(_) { pool.hold_again returned _ }
  claim before exec.start(_, _) { KeeperEnd.catch_up returned some(_) }

  claim before Timer.new(limit, _, _) { limit == orders.max_run and has_job() }

  // A restart starts no second job, and has the same slots and the time that the job had left.
  claim if orders.first is not none { exec.start never called and exec.replace never called }

  claim before keeper_orders.restart(_, _, next, _) {
    next.slots == orders.slots
      and next.first is not none
      and last Timer.time_left(_) returned left
      and next.max_run == left
  }

  // It keeps every slot that it has locked.
  claim before keeper_orders.restart(_, _, _, kept) {
    any pool.hold_again(_, _) returned held {
      kept.size == held.size and every at in 0..kept.size { identical(kept[at], held[at]) }
    }
  }

  // Whatever becomes of the wrapper, the slots are held until the job's first process has ended,
  // and a later look has found nothing that it left behind.
  claim never uses files except [
    exec.start_detached,
    exec.replace,
    job_control.open_terminal,
    pool.hold_again,
    processes.status_of,
    processes.children_of,
  ]
  claim exec.start.calls.size <= 1
  claim not has_job() or any Exec.wait(_) returned event { event is :exited(_) | :killed(_) }
  claim before orphans.adopt(_) { exec.start never called }
  claim if succeeds {
    orphans.found_none_left()
      and after Exec.wait(_) returned _ { orphans.running_children returned _ }
  }

  line = lines.inherit(orders.line)
  slots = pool.hold_again(folder, orders.slots)
  keeper = Keeper { folder, job, orders, slots, line }
  match orders.first {
    none => keeper.start_job()
    some(pid) => keeper.take_over_job(pid)
  }
}

fn Keeper.start_job(self) -> Ending {
  // The wrapper's answer shows that it kept the slots until they were locked here too.
  early = @line.catch_up() else fail error.other("the wrapper has ended")
  relays.catch_signals((own_signals, resumes) => {
    left = orphans.adopt(has_only_job: true)
    child = @job.start_in_foreground(@slots, @orders.line) catch e {
      _ = @line.tell(:job_is_over)
      fail e
    }

    for signal in early {
      // These came before there was a job, so it has had none of them from the terminal.
      if signal != :tstp { _ = Exec.signal(child, signal, group: false) }
    }

    family = Family { child, kind: :first_process, mode: :interactive, left }
    @see_through(family, JobControl(family), own_signals, resumes)
  })
}

fn Keeper.take_over_job(self, first: Int) -> Ending {
  relays.catch_signals((own_signals, resumes) => {
    left = orphans.adopt(has_only_job: true)
    :ok(child) = Exec.take_adopted(first) else fail error.other("the keeper has lost its job")
    family = Family { child, kind: :first_process, mode: :interactive, left }
    @see_through(family, JobControl.owing_terminal(family), own_signals, resumes)
  })
}

fn Keeper.see_through(
  self,
  family: Family,
  take control: JobControl,
  own_signals: SignalQueue,
  resumes: SignalQueue,
) -> Ending {
  var timer = Timer(@orders.max_run, family, resumes)
  ending = @watch_first_process(family.child, own_signals, edit timer, edit control)

  // The Ctrl-C that ended the first process may still be on its way, and isn't for the others.
  // But a wrapper that doesn't answer mustn't put off killing them.
  if not timer.has_run_out() { _ = @line.catch_up() }
  @watch_leftovers(family.left, own_signals, edit timer)
  _ = @line.tell(:job_is_over)
  jobs.ending_under(timer, ending)
}

// The first process dies with the wrapper, since it's the one that a person meant to kill.
fn Keeper.watch_first_process(
  self,
  child: exec.Child,
  own_signals: SignalQueue,
  edit timer: Timer,
  edit control: JobControl,
) -> Ending {
  while not Exec.has_ended(child) {
    timer.enforce(@line)
    if control.look(relays.may_suspend(timer)) == :cannot_lend { @try_to_restart(child, timer) }

    message = @next_message(own_signals, min(timer.rest(), job_control.look_interval))
    orphans.reap()
    if message is some(:signal(signal)) { relays.to_first_process(signal, child, edit control) }
    if message is some(:wrapper_gone) {
      relays.to_first_process(:kill, child, edit control)
      control.abandon()
      return jobs.ending_of(child)
    }
  }

  control.finish()
  jobs.ending_of(child)
}

// A second restart wouldn't help, and one in the job's last seconds would lose track of them.
fn Keeper.try_to_restart(self, child: exec.Child, timer: Timer) {
  if @orders.first is not none or timer.has_run_out() { return }
  next = Orders { ..@orders, max_run: timer.time_left(), first: Exec.pid(child) }
  keeper_orders.restart(@folder, @job, next, @slots)
}

fn Keeper.watch_leftovers(self, left: Orphans, own_signals: SignalQueue, edit timer: Timer) {
  while left.are_running() {
    timer.enforce(@line)
    rest = min(timer.rest(), 1s)
    message = @next_message(own_signals, rest)
    if message is some(:signal(signal)) { relays.to_orphans(signal, left) }
    if message is some(:wrapper_gone) { _ = own_signals.next(wait: rest) }
  }
}

// Returns none at a signal of the keeper's own, such as SIGCHLD, or after `rest`.
fn Keeper.next_message(self, own_signals: SignalQueue, rest: Duration) -> FromWrapper? {
  (message, own) = tasks.race(() => @line.receive(), () => own_signals.next(wait: rest))

  // A closed line will show again, and the caller mustn't sleep through what the signal means.
  if own is not none and message is some(:wrapper_gone) { none } else { message }
}

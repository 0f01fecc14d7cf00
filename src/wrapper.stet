// The *wrapper* is the `seats run` that a person started. It runs a job so that none of the job's
// processes outlives its slots.
//
// A second process holds the slots too, and adopts what the job leaves behind. Most jobs are
// started as a *tree*, where that's a helper of Stet's. A tree can't use the terminal, so a job
// that needs it has a keeper instead. If either is killed, the wrapper sees the job to its end.
import exec
import io
import sockets { SignalQueue }
import tasks
import unix { SignalKind }
import ./descriptors
import ./families { Family }
import ./job_control
import ./jobs { Ending, Job }
import ./keeper_orders
import ./lines { WrapperEnd }
import ./orphans { Orphans }
import ./pool { Hold }
import ./processes
import ./relays
import ./slots { Mode }
import ./timers { Timer }

// A program can open its terminal even if none of its streams is that.
pub fn has_terminal() -> Bool {
  Terminal.is_terminal(:input) or Exec.open_stream("/dev/tty", :reads) is :ok(_)
}

fn wants_terminal(event: Exec.wait) -> Bool {
  event is :stopped(number)
    and (number == SignalKind.ttin.number or number == SignalKind.ttou.number)
}

// Ends a batch job that's stopped for the terminal, which it will never get.
fn evict(family: Family, signals: SignalQueue) {
  child = family.child
  io.print_error("seats: this job wants the terminal, so run it with --interactive")
  relays.to_tree(:term, child)
  deadline = Clock.monotonic() + timers.cleanup_time
  while Clock.monotonic() < deadline {
    (event, received) =
      tasks.race(() => Exec.wait(child), () => signals.next(wait: deadline - Clock.monotonic()))
    if event is :exited(_) | :killed(_) { return }

    // A process that restores the terminal's modes stops its whole group again.
    if wants_terminal(event) { relays.to_tree(:cont, child) }

    // Ctrl-Z would put off the deadline for as long as this program was suspended.
    if received is some(signal) and signal is not :tstp | :chld { relays.to_tree(signal, child) }
  }

  family.kill_tree()
  _ = jobs.ending_of(child)
}

// Returns once the tree has ended, or its helper has been killed.
fn watch_tree(child: exec.Child, mode: Mode, signals: SignalQueue, edit timer: Timer) -> Ending {
  claim timer.has_run_out() == ((old timer).has_run_out() or Timer.run_out called)
  claim result is not :out_of_time(_)
  claim if not timer.has_run_out() {
    (result is :wanted_terminal) == (mode == :batch and was_stopped_for_terminal())
  }

  claim orphans.running_children never called

  loop {
    rest = timer.rest()
    (event, received) = tasks.race(() => Exec.wait(child), () => signals.next(wait: rest))
    match event {
      :exited(code) => return :exited(code)
      :killed(number) => return :killed(number)
      :closed => panic("nothing else waits for the job")
      else => {}
    }

    if mode == :batch and wants_terminal(event) and not timer.has_run_out() {
      evict(timer.family, signals)
      return :wanted_terminal
    }

    timer.enforce()
    if received is some(signal) {
      relays.handle(signal, timer, () => relays.to_tree(signal, child))
    }
  }
}

// A job is `abandoned` if its keeper was killed, or failed, while it may have had processes.
type Parting = finished | abandoned

// Returns once the keeper has let go of the line.
fn watch_keeper(
  keeper: exec.Child,
  line: WrapperEnd,
  signals: SignalQueue,
  edit timer: Timer,
) -> Parting {
  claim timer.has_run_out() == ((old timer).has_run_out() or Timer.run_out called)

  var parting: Parting = :finished
  loop {
    rest = timer.rest()
    (message, first) = tasks.race(() => line.receive(), () => signals.next(wait: rest))
    timer.watch()
    if message is some(:report(:time_is_up)) {
      timer.run_out()
      timer.announce()
    }

    if message is some(:keeper_gone) { return parting }

    var received = first else signals.next(wait: 0s)
    while received is some(signal) {
      relays.handle(signal, timer, () => relays.to_keeper(signal, keeper, line))
      received = signals.next(wait: 0s)
    }

    if message is some(:report(:job_is_over)) { parting = :finished }
    if message is some(:report(:question)) {
      parting = :abandoned  // The keeper starts the job at the first answer.
      line.answer()
    }
  }
}

// Waits for what's left of a job whose keeper or helper was killed.
fn watch_orphans(left: Orphans, signals: SignalQueue, edit timer: Timer) {
  claim if succeeds {
    last orphans.running_children() returned children
      and every child in children { left.bystanders.has(child) }
  }

  claim timer.has_run_out() == ((old timer).has_run_out() or Timer.run_out called)

  timer.follow_orphans()
  job_control.take_back_from(timer.family)
  while left.are_running() {
    timer.enforce()
    signal = signals.next(wait: min(timer.rest(), 1s)) else continue
    relays.handle(signal, timer, () => relays.to_orphans(signal, left))
  }
}

// Whether the keeper or the helper ended before it had seen the job to its end.
spec fn has_lost_second_process() -> Bool {
  watch_keeper returned :abandoned or orphans.has_adopted returned true
}

// These are the numbers of SIGTTIN and SIGTTOU on Linux. They're written out, so that the claims
// don't share a slip with `wants_terminal`.
spec fn was_stopped_for_terminal() -> Bool {
  Exec.wait returned :stopped(21) or Exec.wait returned :stopped(22)
}

// Returns how the job's first process ended, once all of its processes have.
pub fn run(job: Job, hold: Hold, is_on_terminal: Bool, folder: Path, max_run: Duration?) -> Ending {
  // A tree inherits every token. Any other job is left to a keeper, which is told of every slot
  // and the time limit, and isn't killed with this program.
  claim before exec.start(_, options) {
    if options.group is :tree(_) {
      descriptors.passes_tokens(options, hold.slots)
    } else {
      options.is_detached_
        and options.parent_death_signal is none
        and any keeper_orders.command_for(_, _, orders) returned _ {
          orders.slots == hold.slots.map(slot => slot.name) and orders.max_run == max_run
        }
    }
  }

  // `hold` is borrowed, so its files stay open until this returns, which is once the job has ended.
  claim never uses files except [
    exec.start,
    exec.start_detached,
    job_control.open_terminal,
    processes.status_of,
    processes.children_of,
  ]
  claim exec.start.calls.size <= 1
  claim exec.start never returned :started(_)
    or any Exec.wait(_) returned event { event is :exited(_) | :killed(_) }

  // Only a batch job is evicted, and just when it was seen stopped by SIGTTIN or SIGTTOU,
  // unless it has run out of time.
  claim before evict(_, _) {
    hold.request.mode == :batch and was_stopped_for_terminal() and Timer.run_out never called
  }

  claim if succeeds and result is not :out_of_time(_) {
    (result is :wanted_terminal) == (hold.request.mode == :batch and was_stopped_for_terminal())
  }

  // The timer has the job's own limit, and starts after the job, so waiting doesn't count.
  claim before Timer.new(limit, _, _) { limit == max_run and exec.start returned :started(_) }
  claim if succeeds { (result is :out_of_time(_)) == Timer.run_out called }

  // It always asks whether the keeper or the helper saw every process end. If not, it looks for
  // what's left of the job, until it finds only the processes from before that.
  claim before orphans.adopt(_) { exec.start never called }
  claim if succeeds { watch_keeper called or orphans.has_adopted called }
  claim if succeeds { not has_lost_second_process() or orphans.found_none_left() }
  claim if succeeds {
    not has_lost_second_process()
      or after Exec.wait(_) returned _ { orphans.running_children returned _ }
  }

  // Otherwise it takes none of its own children for the job's.
  claim before Orphans.running(_) { has_lost_second_process() }
  claim before Timer.follow_orphans(_) { has_lost_second_process() }
  claim before Timer.new(_, family, _) { family.kind is :tree | :keeper }

  relays.catch_signals((signals, resumes) => {
    left = orphans.adopt()
    mode = hold.request.mode
    if mode == :interactive and is_on_terminal {
      (child, line) = keeper_orders.start(job, folder, hold.slots, max_run)
      var timer = Timer(max_run, Family { child, kind: :keeper, mode, left }, resumes)
      parting = watch_keeper(child, line, signals, edit timer)
      ending = jobs.ending_of(child)
      if parting == :abandoned { watch_orphans(left, signals, edit timer) }
      return jobs.ending_under(timer, ending)
    }

    tree = job.start_tree(hold.slots)
    first = Exec.pid(tree)
    var timer = Timer(max_run, Family { child: tree, kind: :tree, mode, left }, resumes)
    ending = watch_tree(tree, mode, signals, edit timer)

    // A helper reaps the first process last, so it only leaves that behind if it's killed.
    if orphans.has_adopted(first) { watch_orphans(left, signals, edit timer) }
    jobs.ending_under(timer, ending)
  })
}

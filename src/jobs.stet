// Runs a job so that none of its processes outlives its slots.
import exec
import io
import net
import sockets { Sockets }
import system
import tasks
import unix { SignalKind }
import ./descriptors
import ./families { Family }
import ./job_control
import ./keeper
import ./lines
import ./notices { Notice }
import ./orphans { Orphans }
import ./pool { Hold }
import ./processes
import ./relays
import ./slots { Mode }
import ./timers { Timer }

pub data Job { program: Text, arguments: List<Text> }

// A job that's `out_of_time` may have a message that couldn't be printed yet.
pub type Ending = exited(Int) | killed(Int) | wanted_terminal | out_of_time(Notice?)

pub data NotStarted { program: Text, reason: system.FsError? }

pub NotStarted is Shown {
  fn text(self) -> LogLine {
    reason = @reason else return "can't run {@program}: it's neither a binary nor a #! script"
    "can't run {@program}: {reason}"
  }
}

// A program can open its terminal even if none of its streams is that.
pub fn has_terminal() -> Bool {
  Terminal.is_terminal(:input) or Exec.open_stream("/dev/tty", :reads) is :ok(_)
}

fn Job.command(self) -> exec.Command { exec.any_program(@program, @arguments) }

fn Job.start(self, options: exec.Start) -> exec.Child {
  @child_from(exec.start(@command(), options))
}

// Unlike other children, this one outlives a kill of this program, unless `options` say otherwise.
fn Job.start_detached(self, options: exec.Start) -> exec.Child {
  @child_from(with_owner(exec.start_detached(@command(), options)))
}

fn with_owner(detached: exec.DetachedResult) -> exec.StartResult {
  match detached {
    :started(id) => :started(id.into_owner())
    :not_runnable => :not_runnable
    :failed(reason) => :failed(reason)
  }
}

fn Job.child_from(self, take outcome: exec.StartResult) -> exec.Child {
  match take outcome {
    :started(child) => child
    :not_runnable => fail NotStarted { program: @program, reason: none }
    :failed(reason) => fail NotStarted { program: @program, reason }
  }
}

// The runtime tracks all of a tree's processes, even one that starts its own session. If this
// program is killed, the tracker kills them, and only then closes its copies of the tokens.
fn start_tree(job: Job, tokens: [io.File]) -> exec.Child {
  passed = descriptors.for_job(tokens)

  // Reading the terminal from the background would stop the job.
  input: exec.Stdio = if Terminal.is_terminal(:input) { :discard } else { :inherit }
  job.start(exec.Start { ..descriptors.options_with(passed), input, group: :tree(forever) })
}

// A tree can't use the terminal, so a job that needs it is started by a keeper. Returns that and
// this end of its line. The other end is where the job will have its first token.
fn start_keeper(
  job: Job,
  folder: Path,
  slots: [Text],
  max_run: Duration?,
) -> (exec.Child, lines.WrapperEnd) {
  (line, far_end) = lines.open()
  var passed = List<net.Conn>()
  descriptors.add_inherited(edit passed)
  orders = keeper.Orders { slots, line: 3 + passed.size, max_run }
  command = keeper.command_for(folder, job, orders)
  passed.push(far_end)
  options = exec.Start { ..descriptors.options_with(passed), argv0: "seats-keeper" }
  (command.start_detached(options), line)
}

// The child is detached, so that the keeper can restart itself. It still dies with the keeper.
pub fn start_in_foreground(job: Job, tokens: [io.File], line: Int) -> exec.Child {
  passed = descriptors.for_job(tokens, line)
  options = exec.Start { ..descriptors.options_with(passed), parent_death_signal: :kill }
  job.start_detached(options)
}

// Runs the keeper again in the same process, with the same children. Returns only if that fails.
// That closes the slots' `files`, so copies are first put in a socket, which becomes its input.
pub fn restart_keeper(folder: Path, job: Job, orders: keeper.Orders, files: [io.File]) {
  claim before exec.replace(_, _) { Sockets.send_descriptors returned :sent }

  :ok(sender, kept) = Sockets.pair() else return
  locks: List<sockets.DescriptorId> = files.map(file => :file(file.handle.id()))
  if Sockets.send_descriptors(sender, [0], locks) is not :sent { return }
  command = keeper.command_for(folder, job, orders)
  options = exec.Start {
    input: :conn(kept.id()),
    passes_inherited_fds: true,
    argv0: "seats-keeper",
  }

  _ = exec.replace(command.command(), options)
}

pub fn ending_of(child: exec.Child) -> Ending {
  loop {
    match Exec.wait(child) {
      :exited(code) => return :exited(code)
      :killed(number) => return :killed(number)
      :closed => panic("nothing else waits for the job")
      else => {}
    }
  }
}

pub fn ending_under(timer: Timer, ending: Ending) -> Ending {
  if timer.has_run_out() { :out_of_time(timer.notice) } else { ending }
}

fn wants_terminal(event: Exec.wait) -> Bool {
  event is :stopped(number)
    and (number == SignalKind.ttin.number or number == SignalKind.ttou.number)
}

// Ends a batch job that's stopped for the terminal, which it will never get.
fn evict(family: Family, signals: sockets.SignalQueue) {
  child = family.child
  io.print_error("seats: this job wants the terminal, so run it with --interactive")
  relays.to_tree(:term, child)
  deadline = Clock.monotonic() + timers.cleanup_time
  while Clock.monotonic() < deadline {
    (event, received) =
      tasks.race(() => Exec.wait(child), () => signals.next(wait: deadline - Clock.monotonic()))
    if event is :exited(_) | :killed(_) { return }

    // A process that restores the terminal's modes stops its whole group again.
    if wants_terminal(event) { relays.to_tree(:cont, child) }

    // Ctrl-Z would put off the deadline for as long as this program was suspended.
    if received is some(signal) and signal is not :tstp | :chld { relays.to_tree(signal, child) }
  }

  family.kill_tree()
  _ = ending_of(child)
}

fn supervise(
  child: exec.Child,
  mode: Mode,
  signals: sockets.SignalQueue,
  edit timer: Timer,
) -> Ending {
  claim timer.has_run_out() == ((old timer).has_run_out() or Timer.run_out called)
  claim result is not :out_of_time(_)
  claim if not timer.has_run_out() {
    (result is :wanted_terminal) == (mode == :batch and was_stopped_for_terminal())
  }

  claim orphans.running_children never called

  loop {
    rest = timer.rest()
    (event, received) = tasks.race(() => Exec.wait(child), () => signals.next(wait: rest))
    match event {
      :exited(code) => return :exited(code)
      :killed(number) => return :killed(number)
      :closed => panic("nothing else waits for the job")
      else => {}
    }

    if mode == :batch and wants_terminal(event) and not timer.has_run_out() {
      evict(timer.family, signals)
      return :wanted_terminal
    }

    timer.enforce()
    if received is some(signal) {
      relays.handle(signal, timer, () => relays.to_tree(signal, child))
    }
  }
}

// Waits for what's left of a job whose helper was killed.
fn outlast(left: Orphans, signals: sockets.SignalQueue, edit timer: Timer) {
  claim if succeeds {
    last orphans.running_children() returned children
      and every child in children { left.bystanders.has(child) }
  }

  claim timer.has_run_out() == ((old timer).has_run_out() or Timer.run_out called)

  timer.follow_orphans()
  job_control.take_back_from(timer.family)
  while left.are_running() {
    timer.enforce()
    signal = signals.next(wait: min(timer.rest(), 1s)) else continue
    relays.handle(signal, timer, () => relays.to_orphans(signal, left))
  }
}

pub spec fn has_no_orphans() -> Bool {
  last orphans.running_children() returned children and any orphans.adopt(_) returned at_first {
    every child in children { at_first.bystanders.has(child) }
  }
}

// Whether the keeper or the tracker ended before it had seen the job to its end.
spec fn has_lost_helper() -> Bool {
  keeper.attend returned :abandoned or orphans.has_adopted returned true
}

spec fn was_stopped_for_terminal() -> Bool {
  Exec.wait returned :stopped(21) or Exec.wait returned :stopped(22)
}

// Returns how the job's first process ended, once all of its processes have.
pub fn run(job: Job, hold: Hold, is_on_terminal: Bool, folder: Path, max_run: Duration?) -> Ending {
  // A tree inherits every token. Any other job is left to a keeper, which is told of every slot
  // and the time limit, and isn't killed with this program.
  claim before exec.start(_, options) {
    if options.group is :tree(_) {
      descriptors.passes_all(options, hold.tokens)
    } else {
      options.is_detached_
        and options.parent_death_signal is none
        and any keeper.command_for(_, _, orders) returned _ {
          orders.slots == hold.slots and orders.max_run == max_run
        }
    }
  }

  // `hold` is borrowed, so its files stay open until this returns, which is once the job has ended.
  claim never uses files except [
    exec.start,
    exec.start_detached,
    job_control.open_terminal,
    processes.status_of,
    processes.children_of,
  ]
  claim exec.start.calls.size <= 1
  claim exec.start never returned :started(_)
    or any Exec.wait(_) returned event { event is :exited(_) | :killed(_) }

  // Only a batch job is evicted, and just when it was seen stopped by SIGTTIN or SIGTTOU,
  // unless it has run out of time.
  claim before evict(_, _) {
    hold.request.mode == :batch and was_stopped_for_terminal() and Timer.run_out never called
  }

  claim if succeeds and result is not :out_of_time(_) {
    (result is :wanted_terminal) == (hold.request.mode == :batch and was_stopped_for_terminal())
  }

  // The timer has the job's own limit, and starts after the job, so waiting doesn't count.
  claim before Timer.new(limit, _, _) { limit == max_run and exec.start returned :started(_) }
  claim if succeeds { (result is :out_of_time(_)) == Timer.run_out called }

  // It always asks whether the helper saw every process end. If not, it looks for what's left of
  // the job, until it finds only the processes from before that.
  claim before orphans.adopt(_) { exec.start never called }
  claim if succeeds { keeper.attend called or orphans.has_adopted called }
  claim if succeeds { not has_lost_helper() or has_no_orphans() }
  claim if succeeds {
    not has_lost_helper() or after Exec.wait(_) returned _ { orphans.running_children returned _ }
  }

  // Otherwise it takes none of its own children for the job's.
  claim before Orphans.running(_) { has_lost_helper() }
  claim before Timer.follow_orphans(_) { has_lost_helper() }
  claim before Timer.new(_, family, _) { family.kind is :tree | :keeper }

  relays.catch_signals((signals, resumes) => {
    left = orphans.adopt()
    mode = hold.request.mode
    if mode == :interactive and is_on_terminal {
      (child, line) = start_keeper(job, folder, hold.slots, max_run)
      var timer = Timer(max_run, Family { child, kind: :keeper, mode, left }, resumes)
      parting = keeper.attend(child, line, signals, edit timer)
      ending = ending_of(child)
      if parting == :abandoned { outlast(left, signals, edit timer) }
      return ending_under(timer, ending)
    }

    tree = start_tree(job, hold.tokens)
    first = Exec.pid(tree)
    var timer = Timer(max_run, Family { child: tree, kind: :tree, mode, left }, resumes)
    ending = supervise(tree, mode, signals, edit timer)

    // A tracker reaps the first process last, so it only leaves that behind if it's killed.
    if orphans.has_adopted(first) { outlast(left, signals, edit timer) }
    ending_under(timer, ending)
  })
}

// Runs a job so that none of its processes outlives its slots.
import exec
import io
import net
import sockets
import system
import tasks
import unix { SignalKind }
import ./orphans { Orphans }
import ./pool { Hold }
import ./processes
import ./slots { Mode }

pub data Job { program: Text, arguments: List<Text> }
pub type Ending = exited(Int) | killed(Int) | wanted_terminal

pub data NotStarted { program: Text, reason: system.FsError? }

pub NotStarted is Shown {
  fn text(self) -> LogLine {
    reason = @reason else return "can't run {@program}: it's neither a binary nor a #! script"
    "can't run {@program}: {reason}"
  }
}

const caught_signals: List<SignalKind> = [
  :term,
  :hup,
  :int,
  :quit,
  :usr1,
  :usr2,
  :tstp,
  :cont,
  :chld,
]

// Whether one of `descriptors` is a copy of `file`, and so has its lock.
spec fn has_copy(descriptors: [net.Conn], file: io.File) -> Bool {
  any Exec.from_file(handle, _) returned :ok(lock) {
    identical(handle, file.handle) and any each in descriptors { each.id() == lock.id() }
  }
}

// The job's descriptors from 3 up. Copies of the slot files fill the gaps between those that this
// program inherited, so that `3> log` and make's jobserver still reach the job.
fn descriptors_for(hold: Hold) -> List<net.Conn> {
  claim if succeeds {
    every file in hold.files { has_copy(result, file) }
  }

  var descriptors = List<net.Conn>()
  for file in hold.files {
    while Exec.inherited(system.any_setting("{3 + descriptors.size}")) is :ok(inherited) {
      descriptors.push(inherited)
    }

    match Exec.from_file(file.handle, 0) {
      :ok(lock) => descriptors.push(lock)
      :failed(reason) => fail file.error(reason)
    }
  }

  descriptors
}

// How the job's processes are followed.
// - `tree`: the runtime tracks them all, even one that starts its own session. If this program is
//   killed, the tracker kills them, and only then closes its copies of the slot files.
// - `foreground`: a tree can't use the terminal, so the job stays in this program's group, and this
//   program adopts what it leaves behind.
type Placement = tree | foreground

// A program can open its terminal even if none of its streams is that.
pub fn has_terminal() -> Bool {
  Terminal.is_terminal(:input) or Exec.open_stream("/dev/tty", :reads) is :ok(_)
}

fn start(job: Job, hold: Hold, placement: Placement) -> exec.Child {
  descriptors = descriptors_for(hold)
  options = exec.Start {
    // Reading the terminal from the background would stop the job, with its slots held.
    input: if placement == :tree and Terminal.is_terminal(:input) { :discard } else { :inherit },
    output: :inherit,
    error: :inherit,
    group: if placement == :tree { :tree(forever) } else { :inherit },
    passes_inherited_fds: true,
    extra_fds: descriptors.map(each => each.id()),
  }

  match exec.start(exec.any_program(job.program, job.arguments), options) {
    :started(child) => child
    :not_runnable => fail NotStarted { program: job.program, reason: none }
    :failed(reason) => fail NotStarted { program: job.program, reason }
  }
}

fn has_no_effect(signal: SignalKind) -> Bool {
  signal == :tstp and not processes.can_suspend_self()
}

// A process in this program's group gets these from the terminal, and mustn't get them twice.
const terminal_signals: List<SignalKind> = [:int, :quit, :tstp, :cont]

// A failure is ignored, since the job may have just ended.
fn relay(signal: SignalKind, child: exec.Child, placement: Placement) {
  match placement {
    :foreground => if not terminal_signals.has(signal) {
      _ = Exec.signal(child, signal, group: false)
    }
    :tree => {
      _ = Exec.signal(child, signal, group: true)

      // A job that's stopped can't end until it's continued.
      if signal is :term | :hup | :int | :quit { _ = Exec.signal(child, :cont, group: true) }
    }
  }
}

fn wants_terminal(event: Exec.wait) -> Bool {
  event is :stopped(number)
    and (number == SignalKind.ttin.number or number == SignalKind.ttou.number)
}

const cleanup_time = 3s

// Ends a batch job that's stopped for the terminal, which it will never get.
fn evict(child: exec.Child, signals: sockets.SignalQueue) {
  io.print_error("seats: this job wants the terminal, so run it with --interactive")
  relay(:term, child, :tree)
  deadline = Clock.monotonic() + cleanup_time
  while Clock.monotonic() < deadline {
    (event, received) =
      tasks.race(() => Exec.wait(child), () => signals.next(wait: deadline - Clock.monotonic()))
    if event is :exited(_) | :killed(_) { return }

    // A process that restores the terminal's modes stops its whole group again.
    if wants_terminal(event) { relay(:cont, child, :tree) }

    // Ctrl-Z would put off the deadline for as long as this program was suspended.
    if received is some(signal) and signal is not :tstp | :chld { relay(signal, child, :tree) }
  }

  relay(:kill, child, :tree)
  while Exec.wait(child) is not :exited(_) | :killed(_) {}
}

fn supervise(
  child: exec.Child,
  placement: Placement,
  mode: Mode,
  signals: sockets.SignalQueue,
) -> Ending {
  loop {
    (event, received) = tasks.race(() => Exec.wait(child), () => signals.next())
    match event {
      :exited(code) => return :exited(code)
      :killed(number) => return :killed(number)
      :closed => panic("nothing else waits for the job")
      else => {}
    }

    if mode == :batch and wants_terminal(event) {
      evict(child, signals)
      return :wanted_terminal
    }

    signal = received else continue
    if has_no_effect(signal) { continue }
    if signal == :chld { orphans.reap() } else { relay(signal, child, placement) }

    if signal == :tstp { processes.suspend_self() }
  }
}

// Waits for the processes that a job has left behind.
fn outlast(left: Orphans, signals: sockets.SignalQueue) {
  loop {
    orphans.reap()
    running = left.running()
    if running.is_empty() { return }

    signal = signals.next(wait: 1s) else continue
    if signal == :chld or has_no_effect(signal) { continue }
    for pid in running {
      if terminal_signals.has(signal) and processes.is_in_own_group(pid) { continue }
      _ = Exec.signal_adopted(pid, signal)  // It may have just ended.
    }

    if signal == :tstp { processes.suspend_self() }
  }
}

spec fn has_no_orphans() -> Bool {
  last orphans.running_children() returned children and any orphans.adopt() returned at_first {
    every child in children { at_first.bystanders.has(child) }
  }
}

spec fn was_stopped_for_terminal() -> Bool {
  Exec.wait returned :stopped(21) or Exec.wait returned :stopped(22)
}

// Returns how the job's first process ended, once all of its processes have.
pub fn run(job: Job, hold: Hold, is_on_terminal: Bool) -> Ending {
  // The job inherits every slot file.
  claim before exec.start(_, options) {
    every file in hold.files {
      any Exec.from_file(handle, _) returned :ok(lock) {
        identical(handle, file.handle) and options.extra_fds.has(lock.id())
      }
    }
  }

  // `hold` is borrowed, so its files stay open until this returns, which is once the job has ended.
  claim never uses files except [exec.start, processes.status_of]
  claim exec.start.calls.size <= 1
  claim exec.start never returned :started(_)
    or any Exec.wait(_) returned event { event is :exited(_) | :killed(_) }

  // Only a batch job is evicted, and just when it was seen stopped by SIGTTIN or SIGTTOU.
  claim before evict(_, _) { hold.request.mode == :batch and was_stopped_for_terminal() }
  claim if succeeds {
    (result is :wanted_terminal) == (hold.request.mode == :batch and was_stopped_for_terminal())
  }

  // Then it looks for what's left of the job, until it finds only the children from before that.
  // Only a tree that exits needs no look, since its tracker has seen every process end.
  claim before orphans.adopt() { exec.start never called }
  claim if succeeds { has_no_orphans() }
  claim if succeeds {
    (result is :exited(_) and any exec.start(_, options) returned _ { options.group is :tree(_) })
      or after Exec.wait(_) returned _ { orphans.running_children returned _ }
  }

  placement: Placement = if hold.request.mode == :interactive and is_on_terminal {
    :foreground
  } else {
    :tree
  }

  sockets.receive_signals(caught_signals, signals => {
    left = orphans.adopt()
    ending = supervise(start(job, hold, placement), placement, hold.request.mode, signals)

    // A tree that didn't exit by itself may only have lost its tracker.
    if placement == :foreground or ending is not :exited(_) { outlast(left, signals) }
    ending
  })
}

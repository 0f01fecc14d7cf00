// The keeper is a second copy of this program, between the wrapper and a job that has the terminal.
// Both hold the slots, and both adopt what's left below them, so either can be killed alone.
//
// The two are joined by a *line*, a pair of sockets. A signal that's sent to their process group
// reaches both, so the keeper ignores its own, and passes on those that come down the line.
import cli
import error
import exec
import net
import sockets
import system
import tasks
import unix { SignalKind }
import ./jobs { Ending, Job }
import ./orphans { Orphans }
import ./pool
import ./processes

pub data Orders {
  slots: List<Text>,  // a slot that the wrapper holds
  line: Int,          // the descriptor of the line to the wrapper
}

pub Orders is cli.Cli { slots as "--slot NAME" }

// The command line that starts a keeper.
pub fn command_for(folder: Path, job: Job, orders: Orders) -> Job {
  var arguments: List<Text> = [
    "--pool={exec.path_argument(folder)}",
    "keep",
    "--line={orders.line}",
  ]
  for slot in orders.slots { arguments.push("--slot={slot}") }
  Job { program: "/proc/self/exe", arguments: arguments + ["--", job.program] + job.arguments }
}

// The keeper sends this byte, and the wrapper sends it back. Any other is a signal's number.
const echo: u8 = 0

// A failure is ignored, since the next read shows that the other side has gone.
fn send(line: net.Conn, byte: u8) { _ = Net.write(line, [byte]) }

// The wrapper's side of the line. Returns once the keeper has let go of it.
pub fn attend(keeper: exec.Child, line: net.Conn, signals: sockets.SignalQueue) {
  loop {
    var asked = List<u8>()
    (outcome, first) = tasks.race(() => Net.read(line, edit asked, 1), () => signals.next())
    var received = first else signals.next(wait: 0s)
    while received is some(signal) {
      forward(signal, keeper, line)
      received = signals.next(wait: 0s)
    }

    if outcome is :closed | :malformed { return }
    if not asked.is_empty() { send(line, echo) }
  }
}

fn forward(signal: SignalKind, keeper: exec.Child, line: net.Conn) {
  if signal == :chld { return orphans.reap() }
  if jobs.has_no_effect(signal) { return }
  send(line, u8(signal.number))
  if signal == :tstp { processes.suspend_self() }

  // The keeper may have been stopped with the whole group, by a signal that it can't catch.
  if signal == :cont { _ = Exec.signal(keeper, :cont, group: false) }
}

type Message = signal(SignalKind) | echoed | wrapper_gone

// Returns none if the wait is canceled.
fn receive(line: net.Conn) -> Message? {
  var bytes = List<u8>()
  if Net.read(line, edit bytes, 1) is :closed | :malformed { return :wrapper_gone }
  byte = try bytes.first()
  if byte == echo { return :echoed }
  :signal(SignalKind.of_number(Int(byte)) else panic("the wrapper only sends signals"))
}

// Returns the signals that the wrapper has had until now, or none if it has gone.
fn catch_up(line: net.Conn) -> List<SignalKind>? {
  send(line, echo)
  var signals = List<SignalKind>()
  loop {
    match try receive(line) {
      :signal(signal) => signals.push(signal)
      :echoed => return signals
      :wrapper_gone => return none
    }
  }
}

// Returns none at a signal of the keeper's own, such as SIGCHLD, or after a second.
fn next_message(line: net.Conn, own_signals: sockets.SignalQueue) -> Message? {
  (message, own) = tasks.race(() => receive(line), () => own_signals.next(wait: 1s))

  // A closed line will show again, and the caller mustn't sleep through what the signal means.
  if own is not none and message is some(:wrapper_gone) { none } else { message }
}

fn relay(signal: SignalKind, child: exec.Child) {
  if not jobs.terminal_signals.has(signal) { _ = Exec.signal(child, signal, group: false) }
}

// The first process dies with the wrapper, since it's the one that a person meant to kill.
fn supervise(child: exec.Child, line: net.Conn, own_signals: sockets.SignalQueue) -> Ending {
  while not Exec.has_ended(child) {
    message = next_message(line, own_signals)
    orphans.reap()
    if message is some(:signal(signal)) { relay(signal, child) }
    if message is some(:wrapper_gone) {
      relay(:kill, child)
      break
    }
  }

  jobs.ending_of(child)
}

fn outlast(left: Orphans, line: net.Conn, own_signals: sockets.SignalQueue) {
  while left.are_running() {
    message = next_message(line, own_signals)
    if message is some(:signal(signal)) { jobs.relay_to_orphans(signal, left) }
    if message is some(:wrapper_gone) { _ = own_signals.next(wait: 1s) }
  }
}

// Returns how the job's first process ended, once all of its processes have.
pub fn keep(folder: Path, job: Job, orders: Orders) -> Ending {
  // The job inherits every slot file, and starts only if the wrapper answered once they were
  // locked.
  claim before exec.start(_, options) {
    any pool.hold_again(_, slots) returned hold {
      slots == orders.slots and jobs.passes_all(options, hold.files)
    }
  }

  claim before catch_up(_) { pool.hold_again returned _ }
  claim before exec.start(_, _) { catch_up returned some(_) }

  // Whatever becomes of the wrapper, the slots are held until the job's first process has ended,
  // and a later look has found nothing that it left behind.
  claim never uses files except [exec.start, pool.hold_again, processes.status_of]
  claim exec.start.calls.size <= 1
  claim exec.start never returned :started(_)
    or any Exec.wait(_) returned event { event is :exited(_) | :killed(_) }
  claim before orphans.adopt() { exec.start never called }
  claim if succeeds {
    jobs.has_no_orphans() and after Exec.wait(_) returned _ { orphans.running_children returned _ }
  }

  :ok(line) = Exec.inherited(system.any_setting("{orders.line}"))
    else fail error.other("the keeper has no line to its wrapper")
  hold = pool.hold_again(folder, orders.slots)

  // The wrapper's answer shows that it kept the slots until they were locked here too.
  early = catch_up(line) else fail error.other("the wrapper has ended")

  sockets.receive_signals(jobs.caught_signals, own_signals => {
    left = orphans.adopt()
    child = jobs.start_in_foreground(job, hold.files, orders.line)
    for signal in early {
      // These came before there was a job, so it has had none of them from the terminal.
      if signal != :tstp { _ = Exec.signal(child, signal, group: false) }
    }

    ending = supervise(child, line, own_signals)

    // The Ctrl-C that ended the first process may still be on its way, and isn't for the others.
    _ = catch_up(line)
    outlast(left, line, own_signals)
    ending
  })
}

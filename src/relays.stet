// Passes the signals that `seats` catches on to its job, by whichever way that can be reached.
import exec
import sockets { SignalQueue }
import unix { SignalKind }
import ./job_control { JobControl }
import ./lines { WrapperEnd }
import ./orphans { Orphans }
import ./processes
import ./timers { Timer }

const caught_signals: List<SignalKind> = [
  :term,
  :hup,
  :int,
  :quit,
  :usr1,
  :usr2,
  :tstp,
  :cont,
  :chld,
]

// A process in this program's group gets these from the terminal, and mustn't get them twice.
const terminal_signals: List<SignalKind> = [:int, :quit, :tstp, :cont]

// A process that's stopped can't end at one of these until it's continued.
const ending_signals: List<SignalKind> = [:term, :hup, :int, :quit]

// `work` is passed a queue of the signals that are caught, and one of just SIGCONT for its timer.
pub fn catch_signals<R: Owned, E>(work: fn(SignalQueue, SignalQueue) -> R fails E) -> R {
  sockets.receive_signals(
    [:cont],
    resumes => sockets.receive_signals(caught_signals, signals => work(signals, resumes)),
  )
}

// Whether Ctrl-Z has any effect. It would put off killing a job that has run out of time.
pub fn may_suspend(timer: Timer) -> Bool {
  not timer.has_run_out() and processes.can_suspend_self()
}

// What the wrapper does with each signal that it catches. `relay` takes it to the job.
pub fn handle<E>(signal: SignalKind, timer: Timer, relay: fn() fails E) {
  if signal == :chld { return orphans.reap() }
  if signal == :tstp and not may_suspend(timer) { return }
  relay()
  if signal == :tstp { processes.suspend_self() }
}

// A failure is ignored, since the job may have just ended.
pub fn to_tree(signal: SignalKind, tree: exec.Child) {
  _ = Exec.signal(tree, signal, group: true)
  if ending_signals.has(signal) { _ = Exec.signal(tree, :cont, group: true) }
}

pub fn to_keeper(signal: SignalKind, keeper: exec.Child, line: WrapperEnd) {
  line.send_signal(signal)

  // The keeper may have been stopped with the whole group, by a signal that it can't catch.
  if signal == :cont { _ = Exec.signal(keeper, :cont, group: false) }
}

pub fn to_first_process(signal: SignalKind, first: exec.Child, edit control: JobControl) {
  if terminal_signals.has(signal) { return control.pass_on_key(signal) }
  _ = Exec.signal(first, signal, group: false)
}

pub fn to_orphans(signal: SignalKind, left: Orphans) {
  for pid in left.running() {
    shares_terminal = processes.shares_this_group(pid)
    if terminal_signals.has(signal) and shares_terminal { continue }
    _ = Exec.signal_adopted(pid, signal)  // It may have just ended.
    if ending_signals.has(signal) and not shares_terminal { _ = Exec.signal_adopted(pid, :cont) }
  }
}

// Does a shell's work for a job whose first process has made its own process group, as `timeout`
// does. At a prompt that process would lead the terminal's group already, but here the wrapper
// does.
//
// So the keeper lends the terminal to the job's group. The shell above only watches the wrapper, so
// the keeper also stops that for as long as the first process is stopped.
import exec
import net
import unix { SignalKind }
import ./families { Family }
import ./processes { Status }

// Linux doesn't announce a change of group, so the keeper has to look this often.
pub const look_interval = 100ms

// A suspension begins with the wrapper if its group had the terminal, and otherwise with the job.
type Phase = running | stopped_by_wrapper | stopped_by_job | resuming

// `holder` is the job's group that last had the terminal, which for a shell is one of several.
pub type JobControl {
  family: Family,
  first: Int,
  terminal: net.Conn?,
  wrapper: Status?,
  holder: Int? = none,
  foreground: Int? = none,
  phase: Phase = :running,
}

pub fn JobControl.new(family: Family) -> JobControl {
  parent = Process.identity().parent  // That's the wrapper, unless it has just been killed.
  JobControl {
    family,
    first: Exec.pid(family.child),
    terminal: open_terminal(),
    wrapper: if processes.shares_this_group(parent) { processes.status_of(parent) } else { none },
  }
}

// For a job that gets the terminal at the first look.
pub fn JobControl.owing_terminal(family: Family) -> JobControl {
  JobControl { ..JobControl(family), holder: Exec.pid(family.child), phase: :resuming }
}

fn open_terminal() -> net.Conn? {
  :ok(terminal) = Exec.open_stream("/dev/tty", :reads) else return none
  terminal
}

// Passes on a signal of the terminal's that the wrapper had, unless the job has had it too.
pub fn JobControl.pass_on_key(edit self, signal: SignalKind) {
  first = processes.status_of(Exec.pid(@family.child)) else return
  if not first.leads_group() { return }
  if signal == :tstp { @phase = :stopped_by_wrapper }
  if signal == :cont { @phase = :resuming } else { first.signal_group(signal) }
}

// Stet only gives the terminal to a child that led a group when this program got it as a `Child`.
pub type Outcome = done | cannot_lend

pub fn JobControl.look(edit self, may_suspend: Bool) -> Outcome {
  first = processes.status_of(Exec.pid(@family.child)) else return :done
  if not first.leads_group() { return :done }

  if @terminal is some(terminal) and first.has_terminal {
    if @should_lend(first) {
      if Exec.set_foreground(terminal, @family.child) is :failed(_) { return :cannot_lend }
      @holder = first.group
      @phase = :resuming  // The terminal may have stopped it meanwhile.
    } else {
      @note_foreground(first.foreground_group)
      @mirror(first, may_suspend)
    }
  }

  if @phase == :resuming {
    first.signal_group(:cont)
    @phase = :running
  }

  :done
}

// A job may be large, so it's only searched when the terminal has changed hands.
fn JobControl.note_foreground(edit self, group: Int) {
  if group != @foreground and @family.has_group(group) { @holder = group }
  @foreground = group
}

// A script or a pipeline that shares the wrapper's group keeps the terminal until the job needs it.
fn JobControl.should_lend(self, first: Status) -> Bool {
  if processes.is_in_background() { return false }
  match @phase {
    :resuming => @holder is not none or @is_wrapper_alone()
    :running => if first.is_stopped() {
      first.may_want_terminal()
    } else {
      @is_wrapper_alone() or @family.members().any(member => member.may_want_terminal())
    }
    :stopped_by_wrapper | :stopped_by_job => false
  }
}

fn JobControl.is_wrapper_alone(self) -> Bool {
  wrapper = @wrapper else return false
  wrapper.leads_group()
    and processes.children_of(wrapper.parent)
      .filter(processes.shares_this_group)
      .all(pid => pid == wrapper.pid)
}

// Stops and continues the wrapper along with the first process.
fn JobControl.mirror(edit self, first: Status, may_suspend: Bool) {
  if not first.is_stopped() { return @continue_wrapper() }
  if @phase != :running { return }
  if may_suspend {
    @take_back()
    if @wrapper is some(wrapper) { wrapper.signal(:stop) }
    @phase = :stopped_by_job
  } else if first.stop_signal == SignalKind.tstp.number {
    @phase = :resuming
  }
}

fn JobControl.continue_wrapper(edit self) {
  if @phase != :stopped_by_job { return }
  if @wrapper is some(wrapper) { wrapper.signal(:cont) }
  @phase = :running
}

// A failure is ignored, since the terminal may have hung up.
fn JobControl.take_back(self) {
  if @terminal is some(terminal)
      and Exec.foreground(terminal) is :ok(group)
      and (group == @first or group == @holder) {
    _ = Exec.reclaim_foreground(terminal)
  }
}

// Call this once the first process has ended.
pub fn JobControl.finish(edit self) {
  @take_back()
  @continue_wrapper()
}

// Call this instead if the wrapper was killed. A shell that was waiting for it alone takes the
// terminal itself, and mustn't lose it again.
pub fn JobControl.abandon(self) {
  if not @is_wrapper_alone() { @take_back() }
}

// How a wrapper gets the terminal back from a job whose keeper was killed.
pub fn take_back_from(orphans: Family) {
  if open_terminal() is some(terminal)
      and Exec.foreground(terminal) is :ok(group)
      and orphans.has_group(group) {
    _ = Exec.reclaim_foreground(terminal)
  }
}

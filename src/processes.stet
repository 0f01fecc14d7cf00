// What Linux says about a process in /proc.
import io
import unix { SignalKind }

// `state` is the letter that ps shows. `ignored_signals` has a bit for each signal, from the lowest
// up. A stopped process's `stop_signal` is 0 if it's hidden, or its parent has waited for the stop.
pub data Status {
  pid: Int,
  start_time: Int,
  state: u8,
  cpu_time: Int,
  parent: Int,
  group: Int,
  session: Int,
  has_terminal: Bool,
  foreground_group: Int,
  ignored_signals: Int,
  stop_signal: Int,
}

// Returns none if the process has ended, or is hidden from this user.
pub fn status_of(pid: Int) -> Status? {
  parse(io.read("/proc/{pid}/stat") catch io.Error(_) { return none })
}

// The second field is the program's name in parentheses, which may contain anything.
fn parse(stat: [u8]) -> Status? {
  fields = (try stat.cut_last(')').1).words().list()
  Status {
    pid: try stat.cut(' ').0.to_int(),
    start_time: try field(fields, 22),
    state: try (try fields.first()).first(),
    cpu_time: (try field(fields, 14))
      + (try field(fields, 15))
      + (try field(fields, 16))
      + (try field(fields, 17)),
    parent: try field(fields, 4),
    group: try field(fields, 5),
    session: try field(fields, 6),
    has_terminal: (try field(fields, 7)) != 0,
    foreground_group: try field(fields, 8),
    ignored_signals: try field(fields, 33),
    stop_signal: try field(fields, 52),
  }
}

// `fields` are those after the name, and `number` is as in proc(5).
fn field(fields: [[u8]], number: Int) -> Int? { (try fields.get(number - 3)).to_int() }

// Each thread has children of its own. A process or a thread that has ended has none.
pub fn children_of(pid: Int) -> List<Int> {
  threads = io.list_names("/proc/{pid}/task") catch io.Error(_) { return [] }
  threads.flat_map(thread => {
    listed = io.read("/proc/{pid}/task/{thread}/children") catch io.Error(_) { return [] }
    listed.words().filter_map(word => word.to_int())
  })
}

// These processes and all their descendants. Parents come first.
pub fn with_descendants(take pids: List<Int>) -> List<Int> {
  var at = 0
  while at < pids.size {
    pids.append(children_of(pids[at]))
    at += 1
  }

  pids
}

// This can't reach a later process with the same id. A failure is ignored, since it may have ended.
pub fn Status.signal(self, signal: SignalKind) {
  _ = ProcessControl.signal_exact(@pid, @start_time, signal)
}

pub fn Status.leads_group(self) -> Bool { @group == @pid }

// A failure is ignored, since the group may have ended.
pub fn Status.signal_group(self, signal: SignalKind) {
  _ = ProcessControl.signal_group(@group, signal)
}

// Kills the process, or if that isn't allowed, as under sudo, waits for it to end.
pub fn Status.kill_or_outlast(self) {
  if ProcessControl.signal_exact(@pid, @start_time, :kill) is :failed(:denied) {
    _ = ProcessControl.wait_for_exit(@pid, @start_time)
  }
}

pub fn Status.is_stopped(self) -> Bool { @state == 'T' }

// Whether it's known to have been stopped for using the terminal from the background.
pub fn Status.wants_terminal(self) -> Bool {
  @is_stopped() and SignalKind.of_number(@stop_signal) is some(:ttin | :ttou)
}

// This also accepts a stop whose signal Linux hides, as it does for sudo. That's a safe guess for
// lending the terminal, but not for counting a job's time, which may end the job.
pub fn Status.may_want_terminal(self) -> Bool {
  @wants_terminal() or (@is_stopped() and @stop_signal == 0)
}

pub fn is_alive(pid: Int) -> Bool { status_of(pid) is some(status) and status.state != 'Z' }

// The process if it's stopped, or a stopped child that holds it up. A shell that's starting a
// command waits in that call if the command is stopped first.
pub fn stop_of(pid: Int) -> Status? {
  status = try status_of(pid)
  if status.is_stopped() { return status }
  if status.state != 'D' { return none }
  children_of(pid).filter_map(status_of).first_where(child => child.is_stopped())
}

pub fn is_parent_suspended() -> Bool {
  status_of(Process.pid()) is some(own) and stop_of(own.parent) is not none
}

// Whether the process is in the same process group as this program.
pub fn shares_this_group(pid: Int) -> Bool {
  status_of(pid)?.group == Process.identity().process_group
}

pub fn is_in_background() -> Bool {
  status_of(Process.pid()) is some(own) and own.group != own.foreground_group
}

// Whether Ctrl-Z would suspend this process if it weren't caught. Where it wouldn't, nobody is
// ready to resume the process either: a session's first group has no shell above it.
pub fn can_suspend_self() -> Bool {
  pid = Process.pid()
  if pid == 1 { return false }  // That's a container's first process.
  status = status_of(pid) else return true
  is_ignored = ((status.ignored_signals >> (SignalKind.tstp.number - 1)) & 1) == 1
  not is_ignored and not (status.has_terminal and status.group == status.session)
}

// Stops this process until it's sent SIGCONT, as the Ctrl-Z that it caught would have.
pub fn suspend_self() { _ = ProcessControl.signal(Process.pid(), :stop) }

test "a real line is read, whatever the program's name" {
  name = each("solver", "a) S 1 2 (b", "")
  line = "15503 ({name}) R 15484 15485 1436 34816 -1 4194304 143 0 0 0 1 2 3 4 20 0 2 0 84437 "
    + "452796416 446 18446744073709551615 140384123445248 140384125124608 140726681793312 0 0 0 "
    + "25251847 524288 0 0 0 0 17 2 0 0 0 0 0 1 2 3 4 5 6 7 21\n"
  expect parse(line) == Status {
    pid: 15503,
    start_time: 84437,
    state: 'R',
    cpu_time: 10,
    parent: 15484,
    group: 15485,
    session: 1436,
    has_terminal: true,
    foreground_group: -1,
    ignored_signals: 524288,
    stop_signal: 21,
  }
}

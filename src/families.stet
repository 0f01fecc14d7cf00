// Finds, watches and signals every process of a job. They're all this program's descendants, since
// it adopts the orphans, but a job that has the terminal shares its process group with other
// programs.
import exec
import unix { SignalKind }
import ./orphans { Orphans }
import ./processes { Status }
import ./slots { Mode }
import ./stopwatches { State, Work }

// What this program started. Neither a keeper nor a tree's helper is part of the job. Once that
// process has been killed, the job is the `orphans` that it left to this program.
pub type Kind = tree | keeper | first_process | orphans

pub data Family { child: read exec.Child, kind: Kind, mode: Mode, left: read Orphans }

// The process that adopts the job's orphans. Returns none once that has ended.
fn Family.adopter(self) -> Int? {
  if @kind is :first_process | :orphans { return Process.pid() }
  if Exec.has_ended(@child) { return none }
  if @kind == :keeper { return Exec.pid(@child) }

  // A tree has the id of its first process, which the helper doesn't reap until all have ended.
  processes.status_of(Exec.pid(@child))?.parent
}

// The job's first process, and those that have lost their parent.
fn Family.roots(self) -> List<Int> {
  adopter = @adopter() else return []
  processes.children_of(adopter).filter(pid => not @left.is_bystander(pid))
}

// Parents come first, so that a script is signaled before it can see its solver end.
pub fn Family.members(self) -> List<Status> {
  processes.with_descendants(@roots()).filter_map(processes.status_of)
}

// Whether this is one of the process groups that the job has made.
pub fn Family.has_group(self, group: Int) -> Bool {
  group == Exec.pid(@child)
    or (group != Process.identity().process_group
      and @members().any(member => member.group == group))
}

// The job's first process, or once that has ended, all those that it left behind.
fn Family.leaders(self) -> List<Int> {
  roots = @roots()

  // A keeper doesn't say which is the first, but Linux lists children from the oldest.
  if @kind == :keeper { return roots.first_items(1) }

  first = Exec.pid(@child)
  if roots.has(first) and processes.is_alive(first) { return [first] }
  roots.filter(pid => pid != first)
}

// A batch job never gets the terminal, so a process that's stopped for it has hung.
fn Family.is_suspended(self, pid: Int) -> Bool {
  processes.stop_of(pid) is some(stopped) and not (@mode == :batch and stopped.wants_terminal())
}

pub fn Family.state(self) -> State {
  // Ctrl-Z stops the wrapper, and not its keeper.
  if @kind == :first_process and processes.is_parent_suspended() { return :suspended }

  // A keeper may have yet to start the job. Otherwise it has just ended, or can't be seen.
  leaders = @leaders()
  if leaders.is_empty() {
    return if @kind == :keeper { :suspended } else { :running }
  }

  if not leaders.all(pid => @is_suspended(pid)) { return :running }
  :stopped(@members().map(member => Work { pid: member.pid, cpu_time: member.cpu_time }))
}

// A helper passes these two signals on to every process.
pub fn Family.signal(self, signal: SignalKind) {
  require signal is :term | :kill

  if @kind != :tree {
    for member in @members() { member.signal(signal) }
  } else if signal == :kill {
    @kill_tree()
  } else {
    _ = Exec.signal(@child, signal, group: true)  // It may have just ended.
  }
}

// A helper gives up on a process that it may not kill, which then looks like anyone's orphan. So
// this lists them first.
pub fn Family.kill_tree(self) {
  members = @members()
  _ = Exec.signal(@child, :kill, group: true)  // It may have just ended.
  for member in members { member.kill_or_outlast() }
}

pub fn Family.resume(self) {
  for member in @members() {
    if member.is_stopped() { member.signal(:cont) }
  }
}

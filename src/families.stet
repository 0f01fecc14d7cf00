// Finds, watches and signals every process of a job. They're all this program's descendants, since
// it adopts the orphans, but a job that has the terminal shares its process group with other
// programs.
import exec
import unix { SignalKind }
import ./orphans { Orphans }
import ./processes { Status }
import ./stopwatches { State, Work }

// What this program started. A tree's tracker or a keeper is a *helper*, and no part of the job.
pub type Kind = tree | keeper | first_process

pub data Family { child: read exec.Child, kind: Kind, left: read Orphans }

// A helper stands between this program and the job, unless it has been killed.
fn Family.has_helper(self) -> Bool { @kind != :first_process and not Exec.has_ended(@child) }

// The job's first process, and those that have lost their parent.
fn Family.roots(self) -> List<Int> {
  children = processes.children_of(Process.pid()).filter(pid => not @left.is_bystander(pid))
  if @has_helper() { children.flat_map(processes.children_of) } else { children }
}

// Parents come first, so that a script is signaled before it can see its solver end.
fn Family.members(self) -> List<Status> {
  var pids = @roots(), at = 0
  while at < pids.size {
    pids.append(processes.children_of(pids[at]))
    at += 1
  }

  pids.filter_map(processes.status_of)
}

// The job's first process, or once that has ended, all those that it left behind.
fn Family.leaders(self) -> List<Int> {
  roots = @roots()

  // A keeper doesn't say which is the first, but Linux lists children from the oldest.
  if @kind == :keeper and @has_helper() { return roots.first_items(1) }

  // A tracker doesn't reap the first until all have ended.
  first = Exec.pid(@child)
  if roots.has(first) and processes.is_alive(first) { return [first] }
  roots.filter(pid => pid != first)
}

pub fn Family.state(self) -> State {
  // Ctrl-Z stops the wrapper, and not its keeper.
  if @kind == :first_process and processes.is_parent_suspended() { return :suspended }

  // A keeper may have yet to start the job. Otherwise it has just ended, or can't be seen.
  leaders = @leaders()
  if leaders.is_empty() {
    return if @kind == :keeper { :suspended } else { :running }
  }

  if not leaders.all(processes.is_suspended) { return :running }
  :stopped(@members().map(member => Work { pid: member.pid, cpu_time: member.cpu_time }))
}

// A tracker passes these two signals on to every process.
pub fn Family.signal(self, signal: SignalKind) {
  require signal is :term | :kill

  if @kind == :tree and @has_helper() {
    _ = Exec.signal(@child, signal, group: true)  // It may have just ended.
  } else {
    for member in @members() { member.signal(signal) }
  }
}

pub fn Family.resume(self) {
  for member in @members() {
    if member.is_stopped() { member.signal(:cont) }
  }
}

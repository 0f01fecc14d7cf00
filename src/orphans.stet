// Follows the processes that a job leaves behind, by making them this program's children.
//
// That also brings it the orphans of any children that it had before the job. So a wrapper takes no
// orphan for the job's unless its keeper or helper, which adopts those first, has been killed.
import error
import exec
import unix
import ./processes

// A job can outlast a process and then be given its id, so that alone doesn't name one.
pub data Child { pid: Int, start_time: Int? }

// `bystanders` are the descendants that this program had before its job, such as the tee in
// `> >(tee log)`. They may well be waiting for this program to end.
pub type Orphans { pub readonly bystanders: List<Child> }

// Call this before the job starts, unless all of this program's children are the job's.
pub fn adopt(has_only_job: Bool = false) -> Orphans {
  if Exec.adopt_orphans() is :failed(reason) {
    fail error.other("can't follow the job's processes: {reason}")
  }

  if has_only_job { return Orphans { bystanders: [] } }
  pids = processes.with_descendants(running_children().map(child => child.pid))
  Orphans { bystanders: pids.map(pid => Child { pid, start_time: start_time_of(pid) }) }
}

fn running_children() -> List<Child> {
  claim if succeeds {
    last Exec.adopted returned :ok(pids)
      and result.size == pids.size
      and every at in 0..pids.size { result[at].pid == pids[at] }
  }

  match Exec.adopted() {
    :ok(pids) => pids.map(pid => Child { pid, start_time: start_time_of(pid) })
    :failed(reason) => fail error.other("can't list the job's processes: {reason}")
  }
}

// Returns none if the process has just ended, or is hidden from this user.
fn start_time_of(pid: Int) -> Int? {
  if Machine.process(pid) is :ok(process) { process.start_time } else { none }
}

pub fn Orphans.is_bystander(self, pid: Int) -> Bool {
  @bystanders.any(child => child.pid == pid and child.start_time == start_time_of(pid))
}

pub fn Orphans.running(self) -> List<Int> {
  running_children().filter(child => not @bystanders.has(child)).map(child => child.pid)
}

// A process that ends during the listing may leave children that it doesn't show. It's then
// unreaped, and its SIGCHLD makes the caller ask again.
pub fn Orphans.are_running(self) -> Bool {
  reap()
  not @running().is_empty() or (Exec.unreaped() is :ok(ended) and not ended.is_empty())
}

// Whether the latest listing had only the processes from before the job.
pub spec fn found_none_left() -> Bool {
  last running_children() returned children and any adopt(_) returned at_first {
    every child in children { at_first.bystanders.has(child) }
  }
}

// Whether the process has become this program's child, even if it has ended since. If that can't be
// told, it may have.
pub fn has_adopted(pid: Int) -> Bool {
  :ok(running) = Exec.adopted() else return true
  :ok(ended) = Exec.unreaped() else return true
  running.has(pid) or ended.has(pid)
}

pub fn reap() {
  while Exec.reap() is :exited(_, _) | :killed(_, _) {}
}

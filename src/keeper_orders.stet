// How a keeper is started, and restarted: as `seats keep`, with its orders on the command line.
import cli
import exec
import net
import sockets { Sockets }
import ./descriptors
import ./jobs { Job }
import ./lines { WrapperEnd }
import ./pool { HeldSlot }

// What `ps` shows.
const process_name = "seats-keeper"

pub data Orders {
  slots: List<Text>,   // a slot that the wrapper holds
  line: Int,           // the descriptor of the line to the wrapper
  max_run: Duration?,  // how long the job may run
  first: Int? = none,  // the job's first process, if that's already running
}

pub Orders is cli.Cli { slots as "--slot NAME", max_run as "--max-run TIME" }

// The command line that starts a keeper.
fn command_for(folder: Path, job: Job, orders: Orders) -> Job {
  var arguments: List<Text> = [
    "--pool={exec.path_argument(folder)}",
    "keep",
    "--line={orders.line}",
  ]
  for slot in orders.slots { arguments.push("--slot={slot}") }
  if orders.max_run is some(limit) { arguments.push("--max-run={limit.micros()}us") }
  if orders.first is some(pid) { arguments.push("--first={pid}") }
  Job { program: "/proc/self/exe", arguments: arguments + ["--", job.program] + job.arguments }
}

// Returns the keeper, and this end of its line. The other end is where the job will have its first
// token.
pub fn start(
  job: Job,
  folder: Path,
  slots: [HeldSlot],
  max_run: Duration?,
) -> (exec.Child, WrapperEnd) {
  (line, far_end) = lines.open()
  var passed = List<net.Conn>()
  descriptors.add_inherited(edit passed)
  names = slots.map(slot => slot.name)
  command = command_for(folder, job, Orders { slots: names, line: 3 + passed.size, max_run })
  passed.push(far_end)
  options = exec.Start { ..descriptors.options_with(passed), argv0: process_name }
  (command.start_detached(options), line)
}

// Runs the keeper again in the same process, with the same children. Returns only if that fails.
// That closes the slots' files, so copies are first put in a socket, which becomes its input.
pub fn restart(folder: Path, job: Job, orders: Orders, slots: [HeldSlot]) {
  claim before exec.replace(_, _) { Sockets.send_descriptors returned :sent }

  // It keeps the locks that the job can't release.
  claim before Sockets.send_descriptors(_, _, sent) {
    sent.size == slots.size
      and every at in 0..slots.size { sent[at] == :file(slots[at].file.handle.id()) }
  }

  :ok(sender, kept) = Sockets.pair() else return
  locks: List<sockets.DescriptorId> = slots.map(slot => :file(slot.file.handle.id()))
  if Sockets.send_descriptors(sender, [0], locks) is not :sent { return }
  options = exec.Start { input: :conn(kept.id()), passes_inherited_fds: true, argv0: process_name }
  command_for(folder, job, orders).replace_this_program(options)
}

// Runs a job so that none of its processes outlives its slots.
import exec
import net
import sockets
import system
import tasks
import unix { SignalKind }
import ./pool { Hold }

pub data Job { program: Text, arguments: List<Text> }
pub type Ending = exited(Int) | killed(Int)

pub data NotStarted { program: Text, reason: system.FsError? }

pub NotStarted is Shown {
  fn text(self) -> LogLine {
    reason = @reason else return "can't run {@program}: it's neither a binary nor a #! script"
    "can't run {@program}: {reason}"
  }
}

// A child can be given this many files, and a job may have a slot for each of its needs.
pub const max_needs = 64

const relayed_signals: List<SignalKind> = [:term, :hup, :int, :quit, :usr1, :usr2, :tstp, :cont]

// The job's descriptors from 3 up. Copies of the slot files fill the gaps between those that this
// program inherited, so that `3> log` and make's jobserver still reach the job.
fn descriptors_for(hold: Hold) -> List<net.Conn> {
  var descriptors = List<net.Conn>()
  for file in hold.files {
    while Exec.inherited(system.any_setting("{3 + descriptors.size}")) is :ok(inherited) {
      descriptors.push(inherited)
    }

    match Exec.from_file(file.handle, 0) {
      :ok(lock) => descriptors.push(lock)
      :failed(reason) => fail file.error(reason)
    }
  }

  descriptors
}

// The runtime tracks every process of a tree, even one that starts its own session. If this program
// is killed, the tracker kills them all, and only then closes its copies of the slot files.
fn start(job: Job, hold: Hold) -> exec.Child {
  descriptors = descriptors_for(hold)
  options = exec.Start {
    // Reading the terminal from the background would stop the job, with its slots held.
    input: if Terminal.is_terminal(:input) { :discard } else { :inherit },
    output: :inherit,
    error: :inherit,
    group: :tree(forever),
    passes_inherited_fds: true,
    extra_fds: descriptors.map(each => each.id()),
  }

  match exec.start(exec.any_program(job.program, job.arguments), options) {
    :started(child) => child
    :not_runnable => fail NotStarted { program: job.program, reason: none }
    :failed(reason) => fail NotStarted { program: job.program, reason }
  }
}

// Stops this process until it's sent SIGCONT, as the Ctrl-Z that it caught would have.
pub fn suspend_self() { _ = ProcessControl.signal(Process.pid(), :stop) }

fn supervise(child: exec.Child, signals: sockets.SignalQueue) -> Ending {
  loop {
    (ending, received) = tasks.race(() => exec.wait_for_end(child), () => signals.next())
    match ending {
      :exited(code) => return :exited(code)
      :killed(number) => return :killed(number)
      :gone => panic("nothing else waits for the job")
      :timed_out => {}
    }

    signal = received else continue
    _ = Exec.signal(child, signal, group: true)  // The job may have just ended.
    if signal == :tstp { suspend_self() }
  }
}

// Returns how the job's first process ended, once all of its processes have.
pub fn run(job: Job, hold: Hold) -> Ending {
  sockets.receive_signals(relayed_signals, signals => supervise(start(job, hold), signals))
}

// Starts a job's first process, and says how it ended.
import exec
import system
import ./descriptors
import ./notices { Notice }
import ./pool { HeldSlot }
import ./timers { Timer }

pub data Job { program: Text, arguments: List<Text> }

// A job that's `out_of_time` may have a message that couldn't be printed yet.
pub type Ending = exited(Int) | killed(Int) | wanted_terminal | out_of_time(Notice?)

pub data NotStarted { program: Text, reason: system.FsError? }

pub NotStarted is Shown {
  fn text(self) -> LogLine {
    reason = @reason else return "can't run {@program}: it's neither a binary nor a #! script"
    "can't run {@program}: {reason}"
  }
}

fn Job.command(self) -> exec.Command { exec.any_program(@program, @arguments) }

fn Job.start(self, options: exec.Start) -> exec.Child {
  @child_from(exec.start(@command(), options))
}

// Unlike other children, this one outlives a kill of this program, unless `options` say otherwise.
pub fn Job.start_detached(self, options: exec.Start) -> exec.Child {
  @child_from(with_owner(exec.start_detached(@command(), options)))
}

fn with_owner(detached: exec.DetachedResult) -> exec.StartResult {
  match detached {
    :started(id) => :started(id.into_owner())
    :not_runnable => :not_runnable
    :failed(reason) => :failed(reason)
  }
}

fn Job.child_from(self, take outcome: exec.StartResult) -> exec.Child {
  match take outcome {
    :started(child) => child
    :not_runnable => fail NotStarted { program: @program, reason: none }
    :failed(reason) => fail NotStarted { program: @program, reason }
  }
}

// A *helper*, which is a process of Stet's, tracks all of a tree's processes, even one that starts
// its own session. If this program is killed, the helper kills them, and only then closes its
// copies of the tokens.
pub fn Job.start_tree(self, slots: [HeldSlot]) -> exec.Child {
  passed = descriptors.for_job(slots)

  // Reading the terminal from the background would stop the job.
  input: exec.Stdio = if Terminal.is_terminal(:input) { :discard } else { :inherit }
  @start(exec.Start { ..descriptors.options_with(passed), input, group: :tree(forever) })
}

// The child is detached, so that the keeper can restart itself. It still dies with the keeper.
pub fn Job.start_in_foreground(self, slots: [HeldSlot], line: Int) -> exec.Child {
  passed = descriptors.for_job(slots, line)
  options = exec.Start { ..descriptors.options_with(passed), parent_death_signal: :kill }
  @start_detached(options)
}

// Turns this process into the job, with the same children. Returns only if that fails.
pub fn Job.replace_this_program(self, options: exec.Start) { _ = exec.replace(@command(), options) }

pub fn ending_of(child: exec.Child) -> Ending {
  loop {
    match Exec.wait(child) {
      :exited(code) => return :exited(code)
      :killed(number) => return :killed(number)
      :closed => panic("nothing else waits for the job")
      else => {}
    }
  }
}

pub fn ending_under(timer: Timer, ending: Ending) -> Ending {
  if timer.has_run_out() { :out_of_time(timer.notice) } else { ending }
}

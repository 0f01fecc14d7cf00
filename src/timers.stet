// Ends a job that has run for as long as its --max-run allows.
import io
import net
import ./families { Family }
import ./keeper

// A job that's being ended has this long between TERM and KILL.
pub const cleanup_time = 3s

const look_interval = 100ms

// `kill_at` is set once the job has been told to end.
pub type Timer {
  family: Family,
  limit: Duration?,
  started: MonotonicTime,
  kill_at: MonotonicTime? = none,
}

// Call this once the job has started.
pub fn Timer.new(limit: Duration?, family: Family) -> Timer {
  Timer { family, limit, started: Clock.monotonic() }
}

pub fn Timer.has_run_out(self) -> Bool { @kill_at is not none }

// How long its owner may wait before it calls `enforce` again.
pub fn Timer.rest(self) -> Duration {
  if @limit is none { forever } else { look_interval }
}

// Starts the job's last seconds.
pub fn Timer.run_out(edit self) { @kill_at = Clock.monotonic() + cleanup_time }

pub fn Timer.announce(self) { io.print_error("seats: this job has reached its --max-run") }

// A keeper passes its `line`, so that the wrapper knows too, and prints the message.
pub fn Timer.enforce(edit self, line: read net.Conn? = none) {
  if @kill_at is some(deadline) {
    // A process that's stopped can't save its work.
    if Clock.monotonic() < deadline { @family.resume() } else { @family.signal(:kill) }
  } else if @limit is some(limit) and Clock.monotonic() - @started >= limit {
    @run_out()
    if not (line is some(wrapper) and keeper.tell_time_is_up(wrapper)) { @announce() }
    @family.signal(:term)
  }
}

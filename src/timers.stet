// Ends a job that has run for as long as its --max-run allows.
import sockets
import ./families { Family }
import ./lines { KeeperEnd }
import ./notices { Notice }
import ./stopwatches { Look, Stopwatch }

// A job that's being ended has this long between TERM and KILL.
pub const cleanup_time = 3s

const look_interval = 100ms

// `resumes` is a queue of SIGCONT that nothing else reads. `kill_at` is set once the job has been
// told to end.
pub type Timer {
  pub readonly family: Family,
  resumes: read sockets.SignalQueue,
  limit: Duration?,
  stopwatch: Stopwatch? = none,
  kill_at: MonotonicTime? = none,
  pub readonly notice: Notice? = none,
}

// Call this once the job has started.
pub fn Timer.new(limit: Duration?, family: Family, resumes: sockets.SignalQueue) -> Timer {
  claim result.limit == limit and not result.has_run_out()

  var timer = Timer { family, resumes, limit }
  timer.watch()
  timer
}

// Counts the time since the last look, and goes on with a message that had to wait. A job with no
// limit isn't looked at.
pub fn Timer.watch(edit self) {
  claim @limit == old @limit
  claim if @limit is not none {
    if (old @stopwatch) is none { Stopwatch.new called } else { Stopwatch.add called }
  }

  claim before Stopwatch.new(look) { last Clock.monotonic returned now and look.at == now }
  claim before Stopwatch.add(_, look) { last Clock.monotonic returned now and look.at == now }

  if @limit is none { return }
  @try_to_print()

  // The clock is read again, since this program may have been stopped just after it was read.
  var at = Clock.monotonic(), was_continued = false
  while @resumes.next(wait: 0s) is not none {
    at = Clock.monotonic()
    was_continued = true
  }

  look = Look { at, state: @family.state(), was_continued }
  if edit @stopwatch is some(stopwatch) {
    stopwatch.add(look)
  } else {
    @stopwatch = Stopwatch(look)
  }
}

fn Timer.is_used_up(self) -> Bool {
  claim result == (@limit is some(limit) and @stopwatch is some(watch) and watch.used >= limit)

  // However the job has behaved, this is false until all of its time has passed.
  claim if result {
    @limit is some(limit) and @stopwatch is some(watch) and watch.elapsed() >= limit
  }

  @limit is some(limit) and @stopwatch is some(stopwatch) and stopwatch.used >= limit
}

pub fn Timer.has_run_out(self) -> Bool { @kill_at is not none }

pub fn Timer.time_left(self) -> Duration? { (try @limit) - (try @stopwatch).used }

// How long its owner may wait before it calls `watch` or `enforce` again.
pub fn Timer.rest(self) -> Duration {
  if @limit is none { forever } else { look_interval }
}

// Goes on with what's left of the job, once its keeper or helper has been killed.
pub fn Timer.follow_orphans(edit self) { @family.kind = :orphans }

// Starts the job's last seconds.
pub fn Timer.run_out(edit self) {
  claim last Clock.monotonic returned now and @kill_at == now + 3s

  @kill_at = Clock.monotonic() + cleanup_time
}

pub fn Timer.announce(edit self) {
  @notice = Notice("seats: this job has reached its --max-run")
  @try_to_print()
}

fn Timer.try_to_print(edit self) {
  if edit @notice is some(notice) { notice.try_to_print() }
}

// A keeper passes its `line`, so that the wrapper knows too, and prints the message.
pub fn Timer.enforce(edit self, line: read KeeperEnd? = none) {
  // A job is sent TERM once, just when its stopwatch has reached its limit, and never without one.
  claim @limit == old @limit
  claim @has_run_out() == ((old self).has_run_out() or Timer.run_out called)
  claim @has_run_out() == ((old self).has_run_out() or @is_used_up())
  claim Family.signal(signal: :term).calls.size
    == if @has_run_out() and not (old self).has_run_out() { 1 } else { 0 }

  // It has 3 s from then, and after those it's killed.
  claim if (old self).has_run_out() { @kill_at == old @kill_at }
  claim Family.signal(signal: :kill) called
    == (old @kill_at is some(deadline) and last Clock.monotonic returned now and now >= deadline)

  @watch()
  if @kill_at is some(deadline) {
    // A process that's stopped can't save its work.
    if Clock.monotonic() < deadline { @family.resume() } else { @family.signal(:kill) }
  } else if @is_used_up() {
    @run_out()
    if not (line is some(open) and open.tell(:time_is_up)) { @announce() }
    @family.signal(:term)
  }
}

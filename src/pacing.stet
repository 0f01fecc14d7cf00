// When a waiting job looks at the pool.
//
// A lock can only be waited for alone, so jobs have to poll. If each of a crowd looked whenever it
// woke, the pool would always be locked. So a look notes a rest in the file next_look, and jobs
// that wake during a rest go back to sleep.
import io
import tasks
import ./bells { Bell }
import ./pool { Turn }
import ./team_files

const file_name = "next_look"

// A job looks this often even in a crowd, to keep its record true.
const longest_pause = 10s

// A pool that has been locked for this long is reported as busy.
const longest_lockout = 15s

// The job looks at `look_by`, even during a rest. `locked_out_since` is when it began to find the
// pool locked.
pub type Pacer {
  pub readonly deadline: MonotonicTime,
  look_by: MonotonicTime,
  locked_out_since: MonotonicTime? = none,
  rests: io.File? = none,
  bell: Bell? = none,
}

pub fn Pacer.new(max_wait: Duration) -> Pacer {
  now = Clock.monotonic()
  Pacer { deadline: now + max_wait, look_by: now }
}

pub fn Pacer.install_bell(edit self, turn: Turn, id: Str) {
  if @bell is none { @bell = bells.install(turn, id) }
}

// Leaves the pool alone for four times as long as this turn has taken, within bounds.
pub fn Pacer.begin_rest(edit self, turn: Turn, turn_began: MonotonicTime) {
  if @rests is none { @rests = team_files.open_file(turn.folder, file_name) }
  rest = min(max((Clock.monotonic() - turn_began) * 4, 5ms), 200ms)
  ends = u64(Clock.monotonic_micros() + rest.micros())
  if @rests is some(file) { file.write_at(0, ends.le_bytes()) }
}

// When the latest rest ends, in microseconds. This is read outside a turn, so it's only a hint.
fn Pacer.rest_end(self) -> u64? {
  some(file) = @rests else return none
  (try (file.read_exact(0, 8) catch io.Error(_) { none })).le64(0)
}

// Notes that a look has had an answer, even if that's a failure.
pub fn Pacer.note_look(edit self, began: MonotonicTime) {
  @locked_out_since = none
  @look_by = began + longest_pause
  if began < @deadline { @look_by = min(@look_by, @deadline) }
}

// Notes that the pool was locked, and returns whether it has been for too long.
pub fn Pacer.note_lockout(edit self) -> Bool {
  now = Clock.monotonic()
  since = @locked_out_since else now
  @locked_out_since = since
  now - since >= longest_lockout
}

// Has the job look as soon as it can, even during a rest.
pub fn Pacer.hurry(edit self) { @look_by = Clock.monotonic() }

pub type Waking = rung | may_look | resting

// Sleeps for a moment, or until the job's bell rings.
pub fn Pacer.nap(self, is_crowded: Bool) -> Waking {
  var length = (100ms + Duration.from_ms(Random.below(100))) * (if is_crowded { 2 } else { 1 })
  until_look = @look_by - Clock.monotonic()
  if until_look > 0s { length = min(length, until_look) }
  match @bell {
    some(bell) => if bell.wait(length) { return :rung }
    none => _ = tasks.sleep(length)
  }

  is_resting = @rest_end() is some(end) and u64(Clock.monotonic_micros()) < end
  if is_resting and Clock.monotonic() < @look_by { :resting } else { :may_look }
}

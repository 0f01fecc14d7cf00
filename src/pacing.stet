// When a waiting job looks at the pool.
//
// A lock can only be waited for alone, so jobs have to poll. If each of a crowd looked whenever it
// woke, the pool would always be locked. So a look notes a rest in the file next_look, and jobs
// that wake during a rest go back to sleep.
import io
import tasks
import ./bells { Bell }
import ./pool { Turn }
import ./team_files

const file_name = "next_look"

// To keep its record true, a job goes without a look for at most 0.2 s for each job that's waiting,
// up to this.
const longest_pause = 10s

// A pool that has been locked for this long is reported as busy.
const longest_lockout = 15s

// The job looks at `look_by`, even during a rest. `crowd` is how many jobs it last found waiting.
// `naps` and `locked_out_since` go back to its last look.
pub type Pacer {
  pub readonly deadline: MonotonicTime,
  look_by: MonotonicTime,
  crowd: Int = 1,
  naps: Int = 0,
  locked_out_since: MonotonicTime? = none,
  rests: io.File? = none,
  bell: Bell? = none,
}

pub fn Pacer.new(max_wait: Duration) -> Pacer {
  now = Clock.monotonic()
  Pacer { deadline: now + max_wait, look_by: now }
}

pub fn Pacer.install_bell(edit self, turn: Turn, id: Str) {
  if @bell is none { @bell = bells.install(turn, id) }
}

// Leaves the pool alone for ten times as long as this turn has taken, within bounds.
pub fn Pacer.begin_rest(edit self, turn: Turn, turn_began: MonotonicTime, crowd: Int) {
  @crowd = max(crowd, 1)
  if @rests is none { @rests = team_files.open_file(turn.folder, file_name) }
  rest = min(max((Clock.monotonic() - turn_began) * 10, 5ms), 200ms)
  ends = u64(Clock.monotonic_micros() + rest.micros())
  if @rests is some(file) { file.write_at(0, ends.le_bytes()) }
}

// When the latest rest ends, in microseconds. This is read outside a turn, so it's only a hint.
fn Pacer.rest_end(self) -> u64? {
  some(file) = @rests else return none
  (try (file.read_exact(0, 8) catch io.Error(_) { none })).le64(0)
}

// Notes that a look has had an answer, even if that's a failure.
pub fn Pacer.note_look(edit self, began: MonotonicTime) {
  @naps = 0
  @locked_out_since = none
  @look_by = began + min(200ms * @crowd, longest_pause)
  if began < @deadline { @look_by = min(@look_by, @deadline) }
}

// Notes that the pool was locked, and returns whether it has been for too long.
pub fn Pacer.note_lockout(edit self) -> Bool {
  now = Clock.monotonic()
  since = @locked_out_since else now
  @locked_out_since = since
  now - since >= longest_lockout
}

// Has the job look as soon as it can, even during a rest.
pub fn Pacer.hurry(edit self) { @look_by = Clock.monotonic() }

pub type Waking = rung | may_look | resting

// Sleeps for a moment, or until the job's bell rings. A job that keeps missing its look is in a
// crowd, whose waking adds up, so it sleeps for longer.
pub fn Pacer.nap(edit self) -> Waking {
  @naps += 1
  ms = if @naps <= 3 { 100 + Random.below(100) } else { 300 + Random.below(200) }
  var length = Duration.from_ms(ms)
  until_look = @look_by - Clock.monotonic()
  if until_look > 0s { length = min(length, until_look) }
  match @bell {
    some(bell) => if bell.wait(length) { return :rung }
    none => _ = tasks.sleep(length)
  }

  is_resting = @rest_end() is some(end) and u64(Clock.monotonic_micros()) < end
  if is_resting and Clock.monotonic() < @look_by { :resting } else { :may_look }
}

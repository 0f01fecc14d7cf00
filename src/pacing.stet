// When a waiting job looks at the pool.
//
// A lock can only be waited for alone, so jobs have to poll. If each of a crowd looked whenever it
// woke, the pool would always be locked. So a look notes a rest in the file next_look, and jobs
// that wake during a rest go back to sleep.
import io
import tasks
import ./bells { Bell }
import ./pool { Turn }
import ./team_files

const file_name = "next_look"

// The file has two times, in microseconds, at these offsets.
const rest_end_at = 0
const last_start_at = 8

// A job's ticket may only have its wait up to its last look, so even a crowd's jobs look this
// often.
fn longest_pause(crowd: Int) -> Duration { min(max(100ms * crowd, 200ms), 10s) }

// A pool that has been locked for this long is reported as busy.
const longest_lockout = 15s

// The job looks at `look_by`, even during a rest. `crowd` is how many jobs it last found waiting.
// `naps` go back to its last look that worked, and `locked_out_since` to its last of any kind.
pub type Pacer {
  pub readonly deadline: MonotonicTime,
  look_by: MonotonicTime,
  crowd: Int = 1,
  naps: Int = 0,
  locked_out_since: MonotonicTime? = none,
  rests: io.File? = none,
  bell: Bell? = none,
}

pub fn Pacer.new(max_wait: Duration) -> Pacer {
  now = Clock.monotonic()
  Pacer { deadline: now + max_wait, look_by: now }
}

pub fn Pacer.install_bell(edit self, turn: Turn, id: Str) {
  if @bell is none { @bell = bells.install(turn, id) }
}

// Leaves the pool alone for several times as long as this turn has taken. While short jobs are
// passing through, a slot that's freed during a rest is idle for much of its time, so rests are
// shorter then.
pub fn Pacer.begin_rest(edit self, turn: Turn, turn_began: MonotonicTime, crowd: Int) {
  @naps = 0
  @crowd = crowd
  if @rests is none { @rests = team_files.open_file(turn.folder, file_name) }
  now = Clock.monotonic_micros()
  is_moving = @read_time(last_start_at) is some(start) and now - 1s.micros() <= start <= now
  rest = (Clock.monotonic() - turn_began) * (if is_moving { 3 } else { 15 })
  @write_time(rest_end_at, now + min(max(rest, 5ms), 200ms).micros())
}

pub fn Pacer.note_start(self) { @write_time(last_start_at, Clock.monotonic_micros()) }

fn Pacer.write_time(self, at: Size, micros: Int) {
  if @rests is some(file) { file.write_at(at, u64(micros).le_bytes()) }
}

// The file is read outside turns too, so it only gives hints.
fn Pacer.read_time(self, at: Size) -> Int? {
  some(file) = @rests else return none
  bytes = try (file.read_exact(at, 8) catch io.Error(_) { none })
  Int.of(try bytes.le64(0))
}

// Notes that a look has had an answer, even if that's a failure.
pub fn Pacer.note_look(edit self, began: MonotonicTime) {
  @locked_out_since = none
  @look_by = began + longest_pause(@crowd)
  if began < @deadline { @look_by = min(@look_by, @deadline) }
}

// Notes that the pool was locked, and returns whether it has been for too long.
pub fn Pacer.note_lockout(edit self) -> Bool {
  now = Clock.monotonic()
  since = @locked_out_since else now
  @locked_out_since = since
  now - since >= longest_lockout
}

// Has the job look as soon as it can, even during a rest.
pub fn Pacer.hurry(edit self) { @look_by = Clock.monotonic() }

pub type Waking = rung | may_look | resting

// Sleeps for a moment, or until the job's bell rings. A job that keeps missing its look is in a
// crowd, whose waking adds up, so it sleeps for longer.
pub fn Pacer.nap(edit self) -> Waking {
  @naps += 1
  ms = if @naps <= 3 { 100 + Random.below(100) } else { 300 + Random.below(200) }
  var length = Duration.from_ms(ms)
  until_look = @look_by - Clock.monotonic()
  if until_look > 0s { length = min(length, until_look) }
  match @bell {
    some(bell) => if bell.wait(length) { return :rung }
    none => _ = tasks.sleep(length)
  }

  is_resting = @read_time(rest_end_at) is some(end) and Clock.monotonic_micros() < end
  if is_resting and Clock.monotonic() < @look_by { :resting } else { :may_look }
}

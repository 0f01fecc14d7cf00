// When a waiting job looks at the pool.
//
// A lock can only be waited for alone, so jobs have to poll. If each of a crowd looked whenever it
// woke, the pool would always be locked. So a look notes a rest in the file next_look, and jobs
// that wake during a rest go back to sleep.
import io
import tasks
import ./bells { Bell }
import ./instants { Instant }
import ./pool { Turn }
import ./team_files

const file_name = "next_look"

// The file has two instants, at these offsets.
const rest_end_at = 0
const last_start_at = 8

// Unless its shortages change, a job only saves its ticket at a look, so even a crowd's jobs look
// this often.
fn longest_pause(crowd: Int) -> Duration { min(max(100ms * crowd, 200ms), 10s) }

// A pool that has been locked for this long is reported as busy.
const longest_lockout = 15s

// The job looks at `look_by`, even during a rest. `crowd` is how many jobs it last found waiting.
// `naps` go back to its last look that worked, and `locked_out_since` to its last of any kind.
pub type Pacer {
  pub readonly deadline: Instant,
  look_by: Instant,
  crowd: Int = 1,
  naps: Int = 0,
  locked_out_since: Instant? = none,
  rests: io.File? = none,
  bell: Bell? = none,
}

pub fn Pacer.new(max_wait: Duration) -> Pacer {
  now = instants.now()
  Pacer { deadline: now.plus(max_wait), look_by: now }
}

pub fn Pacer.install_bell(edit self, turn: Turn, id: Str) {
  if @bell is none { @bell = bells.install(turn, id) }
}

// Leaves the pool alone for several times as long as this turn has taken. While short jobs are
// passing through, a slot that's freed during a rest is idle for much of its time, so rests are
// shorter then.
pub fn Pacer.begin_rest(edit self, turn: Turn, turn_began: Instant, crowd: Int) {
  @naps = 0
  @crowd = crowd
  if @rests is none { @rests = team_files.open_file(turn.folder, file_name) }
  last_start = @read_time(last_start_at)
  now = instants.now()
  is_moving = last_start is some(start) and now.plus(-1s) <= start <= now
  rest = now.since(turn_began) * (if is_moving { 3 } else { 15 })
  @write_time(rest_end_at, now.plus(min(max(rest, 5ms), 200ms)))
}

pub fn Pacer.note_start(self) { @write_time(last_start_at, instants.now()) }

fn Pacer.write_time(self, at: Size, time: Instant) {
  if @rests is some(file) { file.write_at(at, time.encode()) }
}

// The file is read outside turns too, so it only gives hints.
fn Pacer.read_time(self, at: Size) -> Instant? {
  some(file) = @rests else return none
  bytes = try (file.read_exact(at, instants.encoded_size) catch io.Error(_) { none })
  instants.decode(bytes, 0)
}

// Notes that a look has had an answer, even if that's a failure.
pub fn Pacer.note_look(edit self, began: Instant) {
  @locked_out_since = none
  @look_by = began.plus(longest_pause(@crowd))
  if began < @deadline { @look_by = min(@look_by, @deadline) }
}

// Notes that the pool was locked, and returns whether it has been for too long.
pub fn Pacer.note_lockout(edit self) -> Bool {
  now = instants.now()
  first = @locked_out_since else now
  @locked_out_since = first
  now.since(first) >= longest_lockout
}

// Has the job look as soon as it can, even during a rest.
pub fn Pacer.hurry(edit self) { @look_by = instants.now() }

pub type Waking = rung | may_look | resting

// Sleeps for a moment, or until the job's bell rings. A job that keeps missing its look is in a
// crowd, whose waking adds up, so it sleeps for longer.
pub fn Pacer.nap(edit self) -> Waking {
  @naps += 1
  ms = if @naps <= 3 { 100 + Random.below(100) } else { 300 + Random.below(200) }
  var length = Duration.from_ms(ms)
  until_look = @look_by.since(instants.now())
  if until_look > 0s { length = min(length, until_look) }
  match @bell {
    some(bell) => if bell.wait(length) { return :rung }
    none => _ = tasks.sleep(length)
  }

  is_resting = @read_time(rest_end_at) is some(end) and instants.now() < end
  if is_resting and instants.now() < @look_by { :resting } else { :may_look }
}

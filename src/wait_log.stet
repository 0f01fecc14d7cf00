// Where waits are kept.
//
// A waiting job has a ticket in waiting/, which it keeps locked and rewrites at each look, and
// whenever a bulletin changes its shortages. So its wait is on record even if it's killed. Later
// jobs that have to wait move the tickets that nobody holds to waits.jsonl. The job also touches
// its ticket whenever it wakes, which shows the others that it hasn't been suspended.
import codec
import io
import json
import ./bulletins { Sighting }
import ./instants { Instant }
import ./pool { Turn }
import ./slots { Request }
import ./team_files
import ./waits { Wait }

const tickets_name = "waiting"
const log_name = "waits.jsonl"

// A job looks more often than this, so after a longer gap it has been suspended and not waiting.
const longest_gap = 30s

// A search for finished tickets ends after this many that are held. If each job of a sweep read all
// the others', they would keep the pool locked for minutes.
const max_tickets_passed = 8

// A job wakes at least every 0.5 s. One whose ticket is older than this is passed over.
const longest_silence = 1.25s

// A job checks its ticket's age a moment before it renews it, and another may pass it over in
// between. So it assumes that it was passed over if it came within this much of that.
const touch_margin = 250ms

data Ticket { name: Text, record: List<u8>, is_held: Bool }

fn is_locked(ticket: io.File) -> Bool {
  ticket.lock(0s, shared: true) catch io.Error { reason: :busy, .. } { return true }
  false
}

// The wall clock, which a file's time comes from, may be set either way.
fn time_since_touch(ticket: io.File) -> Duration {
  elapsed = Clock.now() - ticket.stat().modified.moment()
  max(elapsed, -elapsed)
}

pub type Presence = present | silent | gone

// A job whose ticket can't be read counts as gone, or it could hold up the team for ever.
pub fn presence_of(turn: Turn, id: Str) -> Presence {
  {
    ticket = turn.folder.open("{tickets_name}/{id}")
    if not is_locked(ticket) { return :gone }
    if time_since_touch(ticket) > longest_silence { :silent } else { :present }
  } catch io.Error(_) {
    :gone
  }
}

fn read_ticket(folder: io.Folder, name: Str) -> Ticket {
  file = folder.open(name)
  is_held = is_locked(file)

  // Its job may be rewriting it right now.
  var contents = file.read_all()
  while is_held {
    again = file.read_all()
    if again == contents { break }
    contents = again
  }

  // What follows the first line is left over from a longer version.
  Ticket { name, record: contents.cut('\n').0, is_held }
}

fn read_tickets(turn: Turn) -> List<Ticket> {
  folder = team_files.open_folder(turn.folder, tickets_name)
  team_files.list_names(folder).map(name => read_ticket(folder, name))
}

// The finished tickets that come next after `id`. Ids are random, so each is found before long.
fn finished_after(turn: Turn, id: Str) -> List<Ticket> {
  folder = team_files.open_folder(turn.folder, tickets_name)
  names = team_files.list_names(folder)
  first = names.partition_point(name => name <= id)
  var finished = List<Ticket>(), passed = 0
  for name in names[first..] + names[..first] {
    if passed == max_tickets_passed { break }
    ticket = read_ticket(folder, name)
    if ticket.is_held { passed += 1 } else { finished.push(ticket) }
  }

  finished
}

// A crash between the two steps leaves a wait in both places, so readers go by its id.
fn archive(turn: Turn, finished: [Ticket]) {
  if finished.is_empty() { return }

  _ = team_files.open_file(turn.folder, log_name)
  turn.folder.append_lines(log_name, finished.flat_map(ticket => concat([ticket.record, "\n"])))
  for ticket in finished {
    turn.folder.remove("{tickets_name}/{ticket.name}", durable: false)
  }
}

// Keeps one job's ticket up to date. Dropping it ends the wait.
pub type Recorder { wait: Wait, ticket: io.File?, known_until: Instant, has_missed_look: Bool }

pub fn Recorder.new(request: Request) -> Recorder {
  wait = Wait { id: codec.hex(Random.bytes(8)), request, began: Clock.now(), stretches: [] }
  Recorder { wait, ticket: none, known_until: 0, has_missed_look: true }
}

pub fn Recorder.id(self) -> Text { @wait.id }
pub fn Recorder.has_ticket(self) -> Bool { @ticket is not none }

// Records a look that left the job waiting. If nothing was short, it's waiting for its turn.
pub fn Recorder.record(edit self, turn: Turn, sighting: Sighting) {
  claim before Wait.observe(_, _, noted) { noted == sighting.shortages }

  @note(sighting)
  @write_ticket(turn)
}

// Records the look that ended the wait. The log only keeps the time when something was short, so a
// job that had none leaves no record.
pub fn Recorder.finish(edit self, turn: Turn, at: Instant) {
  claim before Wait.observe(_, _, noted) { noted.is_empty() }

  @note(Sighting { at, shortages: [] })
  @wait.stretches.retain(stretch => not stretch.shortages.is_empty())
  if not @wait.stretches.is_empty() { @write_ticket(turn) }
}

fn Recorder.write_ticket(edit self, turn: Turn) {
  is_new = @ticket is none
  if is_new { @ticket = open_ticket(turn, @wait.id) }
  @save()
  if is_new { archive(turn, finished_after(turn, @wait.id)) }
}

// Records what another job's look found, if that's news. This needs no turn.
pub fn Recorder.hear(edit self, sighting: Sighting) {
  claim before Wait.observe(_, _, noted) { noted == sighting.shortages }

  if sighting.at <= @known_until { return }
  has_changed = sighting.shortages != @wait.shortages()
  @note(sighting)
  if has_changed {
    @save() catch io.Error(_) {}  // The job's next look tries again, and reports a failure.
  }
}

fn Recorder.note(edit self, sighting: Sighting) {
  gap = sighting.at.since(@known_until)
  @wait.observe(if @has_missed_look or gap > longest_gap { 0s } else { gap }, sighting.shortages)
  @known_until = sighting.at
  @has_missed_look = false
}

pub fn Recorder.save(self) {
  if @ticket is some(file) { file.write_at(0, "{json.encode(@wait)}\n") }
}

// Notes that the pool couldn't be looked at, so that no shortage is blamed for this time.
pub fn Recorder.miss_look(edit self) {
  @known_until = instants.now()
  @has_missed_look = true
}

// Renews the ticket's time, by writing the byte that it already starts with. Returns false if the
// job may have been passed over since the last touch.
pub fn Recorder.touch(self) -> Bool {
  some(file) = @ticket else return true
  {
    was_fresh = time_since_touch(file) < longest_silence - touch_margin
    file.write_at(0, "\{")
    was_fresh
  } catch io.Error(_) {
    false
  }
}

fn open_ticket(turn: Turn, id: Str) -> io.File {
  file = team_files.open_file(team_files.open_folder(turn.folder, tickets_name), id)
  file.lock(0s)
  file
}

// The jobs that are waiting now.
pub fn current(turn: Turn) -> List<Wait> {
  read_tickets(turn).filter(ticket => ticket.is_held).filter_map(ticket => decode(ticket.record))
}

// Returns none for a record that's damaged, as by a power cut or a full disk.
fn decode(record: [u8]) -> Wait? {
  json.decode_saved<Wait>(record) catch _ { return none }
}

// Every wait so far. The log only grows, so its first `log_size` bytes can be read after the turn.
pub type History { tickets: List<Ticket>, log: io.File, log_size: Size }

pub fn history(turn: Turn) -> History {
  log = team_files.open_file(turn.folder, log_name)
  History { tickets: read_tickets(turn), log_size: log.size(), log }
}

// Passes each wait to `visit`, and returns how many records were damaged.
pub fn History.each_wait(self, visit: fn(Wait)) -> Int {
  var damaged = 0
  @each_record(record => {
    if decode(record) is some(wait) { visit(wait) } else { damaged += 1 }
  })

  damaged
}

fn History.each_record(self, visit: fn([u8])) {
  @log.reader(max_bytes: @log_size).each_line(line => visit(line))
  for ticket in @tickets { visit(ticket.record) }
}

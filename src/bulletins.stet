// Tells each waiting job what it's short of, since a job in a crowd seldom gets to look for itself.
//
// Several times a second, whoever is looking at the pool rewrites the file `bulletin`, and the
// others read it whenever they wake, without a turn. After a header, it has a line for each list of
// shortages: the ids of the jobs that have it, a tab, and the list as JSON.
import crc
import io
import json { Json }
import unix
import ./decisions { Shortage }
import ./forecasts
import ./instants { Instant }
import ./pool { Turn }
import ./queues { Queue }
import ./slots { Stock }
import ./team_files

const file_name = "bulletin"
const interval = 200ms

// A forecast repeats the searches of the jobs that are about to start, which may be slow. So it's
// cut short after this much work, and the next bulletin is put off for several times its cost.
const longest_forecast = 20ms
const rest_per_cost = 10

// `checksum` is that of the lines. It shows whether they've changed, or were read half written.
data Header { seen_at: Instant, next_at: Instant, checksum: u32 }

const header_size = 20

fn Header.encode(self) -> List<u8> {
  concat([@seen_at.encode(), @next_at.encode(), @checksum.le_bytes()])
}

fn read_header(file: io.File) -> Header? {
  bytes = try file.read_exact(0, header_size)
  Header {
    seen_at: try instants.decode(bytes, 0),
    next_at: try instants.decode(bytes, 8),
    checksum: try bytes.le32(16),
  }
}

data Finding { shortages: List<Shortage> }
Finding is Json { is_saved = true }

// What a job was short of at this time.
pub data Sighting { at: Instant, shortages: List<Shortage> }

// One job's access to the bulletin. `known` is the checksum that it last read, and its line there.
pub type Board { id: Text, file: io.File? = none, known: (u32, Finding?)? = none }

pub fn Board.new(id: Str) -> Board { Board { id } }

// A busy machine stretches the time on the clock, but not this.
fn work_done() -> Duration { 1us * (Process.read_clock(:thread) / 1000) }

// Writes a new bulletin if one is due. `stocks` were found no earlier than `seen_at`.
pub fn Board.publish(edit self, turn: Turn, queue: Queue, stocks: [Stock], seen_at: Instant) {
  if queue.places.is_empty() { return }
  if @file is none { @file = team_files.open_file(turn.folder, file_name) }
  some(file) = @file else panic("it was just opened")

  // The clock starts again with the machine, so a bulletin may seem yet to come.
  if read_header(file) is some(last) and last.seen_at <= seen_at < last.next_at { return }

  began = work_done()
  forecast = forecasts.for_all(
    queue,
    copy stocks,
    instants.now(),
    () => work_done() - began < longest_forecast,
  )
  lines = format_lines(forecast)
  next_at = seen_at.plus(max(interval, (work_done() - began) * rest_per_cost))
  header = Header { seen_at, next_at, checksum: crc.crc32(0, lines) }
  file.write_at(0, concat([header.encode(), lines]))
  file.resize(header_size + lines.size)
}

fn format_lines(forecast: Map<List<Shortage>, List<Text>>) -> Text {
  forecast
    .map((shortages, ids) => "{ids.join(" ")}\t{json.encode(Finding { shortages })}\n")
    .join("")
}

// Returns none if the bulletin doesn't have this job, or can't be read just now.
pub fn Board.latest(edit self) -> Sighting? {
  some(file) = @file else return none
  header = try (read_header(file) catch io.Error(_) { none })
  if header.seen_at > instants.now() { return none }
  if @known?.0 != header.checksum {
    contents = file.read_all() catch io.Error(_) { return none }
    lines = try contents.slice(header_size, contents.size)
    if crc.crc32(0, lines) != header.checksum { return none }
    @known = (header.checksum, find(lines, @id))
  }

  Sighting { at: header.seen_at, shortages: (try (try @known).1).shortages }
}

fn find(lines: [u8], id: Str) -> Finding? {
  rest = lines[(try lines.find_bytes(id))..]
  json.decode_saved<Finding>((try rest.cut('\t').1).cut('\n').0) catch json.Error(_) { return none }
}

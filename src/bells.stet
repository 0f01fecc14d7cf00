// Wakes the job whose turn has come, so that a slot isn't left idle while that job sleeps.
//
// A waiting job's *bell* is a named pipe in bells/. It only saves time, since a job that has none
// or misses a ring finds its turn at its next look.
import exec
import file_details
import io
import net
import tasks
import unix { FileControl }
import ./pool { Turn }
import ./team_files

const folder_name = "bells"

pub type Bell { pipe: net.Conn }

// With both ends open, a read never finds the pipe closed, and nor does a write.
fn open_pipe(turn: Turn, id: Str) -> net.Conn? {
  :ok(pipe) = Exec.open_stream("{turn.path}/bells/{id}", :both) else return none
  pipe
}

// Returns none if the disk can't make a pipe.
pub fn install(turn: Turn, id: Str) -> Bell? {
  folder = team_files.open_folder(turn.folder, folder_name)
  if FileControl.make_pipe_in(folder.handle, id, 0o600) is not :done { return none }
  team = file_details.metadata_of(folder)
  file_details.set_metadata(folder, id, mode: team.mode & 0o666)

  // An owner who isn't in the folder's group can't give it anything.
  file_details.set_metadata(folder, id, group: team.group) catch io.Error { reason: :denied, .. } {}
  Bell { pipe: try open_pipe(turn, id) }
}

// A pipe that's full has been rung already.
pub fn ring(turn: Turn, id: Str) {
  if open_pipe(turn, id) is some(pipe) { _ = tasks.limit_waits(1ms, () => Net.write(pipe, [0])) }
}

// Returns whether the bell rang within this time.
pub fn Bell.wait(self, length: Duration) -> Bool {
  var rings = List<u8>()
  tasks.limit_waits(length, () => Net.read(@pipe, edit rings, 256)) is :ok(_)
}

pub fn remove(turn: Turn, id: Str) { turn.folder.remove("{folder_name}/{id}", durable: false) }

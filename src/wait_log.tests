import file_details
import random
import system { FakeDisk }
import ./decisions { Shortage }
import ./fake_pools { new_turn, one_mesh, purchase }
import ./slots { Owner }

with Fs, Disk, FileInfo, FileControl = FakeDisk.new()

fn short_of_mesh() -> Sighting {
  Sighting { at: instants.now(), shortages: [Shortage { feature: "mesh", cause: :in_use }] }
}

// A wait that goes on until the result is dropped.
fn begin_wait(turn: Turn) -> Recorder {
  var recorder =
    Recorder(Request { owner: Owner { engineer: "ann" }, mode: :batch, needs: ["mesh"] })
  recorder.record(turn, short_of_mesh())
  recorder
}

fn files_opened_by(work: fn() fails io.Error) -> Int {
  before = Disk.open.calls.size
  work()
  Disk.open.calls.size - before
}

test "the hundredth job of a sweep opens no more files to wait than the twentieth" {
  turn = new_turn()
  var sweep = List<Recorder>(), costs = List<Int>()
  for _ in 0..100 {
    costs.push(files_opened_by(() => sweep.push(begin_wait(turn))))
  }

  expect costs[99] <= costs[19]
}

fn ticket_count() -> Int { io.list_names("pool/waiting").size }

test "as waits come and go, each look is short, tickets don't pile up and none is lost" (
  seed: u64,
) {
  var rng = random.new(seed)
  turn = new_turn()
  crowd = 1 + rng.below(50)
  var waiting: List<Recorder> = [begin_wait(turn)], begun = 1
  for _ in 0..200 {
    if waiting.size > crowd { _ = waiting.remove(rng.below(waiting.size)) }

    // A look may only take longer for the finished waits that it moves, which happens once to each.
    tickets_before = ticket_count()
    opened = files_opened_by(() => {
      if rng.below(4) == 0 {
        waiting[rng.below(waiting.size)].record(turn, short_of_mesh())
      } else {
        waiting.push(begin_wait(turn))
        begun += 1
      }
    })

    expect opened <= 25 + 2 * (tickets_before + 1 - ticket_count())
    expect ticket_count() <= 2 * crowd + 10
  }

  var ids = List<Text>()
  expect history(turn).each_wait(wait => ids.push(wait.id)) == 0
  expect ids.size == begun and Set.of(ids).size == begun
  expect current(turn).size == waiting.size
}

test "a ticket that was left half made is passed over" {
  turn = new_turn()
  _wait = begin_wait(turn)
  Fs.files["pool/waiting/.draft"] = []
  Fs.denied = ["pool/waiting/.draft"]  // Its maker hadn't yet opened it to the team.
  expect current(turn).size == 1
  expect history(turn).each_wait(_ => {}) == 0
}

test "wherever a job's first wait breaks off, the rest of the team can use the pool" {
  purchase([one_mesh])
  file_details.chmod("pool", 0o770)
  Fs.default_umask = 0o077
  first_failure = Fs.changes_tried + each(0..30)
  Fs.failing_changes = List.filled_by(100, later => first_failure + later)
  _ = begin_wait(new_turn()) catch io.Error(_) {}

  // The fake only enforces an owner's rights, so take away those that the group lacks.
  Fs.failing_changes = []
  folder = io.Folder.open_to_edit("pool")
  for entry in folder.walk(enter: _ => true) {
    details = file_details.metadata_in(folder, entry.name) else panic("it was just listed")
    if (details.mode & 0o040) == 0 { file_details.set_metadata(folder, entry.name, mode: 0) }
  }

  turn = new_turn()
  expect current(turn).is_empty()
  var records = 0
  damaged = history(turn).each_wait(_ => { records += 1 })
  expect records + damaged == io.list_names("pool/waiting").count(name => not name.starts_with("."))
}

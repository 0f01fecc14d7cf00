import system { FakeDisk }
import ./slots { Owner }

with Fs, Disk, FileInfo, FileControl = FakeDisk.new()

const short_of_mesh: List<Shortage> = [Shortage { feature: "mesh", cause: :in_use }]

fn new_turn() -> Turn {
  if not io.exists("pool") {
    io.make_folders("pool")
    io.save("pool/licenses.json", `{"allowances": []}`)
  }

  pool.take_turn("pool")
}

// A wait that goes on until the result is dropped.
fn begin_wait(turn: Turn) -> Recorder {
  var recorder =
    Recorder(Request { owner: Owner { engineer: "ann" }, mode: :batch, needs: ["mesh"] })
  recorder.record(turn, short_of_mesh)
  recorder
}

fn files_opened_by(work: fn() fails io.Error) -> Int {
  before = Disk.open.calls.size
  work()
  Disk.open.calls.size - before
}

test "the hundredth job of a sweep opens no more files to wait than the twentieth" {
  turn = new_turn()
  var sweep = List<Recorder>(), costs = List<Int>()
  for _ in 0..100 {
    costs.push(files_opened_by(() => sweep.push(begin_wait(turn))))
  }

  expect costs[99] <= costs[19]
}

import system { FakeDisk }
import tasks
import unix { FakeProcess }
import ./fake_pools
import ./queues { Place }
import ./slots { Owner, Request }

with Fs, Disk, FileInfo, FileControl = FakeDisk.new(), Process = FakeProcess.new()

const request = Request { owner: Owner { engineer: "ann" }, mode: :batch, needs: ["mesh"] }
const short_of_mesh: List<Shortage> = [Shortage { feature: "mesh", cause: :in_use }]

// These jobs are waiting, in this order, for one free slot.
fn publish(edit board: Board, ids: [Str], seen_at: Instant) {
  turn = fake_pools.new_turn()
  places = List.filled_by(ids.size, at => Place { id: ids[at], request, arrived: Instant(at) })
  board.publish(turn, Queue { places }, turn.stocks(), seen_at)
}

test "a job reads its own line of the latest bulletin" {
  var board = Board("02")
  publish(edit board, ["01", "02"], instants.now())
  expect board.latest()?.shortages == short_of_mesh

  _ = tasks.sleep(200ms)
  now = instants.now()
  publish(edit board, ["02", "03"], now)
  expect board.latest() == Sighting { at: now, shortages: [] }

  _ = tasks.sleep(200ms)
  publish(edit board, ["03"], instants.now())
  expect board.latest() is none
}

test "a bulletin that's half written, or from before a restart, is ignored and then replaced" {
  var board = Board("02")
  is_torn = each(false, true)
  publish(edit board, ["01", "02"], instants.now().plus(if is_torn { 0s } else { 1h }))
  if is_torn {
    io.open_to_write("pool/bulletin").write_at(header_size, "02")
  }

  expect board.latest() is none

  _ = tasks.sleep(200ms)
  publish(edit board, ["01", "02"], instants.now())
  expect board.latest()?.shortages == short_of_mesh
}

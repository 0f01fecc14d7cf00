import system { FakeDisk }
import ./fake_pools

with Fs, Disk, FileInfo, FileControl = FakeDisk.new()

// Has a job look at the pool for this long.
fn look(edit pacer: Pacer, length: Duration, crowd: Int = 1) {
  fake_pools.purchase([])  // This takes time, which is no part of the look.
  began = instants.now()
  _ = tasks.sleep(length)
  pacer.begin_rest(fake_pools.new_turn(), began, crowd)
  pacer.note_look(began)
}

// How long a job goes without a look, while another's keep the pool resting.
fn time_to_next_look(max_wait: Duration, crowd: Int) -> Duration {
  began = Clock.monotonic()
  tasks.cancel_when(
    () => {
      var pacer = Pacer(max_wait)
      look(edit pacer, 0s, crowd) catch e { panic("{e}") }
      while pacer.nap() == :resting {}
      Clock.monotonic() - began
    },
    () => {
      var other = Pacer(forever)
      _ = tasks.sleep(20ms)
      while not tasks.is_canceled() {
        look(edit other, 50ms) catch _ {}
      }
    },
  )
}

test "a job that's alone looks again within 0.2 s" {
  var pacer = Pacer(forever)
  look(edit pacer, 1ms)
  began = Clock.monotonic()
  expect pacer.nap() == :may_look
  expect 100ms <= Clock.monotonic() - began <= 200ms
}

test "a job in a crowd still looks in time for its record, and at its deadline" {
  (max_wait, crowd, expected) = each((forever, 10, 1s), (forever, 1000, 10s), (3s, 1000, 3s))
  expect expected <= time_to_next_look(max_wait, crowd) <= expected + 50ms
}

// How long the pool rests after a look of 10 ms.
fn rest_after_look(edit pacer: Pacer) -> Duration {
  look(edit pacer, 10ms)
  end = pacer.read_time(rest_end_at) else panic("a look begins a rest")
  end.since(instants.now())
}

test "rests are short just while jobs are starting" {
  var pacer = Pacer(forever)
  expect rest_after_look(edit pacer) >= 140ms
  pacer.note_start()
  expect rest_after_look(edit pacer) <= 70ms
  _ = tasks.sleep(1s)
  expect rest_after_look(edit pacer) >= 140ms
}

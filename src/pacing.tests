import system { FakeDisk }

with Fs, Disk, FileInfo, FileControl = FakeDisk.new()

// Has a job look at the pool for this long.
fn look(edit pacer: Pacer, length: Duration) {
  io.make_folders("pool")
  io.save("pool/licenses.json", `{"allowances": []}`)
  began = Clock.monotonic()
  _ = tasks.sleep(length)
  pacer.begin_rest(pool.take_turn("pool"), began)
  pacer.note_look(began)
}

// How long a job goes without a look, while another's keep the pool resting.
fn time_to_next_look(max_wait: Duration) -> Duration {
  began = Clock.monotonic()
  var pacer = Pacer(max_wait), other = Pacer(forever)
  look(edit pacer, 0s)
  loop {
    look(edit other, 50ms)
    if pacer.nap(is_crowded: false) == :may_look { return Clock.monotonic() - began }
  }
}

test "a job that's alone looks again within 0.2 s" {
  var pacer = Pacer(forever)
  look(edit pacer, 1ms)
  began = Clock.monotonic()
  expect pacer.nap(is_crowded: false) == :may_look
  expect 100ms <= Clock.monotonic() - began <= 200ms
}

test "a job in a crowd still looks every 10 s, and at its deadline" {
  (max_wait, expected) = each((forever, 10s), (3s, 3s))
  expect expected <= time_to_next_look(max_wait) <= expected + 250ms
}

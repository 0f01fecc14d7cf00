// The time that's used over these states, seen a tenth of a second apart.
fn used_over(states: [State]) -> Duration {
  var at = Clock.monotonic()
  var stopwatch = Stopwatch(Look { at, state: states[0], was_continued: false })
  for state in states[1..] {
    at += 100ms
    stopwatch.add(Look { at, state, was_continued: false })
  }

  stopwatch.used
}

fn stopped_beside(pid: Int, cpu_time: Int) -> State {
  :stopped([Work { pid: 7, cpu_time: 3 }, Work { pid, cpu_time }])
}

test "the time before and after a suspension adds up" {
  pause: State = each(:suspended, stopped_beside(8, 0))
  expect used_over([:running, :running, pause, pause, pause, :running, :running, :running]) == 300ms
}

test "a job whose first process is stopped uses time while another works" {
  expect used_over([stopped_beside(8, 0), stopped_beside(8, 10), stopped_beside(9, 10)]) == 200ms
}

test "a late look counts in full, unless this program may have been suspended" {
  (gap, was_continued, used) = each((900ms, false, 900ms), (900ms, true, 0s), (2h, false, 0s))
  began = Clock.monotonic()
  var stopwatch = Stopwatch(Look { at: began, state: :running, was_continued: false })
  stopwatch.add(Look { at: began + gap, state: :running, was_continued })
  expect stopwatch.used == used
}

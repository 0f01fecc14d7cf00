// Adds up how long a job has run, from looks at its processes. Linux doesn't say for how long a
// process was stopped, so the time between two looks only counts if they show that the job ran.

// `cpu_time` includes the children that the process has waited for.
pub data Work { pid: Int, cpu_time: Int }

// A job is `stopped` if its first process is, and then its other processes may still be working.
pub type State = running | stopped(List<Work>) | suspended

// `was_continued` says that this program was itself resumed since the look before.
pub data Look { at: MonotonicTime, state: State, was_continued: Bool }

// A container that's paused gets no SIGCONT, so it only shows as a gap between looks.
const longest_gap = 1s

pub type Stopwatch { pub readonly used: Duration, pub readonly started: MonotonicTime, last: Look }
  // A job is never charged more time than has passed.
  claim 0s <= @used <= @last.at - @started

pub fn Stopwatch.new(take first: Look) -> Stopwatch {
  claim result.used == 0s and result.started == first.at

  Stopwatch { used: 0s, started: first.at, last: first }
}

pub spec fn Stopwatch.elapsed(self) -> Duration { @last.at - @started }

fn ran_between(earlier: Look, later: Look) -> Bool {
  if later.was_continued or later.at - earlier.at > longest_gap { return false }
  match earlier.state {
    :running => later.state is :running
    :stopped(before) => later.state is :stopped(after) and before != after
    :suspended => false
  }
}

pub fn Stopwatch.add(edit self, take look: Look) {
  require look.at >= @last.at

  // No time is charged if either look found the job suspended, or stopped with nothing working.
  spec earlier = old @last
  claim if look.was_continued
      or earlier.state is :suspended
      or look.state is :suspended
      or (earlier.state is :running) != (look.state is :running)
      or (earlier.state is :stopped(_) and earlier.state == look.state) {
    @used == old @used
  }

  // A job that runs on is charged all of its time, so long as it's looked at every second.
  claim if earlier.state is :running
      and look.state is :running
      and not look.was_continued
      and look.at - earlier.at <= 1s {
    @used == old @used + (look.at - earlier.at)
  }

  claim @started == old @started and @last == look

  if ran_between(@last, look) { @used += look.at - @last.at }
  @last = look
}

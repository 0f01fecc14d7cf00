// The record of one job's wait: how long it spent short of what.
import json { Json }
import time
import ./decisions { Shortage }
import ./slots { Request }

// All the time during which a job had exactly these shortages. With none, it waited for its turn.
pub data Stretch { shortages: List<Shortage>, length: time.Milliseconds }

// The last of `stretches` is the one that the job was in at its latest news, which comes from a
// look of its own or from a bulletin.
pub data Wait { id: Text, request: Request, began: Moment, stretches: List<Stretch> }

pub Wait is Json { is_saved = true }

// How long the job's shortages were ones that `matches` accepts.
pub fn Wait.time_when(self, matches: fn([Shortage]) -> Bool) -> Duration {
  var total = 0s
  for stretch in @stretches {
    if matches(stretch.shortages) { total += stretch.length }
  }

  total
}

pub spec fn Wait.was_short_of(self, shortage: Shortage) -> Bool {
  any stretch in @stretches { stretch.shortages.has(shortage) }
}

pub fn Wait.length(self) -> Duration { @time_when(_ => true) }

pub fn Wait.shortages(self) -> List<Shortage> { @stretches.last()?.shortages else [] }

// Nobody knows when a shortage ended, so it's blamed for at most this long after it was last seen.
const longest_doubt = 1s

// Notes what's short, `elapsed` after that was last seen.
pub fn Wait.observe(edit self, elapsed: Duration, shortages: [Shortage]) {
  // However late this comes, a shortage that has ended is blamed for no more than 1 s of it.
  claim before Wait.advance(wait, length, _) {
    (length <= 1s and Wait.advance never returned _)
      or every shortage in wait.shortages() { shortages.has(shortage) }
  }

  claim @shortages() == shortages
  claim every shortage: Shortage {
    @was_short_of(shortage) == ((old self).was_short_of(shortage) or shortages.has(shortage))
  }

  if elapsed <= longest_doubt { return @advance(elapsed, shortages) }
  @advance(longest_doubt, @shortages().filter(shortage => shortages.has(shortage)))
  @advance(elapsed - longest_doubt, shortages)
}

// Blames the time since the latest news on what was short then, and notes what's short now.
pub fn Wait.advance(edit self, elapsed: Duration, shortages: [Shortage]) {
  claim every shortage: Shortage {
    @was_short_of(shortage) == ((old self).was_short_of(shortage) or shortages.has(shortage))
  }

  claim @shortages() == shortages

  if edit @stretches.last() is some(current) { current.length += elapsed }
  next = match @stretches.find_where(stretch => stretch.shortages == shortages) {
    some(at) => @stretches.remove(at)
    none => Stretch { shortages, length: 0s }
  }

  @stretches.push(next)
}

test "time is blamed on what was short when it began, and repeats are merged" {
  mesh: List<Shortage> = [Shortage { feature: "mesh", cause: :in_use }]
  both = mesh + [Shortage { feature: "aging", cause: :set_aside }]
  request = Request {
    owner: slots.Owner { engineer: "ann" },
    mode: :batch,
    needs: ["mesh", "aging"],
  }

  var wait = Wait { id: "1", request, began: Moment.epoch(), stretches: [] }
  wait.advance(0s, mesh)
  wait.advance(1s, both)
  wait.advance(20s, mesh)
  wait.advance(300s, [])
  expect wait.stretches == [
    Stretch { shortages: both, length: 20s },
    Stretch { shortages: mesh, length: 301s },
    Stretch { shortages: [], length: 0s },
  ]
  expect wait.length() == 321s

  // After a long gap, only what's still short is blamed for all of it.
  wait.observe(0s, both)
  wait.observe(9s, mesh)
  expect wait.time_when(short => short == both) == 21s and wait.length() == 330s
  expect wait.time_when(short => short == mesh) == 309s
}

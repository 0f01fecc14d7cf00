// The record of one job's wait: how long it spent short of what.
import json { Json }
import time
import ./decisions { Shortage }
import ./slots { Request }

// All the time during which a job had exactly these shortages.
pub data Stretch { shortages: List<Shortage>, length: time.Milliseconds }

// The last of `stretches` is the one that the job was in when it last looked.
pub data Wait { id: Text, request: Request, began: Moment, stretches: List<Stretch> }

pub Wait is Json { is_saved = true }

// How long the job's shortages were ones that `matches` accepts.
pub fn Wait.time_when(self, matches: fn([Shortage]) -> Bool) -> Duration {
  var total = 0s
  for stretch in @stretches {
    if matches(stretch.shortages) { total += stretch.length }
  }

  total
}

pub spec fn Wait.was_short_of(self, shortage: Shortage) -> Bool {
  any stretch in @stretches { stretch.shortages.has(shortage) }
}

pub fn Wait.length(self) -> Duration { @time_when(_ => true) }

// Blames the time since the last look on what was short then, and notes what's short now.
pub fn Wait.advance(edit self, elapsed: Duration, shortages: [Shortage]) {
  claim every shortage: Shortage {
    @was_short_of(shortage) == ((old self).was_short_of(shortage) or shortages.has(shortage))
  }

  if edit @stretches.last() is some(current) { current.length += elapsed }
  if shortages.is_empty() { return }

  next = match @stretches.find_where(stretch => stretch.shortages == shortages) {
    some(at) => @stretches.remove(at)
    none => Stretch { shortages, length: 0s }
  }

  @stretches.push(next)
}

test "time is blamed on what was short when it began, and repeats are merged" {
  mesh: List<Shortage> = [Shortage { feature: "mesh", cause: :in_use }]
  both = mesh + [Shortage { feature: "aging", cause: :set_aside }]
  request = Request {
    owner: slots.Owner { engineer: "ann" },
    mode: :batch,
    needs: ["mesh", "aging"],
  }

  var wait = Wait { id: "1", request, began: Moment.epoch(), stretches: [] }
  wait.advance(0s, mesh)
  wait.advance(1s, both)
  wait.advance(20s, mesh)
  wait.advance(300s, [])
  expect wait.stretches
    == [Stretch { shortages: both, length: 20s }, Stretch { shortages: mesh, length: 301s }]
  expect wait.length() == 321s
}

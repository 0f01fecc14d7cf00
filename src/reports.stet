// Adds up how much waiting each shortage has caused.
import ./decisions { Shortage }
import ./waits { Wait }

// A job that was short of two features waited for both, so `waited` counts that time for each.
// `alone` is the part when nothing else was short, which more of this one would have spared.
pub data Blame {
  shortage: Shortage,
  waited: Duration = 0s,
  alone: Duration = 0s,
  jobs: Int = 0,
  longest: Duration = 0s,
}

pub type Report { since: Moment?, counted_ids: Set<Text>, blames: Map<Shortage, Blame> }

pub fn Report.new(since: Moment?) -> Report { Report { since, counted_ids: Set(), blames: Map() } }

spec fn Report.should_count(self, wait: Wait) -> Bool {
  not @counted_ids.has(wait.id) and (if @since is some(earliest) { earliest <= wait.began })
}

spec fn Report.jobs_short_of(self, shortage: Shortage) -> Int { @blames.get(shortage)?.jobs else 0 }

pub fn Report.add(edit self, wait: Wait) {
  // A wait counts if it's new and didn't begin before `since`, and then only against what it was
  // short of.
  claim every shortage: Shortage {
    if (old self).should_count(wait) and wait.was_short_of(shortage) {
      @jobs_short_of(shortage) == (old self).jobs_short_of(shortage) + 1
    } else {
      @blames.get(shortage) == (old @blames).get(shortage)
    }
  }

  // It's then no longer new, and no other wait's standing changes.
  claim every id: Text {
    @counted_ids.has(id)
      == ((old @counted_ids).has(id) or (id == wait.id and (old self).should_count(wait)))
  }

  claim @since == old @since

  if @since is some(earliest) and wait.began < earliest { return }
  if not @counted_ids.add(wait.id) { return }

  for shortage in Set.of(wait.stretches.flat_map(stretch => stretch.shortages)) {
    waited = wait.time_when(shortages => shortages.has(shortage))
    edit blame = @blames.get_or_insert(shortage, Blame { shortage })
    blame.waited += waited
    blame.alone += wait.time_when(shortages => shortages == [shortage])
    blame.jobs += 1
    blame.longest = max(blame.longest, waited)
  }
}

// The worst shortage comes first.
pub fn Report.ranking(self) -> List<Blame> {
  @blames.values().sorted_by(blame => (-blame.waited, -blame.alone, blame.shortage.feature[..]))
}

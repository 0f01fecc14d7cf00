// What a job's look at the pool comes to.
import ./decisions { Shortage }
import ./pool { Hold }

pub type Outcome =
  | held(Hold)                // It has its slots, and starts.
  | hopeless(List<Shortage>)  // It can never get these, so it's refused.
  | short(List<Shortage>)     // It can't get these now.
  | outrun(List<Shortage>)    // A rival starts first, and it will then be short of these.
  | due                       // A rival starts first, and it will then have a cover.
  | behind                    // A rival starts first, and the bulletin will say what that leaves.

pub spec fn Outcome.yields_to_rival(self) -> Bool { self is :outrun(_) | :due | :behind }

// A job that only has to let others start waits the moment that they take, even if its time is up.
pub fn Outcome.keeps_waiting(self, has_time: Bool) -> Bool {
  match self {
    :held(_) | :hopeless(_) => false
    :short(_) | :outrun(_) => has_time
    :due | :behind => true
  }
}

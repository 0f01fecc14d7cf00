// Starts and ends runs at random, edits licenses.json between them, and checks each answer against
// the runs that are really there. This works from the rules in NOTES.md, and calls none of the
// code's own.
import io
import random
import system { FakeDisk }
import ./licenses { Allowance, Features, Name, Sharing }
import ./pool { Hold }
import ./slots { Label, Owner, Request }

with Fs, Disk, FileInfo, FileControl = FakeDisk.new()

const allowance_names: List<Name> = ["p", "q", "r"]
const feature_sets: List<Features> = [["a"], ["a"], ["b"], ["c"], ["a", "b"], ["c", "b", "a"]]

const owners: List<Owner> = [
  Owner { engineer: "ann" },
  Owner { engineer: "ann", study: "cold" },
  Owner { engineer: "ann", study: "cold" },
  Owner { engineer: "ann", study: "hot" },
  Owner { engineer: "bob", study: "cold" },
]

fn one_of<T: Copy + Owned>(edit rng: random.Rng, items: [T]) -> T { items[rng.below(items.size)] }

fn any_allowance(edit rng: random.Rng, name: Name) -> Allowance {
  count = rng.below(4)
  Allowance {
    name,
    features: one_of(edit rng, feature_sets),
    count,
    interactive: if rng.below(2) == 0 { 0 } else { rng.below(count + 1) },
    sharing: one_of(edit rng, Sharing.all),
    per_engineer: licenses.SlotLimit.of(rng.below(3)),
  }
}

// Changes one thing about an allowance.
fn edited(edit rng: random.Rng, terms: Allowance) -> Allowance {
  other = any_allowance(edit rng, terms.name)
  match rng.below(4) {
    0 => Allowance { ..terms, features: other.features }
    1 => Allowance { ..terms, sharing: other.sharing }
    2 => Allowance { ..terms, per_engineer: other.per_engineer }
    else => Allowance { ..terms, count: other.count, interactive: other.interactive }
  }
}

fn any_request(edit rng: random.Rng) -> Request {
  Request {
    owner: one_of(edit rng, owners),
    mode: if rng.below(3) == 0 { :interactive } else { :batch },
    needs: one_of(edit rng, feature_sets),
  }
}

fn purchase(folder: Path, allowances: [Allowance]) {
  items = allowances.map(terms => {
    features = terms.features.map(feature => "\"{feature}\"").join(",")
    limit = terms.per_engineer.map(limit => ", \"per_engineer\": {limit}") else ""
    "\{\"name\": \"{terms.name}\", \"features\": [{features}], \"count\": {terms.count}, "
      + "\"interactive\": {terms.interactive}, \"sharing\": \"{terms.sharing.name}\"{limit}}"
  })

  io.make_folders(folder)
  io.save("{folder}/licenses.json", `{"allowances": [` + items.join(",") + "]}")
}

// A run's part in one slot. `uses` are the needs that this slot covers for it.
data Seat { allowance: Name, number: Int, request: Request, uses: List<Name> }
type Run { hold: Hold, seats: List<Seat> }

// `edited_slots` have been taken since before the last edit.
type Team { allowances: List<Allowance>, runs: List<Run>, edited_slots: List<(Name, Int)> }

fn Team.seats(self) -> List<Seat> { @runs.flat_map(run => run.seats) }

fn Team.taken(self) -> List<(Name, Int)> {
  Set.of(@seats().map(seat => (seat.allowance, seat.number))).keys().sorted()
}

fn Team.seats_in(self, allowance: Name, number: Int) -> List<Seat> {
  @seats().filter(seat => seat.allowance == allowance and seat.number == number)
}

fn Team.terms(self, name: Str) -> Allowance {
  @allowances.first_where(terms => terms.name == name) else panic("no allowance is ever removed")
}

fn are_related(terms: Allowance, a: Owner, b: Owner) -> Bool {
  match terms.sharing {
    :off => false
    :engineer => a.engineer == b.engineer
    :study => a.engineer == b.engineer and a.study is not none and a.study == b.study
  }
}

// A run needs its own copy unless it's related to an earlier one in its slot.
fn Team.copies_running(self, feature: Name, counts: fn(Request) -> Bool) -> Int {
  seats = @seats().filter(seat => seat.uses.has(feature) and counts(seat.request))
  var copies = 0
  for at, seat in seats {
    is_shared = seats[..at].any(
      other => (other.allowance, other.number) == (seat.allowance, seat.number)
        and are_related(@terms(seat.allowance), other.request.owner, seat.request.owner)
    )
    if not is_shared { copies += 1 }
  }

  copies
}

fn Team.breaks_limit(self, terms: Allowance, number: Int, engineer: Label) -> Bool {
  if number <= terms.interactive or not @seats_in(terms.name, number).is_empty() { return false }
  own = @seats()
    .filter(seat => seat.allowance == terms.name and seat.request.owner.engineer == engineer)
  counted = Set.of(own.map(seat => seat.number).filter(other => other > terms.interactive))
  terms.per_engineer is some(limit) and counted.size + 1 > limit
}

fn Team.has_slot_for(self, need: Name, request: Request, heeds_limits: Bool = true) -> Bool {
  for terms in @allowances.filter(terms => terms.features.has(need)) {
    for number in 1..=terms.count {
      if request.mode == :batch and number <= terms.interactive { continue }
      if heeds_limits and @breaks_limit(terms, number, request.owner.engineer) { continue }
      seats = @seats_in(terms.name, number)
      if seats.all(seat => are_related(terms, seat.request.owner, request.owner)) { return true }
    }
  }

  false
}

// Reads the slots from the tokens that the job would inherit.
fn Team.seats_of(self, hold: Hold, request: Request) -> List<Seat> {
  var uncovered: List<Name> = request.needs, seats = List<Seat>()
  for slot in hold.slots {
    [.., name, suffix] = slot.token.name.split_in(ascii_set("/.")).list() else panic("it's a token")
    terms = @terms(name)
    number = suffix.to_int() else panic("a slot has a number")
    uses = uncovered.filter(need => terms.features.has(need))
    uncovered.retain(need => not uses.has(need))
    seats.push(Seat { allowance: terms.name, number, request, uses })
  }

  expect uncovered.is_empty()
  seats
}

fn Team.admit(edit self, take hold: Hold, request: Request) {
  seats = @seats_of(hold, request)
  for seat in seats {
    terms = @terms(seat.allowance)
    expect seat.number <= terms.count
    expect not @breaks_limit(terms, seat.number, request.owner.engineer)
    expect request.mode == :interactive or seat.number > terms.interactive
    expect @seats_in(seat.allowance, seat.number)
      .all(other => are_related(terms, other.request.owner, request.owner))
  }

  @runs.push(Run { hold, seats })
  for need in request.needs {
    bought = @allowances.filter(terms => terms.features.has(need))
    expect @copies_running(need, _ => true) <= bought.sum(terms => terms.count)
    if request.mode == :batch {
      expect @copies_running(need, other => other.mode == :batch)
        <= bought.sum(terms => terms.count - terms.interactive)
    }
  }
}

fn attempt(folder: Path, request: Request) -> pool.Attempt {
  turn = pool.take_turn(folder)
  turn.attempt(turn.stocks(), request)
}

fn Team.start(edit self, request: Request) {
  unavailable = request.needs.filter(need => not @has_slot_for(need, request))
  match attempt("pool", request) {
    :held(hold) => @admit(hold, request)
    :short(shortages) => {
      // Only a slot from before an edit can keep a job from one that looks free.
      blamed = shortages.map(shortage => shortage.feature)
      if @edited_slots.is_empty() {
        expect blamed == unavailable
        for shortage in shortages {
          expect (shortage.cause == :at_limit)
            == @has_slot_for(shortage.feature, request, heeds_limits: false)
        }
      }

      purchase("idle", @allowances)
      expect shortages.all(shortage => shortage.cause.can_pass)
        == (attempt("idle", request) is :held(_))
    }
  }
}

fn play(seed: u64, edits_in_ten: Int) {
  var rng = random.new(seed)
  allowances = allowance_names.map(name => any_allowance(edit rng, name))
  var team = Team { allowances, runs: [], edited_slots: [] }
  purchase("pool", team.allowances)
  for _ in 0..80 {
    roll = rng.below(10)
    if roll < edits_in_ten {
      at = rng.below(team.allowances.size)
      team.allowances[at] = edited(edit rng, team.allowances[at])
      team.edited_slots = team.taken()
      purchase("pool", team.allowances)
    } else if roll < 8 or team.runs.is_empty() {
      team.start(any_request(edit rng))
    } else {
      _ = team.runs.remove(rng.below(team.runs.size))
    }

    taken = team.taken()
    team.edited_slots.retain(slot => taken.has(slot))
    stocks = pool.take_turn("pool").stocks()
    expect stocks.flat_map(stock => stock.taken.keys().map(n => (stock.allowance.name, n))).sorted()
      == taken
  }
}

test "jobs keep to the rules, and wait only when they must" (seed: u64) { play(seed, 0) }
test "jobs keep to the rules while licenses.json is edited" (seed: u64) { play(seed, 2) }

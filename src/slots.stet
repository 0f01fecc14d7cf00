// The rules for one allowance: which of its slots, if any, a job may use right now.
import ./copies { Ledger }
import ./licenses { Allowance, Features, Name, Sharing }

pub type Label = Text where not it.is_blank(), "can't be blank"

// Whose work a run is. A slot belongs to the owner of the run that opened it.
pub data Owner { engineer: Label, study: Label? = none }

pub type Mode = batch | interactive
pub data Request { owner: Owner, mode: Mode, needs: Features }

// What's known of a taken slot. A run can end without a trace, so this covers every run since the
// slot was opened. `features` are the ones that it was opened with, whatever its allowance has now.
pub data Slot {
  owner: Owner,
  features: Features,
  runs: Int = 0,
  has_batch_run: Bool = false,
  has_other_study: Bool = false,
}

// What a slot has to remember of a run that enters it.
pub data Entry { mode: Mode, has_other_study: Bool }

pub fn Entry.new(request: Request, slot_owner: Owner) -> Entry {
  Entry { mode: request.mode, has_other_study: request.owner.study != slot_owner.study }
}

pub fn Slot.after(take self, entry: Entry) -> Slot {
  Slot {
    ..self,
    runs: @runs + 1,
    has_batch_run: @has_batch_run or entry.mode == :batch,
    has_other_study: @has_other_study or entry.has_other_study,
  }
}

// An allowance, and its taken slots by number. A number is above the allowance's count if that was
// lowered during a run.
pub data Stock { allowance: Allowance, taken: Map<Int, Slot> }

// A slot that a job may use, by opening it or by joining the runs that already have it.
pub data Offer { allowance: Name, number: Int, features: Features, is_reused: Bool }

fn may_share(terms: Sharing, slot: Slot, newcomer: Owner) -> Bool {
  match terms {
    :off => false
    :engineer => slot.owner.engineer == newcomer.engineer
    :study => slot.owner == newcomer and newcomer.study is not none and not slot.has_other_study
  }
}

// Whether the terms let all the runs that a slot has had share it.
pub spec fn Slot.is_within(self, terms: Sharing) -> Bool {
  terms == :engineer or (terms == :study and @owner.study is not none and not @has_other_study)
}

// Runs that share a slot are one copy of its features, unless the terms no longer let them share.
pub fn Slot.copies(self, terms: Sharing) -> Int {
  if may_share(terms, self, @owner) { 1 } else { max(@runs, 1) }
}

// The lowest slot that a job of this kind may use.
pub fn first_slot(allowance: Allowance, mode: Mode) -> Int {
  match mode {
    :interactive => 1
    :batch => allowance.interactive + 1
  }
}

// How many slots are taken, among those numbered `first` or higher.
pub fn Stock.taken_from(self, first: Int) -> Int { @taken.count((number, _) => number >= first) }

// A feature that was added to the allowance after the slot was opened isn't counted in that slot.
fn Stock.may_join(self, number: Int, request: Request, ledger: Ledger) -> Bool {
  @taken.get(number) is some(slot)
    and may_share(@allowance.sharing, slot, request.owner)
    and request.needs.all(need => slot.features.has(need) or not @allowance.features.has(need))
    and ledger.allows_joining(slot, request.mode)
}

// A free number isn't enough, since slots above a lowered count still use up the purchase.
fn Stock.may_open(self, number: Int) -> Bool {
  if @taken.has(number) or @taken.size >= @allowance.count { return false }
  set_aside = @allowance.interactive
  number <= set_aside or @taken_from(set_aside + 1) < @allowance.count - set_aside
}

// What the licenses and the team's rules ask of a slot that's given to a job.
pub spec fn Stock.permits(self, offer: Offer, request: Request) -> Bool {
  terms = @allowance
  is_purchased = offer.allowance == terms.name
    and offer.features == terms.features
    and 1 <= offer.number <= terms.count
  is_set_aside = offer.number <= terms.interactive
  is_within_terms = match @taken.get(offer.number) {
    some(slot) => offer.is_reused
      and slot.owner.engineer == request.owner.engineer
      and terms.sharing != :off
      and (terms.sharing != :study
        or (slot.owner.study is not none
          and slot.owner.study == request.owner.study
          and not slot.has_other_study))
      and (every need in request.needs {
        if terms.features.has(need) { slot.features.has(need) }
      })
    none => not offer.is_reused
      and @taken.size + 1 <= terms.count
      and (is_set_aside
        or @taken.count((number, _) => number > terms.interactive) + 1 + terms.interactive
          <= terms.count)
  }

  is_purchased and is_within_terms and not (is_set_aside and request.mode == :batch)
}

// The slots here that count toward an engineer's limit.
pub spec fn Stock.counted_for(self, engineer: Label) -> Int {
  @taken.count(
    (number, slot) => number > @allowance.interactive and slot.owner.engineer == engineer
  )
}

// Whether the engineer's limit lets a job have a slot. It only ever forbids opening one that isn't
// set aside.
pub spec fn Stock.is_within_limit(self, offer: Offer, engineer: Label) -> Bool {
  if @allowance.per_engineer is some(limit) and not offer.is_reused {
    offer.number <= @allowance.interactive or @counted_for(engineer) + 1 <= limit
  }
}

pub spec fn Stock.fits(self, offer: Offer, request: Request, ledger: Ledger) -> Bool {
  match @taken.get(offer.number) {
    some(slot) => ledger.allows_joining(slot, request.mode)
    none => ledger.allows_opening(offer.features, request.mode)
  }
}

// The best slot here for a job, but for its engineer's limit. One that the engineer holds comes
// first, as it costs nothing. Then comes the lowest, so that interactive jobs fill their own places
// before those open to all.
pub fn Stock.offer(self, request: Request, ledger: Ledger) -> Offer? {
  claim if result is some(offer) { @permits(offer, request) and @fits(offer, request, ledger) }
  claim every other: Offer {
    if @permits(other, request) and @fits(other, request, ledger) {
      result is some(offer)
        and (not offer.is_reused, offer.number) <= (not other.is_reused, other.number)
    }
  }

  first = first_slot(@allowance, request.mode)
  joinable = @taken.keys()
    .filter(number => first <= number <= @allowance.count and @may_join(number, request, ledger))
  if joinable.min() is some(number) { return @offer_of(number, is_reused: true) }

  if not ledger.allows_opening(@allowance.features, request.mode) { return none }
  for number in first..@allowance.count + 1 {
    if @may_open(number) { return @offer_of(number, is_reused: false) }
  }

  none
}

// The slots that a limit doesn't apply to are offered first, so if it forbids the best slot, it
// forbids them all.
pub fn Stock.offer_within_limit(self, request: Request, ledger: Ledger) -> Offer? {
  claim if result is some(offer) {
    @permits(offer, request)
      and @fits(offer, request, ledger)
      and @is_within_limit(offer, request.owner.engineer)
  }

  claim every other: Offer {
    if @permits(other, request)
        and @fits(other, request, ledger)
        and @is_within_limit(other, request.owner.engineer) {
      result is some(offer) and (offer.is_reused or not other.is_reused)
    }
  }

  offer = try @offer(request, ledger)
  is_exempt = offer.is_reused or offer.number <= @allowance.interactive
  if is_exempt or not @is_at_limit(request.owner.engineer) { offer } else { none }
}

fn Stock.is_at_limit(self, engineer: Label) -> Bool {
  limit = @allowance.per_engineer else return false
  set_aside = @allowance.interactive
  @taken.count((number, slot) => number > set_aside and slot.owner.engineer == engineer) >= limit
}

// Does here what the pool does to a slot's record when a job takes it.
pub fn Stock.admit(edit self, request: Request, offer: Offer) {
  opened = Slot { owner: request.owner, features: offer.features }
  edit slot = @taken.get_or_insert(offer.number, opened)
  entry = Entry(request, slot.owner)
  slot = slot.after(entry)
}

fn Stock.offer_of(self, number: Int, is_reused: Bool) -> Offer {
  Offer { allowance: @allowance.name, number, features: @allowance.features, is_reused }
}

// The rules for one allowance: which of its slots, if any, a job may use right now.
import json { Json }
import ./licenses { Allowance, Features, Name, Sharing }

pub type Label = Text where not it.is_blank(), "can't be blank"

// Whose work a run is. A slot belongs to the owner of the run that opened it.
pub data Owner { engineer: Label, study: Label? = none }
pub Owner is Json { is_saved = true }

pub type Mode = batch | interactive
pub data Request { owner: Owner, mode: Mode, needs: Features }

// An allowance, and the owners of its taken slots by number. A number is above the allowance's
// count if that was lowered during a run.
pub data Stock { allowance: Allowance, taken: Map<Int, Owner> }

// A slot that a job may use, by opening it or by joining the runs that already have it.
pub data Offer { allowance: Name, number: Int, features: Features, is_reused: Bool }

fn may_share(terms: Sharing, holder: Owner, newcomer: Owner) -> Bool {
  match terms {
    :off => false
    :engineer => holder.engineer == newcomer.engineer
    :study => holder == newcomer and holder.study is not none
  }
}

// The lowest slot that a job of this kind may use.
fn first_slot(allowance: Allowance, mode: Mode) -> Int {
  match mode {
    :interactive => 1
    :batch => allowance.interactive + 1
  }
}

// How many slots are taken, among those numbered `first` or higher.
pub fn Stock.taken_from(self, first: Int) -> Int { @taken.count((number, _) => number >= first) }

fn Stock.may_join(self, number: Int, owner: Owner) -> Bool {
  @taken.get(number) is some(holder) and may_share(@allowance.sharing, holder, owner)
}

// A free number isn't enough, since slots above a lowered count still use up the purchase.
fn Stock.may_open(self, number: Int) -> Bool {
  if @taken.has(number) or @taken.size >= @allowance.count { return false }
  set_aside = @allowance.interactive
  number <= set_aside or @taken_from(set_aside + 1) < @allowance.count - set_aside
}

// What the licenses and the team's rules ask of a slot that's given to a job.
pub spec fn Stock.permits(self, offer: Offer, request: Request) -> Bool {
  terms = @allowance
  is_purchased = offer.allowance == terms.name
    and offer.features == terms.features
    and 1 <= offer.number <= terms.count
  is_set_aside = offer.number <= terms.interactive
  is_within_terms = match @taken.get(offer.number) {
    some(holder) => offer.is_reused
      and holder.engineer == request.owner.engineer
      and terms.sharing != :off
      and (terms.sharing != :study
        or (holder.study is not none and holder.study == request.owner.study))
    none => not offer.is_reused
      and @taken.size + 1 <= terms.count
      and (is_set_aside
        or @taken.count((number, _) => number > terms.interactive) + 1 + terms.interactive
          <= terms.count)
  }

  is_purchased and is_within_terms and not (is_set_aside and request.mode == :batch)
}

// The best slot here for a job. One that its engineer holds comes first, as it costs nothing. Then
// comes the lowest, so that interactive jobs fill their own places before those open to all.
pub fn Stock.offer(self, request: Request) -> Offer? {
  claim if result is some(offer) { @permits(offer, request) }
  claim every other: Offer {
    if @permits(other, request) {
      result is some(offer)
        and (not offer.is_reused, offer.number) <= (not other.is_reused, other.number)
    }
  }

  first = first_slot(@allowance, request.mode)
  joinable = @taken.keys()
    .filter(number => first <= number <= @allowance.count and @may_join(number, request.owner))
  if joinable.min() is some(number) { return @offer_of(number, is_reused: true) }

  for number in first..@allowance.count + 1 {
    if @may_open(number) { return @offer_of(number, is_reused: false) }
  }

  none
}

fn Stock.offer_of(self, number: Int, is_reused: Bool) -> Offer {
  Offer { allowance: @allowance.name, number, features: @allowance.features, is_reused }
}

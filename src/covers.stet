// Chooses the least wasteful set of slots that covers a job's needs.
import ./licenses { Name }
import ./slots { Offer }

// The pool is locked during a search, and each further need can double its time and memory.
pub const max_needs = 16

pub fn is_offered(offers: [Offer], need: Name) -> Bool {
  offers.any(offer => offer.features.has(need))
}

// Whether `cover` is made of `offers`, and has every one of `needs`.
pub spec fn is_cover(cover: [Offer], offers: [Offer], needs: [Name]) -> Bool {
  (every offer in cover { offers.has(offer) })
    and (every need in needs {
      any offer in cover { offer.features.has(need) }
    })
}

fn opened_features(offer: Offer) -> Size {
  if offer.is_reused { 0 } else { offer.features.size }
}

fn opened_slots(offer: Offer) -> Size {
  if offer.is_reused { 0 } else { 1 }
}

fn reused_features(offer: Offer) -> Size {
  if offer.is_reused { offer.features.size } else { 0 }
}

// What a cover keeps from others, most important first. Reused slots are taken already, but the
// job may keep them for longer, so small ones are better.
fn waste(cover: [Offer]) -> (Int, Int, Int) {
  claim result == exact_waste(cover)

  (cover.sum(opened_features), cover.sum(opened_slots), cover.sum(reused_features))
}

spec fn exact_waste(cover: [Offer]) -> (Int, Int, Int) {
  (
    cover.sum(offer => if offer.is_reused { 0 } else { offer.features.size }),
    cover.sum(offer => if offer.is_reused { 0 } else { 1 }),
    cover.sum(offer => if offer.is_reused { offer.features.size } else { 0 }),
  )
}

pub spec fn is_no_worse(cover: [Offer], other: [Offer]) -> Bool {
  exact_waste(cover) <= exact_waste(other)
}

pub spec fn is_best(cover: [Offer], offers: [Offer], needs: [Name]) -> Bool {
  is_cover(cover, offers, needs) and every other: [Offer] {
    if is_cover(other, offers, needs) { is_no_worse(cover, other) }
  }
}

pub fn least_wasteful(offers: [Offer], needs: [Name]) -> List<Offer> {
  require every need in needs { is_offered(offers, need) }
  claim is_best(result, offers, needs)

  var solved = Solved()
  search(offers, needs, edit solved)
}

// The best cover of each list of needs that the search has met.
type Solved = Map<List<Name>, List<Offer>>

spec fn are_best(solved: Solved, offers: [Offer]) -> Bool {
  every needs, cover in solved { is_best(cover, offers, needs) }
}

fn left_after(offer: Offer, needs: [Name]) -> List<Name> {
  needs.filter(need => not offer.features.has(need))
}

// Some slot has to cover the first need, so this tries each that does with the best cover of the
// needs that it leaves. Many choices leave the same needs, which are only solved once.
fn search(offers: [Offer], needs: [Name], edit solved: Solved) -> List<Offer> {
  proved require are_best(solved, offers)
  proved require every need in needs { is_offered(offers, need) }
  claim are_best(solved, offers) and is_best(result, offers, needs)

  first = needs.first() else return []
  if solved.get(needs) is some(known) { return known }

  var best: List<Offer>? = none
  for at, offer in offers {
    invariant if best is some(leader) { is_cover(leader, offers, needs) }
    invariant every tried in offers[..at] {
      if tried.features.has(first) {
        best is some(leader) and beats_all_with(leader, tried, offers, needs)
      }
    }

    if not offer.features.has(first) { continue }
    rest = search(offers, left_after(offer, needs), edit solved)
    proof extends_best(offer, rest, offers, needs)
    cover = [offer] + rest
    if best is some(leader) and waste(leader) <= waste(cover) { continue }
    best = cover
  }

  winner = best else panic("every need has an offer")
  prove is_best(winner, offers, needs)
  solved[needs] = winner
  winner
}

// Whether `cover` is as good as any that uses `offer`.
spec fn beats_all_with(cover: [Offer], offer: Offer, offers: [Offer], needs: [Name]) -> Bool {
  every other: [Offer] {
    if is_cover(other, offers, needs) and other.has(offer) { is_no_worse(cover, other) }
  }
}

// The best cover that uses a slot is that slot and the best cover of what it leaves.
proof fn extends_best(offer: Offer, rest: [Offer], offers: [Offer], needs: [Name]) {
  require offers.has(offer) and is_best(rest, offers, left_after(offer, needs))
  claim is_cover([offer] + rest, offers, needs)
  claim beats_all_with([offer] + rest, offer, offers, needs)

  prove every other: [Offer] {
    if is_cover(other, offers, needs) and other.has(offer) { is_no_worse([offer] + rest, other) }
  } by {
    if other.find(offer) is some(at) {
      prove is_cover(other.without(at), offers, left_after(offer, needs))
    }
  }
}

// Whether one of `offers` has the same features as `slot`, and costs no more.
pub spec fn has_stand_in(offers: [Offer], slot: Offer) -> Bool {
  any offer in offers { stands_in(offer, slot) }
}

spec fn stands_in(offer: Offer, slot: Offer) -> Bool {
  offer.features == slot.features and (offer.is_reused or not slot.is_reused)
}

// Turns any cover into one that's made of `offers` and is no worse.
spec fn stand_ins(cover: [Offer], offers: [Offer]) -> [Offer] {
  claim every offer in result { offers.has(offer) }
  claim is_no_worse(result, cover) and result.size <= cover.size
  claim every slot in cover {
    if has_stand_in(offers, slot) { has_stand_in(result, slot) }
  }

  last = cover.last() else return []
  earlier = stand_ins(cover[..cover.size - 1], offers)
  stand_in = offers.first_where(offer => stands_in(offer, last)) else return earlier
  earlier + [stand_in]
}

// The best cover also beats one that's made of other slots, if the offers stand in for those.
// That's why the search needs only one offer from each allowance.
pub proof fn beats_other_slots(best: [Offer], other: [Offer], offers: [Offer], needs: [Name]) {
  require is_best(best, offers, needs) and other.size <= Size.max_items()
  require every slot in other { has_stand_in(offers, slot) }
  require every need in needs {
    any slot in other { slot.features.has(need) }
  }

  claim is_no_worse(best, other)

  prove is_cover(stand_ins(other, offers), offers, needs)
}

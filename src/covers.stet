// Chooses the least wasteful set of slots that covers a job's needs.
import ./licenses { Name }
import ./slots { Offer }

pub fn is_offered(offers: [Offer], need: Name) -> Bool {
  offers.any(offer => offer.features.has(need))
}

// Whether `cover` is made of `offers`, and has every one of `needs`.
pub spec fn is_cover(cover: [Offer], offers: [Offer], needs: [Name]) -> Bool {
  (every offer in cover { offers.has(offer) }) and (every need in needs { is_offered(cover, need) })
}

// What a cover keeps from others, most important first. Reused slots are taken already, but the
// job may keep them for longer, so small ones are better.
fn waste(cover: [Offer]) -> (Int, Int, Int) {
  opened_features = cover.sum(offer => if offer.is_reused { 0 } else { offer.features.size })
  opened_slots = cover.count(offer => not offer.is_reused)
  reused_features = cover.sum(offer => if offer.is_reused { offer.features.size } else { 0 })
  (opened_features, opened_slots, reused_features)
}

pub fn least_wasteful(offers: [Offer], needs: [Name]) -> List<Offer> {
  require every need in needs { is_offered(offers, need) }

  var solved = Map<List<Name>, List<Offer>>()
  search(offers, needs, edit solved)
}

// Some slot has to cover the first need, so this tries each that does with the best cover of the
// needs that it leaves. Many choices leave the same needs, which `solved` remembers.
fn search(
  offers: [Offer],
  needs: [Name],
  edit solved: Map<List<Name>, List<Offer>>,
) -> List<Offer> {
  first = needs.first() else return []
  if solved.get(needs) is some(known) { return known }

  var best: List<Offer>? = none
  for offer in offers {
    if not offer.features.has(first) { continue }
    rest = needs.filter(need => not offer.features.has(need))
    cover = [offer] + search(offers, rest, edit solved)
    if best is some(leader) and waste(leader) <= waste(cover) { continue }
    best = cover
  }

  winner = best else panic("every need has an offer")
  solved[needs] = winner
  winner
}

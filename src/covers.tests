fn free(name: Name, features: licenses.Features) -> Offer {
  Offer { allowance: name, number: 1, features, is_reused: false }
}

fn held(name: Name, features: licenses.Features) -> Offer {
  Offer { ..free(name, features), is_reused: true }
}

fn chosen(offers: [Offer], needs: [Name]) -> Text {
  least_wasteful(offers, needs).map(offer => offer.allowance).sorted().join(" ")
}

test "single features beat a bundle with one to spare" {
  expect chosen([free("abc", ["a", "b", "c"]), free("a", ["a"]), free("b", ["b"])], ["a", "b"])
    == "a b"
}

test "a bundle that fits exactly leaves the singles for smaller jobs" {
  expect chosen([free("a", ["a"]), free("b", ["b"]), free("ab", ["a", "b"])], ["a", "b"]) == "ab"
}

test "a slot that's held beats a free one, and the smallest is reused" {
  offers = [free("a", ["a"]), held("abc", ["a", "b", "c"]), held("ab", ["a", "b"])]
  expect chosen(offers, ["a"]) == "ab"
}

test "a tie goes to the allowance that's listed first" {
  expect chosen([free("new", ["a"]), free("older", ["a"])], ["a"]) == "new"
}

test "the bundle that covers most isn't always the best start" {
  offers = [free("abc", ["a", "b", "c"]), free("ab", ["a", "b"]), free("cd", ["c", "d"])]
  expect chosen(offers, ["a", "b", "c", "d"]) == "ab cd"
}

test "sixty needs with three equal choices each are quick" {
  needs: List<Name> = List.filled_by(60, n => "f{n}")
  offers = List.filled_by(180, n => free("a{n}", [needs[n % 60]]))
  expect least_wasteful(offers, needs).size == 60
}

// A bit for each of five features.
type FeatureBits = u8 where 1 <= it < 32
type Choices = List<(FeatureBits, Bool)> where it.size <= 8

fn pick<T: Copy + Owned>(items: [T], bits: Int) -> List<T> {
  var picked = List<T>()
  for at, item in items {
    if ((bits >> at) & 1) == 1 { picked.push(item) }
  }

  picked
}

fn plain_waste(cover: [Offer]) -> (Int, Int, Int) {
  opened = cover.filter(offer => not offer.is_reused)
  reused = cover.filter(offer => offer.is_reused)
  (
    opened.flat_map(offer => offer.features).size,
    opened.size,
    reused.flat_map(offer => offer.features).size,
  )
}

test "the search agrees with trying every subset" (choices: Choices, wanted: FeatureBits) {
  names: List<Name> = ["a", "b", "c", "d", "e"]
  offers = List.filled_by(choices.size, at => Offer {
    ..free("slot{at}", pick(names, choices[at].0)),
    is_reused: choices[at].1,
  })

  needs = pick(names, wanted).filter(need => offers.flat_map(offer => offer.features).has(need))
  all_covers = List
    .filled_by(1 << offers.size, bits => pick(offers, bits))
    .filter(subset => needs.all(need => subset.flat_map(offer => offer.features).has(need)))

  found = least_wasteful(offers, needs).sorted_by(offer => offer.allowance)
  expect all_covers.has(found)
  expect all_covers.all(other => plain_waste(found) <= plain_waste(other))
}

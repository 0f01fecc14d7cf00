const bob = slots.Owner { engineer: "bob" }

// An allowance whose last `in_use` slots are Bob's.
fn stock_of(
  features: licenses.Features,
  count: Size,
  interactive: Size = 0,
  in_use: Size = 0,
) -> Stock {
  Stock {
    allowance: licenses.Allowance { name: features.join("-"), features, count, interactive },
    taken: Map.of_pairs(
      List.filled_by(in_use, at => (count - at, slots.Slot { owner: bob, features }))
    ),
  }
}

fn outcome(stocks: [Stock], mode: slots.Mode, needs: licenses.Features) -> Text {
  match decide(stocks, Request { owner: slots.Owner { engineer: "ann" }, mode, needs }) {
    :granted(cover) => cover.map(offer => "{offer.allowance}.{offer.number}").join(" ")
    :short(shortages) => describe(shortages)
  }
}

test "a bundle stands in once the single feature has run out" {
  expect outcome([stock_of(["a", "b"], 1), stock_of(["a"], 1)], :batch, ["a"]) == "a.1"
  expect outcome([stock_of(["a", "b"], 1), stock_of(["a"], 1, in_use: 1)], :batch, ["a"]) == "a-b.1"
}

test "only the features that are short are blamed" {
  stocks = [stock_of(["a"], 1), stock_of(["b", "c"], 1, in_use: 1)]
  expect outcome(stocks, each(slots.Mode.all), ["a", "b", "c"]) == "b (all in use), c (all in use)"
}

test "a place that's set aside is blamed only while it's free" {
  expect outcome([stock_of(["a"], 2, interactive: 1, in_use: 1)], :batch, ["a"])
    == "a (set aside for interactive work)"
  expect outcome([stock_of(["a"], 2, interactive: 1, in_use: 2)], :batch, ["a"]) == "a (all in use)"
}

test "some shortages can never pass" {
  expect outcome([], :batch, ["a"]) == "a (not purchased)"
  expect outcome([stock_of(["a"], 0)], :interactive, ["a"]) == "a (not purchased)"
  expect outcome([stock_of(["a"], 1, interactive: 1)], :batch, ["a"])
    == "a (only for interactive work)"
  expect outcome([stock_of(["a"], 1, interactive: 1)], :interactive, ["a"]) == "a.1"
}

// An allowance with a limit of 1, and these slots taken.
fn limited(
  features: licenses.Features,
  count: Size,
  taken: List<(Int, slots.Label)>,
  interactive: Size = 0,
  sharing: licenses.Sharing = :off,
) -> Stock {
  name = features.join("-")
  Stock {
    allowance: licenses.Allowance { name, features, count, interactive, sharing, per_engineer: 1 },
    taken: Map.of(
      taken,
      ((number, engineer)) => (number, slots.Slot { owner: slots.Owner { engineer }, features }),
    ),
  }
}

const at_limit = "a (at the engineer's limit)"

test "a limit binds each kind of job, and only counts the engineer's own slots" {
  mode = each(slots.Mode.all)
  expect outcome([limited(["a"], 3, [(1, "bob")])], mode, ["a"]) == "a.2"
  expect outcome([limited(["a"], 3, [(1, "ann")])], mode, ["a"]) == at_limit
}

test "a place that's set aside doesn't count toward a limit, and isn't refused for it" {
  expect outcome([limited(["a"], 3, [(1, "ann")], interactive: 1)], :batch, ["a"]) == "a.2"
  expect outcome([limited(["a"], 3, [(2, "ann")], interactive: 1)], :interactive, ["a"]) == "a.1"
}

test "a slot can be joined even over a limit" {
  stock = limited(["a"], 3, [(1, "ann"), (2, "ann")], sharing: :engineer)
  expect outcome([stock], :batch, ["a"]) == "a.1"
}

test "a bundle stands in for a single feature that's at its limit" {
  stocks = [limited(["a"], 2, [(1, "ann")]), stock_of(["a", "b"], 1)]
  expect outcome(stocks, :batch, ["a"]) == "a-b.1"
}

test "a limit is blamed first, but only if there would be a slot without it" {
  expect outcome([limited(["a"], 3, [(2, "ann")], interactive: 1)], :batch, ["a"]) == at_limit
  expect outcome([limited(["a"], 2, [(2, "ann")], interactive: 1)], :batch, ["a"])
    == "a (set aside for interactive work)"
  expect outcome([limited(["a"], 2, [(1, "ann"), (2, "bob")])], :batch, ["a"]) == "a (all in use)"
}

const ann = Owner { engineer: "ann" }
const bob = Owner { engineer: "bob" }

// The number of the slot that Ann's job is offered.
fn offered(
  mode: Mode,
  taken: List<(Int, Owner)>,
  count: Size = 3,
  sharing: Sharing = :off,
  study: Label? = none,
) -> Int? {
  allowance = Allowance { name: "heat", features: ["thermal"], count, interactive: 1, sharing }
  request = Request { owner: Owner { engineer: "ann", study }, mode, needs: ["thermal"] }
  slots = Map.of(taken, ((number, owner)) => (number, Slot { owner, features: ["thermal"] }))
  stock = Stock { allowance, taken: slots }
  stock.offer(request, Ledger([stock]))?.number
}

test "a batch job leaves the place that's set aside" {
  expect offered(:batch, []) == 2
  expect offered(:batch, [(2, bob), (3, bob)]) == none
}

test "an interactive job takes its own place first, and then any" {
  expect offered(:interactive, []) == 1
  expect offered(:interactive, [(1, bob), (2, bob)]) == 3
  expect offered(:interactive, [(1, bob), (2, bob), (3, bob)]) == none
}

test "an engineer's slot is reused only where the terms allow" {
  expect offered(:batch, [(3, ann)], sharing: :engineer) == 3
  expect offered(:batch, [(3, bob)], sharing: :engineer) == 2
  expect offered(:batch, [(3, ann)], sharing: :off) == 2
}

test "sharing by study needs the same engineer and a named study" {
  cold = Owner { engineer: "ann", study: "cold" }
  expect offered(:batch, [(3, cold)], sharing: :study, study: "cold") == 3
  expect offered(:batch, [(3, cold)], sharing: :study, study: "hot") == 2
  expect offered(:batch, [(3, Owner { ..cold, engineer: "bob" })], sharing: :study, study: "cold")
    == 2
  expect offered(:batch, [(3, ann)], sharing: :study) == 2
}

test "a batch job can't share its engineer's interactive place" {
  expect offered(:batch, [(1, ann), (2, bob), (3, bob)], sharing: :engineer) == none
}

test "slots above a lowered count still count, and can't be joined" {
  expect offered(:interactive, [(3, ann), (4, ann)], count: 2, sharing: :engineer) == none
  expect offered(:batch, [(4, bob)], count: 2) == none
  expect offered(:interactive, [(4, bob)], count: 2) == 1
}

import ./licenses { Allowance, Features }
import ./slots { Mode, Owner, Slot }

fn request_of(engineer: Label, needs: Features, mode: Mode = :batch) -> Request {
  Request { owner: Owner { engineer }, mode, needs }
}

// Each job's id is its number, and it arrived at that time.
fn queue_of(requests: [Request]) -> Queue {
  Queue {
    places: List.filled_by(requests.size, at => Place {
      id: "{at}",
      request: requests[at],
      arrived: Instant(at),
    }),
  }
}

fn stock_of(features: Features, count: Size, holders: List<Label> = []) -> Stock {
  var taken = Map<Int, Slot>()
  for at, engineer in holders { taken[at + 1] = Slot { owner: Owner { engineer }, features } }
  Stock { allowance: Allowance { name: features.join("-"), features, count }, taken }
}

fn order(queue: Queue, stocks: [Stock]) -> Text {
  queue.places.sorted_by(place => queue.rank(stocks, place)).map(place => place.id).join(" ")
}

test "an interactive job is ahead, whatever its engineer has" {
  queue = queue_of([request_of("bob", ["a"]), request_of("ann", ["a"], :interactive)])
  expect order(queue, [stock_of(["a"], 2, ["ann", "ann"])]) == "1 0"
}

test "only slots with a needed feature count against an engineer, and each counts once" {
  stocks = [
    stock_of(["a"], 2, ["ann", "ann"]),
    stock_of(["a", "b"], 1, ["bob"]),
    stock_of(["c"], 3, ["cat", "cat", "cat"]),
  ]

  queue = queue_of(["ann", "bob", "cat"].map(engineer => request_of(engineer, ["a", "b"])))
  expect order(queue, stocks) == "2 1 0"
}

test "a start restarts only its engineer's clocks, and only those with a need in common" {
  var queue = queue_of([
    request_of("ann", ["a", "b"]),
    request_of("ann", ["a"]),
    request_of("ann", ["b"]),
    request_of("bob", ["a"]),
  ])

  queue.note_start(request_of("ann", ["c", "a"]), 10)
  queue.places.push(Place { id: "late", request: request_of("cat", ["a"]), arrived: 11 })
  expect order(queue, []) == "2 3 0 1 late"
}

test "a job that has no cover, or is passed over, holds up nobody" {
  stocks = [stock_of(["a"], 1), stock_of(["b"], 1, ["zed"])]
  var queue =
    queue_of([request_of("ann", ["a", "b"]), request_of("bob", ["a"]), request_of("cat", ["a"])])

  expect queue.next(stocks)?.id == "1"
  expect queue.places.map(place => queue.has_rival_ahead(stocks, place)) == [false, false, true]
  queue.places[1].is_passed_over = true
  expect queue.next(stocks)?.id == "2" and not queue.has_rival_ahead(stocks, queue.places[2])
}

test "jobs are rivals if one slot could serve either" {
  queue = queue_of([request_of("ann", ["a"]), request_of("bob", ["b"])])
  expect queue.has_rival_ahead([stock_of(["a", "b"], 1)], queue.places[1])
  expect not queue.has_rival_ahead([stock_of(["a"], 1), stock_of(["b"], 1)], queue.places[1])
}

test "jobs are rivals for the last copy of a feature that neither needs" {
  moved = Stock { ..stock_of(["x"], 1, ["zed"]), allowance: stock_of(["c"], 1).allowance }
  stocks = [stock_of(["a", "x"], 1), stock_of(["b", "x"], 1), moved]
  queue = queue_of([request_of("ann", ["a"]), request_of("bob", ["b"])])
  expect queue.has_rival_ahead(stocks, queue.places[1])
}

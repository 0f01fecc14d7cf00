import system { FakeDisk }
import ./slots { Label, Mode, Owner }

with Fs, Disk, FileInfo, FileControl = FakeDisk.new()

fn purchase(items: [Str]) {
  io.make_folders("pool")
  io.save("pool/licenses.json", `{"allowances": [` + items.join(",") + "]}")
}

const shared_a = `{"name": "a", "features": ["a"], "count": 1, "sharing": "engineer"}`
const single_b = `{"name": "b", "features": ["b"], "count": 1}`

fn try_hold(engineer: Label, needs: Features, study: Label? = none, mode: Mode = :batch) -> Hold? {
  request = Request { owner: Owner { engineer, study }, mode, needs }
  :held(hold) = take_turn("pool").attempt(request) else return none
  hold
}

test "a shared slot stays taken until its last hold is dropped" {
  purchase([shared_a])
  var holds = List.filled_by(2, _ => try_hold("ann", ["a"]))
  expect holds.all(hold => hold is not none)
  _ = holds.remove(each(0, 1))
  expect try_hold("bob", ["a"]) is none
  holds.clear()
  expect try_hold("bob", ["a"]) is not none
}

test "a slot's earlier owner has no right to it" {
  purchase([shared_a])
  expect try_hold("annabelle", ["a"]) is not none
  _hold = try_hold("bob", ["a"])
  expect try_hold("annabelle", ["a"]) is none
}

test "a request that's short takes nothing" {
  purchase([shared_a, single_b])
  _hold = try_hold("bob", ["b"])
  expect try_hold("ann", ["a", "b"]) is none
  expect io.list_names("pool/slots") == ["b.1"]
}

test "renaming an allowance that's in use doesn't double it" {
  purchase([single_b])
  hold = try_hold("bob", ["b"])
  purchase([`{"name": "b-2027.1", "features": ["b"], "count": 1}`])
  expect try_hold("ann", ["b"]) fails Invalid { .. }
  _ = take hold
  renamed = try_hold("ann", ["b"])
  expect try_hold("bob", ["b"]) is none
  expect renamed is not none
}

const a_by_study = `{"name": "a", "features": ["a"], "count": 1, "sharing": "study"}`

test "once sharing is by study, nobody joins a slot that has another study's run" {
  purchase([shared_a])
  var holds: List<Hold?> = [
    try_hold("ann", ["a"], "cold"),
    try_hold("ann", ["a"], each("hot", none)),
  ]
  expect holds.all(hold => hold is not none)
  purchase([a_by_study])
  expect try_hold("ann", ["a"], "cold") is none
  _ = holds.remove(0)  // The run that opened the slot has ended.
  expect try_hold("ann", ["a"], "cold") is none
  holds.clear()
  _hold = try_hold("ann", ["a"], "cold")
  expect try_hold("ann", ["a"], "cold") is not none
}

test "a slot can be joined as soon as new terms allow it" {
  purchase([each(shared_a, `{"name": "a", "features": ["a"], "count": 1}`)])
  _hold = try_hold("ann", ["a"], "cold")
  purchase([a_by_study])
  expect try_hold("ann", ["a"], "cold") is not none
}

test "a slot can't be joined for a feature that was added after it was opened" {
  purchase([shared_a])
  _hold = try_hold("ann", ["a"])
  purchase([shared_a.replace(`["a"]`, `["b", "a"]`)])
  expect try_hold("ann", ["b"]) is none
  expect try_hold("ann", ["a"]) is not none
}

test "a taken slot whose record is damaged stops all grants" {
  purchase([shared_a, single_b])
  _hold = try_hold("ann", ["a"])
  io.open_to_write("pool/slots/a.1").resize(3)
  expect try_hold("bob", ["b"]) fails Invalid { .. }
}

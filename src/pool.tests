import system { FakeDisk }
import ./fake_pools { purchase }
import ./slots { Label, Mode, Owner }

with Fs, Disk, FileInfo, FileControl = FakeDisk.new()

const shared_a = `{"name": "a", "features": ["a"], "count": 1, "sharing": "engineer"}`
const single_b = `{"name": "b", "features": ["b"], "count": 1}`

fn try_hold(engineer: Label, needs: Features, study: Label? = none, mode: Mode = :batch) -> Hold? {
  request = Request { owner: Owner { engineer, study }, mode, needs }
  turn = take_turn("pool")
  :held(hold) = turn.attempt(turn.stocks(), request) else return none
  hold
}

test "a shared slot stays taken until its last hold is dropped" {
  purchase([shared_a])
  var holds = List.filled_by(2, _ => try_hold("ann", ["a"]))
  expect holds.all(hold => hold is not none)
  _ = holds.remove(each(0, 1))
  expect try_hold("bob", ["a"]) is none
  holds.clear()
  expect try_hold("bob", ["a"]) is not none
}

test "a slot's earlier owner has no right to it" {
  purchase([shared_a])
  expect try_hold("annabelle", ["a"]) is not none
  _hold = try_hold("bob", ["a"])
  expect try_hold("annabelle", ["a"]) is none
}

test "a request that's short takes nothing" {
  purchase([shared_a, single_b])
  _hold = try_hold("bob", ["b"])
  expect try_hold("ann", ["a", "b"]) is none
  expect io.list_names("pool/slots") == ["b.1"]
}

test "renaming an allowance that's in use doesn't double it" {
  purchase([single_b])
  hold = try_hold("bob", ["b"])
  purchase([`{"name": "b-2027.1", "features": ["b"], "count": 1}`])
  expect try_hold("ann", ["b"]) fails Invalid { .. }
  _ = take hold
  renamed = try_hold("ann", ["b"])
  expect try_hold("bob", ["b"]) is none
  expect renamed is not none
}

const a_by_study = `{"name": "a", "features": ["a"], "count": 1, "sharing": "study"}`

test "once sharing is by study, nobody joins a slot that has another study's run" {
  purchase([shared_a])
  var holds: List<Hold?> = [
    try_hold("ann", ["a"], "cold"),
    try_hold("ann", ["a"], each("hot", none)),
  ]
  expect holds.all(hold => hold is not none)
  purchase([a_by_study])
  expect try_hold("ann", ["a"], "cold") is none
  _ = holds.remove(0)  // The run that opened the slot has ended.
  expect try_hold("ann", ["a"], "cold") is none
  holds.clear()
  _hold = try_hold("ann", ["a"], "cold")
  expect try_hold("ann", ["a"], "cold") is not none
}

test "a slot can be joined as soon as new terms allow it" {
  purchase([each(shared_a, `{"name": "a", "features": ["a"], "count": 1}`)])
  _hold = try_hold("ann", ["a"], "cold")
  purchase([a_by_study])
  expect try_hold("ann", ["a"], "cold") is not none
}

test "a slot can't be joined for a feature that was added after it was opened" {
  purchase([shared_a])
  _hold = try_hold("ann", ["a"])
  purchase([shared_a.replace(`["a"]`, `["b", "a"]`)])
  expect try_hold("ann", ["b"]) is none
  expect try_hold("ann", ["a"]) is not none
}

test "a taken slot whose record is damaged stops all grants" {
  purchase([shared_a, single_b])
  _hold = try_hold("ann", ["a"])
  io.open_to_write("pool/slots/a.1").resize(3)
  expect try_hold("bob", ["b"]) fails Invalid { .. }
}

test "a copy still counts after its feature moves to another allowance" {
  purchase([`{"name": "a", "features": ["a", "b"], "count": 1}`])
  hold = try_hold("ann", ["b"])
  purchase([each(shared_a, `{"name": "a", "features": ["a", "b"], "count": 0}`), single_b])
  expect try_hold("bob", ["b"]) is none
  _ = take hold
  expect try_hold("bob", ["b"]) is not none
}

test "a copy that has moved takes just one of those bought" {
  purchase([single_b])
  _hold = try_hold("ann", ["b"])
  purchase([
    `{"name": "b", "features": ["b"], "count": 0}`,
    `{"name": "c", "features": ["b"], "count": 1}`,
    `{"name": "d", "features": ["b"], "count": 1}`,
  ])

  holds = List.filled_by(2, _ => try_hold("bob", ["b"]))
  expect holds.map(hold => hold is not none) == [true, false]
}

test "runs that may no longer share count as a copy each" {
  purchase([shared_a])
  runs = each(1, 2, 3)
  _holds = List.filled_by(runs, _ => try_hold("ann", ["a"]))
  purchase([`{"name": "a", "features": ["a"], "count": 3}`])
  others = List.filled_by(3, _ => try_hold("bob", ["a"]))
  expect others.count(hold => hold is not none) == 3 - runs
}

test "a bundle can't be joined for a feature that's over its purchase" {
  bundle = `{"name": "ab", "features": ["a", "b"], "count": 1, "sharing": "engineer"}`
  purchase([bundle, single_b])
  _bundle_hold = try_hold("ann", ["a"])
  hold = try_hold("bob", ["b"])
  purchase([bundle, single_b.replace("1", "0")])
  expect try_hold("ann", ["b"]) is none
  _ = take hold
  expect try_hold("ann", ["b"]) is not none
}

test "a batch job in a place that's since been set aside leaves another for interactive work" {
  two = `{"name": "a", "features": ["a"], "count": 2, "interactive": 0, "sharing": "engineer"}`
  purchase([two])
  _batch_hold = try_hold("ann", ["a"])
  purchase([two.replace("0", "1")])
  expect try_hold("bob", ["a"]) is none
  hold = try_hold("bob", ["a"], mode: :interactive)
  expect try_hold("bob", ["a"]) is none
  expect hold is not none
}

test "counts that add up to more than an Int are no trouble" {
  huge = `{"name": "NAME", "features": ["a"], "count": 72057594037927936}`
  items = List.filled_by(130, n => huge.replace("NAME", "a{n}"))
  purchase([items.join(",")])
  _hold = try_hold("ann", ["a"])
  expect try_hold("bob", ["a"]) is not none
}

test "a slot stays its owner's for as long as its token alone is locked" {
  purchase([shared_a])
  var hold = try_hold("ann", ["a"]) else panic("the slot is free")
  HeldSlot { token, file, .. } = hold.slots.remove(0)
  drop(file)
  expect try_hold("bob", ["a"]) is none and try_hold("ann", ["a"]) is not none
  drop(token)
  expect try_hold("bob", ["a"]) is not none
}

test "an earlier version's slot, which has no token, is taken just while its file is locked" {
  purchase([shared_a])
  io.make_folders("pool/slots")
  io.save("pool/slots/a.1", `{"engineer":"ann","features":["a"]}` + "\nb")
  lock = io.lock("pool/slots/a.1", shared: true)
  expect try_hold("bob", ["a"]) is none
  if each(false, true) { expect try_hold("ann", ["a"]) is not none }
  drop(lock)
  expect try_hold("bob", ["a"]) is not none
}

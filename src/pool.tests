import system { FakeDisk }

with Fs, Disk, FileInfo, FileControl = FakeDisk.new()

fn purchase(items: [Str]) {
  io.make_folders("pool")
  io.save("pool/licenses.json", `{"allowances": [` + items.join(",") + "]}")
}

const shared_a = `{"name": "a", "features": ["a"], "count": 1, "sharing": "engineer"}`
const single_b = `{"name": "b", "features": ["b"], "count": 1}`

fn try_hold(engineer: slots.Label, needs: licenses.Features) -> Hold? {
  request = Request { owner: Owner { engineer }, mode: :batch, needs }
  :held(hold) = take_turn("pool").attempt(request) else return none
  hold
}

test "a shared slot stays taken until its last hold is dropped" {
  purchase([shared_a])
  var holds = List.filled_by(2, _ => try_hold("ann", ["a"]))
  expect holds.all(hold => hold is not none)
  _ = holds.remove(each(0, 1))
  expect try_hold("bob", ["a"]) is none
  holds.clear()
  expect try_hold("bob", ["a"]) is not none
}

test "a slot's earlier owner has no right to it" {
  purchase([shared_a])
  expect try_hold("annabelle", ["a"]) is not none
  _hold = try_hold("bob", ["a"])
  expect try_hold("annabelle", ["a"]) is none
}

test "a request that's short takes nothing" {
  purchase([shared_a, single_b])
  _hold = try_hold("bob", ["b"])
  expect try_hold("ann", ["a", "b"]) is none
  expect io.list_names("pool/slots") == ["b.1"]
}

test "renaming an allowance that's in use doesn't double it" {
  purchase([single_b])
  hold = try_hold("bob", ["b"])
  purchase([`{"name": "b-2027.1", "features": ["b"], "count": 1}`])
  expect try_hold("ann", ["b"]) fails Invalid { .. }
  _ = take hold
  renamed = try_hold("ann", ["b"])
  expect try_hold("bob", ["b"]) is none
  expect renamed is not none
}

// Sets up a pool for the tests that have a fake disk, in the folder "pool".
import io
import ./pool { Turn }

pub const one_mesh = `{"name": "a", "features": ["mesh"], "count": 1}`

pub fn purchase(allowances: [Str]) {
  io.make_folders("pool")
  io.save("pool/licenses.json", `{"allowances": [` + allowances.join(",") + "]}")
}

// The pool has `one_mesh`, unless the test has made a purchase of its own.
pub fn new_turn() -> Turn {
  if not io.exists("pool") { purchase([one_mesh]) }
  pool.take_turn("pool")
}

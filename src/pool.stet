// The pool's folder, and the slot files that count its licenses.
//
// Slot 2 of the allowance "heat" is slots/heat.2. Each run that uses it holds a shared flock on it,
// so the kernel frees it when the last of them ends, however that happens. What the file says
// only means something while the slot is taken.
//
// A job never gets that file, as it could open it again to write, through /dev/fd. It inherits a
// lock on the slot's *token*, the folder tokens/heat.2, which nothing can write to and nobody
// reads. Either lock keeps the slot taken.
import backoff
import io
import json
import system
import ./decisions { Shortage }
import ./licenses { Allowance, Features }
import ./slot_records
import ./slots { Entry, Offer, Request, Slot, Stock }
import ./team_files

const licenses_name = "licenses.json"
const slots_name = "slots"
const tokens_name = "tokens"

// A file of the pool's that a person has to mend before anything more is granted.
pub data Invalid { file: Text, reason: Text }

pub Invalid is Shown {
  fn text(self) -> LogLine { "{@file}: {system.unquoted_line(@reason)}" }
}

// Sole use of the pool, until this is dropped. Slots are only looked at or taken during a turn, so
// one that was seen to be free stays free, and nobody sees half of a grant.
pub type Turn {
  pub readonly path: Path,
  pub readonly folder: io.Folder,
  slot_files: io.Folder,
  lock: io.Lock,
}

// How each caller waits for a pool that's locked. A plain wait tries every millisecond, and a
// thousand jobs that do so starve the one whose turn it is, so only the few that are in a hurry get
// one. A turn takes milliseconds, so 28 tries, which last about 15 s, should only run out if a
// process was stopped during one.
pub table Caller | plain_wait: Duration | tries: Int {
  person         | 500ms                | 28
  new_job        | 0s                   | 28
  waiting_job    | 0s                   | 1
  next_job       | 250ms                | 1
}

fn lock_pool(folder: io.Folder, caller: Caller) -> io.Lock {
  var retries = backoff.Backoff(max_attempts: caller.tries, first_delay: 4ms, max_delay: 1s)
  var wait = caller.plain_wait
  loop {
    return folder.lock(wait) catch e {
      wait = 0s
      if e.reason is :busy and retries.wait() { continue }
      fail e
    }
  }
}

pub fn take_turn(pool: Path, caller: Caller = :person) -> Turn {
  folder = io.Folder.open_to_edit(pool)
  if not folder.exists(licenses_name) { fail folder.error(licenses_name, :missing) }
  lock = lock_pool(folder, caller)
  slot_files = team_files.open_folder(folder, slots_name)
  Turn { path: pool, folder, slot_files, lock }
}

// Editors often remove a file for a moment as they save it.
pub fn lacks_licenses(failure: io.Error) -> Bool {
  failure.reason is :missing and failure.path.ends_with(licenses_name)
}

fn Turn.allowances(self) -> List<Allowance> {
  licenses.parse(@folder.read(licenses_name)) catch json.Error(e) {
    fail Invalid { file: @folder.name_of(licenses_name), reason: "{e}" }
  }
}

// Returns none if the slot is free.
fn Turn.open_if_taken(self, slot_name: Str) -> io.File? {
  file = @slot_files.open_to_write(slot_name, create: false)
  file.lock(0s) catch io.Error { reason: :busy, .. } { return file }

  // A slot that only earlier versions have used has no token.
  token = open_token(@folder, slot_name) catch io.Error { reason: :missing, .. } { return none }
  token.lock(0s) catch io.Error { reason: :busy, .. } { return file }
  none
}

fn open_token(pool: io.Folder, slot_name: Str) -> io.File {
  path = "{tokens_name}/{slot_name}"
  io.File.of(pool.subfolder(path).into_handle(), pool.name_of(path))
}

fn read_slot(file: io.File, features_now: Features) -> Slot {
  slot_records.parse(file.read_all(), features_now)
    else fail Invalid { file: file.name, reason: "it's locked, but doesn't say who has it" }
}

// Every allowance, with the slots that are taken right now.
pub fn Turn.stocks(self) -> List<Stock> {
  var stocks = @allowances().map(allowance => Stock { allowance, taken: Map() })
  for slot_name in team_files.list_names(@slot_files) {
    (name, some(suffix)) = slot_name.cut_last('.') else continue
    number = suffix.to_int() else continue
    file = @open_if_taken(slot_name) else continue

    // Ignoring this slot would count a renamed allowance from zero again.
    edit stock = stocks.first_where(each => each.allowance.name == name) else fail Invalid {
      file: @folder.name_of(licenses_name),
      reason: "{name} is still in use, so list it (its count can be 0) until its runs end",
    }

    stock.taken[number] = read_slot(file, stock.allowance.features)
  }

  stocks
}

// One process's two locks on a slot, which last until this and every copy of its token are closed.
// The job inherits `token`, and so could unlock it. `file` is kept out of its reach.
pub type HeldSlot {
  pub readonly name: Text,
  pub readonly token: io.File,
  pub readonly file: io.File,
}

// The slots that a request was granted.
pub type Hold { pub readonly request: Request, pub readonly slots: List<HeldSlot> }

pub type Attempt = held(Hold) | short(List<Shortage>)

// `stocks` have to be those that were found in this turn.
pub fn Turn.attempt(self, stocks: [Stock], request: Request) -> Attempt {
  claim before decisions.decide(decided_on, _) { identical(decided_on, stocks) }

  // Only granted slots are held, all of them or, for a job that has to wait, none.
  claim before Turn.write_entry(_, offer, entrant) {
    last decisions.decide(_, request) returned :granted(cover)
      and cover.has(offer)
      and entrant == request
  }

  claim before Turn.make_token(_, offer) {
    last decisions.decide(_, request) returned :granted(cover) and cover.has(offer)
  }

  claim before lock_slots(folder, slot_files, _) {
    identical(folder, @folder) and identical(slot_files, @slot_files)
  }

  claim if succeeds and result is :held(hold) {
    last decisions.decide(_, request) returned :granted(cover)
      and hold.request == request
      and (every at in 0..cover.size {
        any Turn.write_entry(_, offer, _) returned _ { offer == cover[at] }
      })
      and were_locked(hold.slots, cover.map(offer => "{offer.allowance}.{offer.number}"))
  }

  claim if succeeds and result is :short(shortages) {
    Turn.write_entry never called
      and Turn.make_token never called
      and lock_slots never called
      and last decisions.decide(_, request) returned :short(decided)
      and decided == shortages
  }

  match decisions.decide(stocks, request) {
    :short(shortages) => :short(shortages)
    :granted(cover) => {
      // The run is on record before it has the locks, so a failure can only make it count for too
      // much.
      for offer in cover { @write_entry(offer, request) }
      for offer in cover { @make_token(offer) }
      :held(Hold { request, slots: lock_slots(@folder, @slot_files, cover.map(name_of)) })
    }
  }
}

fn name_of(offer: Offer) -> Text { "{offer.allowance}.{offer.number}" }

// The file is written in place, because a lock belongs to the file and not to its name.
fn Turn.write_entry(self, offer: Offer, request: Request) {
  record = team_files.open_file(@slot_files, name_of(offer))
  if offer.is_reused {
    owner = read_slot(record, offer.features).owner
    record.add([slot_records.letter_of(Entry(request, owner))])
  } else {
    letter = slot_records.letter_of(Entry(request, request.owner))
    record.resize(0)
    record.write_at(0, concat([slot_records.first_line(request.owner, offer.features), [letter]]))
  }
}

// A slot that has been used before has its token already.
fn Turn.make_token(self, offer: Offer) {
  tokens = team_files.open_folder(@folder, tokens_name)
  _ = team_files.open_folder(tokens, name_of(offer), durable: false)
}

// This writes nothing to the pool, so the slot's file and its token have to be there.
fn lock_slot(pool: io.Folder, slot_files: io.Folder, name: Str) -> HeldSlot {
  // The result has this slot's own file and token, and both have been locked.
  claim if succeeds {
    result.name == name
      and result.file.name == slot_files.name_of(name)
      and result.token.name == pool.name_of("tokens/{name}")
      and (any io.File.lock(locked, _, _) returned _ { identical(locked, result.file) })
      and any io.File.lock(locked, _, _) returned _ { identical(locked, result.token) }
  }

  file = slot_files.open(name)
  file.lock(0s, shared: true)
  token = open_token(pool, name)
  token.lock(0s, shared: true)
  HeldSlot { name, token, file }
}

fn lock_slots(pool: io.Folder, slot_files: io.Folder, names: [Text]) -> List<HeldSlot> {
  claim before lock_slot(folder, files, _) {
    identical(folder, pool) and identical(files, slot_files)
  }

  claim if succeeds {
    result.size == names.size and every at in 0..names.size {
      any lock_slot(_, _, name) returned slot { name == names[at] and identical(slot, result[at]) }
    }
  }

  names.map(name => lock_slot(pool, slot_files, name))
}

spec fn were_locked(held: [HeldSlot], names: [Text]) -> Bool {
  any lock_slots(_, _, asked) returned locked { asked == names and identical(locked[..], held) }
}

// Takes a second process's locks on the slots of a Hold. This needs no turn, as they can't be found
// free for as long as that lasts.
pub fn hold_again(pool: Path, names: [Text]) -> List<HeldSlot> {
  claim if succeeds { were_locked(result, names) }

  folder = io.Folder.open_to_read(pool)
  lock_slots(folder, folder.subfolder(slots_name), names)
}

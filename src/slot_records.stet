// What a slot's file says: a line of JSON about how the slot was opened, and then a letter for each
// run that has entered it. Other runs hold the slot while one joins, so that adds a single byte,
// which neither a kill nor a full disk can tear.
import json { Json }
import ./licenses { Features }
import ./slots { Entry, Label, Owner, Slot }

// A slot that an earlier version of this program opened has no features, and no letters.
data Opening { engineer: Label, study: Label? = none, features: Features? = none }
Opening is Json { is_saved = true }

pub fn first_line(owner: Owner, features: Features) -> Text {
  "{json.encode(Opening { engineer: owner.engineer, study: owner.study, features })}\n"
}

pub fn letter_of(entry: Entry) -> u8 {
  claim entry_of(result) == entry

  match entry.mode {
    :batch => if entry.has_other_study { 'B' } else { 'b' }
    :interactive => if entry.has_other_study { 'I' } else { 'i' }
  }
}

fn entry_of(letter: u8) -> Entry? {
  if letter is not 'b' | 'B' | 'i' | 'I' { return none }
  Entry {
    mode: if letter is 'b' | 'B' { :batch } else { :interactive },
    has_other_study: letter is 'B' | 'I',
  }
}

// Returns none if the record is damaged. `features_now` are those of the slot's allowance.
pub fn parse(record: [u8], features_now: Features) -> Slot? {
  (line, letters) = record.cut('\n')
  opening = json.decode_saved<Opening>(line) catch json.Error(_) { return none }
  owner = Owner { engineer: opening.engineer, study: opening.study }
  var slot = Slot { owner, features: opening.features else features_now }
  for letter in try letters { slot = slot.after(try entry_of(letter)) }
  slot
}

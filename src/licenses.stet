// What the team has bought, as the pool's licenses.json lists it.
import json { Json }

// The name of a feature or an allowance. It's safe in a file's name.
pub type Name = Text where is_name(it), "has to be made of letters, digits, '-', '_' and '.'"

fn is_name(text: Str) -> Bool {
  not text.is_empty() and text.bytes.all(c => c.is_letter() or c.is_digit() or c is '-' | '_' | '.')
}

pub type Features = List<Name>
  where not it.is_empty(), "has to name a feature",
    not has_repeats(it), "can't name a feature twice"

fn has_repeats(names: [Name]) -> Bool { Set.of(names).size < names.size }

// Which runs may use one slot together: none, all of an engineer's, or those of an engineer's
// study.
pub type Sharing = off | engineer | study

pub type SlotLimit = Int where it >= 1

// A purchase of `count` slots, each of which covers all of `features`. It's a bundle if it has
// several. The slots are numbered from 1, and the first `interactive` of them are set aside. One
// engineer may have at most `per_engineer` of the others.
pub data Allowance {
  name: Name,
  features: Features,
  count: Size,
  interactive: Size = 0,
  sharing: Sharing = :off,
  per_engineer: SlotLimit? = none,
} where interactive <= count, "can't set aside more slots than its count"

Allowance is Json { null_is_none = false }

data Licenses { allowances: List<Allowance> }
  where not has_repeats(allowances.map(each => each.name)), "can't list an allowance twice"

Licenses is Json

// An unknown key is an error, or a misspelled "interactive" would give its places to batch jobs.
pub fn parse(source: [u8]) -> List<Allowance> { json.decode_strict<Licenses>(source).allowances }

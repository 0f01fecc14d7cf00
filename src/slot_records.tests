test "a record reads back as the runs that wrote it" (
  owner: Owner,
  features: Features,
  entries: List<Entry>,
) {
  record = concat([first_line(owner, features), entries.map(letter_of)])
  expect parse(record, ["other"]) == Slot {
    owner,
    features,
    runs: entries.size,
    has_batch_run: entries.any(entry => entry.mode == :batch),
    has_other_study: entries.any(entry => entry.has_other_study),
  }
}

test "a slot that an earlier version opened has its allowance's features" {
  expect parse(`{"engineer":"ann","study":"cold"}` + "\n", ["a"])
    == Slot { owner: Owner { engineer: "ann", study: "cold" }, features: ["a"] }
}

test "a damaged record is refused" {
  line = first_line(Owner { engineer: "ann" }, ["a"])
  for record in ["", "\n", line.trim(), "{line}bx"] { expect parse(record, ["a"]) is none }
}

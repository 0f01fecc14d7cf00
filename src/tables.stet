// The tables that the commands print.
import unicode
import ./decisions
import ./licenses { Allowance }
import ./reports { Blame }
import ./slots { Owner, Slot, Stock }
import ./waits { Wait }

// A table with no rows is left out.
fn layout(headings: List<Text>, rows: List<List<Text>>) -> Text? {
  if rows.is_empty() { none } else { unicode.format_table([headings] + rows, []) }
}

fn describe(owner: Owner) -> Text {
  if owner.study is some(study) { "{owner.engineer} ({study})" } else { owner.engineer }
}

fn allowance_row(stock: Stock, shows_limit: Bool) -> List<Text> {
  terms = stock.allowance
  var row: List<Text> = [
    terms.name,
    terms.features.join(" "),
    "{stock.taken.size} of {terms.count}",
    "{terms.interactive}",
    terms.sharing.name,
  ]

  if shows_limit {
    row.push(terms.per_engineer.map(limit => "{limit}") else "-")
  }

  row
}

fn allowance_table(stocks: [Stock]) -> Text? {
  shows_limits = stocks.any(stock => stock.allowance.per_engineer is not none)
  var headings: List<Text> = ["ALLOWANCE", "FEATURES", "IN USE", "SET ASIDE", "SHARING"]
  if shows_limits { headings.push("PER ENGINEER") }
  layout(headings, stocks.map(stock => allowance_row(stock, shows_limits)))
}

// After an edit, a slot may count for more than its allowance's row shows.
fn describe_holder(slot: Slot, terms: Allowance) -> Text {
  copies = slot.copies(terms.sharing)
  if copies == 1 and slot.features == terms.features { return describe(slot.owner) }
  "{describe(slot.owner)}, as {copies.with_noun("copy", "copies")} of {slot.features.join(" ")}"
}

fn slot_rows(stock: Stock) -> List<List<Text>> {
  var rows = List<List<Text>>()
  for slot in stock.taken.entry_list().sorted_by(slot => slot.key) {
    rows.push(["{stock.allowance.name}.{slot.key}", describe_holder(slot.value, stock.allowance)])
  }

  rows
}

// As in 26:03:09, to the nearest second.
fn clock_time(length: Duration) -> Text {
  seconds = (length + 500ms).seconds()
  "{seconds / 3600}:{(seconds / 60 % 60).zero_pad(2)}:{(seconds % 60).zero_pad(2)}"
}

expect clock_time(26h + 3m + 8.5s) == "26:03:09"

fn waiter_row(wait: Wait) -> List<Text> {
  shortages = wait.shortages()
  [
    describe(wait.request.owner),
    wait.request.mode.name,
    clock_time(wait.length()),
    if shortages.is_empty() { "its turn" } else { decisions.describe(shortages) },
  ]
}

pub fn status(stocks: [Stock], waiting: [Wait]) -> Text {
  [
    allowance_table(stocks),
    layout(["SLOT", "HELD BY"], stocks.flat_map(slot_rows)),
    layout(["WAITING", "KIND", "SO FAR", "SHORT OF"], waiting.map(waiter_row)),
  ]
    .filter_map(section => section)
    .join("\n")
}

fn blame_row(blame: Blame) -> List<Text> {
  [
    blame.shortage.feature,
    blame.shortage.cause.description,
    clock_time(blame.waited),
    clock_time(blame.alone),
    "{blame.jobs}",
    clock_time(blame.longest),
  ]
}

pub fn report(ranking: [Blame]) -> Text {
  headings: List<Text> = ["FEATURE", "CAUSE", "WAITED", "ALONE", "JOBS", "LONGEST"]
  layout(headings, ranking.map(blame_row)) else "No job has had to wait.\n"
}

// The tables that the commands print.
import unicode
import ./slots { Owner, Stock }

// A table with no rows is left out.
fn layout(headings: List<Text>, rows: List<List<Text>>) -> Text? {
  if rows.is_empty() { none } else { unicode.format_table([headings] + rows, []) }
}

fn describe(owner: Owner) -> Text {
  if owner.study is some(study) { "{owner.engineer} ({study})" } else { owner.engineer }
}

fn allowance_row(stock: Stock) -> List<Text> {
  terms = stock.allowance
  [
    terms.name,
    terms.features.join(" "),
    "{stock.taken.size} of {terms.count}",
    "{terms.interactive}",
    terms.sharing.name,
  ]
}

fn slot_rows(stock: Stock) -> List<List<Text>> {
  var rows = List<List<Text>>()
  for slot in stock.taken.entry_list().sorted_by(slot => slot.key) {
    rows.push(["{stock.allowance.name}.{slot.key}", describe(slot.value)])
  }

  rows
}

pub fn status(stocks: [Stock]) -> Text {
  [
    layout(["ALLOWANCE", "FEATURES", "IN USE", "SET ASIDE", "SHARING"], stocks.map(allowance_row)),
    layout(["SLOT", "HELD BY"], stocks.flat_map(slot_rows)),
  ]
    .filter_map(section => section)
    .join("\n")
}

fn parse_list(items: Str) -> List<Allowance> { parse(`{"allowances": [` + items + "]}") }

fn complaint(items: Str) -> Text {
  _ = parse_list(items) catch e { return "{e}" }
  "accepted"
}

test "by default nothing is shared or set aside" {
  expect parse_list(`{"name": "heat", "features": ["thermal"], "count": 2}`)
    == [Allowance { name: "heat", features: ["thermal"], count: 2, interactive: 0, sharing: :off }]
}

test "a bundle with terms" {
  expect parse_list(
    `{"name": "pack", "features": ["a", "b"], "count": 3, "interactive": 1, "sharing": "study"}`
  ) == [Allowance { name: "pack", features: ["a", "b"], count: 3, interactive: 1, sharing: :study }]
}

test "a mistake is refused with its reason" {
  (fields, reason) = each(
    (`"name": "../a", "features": ["a"], "count": 1`, "letters, digits"),
    (`"name": "a", "features": [], "count": 1`, "has to name a feature"),
    (`"name": "a", "features": ["a", "a"], "count": 1`, "a feature twice"),
    (`"name": "a", "features": ["a"], "count": -1`, "count"),
    (`"name": "a", "features": ["a"], "count": 1, "interactive": 2`, "more slots than its count"),
    (`"name": "a", "features": ["a"], "count": 1, "interactiv": 1`, "interactiv"),
    (`"name": "a", "features": ["a"], "count": 1, "sharing": "team"`, "sharing"),
  )
  expect complaint(`{` + fields + `}`).contains(reason)
}

test "a limit is a whole number of at least 1, and may exceed the count" {
  item = `{"name": "a", "features": ["a"], "count": 2, "per_engineer": LIMIT}`
  for limit in [1, 2, 3, Int.max_value()] {
    expect parse_list(item.replace("LIMIT", "{limit}"))[0].per_engineer == limit
  }

  for limit in ["0", "-1", "1.5", `"1"`, "true", "null", "[1]"] {
    expect complaint(item.replace("LIMIT", limit)).contains("per_engineer")
  }
}

test "two allowances can't have one name" {
  item = `{"name": "a", "features": ["a"], "count": 1}`
  expect complaint("{item}, {item}").contains("an allowance twice")
}

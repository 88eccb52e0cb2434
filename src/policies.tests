const proposal = `
  {
    "name": "Proposal", "base_fare": 2.75, "zone_fare": 0.55,
    "transfer_minutes": 90, "max_transfers": 2, "daily_cap": 7, "weekly_cap": 30,
    "groups": {
      "student": { "discount_percent": 50, "daily_cap": 3.50, "weekly_cap": 45 },
      "child": { "discount_percent": 100 }
    }
  }
  `

test "a group that the policy doesn't name pays the stated prices" {
  expect parse(proposal).tariff("adult") == Tariff {
    base_fare: 275,
    zone_fare: 55,
    transfer_minutes: 90,
    max_transfers: 2,
    daily_cap: 700,
    weekly_cap: 3000,
  }
}

test "a discount rounds down, and the lower of two caps applies" {
  student = parse(proposal).tariff("student")
  expect (student.base_fare, student.zone_fare) == (137, 27)
  expect student.daily_cap == 350 and student.weekly_cap == 3000
  expect parse(proposal).tariff("child").base_fare == 0
}

test "a group can have a cap that others don't" {
  policy = parse(`{"name": "A", "base_fare": 2, "groups": {"senior": {"weekly_cap": 5}}}`)
  expect policy.tariff("senior") == Tariff { base_fare: 200, weekly_cap: 500 }
  expect policy.tariff("adult") == Tariff { base_fare: 200 }
}

test "a group's minimum saving replaces the policy's, with no discount" {
  policy = parse(`
    {"name": "A", "base_fare": 2, "min_pass_saving": 3, "groups": {
      "lower": {"min_pass_saving": 0}, "higher": {"discount_percent": 50, "min_pass_saving": 100000},
      "unset": {"discount_percent": 50}, "null": {"min_pass_saving": null}}}
    `)
  (group, cents) =
    each(("lower", 0), ("higher", 10_000_000), ("unset", 300), ("null", 300), ("other", 300))
  expect policy.min_saving(group) == cents
}

test "a mistake in a policy is refused" {
  fields = each(
    `"base_fare": 2, "dayly_cap": 5`,
    `"base_fare": 2.005`,
    `"base_fare": -1`,
    `"base_fare": 100000.01`,
    `"base_fare": 2, "base_fare": 3`,
    `"base_fare": 2, "transfer_minutes": -1`,
    `"base_fare": 2, "groups": {"a": {"discount_percent": 101}}`,
    `"base_fare": 2, "groups": {"a": {"discount": 10}}`,
    `"base_fare": 2, "groups": {"student ": {"discount_percent": 10}}`,
    `"zone_fare": 2`,
    `"base_fare": 2, "monthly_cap": -1`,
    `"base_fare": 2, "groups": {"a": {"monthly_cap": 100000.01}}`,
    `"base_fare": 2, "lead_in_fare": 3`,
    `"base_fare": 2, "min_pass_saving": -0.01`,
    `"base_fare": 2, "min_pass_saving": 1.005`,
    `"base_fare": 2, "min_pass_saving": null`,
    `"base_fare": 2, "groups": {"a": {"min_pass_saving": 100000.01}}`,
  )

  expect parse("\{\"name\": \"A\", {fields}}") fails json.Error { .. }
}

fn with_passes(list: Str) -> Policy {
  parse(
    `{"name": "A", "base_fare": 2, "groups": {"b": {"discount_percent": 50}}, "passes": `
      + list
      + "}"
  )
}

test "a group is offered the passes that are open to it, with no discount" {
  policy = with_passes(`
    [{"name": "Own", "price": 0, "boundaries": 0, "groups": ["a", "c", "a"]},
     {"name": "no pass", "price": 100000}]
    `)
  open = Offer { pass: 2, price: 10_000_000, boundaries: 255 }
  expect policy.offers("a") == [Offer { pass: 1, price: 0, boundaries: 0 }, open]
  expect policy.offers("b") == [open]
  expect with_passes("[]").offers("a").is_empty()
}

test "a mistake in a pass is refused" {
  list = each(
    `null`,
    `{"name": "P", "price": 1}`,
    `[{"name": "P"}]`,
    `[{"price": 1}]`,
    `[{"name": "No pass", "price": 1}]`,
    `[{"name": "P ", "price": 1}]`,
    `[{"name": "P", "price": 1}, {"name": "Q", "price": 1}, {"name": "P", "price": 2}]`,
    `[{"name": "P", "price": -0.01}]`,
    `[{"name": "P", "price": 1.005}]`,
    `[{"name": "P", "price": 100000.01}]`,
    `[{"name": "P", "price": 1, "boundaries": -1}]`,
    `[{"name": "P", "price": 1, "boundaries": 256}]`,
    `[{"name": "P", "price": 1, "boundaries": 1.5}]`,
    `[{"name": "P", "price": 1, "groups": []}]`,
    `[{"name": "P", "price": 1, "groups": null}]`,
    `[{"name": "P", "price": 1, "groups": "a"}]`,
    `[{"name": "P", "price": 1, "groups": ["a "]}]`,
    `[{"name": "P", "price": 1, "zones": 1}]`,
  )

  expect with_passes(list) fails json.Error { .. }
}

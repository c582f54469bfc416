import ./samples { contract, day }

fn names_on(date: Str, contracts: [Contract]) -> Text {
  governing(contracts, day(date)).map(each => each.name).sorted().join(" ")
}

fn first() -> Contract { contract("first", from: "2026-01-01", until: "2026-06-30") }

test "nothing governs a day before the first version starts" {
  expect names_on("2025-12-31", [first()]) == ""
  expect names_on("2026-01-01", []) == ""
}

test "a replacement governs from its first day, in whatever order the versions are listed" {
  second = contract("second", from: "2026-03-10", until: "2026-06-30", signed: "2026-03-01")
  for versions in [[first(), second], [second, first()]] {
    expect names_on("2026-03-09", versions) == "first"
    expect names_on("2026-03-10", versions) == "second"
  }
}

test "a version that has run out governs until another starts" {
  extension = contract("extension", from: "2026-07-15", until: "2026-09-30")
  expect names_on("2026-07-14", [first(), extension]) == "first"
  expect names_on("2026-07-15", [first(), extension]) == "extension"
}

test "a replaced version doesn't come back when a shorter one runs out" {
  shorter = contract("shorter", from: "2026-03-01", until: "2026-04-30")
  expect names_on("2026-05-10", [first(), shorter]) == "shorter"
}

test "an extension that was signed early is replaced only by a version that overlaps it" {
  extension = contract("extension", from: "2026-07-01", until: "2026-09-30", signed: "2026-02-01")
  raise = contract("raise", from: "2026-03-01", until: "2026-06-30")
  longer = contract("longer", from: "2026-03-01", until: "2026-12-31")
  expect names_on("2026-07-01", [first(), extension, raise]) == "extension"
  expect names_on("2026-07-01", [first(), extension, longer]) == "longer"
}

test "an extension that was replaced brings no other version back" {
  extension = contract("extension", from: "2026-07-01", until: "2026-09-30", signed: "2026-02-01")
  longer = contract("longer", from: "2026-03-01", until: "2026-12-31")
  shorter = contract("shorter", from: "2026-04-01", until: "2026-06-15")
  versions = [first(), extension, longer, shorter]
  expect names_on(each("2026-06-30", "2026-07-01"), versions) == "shorter"
  expect agreed_end(versions) == day("2026-06-15")
}

test "a backdated version stands beside the old one until the day that it's signed" {
  backdated = contract("backdated", from: "2026-02-01", until: "2026-06-30", signed: "2026-04-01")
  expect names_on("2026-01-31", [first(), backdated]) == "first"
  expect names_on("2026-03-31", [first(), backdated]) == "backdated first"
  expect names_on("2026-04-01", [first(), backdated]) == "backdated"
}

test "a version that's wholly about the past replaces nothing" {
  past = contract("past", from: "2026-02-01", until: "2026-02-28", signed: "2026-04-01")
  expect names_on("2026-02-28", [first(), past]) == "first past"
  expect names_on("2026-04-01", [first(), past]) == "first"
}

test "two versions that were signed on one day both govern" {
  expect names_on("2026-02-01", [
    first(),
    contract("side", from: "2026-01-01", until: "2026-06-30"),
  ]) == "first side"
}

test "a temporary version governs just its own dates, whenever it was signed" {
  signed = each("2025-12-01", "2026-03-01", "2026-03-15", "2026-05-01")
  acting = Contract {
    ..contract("acting", from: "2026-03-01", until: "2026-03-31", signed: signed),
    temporary: true,
  }

  expect names_on(each("2026-02-28", "2026-04-01"), [first(), acting]) == "first"
  expect names_on(each("2026-03-01", "2026-03-31"), [first(), acting]) == "acting first"
  expect names_on("2026-04-01", [acting]) == ""
}

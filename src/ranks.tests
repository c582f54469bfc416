import ./samples { day, rank }

expect rank(" Able Seafarer ").matches(rank("able seafarer"))
expect rank("MAÎTRE").matches(rank("maître"))
expect not rank("AB").matches(rank("OS"))
expect Rank.read("  ") is none

test "a rank holds from the day of its change, in whatever order the changes are listed" {
  changes = [
    RankChange { from: day("2026-06-01"), rank: rank("Bosun") },
    RankChange { from: day("2026-03-10"), rank: rank("AB") },
  ]

  expect rank_on(day("2026-03-09"), rank("OS"), changes) == rank("OS")
  expect rank_on(day("2026-03-10"), rank("OS"), changes) == rank("AB")
  expect rank_on(day("2026-05-31"), rank("OS"), changes) == rank("AB")
  expect rank_on(day("2026-06-01"), rank("OS"), changes) == rank("Bosun")
}

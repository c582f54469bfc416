import ./samples { day, served }

fn three_days() -> Service { served("2026-02-27", "2026-03-01") }

fn on(date: Str, hours: LoggedHours) -> Overtime { Overtime { date: day(date), hours } }

fn all_three_days(hours: LoggedHours) -> Overtime {
  Overtime { date: day("2026-02-27"), until: day("2026-03-01"), hours }
}

test "entries for one day add up" {
  entries = [on("2026-03-01", 2.5), on("2026-02-27", 24), on("2026-03-01", 1)]
  expect hours_by_day(three_days(), entries) == [24, 0, 3.5]
}

test "a total is spread evenly" {
  expect hours_by_day(three_days(), [all_three_days(10)]) == [3.34, 3.33, 3.33]
}

test "spreading loses no hours, and refuses more than the days hold" (hours: LoggedHours) {
  if hours <= 72 {
    expect hours_by_day(three_days(), [all_three_days(hours)]).sum(each => each.units)
      == hours.units
  } else {
    expect hours_by_day(three_days(), [all_three_days(hours)]) fails :over_24_hours(_)
  }
}

test "hours that can't have been worked are refused" {
  outside = each("2026-02-26", "2026-03-02")
  expect hours_by_day(three_days(), [on(outside, 1)]) fails OvertimeProblem.outside_service(
    day(outside)
  )
  expect hours_by_day(three_days(), [
    on("2026-02-28", 20),
    on("2026-02-28", 4.01),
  ]) fails OvertimeProblem.over_24_hours(day("2026-02-28"))
}

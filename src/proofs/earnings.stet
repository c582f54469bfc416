// Why runs of days are whole calendar months.
part of earnings

spec fn are_in_order(worked: [Worked]) -> Bool {
  every i in 0..worked.size {
    every j in i..worked.size { worked[i].month <= worked[j].month }
  }
}

proof fn consecutive_days_are_in_order(days: [Day], worked: [Worked]) {
  require days.size == worked.size
  require every at, day in worked { day.month == days[at].date.year_month() }

  claim if are_consecutive(days) { are_in_order(worked) }
}

spec fn are_months_of(runs: [List<Worked>], worked: [Worked]) -> Bool {
  (every run in runs {
    run.size > 0 and run == worked.filter(day => day.month == run[0].month)
  })
    and (every at in 1..runs.size { runs[at - 1][0].month < runs[at][0].month })
    and every day in worked {
      any run in runs { run[0].month == day.month }
    }
}

proof fn runs_are_months(worked: [Worked]) {
  decreases worked.size

  claim if are_in_order(worked) { are_months_of(worked.chunks_by(day => day.month), worked) }

  if worked.size == 0 or not are_in_order(worked) { return }
  runs = worked.chunks_by(day => day.month)
  first = worked[..runs[0].size]
  rest = worked[runs[0].size..]
  later_runs = rest.chunks_by(day => day.month)
  month = worked[0].month
  prove runs == [first] + later_runs and worked == first + rest
  prove every day in first { day.month == month }
  prove rest.size == 0 or month < rest[0].month
  prove every day in rest { month < day.month }
  prove are_in_order(rest)
  runs_are_months(rest)
  prove first == worked.filter(day => day.month == month) by {
    keeps_to_one_side(first, rest, month)
  }

  prove every run in later_runs {
    month < run[0].month and run == worked.filter(day => day.month == run[0].month)
  } by {
    prove rest.has(run[0])
    keeps_to_one_side(first, rest, run[0].month)
  }
}

proof fn keeps_to_one_side(first: [Worked], rest: [Worked], month: YearMonth) {
  spec found = (first + rest).filter(day => day.month == month)

  claim if (every day in first { day.month == month })
      and every day in rest { day.month != month } {
    found == first
  }

  claim if every day in first { day.month != month } {
    found == rest.filter(day => day.month == month)
  }
}

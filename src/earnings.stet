// Wages, overtime and leave pay, a calendar month at a time.
part proofs/earnings

import time { YearMonth }
import ./days { Day, are_consecutive }
import ./money { Money, is_nearest }
import ./overtime { DailyHours, Hours }
import ./terms { Terms }

// A day of leave or of termination pay is worth a thirtieth of the monthly wage.
pub const days_in_wage_month = 30

pub data Month {
  month: YearMonth,
  days: Int,
  wages: Money,
  overtime_hours: Hours,
  overtime_pay: Money,
  leave_pay: Money,
}

pub data Worked { month: YearMonth, terms: Terms, overtime: DailyHours }

pub fn Month.total(self) -> Money { @wages + @overtime_pay + @leave_pay }

// Each of the month's figures is the exact sum for these days, to the nearest cent.
pub spec fn pays_for(month: Month, days: [Worked]) -> Bool {
  opaque

  length = time.days_in_month(month.month.year, month.month.month)
  wages = days.sum(day => day.terms.monthly_wage.units)
  overtime_pay = days.sum(day => day.terms.overtime_rate.units * day.overtime.units)
  leave_pay = days.sum(day => day.terms.monthly_wage.units * day.terms.leave_days.units)
  month.days == days.size
    and month.overtime_hours.units == days.sum(day => day.overtime.units)
    and is_nearest(month.wages.units, wages, length)
    and is_nearest(month.overtime_pay.units, overtime_pay, 100)
    and is_nearest(month.leave_pay.units, leave_pay, 3000 * length)
}

pub spec fn work_on(days: [Day], overtime: [DailyHours]) -> [Worked] {
  require days.size == overtime.size

  range_list(0, days.size).map(at => {
    Worked {
      month: days[at].date.year_month(),
      terms: days[at].basis.terms,
      overtime: overtime[at],
    }
  })
}

// Each calendar month that was worked in is there once, in order, and pays for just its own days.
pub spec fn pay_each_month(months: [Month], worked: [Worked]) -> Bool {
  (every at in 1..months.size { months[at - 1].month < months[at].month })
    and (every day in worked {
      any month in months { month.month == day.month }
    })
    and every month in months {
      month.days > 0 and pays_for(month, worked.filter(day => day.month == month.month))
    }
}

// `days` are in order, and `overtime` has the hours for each.
pub fn by_month(days: [Day], overtime: [DailyHours]) -> List<Month> {
  require days.size == overtime.size

  claim result.sum(month => month.days) == days.size
  claim result.sum(month => month.overtime_hours.units) == overtime.sum(hours => hours.units)
  claim if are_consecutive(days) { pay_each_month(result, work_on(days, overtime)) }

  worked = List.filled_by(days.size, at => {
    Worked {
      month: days[at].date.year_month(),
      terms: days[at].basis.terms,
      overtime: overtime[at],
    }
  })

  prove worked == work_on(days, overtime)
  proof consecutive_days_are_in_order(days, worked)
  proof runs_are_months(worked)
  proof sum_by_pieces(worked, worked.chunks_by(day => day.month), day => day.overtime.units)
  prove worked.sum(day => day.overtime.units) == overtime.sum(hours => hours.units)
  worked.chunks_by(day => day.month).map(run => pay_for(run[0].month, run))
}

// Each figure is added up exactly and then rounded once, so a whole month earns just the monthly
// wage, and a change of contract costs nothing in rounding. Hours and leave days are in hundredths.
fn pay_for(month: YearMonth, days: [Worked]) -> Month {
  claim result.month == month and pays_for(result, days)
  claim result.days == days.size
    and result.overtime_hours.units == days.sum(day => day.overtime.units)

  length = time.days_in_month(month.year, month.month)
  wages = days.sum(day => day.terms.monthly_wage.units)
  overtime_pay = days.sum(day => day.terms.overtime_rate.units * day.overtime.units)
  leave_pay = days.sum(day => day.terms.monthly_wage.units * day.terms.leave_days.units)
  Month {
    month,
    days: days.size,
    wages: Money.units(wages).div(length, :half_up),
    overtime_hours: Hours.units(days.sum(day => day.overtime.units)),
    overtime_pay: Money.units(overtime_pay).div(100, :half_up),
    leave_pay: Money.units(leave_pay).div(100 * days_in_wage_month * length, :half_up),
  }
}

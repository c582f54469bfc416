// Wages, overtime and leave pay, a calendar month at a time.
import time { YearMonth }
import ./days { Day }
import ./money { Money, is_nearest }
import ./overtime { DailyHours, Hours }
import ./terms { Terms }

// A day of leave or of termination pay is worth a thirtieth of the monthly wage.
pub const days_in_wage_month = 30

pub data Month {
  month: YearMonth,
  days: Int,
  wages: Money,
  overtime_hours: Hours,
  overtime_pay: Money,
  leave_pay: Money,
}

data Worked { month: YearMonth, terms: Terms, overtime: DailyHours }

pub fn Month.total(self) -> Money { @wages + @overtime_pay + @leave_pay }

// `days` are in order, and `overtime` has the hours for each.
pub fn by_month(days: [Day], overtime: [DailyHours]) -> List<Month> {
  require days.size == overtime.size

  claim result.sum(month => month.days) == days.size

  worked = List.filled_by(days.size, at => {
    Worked {
      month: days[at].date.year_month(),
      terms: days[at].basis.terms,
      overtime: overtime[at],
    }
  })

  worked.chunks_by(day => day.month).map(run => pay_for(run[0].month, run))
}

// Each figure is added up exactly and then rounded once, so a whole month earns just the monthly
// wage, and a change of contract costs nothing in rounding. Hours and leave days are in hundredths.
fn pay_for(month: YearMonth, days: [Worked]) -> Month {
  spec month_length = time.days_in_month(month.year, month.month)

  claim result.days == days.size
  claim is_nearest(result.wages.units, days.sum(day => day.terms.monthly_wage.units), month_length)
  claim is_nearest(
    result.overtime_pay.units,
    days.sum(day => day.terms.overtime_rate.units * day.overtime.units),
    100,
  )
  claim is_nearest(
    result.leave_pay.units,
    days.sum(day => day.terms.monthly_wage.units * day.terms.leave_days.units),
    3000 * month_length,
  )

  length = time.days_in_month(month.year, month.month)
  wages = days.sum(day => day.terms.monthly_wage.units)
  overtime_pay = days.sum(day => day.terms.overtime_rate.units * day.overtime.units)
  leave_pay = days.sum(day => day.terms.monthly_wage.units * day.terms.leave_days.units)
  Month {
    month,
    days: days.size,
    wages: Money.units(wages).div(length, :half_up),
    overtime_hours: Hours.units(days.sum(day => day.overtime.units)),
    overtime_pay: Money.units(overtime_pay).div(100, :half_up),
    leave_pay: Money.units(leave_pay).div(100 * days_in_wage_month * length, :half_up),
  }
}

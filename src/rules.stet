// What an account has to say, in terms of the records alone. `rebuild` is proved against these.
part proofs/rules

import time { Date, YearMonth }
import ./contracts { Contract }
import ./currencies { OwnCurrency }
import ./days { Period, cover_due, cover_service, run_unbroken, some_period_holds, terms_due }
import ./earnings { Month, Worked, pay_each_month, pays_for }
import ./money { is_nearest }
import ./overtime { could_be_worked, entered_on }
import ./ranks { Rank, rank_on }
import ./rates { rates_agree }
import ./records { Records }
import ./service { Service, rank_changes_agree }
import ./termination { Termination, cents_by, is_best_above, is_due }
import ./terms { Terms, meets }
import ./transfers { can_be_traced, transfers_agree }
import ./voyage { recent_versions }

// The records have none of the faults that are listed in NOTES.md, and every day has a minimum.
pub spec fn are_sound(records: Records) -> Bool {
  own = OwnCurrency(records.currency)
  rank_changes_agree(records.service)
    and transfers_agree(records.transfers, own)
    and rates_agree(own, records.rates)
    and (every transfer in records.transfers { can_be_traced(transfer, own, records.rates) })
    and cover_service(records.minimums, records.service)
    and could_be_worked(records.service, records.overtime)
}

pub spec fn rank_served(records: Records, date: Date) -> Rank {
  rank_on(date, records.service.rank, records.service.rank_changes)
}

pub spec fn recent_versions_in(records: Records) -> [Contract] {
  recent_versions(records.contracts, records.service.joined)
}

pub spec fn terms_on(records: Records, date: Date) -> Terms {
  terms_due(date, rank_served(records, date), recent_versions_in(records), records.minimums)
}

// The periods hold each day of service once, with its own rank, terms and cover.
pub spec fn show_each_day(periods: [Period], records: Records) -> Bool {
  run_unbroken(periods, records.service.joined, records.service.left) and every period in periods {
    every date: Date {
      if period.from <= date <= period.until {
        period.basis.rank == rank_served(records, date)
          and period.basis.terms == terms_on(records, date)
          and period.basis.cover == cover_due(date, recent_versions_in(records))
      }
    }
  }
}

pub spec fn dates_served(service: Service) -> [Date] {
  range_list(service.joined.day_number(), service.left.day_number() + 1)
    .map(number => time.date_of_epoch_day(number))
}

pub spec fn dates_in(month: YearMonth, service: Service) -> [Date] {
  dates_served(service).filter(date => date.year_month() == month)
}

// What some days earn, before it's divided and rounded. Hours and leave days are in hundredths.
pub spec data Sums { hours: Int, wages: Int, overtime_pay: Int, leave_pay: Int }

pub spec fn earned_on(dates: [Date], records: Records) -> Sums {
  Sums {
    hours: dates.sum(date => entered_on(records.overtime, date.day_number())),
    wages: dates.sum(date => terms_on(records, date).monthly_wage.units),
    overtime_pay: dates.sum(date => {
      terms_on(records, date).overtime_rate.units * entered_on(records.overtime, date.day_number())
    }),
    leave_pay: dates.sum(date => {
      terms_on(records, date).monthly_wage.units * terms_on(records, date).leave_days.units
    }),
  }
}

// The month pays for the days that were served in it, each by its own terms and overtime.
pub spec fn is_earned(month: Month, records: Records) -> Bool {
  opaque

  dates = dates_in(month.month, records.service)
  earned = earned_on(dates, records)
  length = time.days_in_month(month.month.year, month.month.month)
  month.days == dates.size
    and month.overtime_hours.units == earned.hours
    and is_nearest(month.wages.units, earned.wages, length)
    and is_nearest(month.overtime_pay.units, earned.overtime_pay, 100)
    and is_nearest(month.leave_pay.units, earned.leave_pay, 3000 * length)
}

// Each day of service is paid for in just one month.
pub spec fn pay_each_day(months: [Month], records: Records) -> Bool {
  (every at in 1..months.size { months[at - 1].month < months[at].month })
    and (every date in dates_served(records.service) {
      any month in months { month.month == date.year_month() }
    })
    and every month in months { month.days > 0 and is_earned(month, records) }
}

// None of the month's figures is short, by half a cent or more, of what the minimums alone give.
pub spec fn meets_minimum_pay(month: Month, records: Records) -> Bool {
  opaque

  least = earned_on(dates_in(month.month, records.service), Records { ..records, contracts: [] })
  length = time.days_in_month(month.month.year, month.month.month)
  2 * least.wages < (2 * month.wages.units + 1) * length
    and 2 * least.overtime_pay < (2 * month.overtime_pay.units + 1) * 100
    and 2 * least.leave_pay < (2 * month.leave_pay.units + 1) * 3000 * length
}

// If termination pay is due and a day's terms would give more, the most that any would give is
// shown, with the last day that gives it. Otherwise nothing is.
pub spec fn shows_lowering(termination: Termination, records: Records) -> Bool {
  opaque

  service = records.service
  if termination.lowered_from is some(was) {
    is_due(service, recent_versions_in(records))
      and termination.pay < was.pay
      and service.joined <= was.until <= service.left
      and was.pay.units == cents_by(terms_on(records, was.until))
      and every date: Date {
        if service.joined <= date <= service.left {
          cents = cents_by(terms_on(records, date))
          cents < was.pay.units or (cents == was.pay.units and date <= was.until)
        }
      }
  } else {
    not is_due(service, recent_versions_in(records)) or every date: Date {
      if service.joined <= date <= service.left {
        cents_by(terms_on(records, date)) <= termination.pay.units
      }
    }
  }
}

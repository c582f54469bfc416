// The hours of overtime on each day of service.
import time { Date }
import ./service { Service }

pub type Hours = Decimal(2)
pub type DailyHours = Hours where 0 <= it <= 24
pub type LoggedHours = Hours where it >= 0

// The hours of one day, or with `until` the total of a run of days, which is spread evenly.
pub data Overtime { date: Date, until: Date? = none, hours: LoggedHours }
  where date <= (until else date), "overtime can't end before it starts"

pub type OvertimeProblem = outside_service(Date) | over_24_hours(Date)

OvertimeProblem is Shown {
  fn text(self) -> Text {
    match self {
      :outside_service(date) => "overtime is entered for {date}, which isn't a day of service"
      :over_24_hours(date) => "overtime on {date} comes to more than 24 hours"
    }
  }
}

// Returns the hours for each day, starting from the day of joining.
pub fn hours_by_day(service: Service, entries: [Overtime]) -> List<DailyHours> {
  var by_day = List<DailyHours>.filled(time.days_between(service.joined, service.left) + 1, 0)
  for entry in entries {
    last = entry.until else entry.date
    if entry.date < service.joined { fail OvertimeProblem.outside_service(entry.date) }
    if last > service.left { fail OvertimeProblem.outside_service(last) }

    dates = entry.date.through(last)
    for index, date in dates {
      edit hours = by_day[time.days_between(service.joined, date)]
      added = share(entry.hours, dates.size, index)
      if added > 24 - hours { fail OvertimeProblem.over_24_hours(date) }
      hours += added
    }
  }

  by_day
}

// The hundredths of an hour that don't divide evenly go to the first days.
fn share(total: LoggedHours, day_count: Int, index: Int) -> Hours {
  Hours.units(total.units / day_count + if index < total.units % day_count { 1 } else { 0 })
}

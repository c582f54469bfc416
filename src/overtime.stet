// The hours of overtime on each day of service.
import format
import json { Json }
import time { Date }
import ./hundredths
import ./service { Service }

pub type Hours = Decimal(2)

pub Hours is Json {
  fn put_to(self, edit out: json.Out, _: format.Levels) { hundredths.put(self, edit out) }

  fn get_from<I: format.Reader of json.In>(edit input: I, _: format.Levels) -> Hours? {
    hundredths.get(edit input)
  }
}

pub type DailyHours = Hours where 0 <= it <= 24
pub type LoggedHours = Hours where it >= 0

// The hours of one day, or with `until` the total of a run of days, which is spread evenly.
pub data Overtime { date: Date, until: Date? = none, hours: LoggedHours }
  where date <= (until else date), "overtime can't end before it starts"

pub type OvertimeProblem = outside_service(Date) | over_24_hours(Date)

OvertimeProblem is Shown {
  fn text(self) -> Text {
    match self {
      :outside_service(date) => "overtime is entered for {date}, which isn't a day of service"
      :over_24_hours(date) => "overtime on {date} comes to more than 24 hours"
    }
  }
}

spec fn span(entry: Overtime) -> Int {
  (entry.until else entry.date).day_number() - entry.date.day_number() + 1
}

// The hundredths of an hour that an entry puts on a day, which is given by its day number.
spec fn share_on(entry: Overtime, day: Int) -> Int {
  opaque

  claim result >= 0

  index = day - entry.date.day_number()
  if index < 0 or index >= span(entry) { return 0 }
  entry.hours.units / span(entry) + if index < entry.hours.units % span(entry) { 1 } else { 0 }
}

pub spec fn entered_on(entries: [Overtime], day: Int) -> Int {
  claim result >= 0

  entries.sum(entry => share_on(entry, day))
}

// Every entry is inside the service, and no day has more than 24 hours.
pub spec fn could_be_worked(service: Service, entries: [Overtime]) -> Bool {
  (every entry in entries {
    service.joined <= entry.date and (entry.until else entry.date) <= service.left
  })
    and every day in service.joined.day_number()..=service.left.day_number() {
      entered_on(entries, day) <= 2400
    }
}

// Returns the hours for each day, starting from the day of joining.
pub fn hours_by_day(service: Service, entries: [Overtime]) -> List<DailyHours> {
  spec joined = service.joined.day_number()

  claim succeeds == could_be_worked(service, entries)
  claim if succeeds {
    result.size == service.left.day_number() - joined + 1
      and every at, hours in result { hours.units == entered_on(entries, joined + at) }
  }

  // No hour is lost in spreading, and none is made up.
  claim if succeeds {
    result.sum(hours => hours.units) == entries.sum(entry => entry.hours.units)
  }

  var by_day = List<DailyHours>.filled(time.days_between(service.joined, service.left) + 1, 0)
  for done, entry in entries {
    invariant every at, hours in by_day { hours.units == entered_on(entries[..done], joined + at) }

    last = entry.until else entry.date
    if entry.date < service.joined { fail OvertimeProblem.outside_service(entry.date) }
    if last > service.left { fail OvertimeProblem.outside_service(last) }

    dates = entry.date.through(last)
    proof one_more_entry(entries, done)
    for index, date in dates {
      invariant every at, hours in by_day {
        hours.units
          == entered_on(entries[..done], joined + at)
            + if joined + at < entry.date.day_number() + index {
              share_on(entry, joined + at)
            } else {
              0
            }
      }

      invariant by_day.sum(hours => hours.units)
        == entries[..done].sum(each => each.hours.units)
          + index * (entry.hours.units / dates.size)
          + min(index, entry.hours.units % dates.size)

      edit hours = by_day[time.days_between(service.joined, date)]
      added = share(entry.hours, dates.size, index)
      prove added.units == share_on(entry, date.day_number())
      if added > 24 - hours { fail OvertimeProblem.over_24_hours(date) }
      hours += added
    }
  }

  by_day
}

// The hundredths of an hour that don't divide evenly go to the first days.
fn share(total: LoggedHours, day_count: Int, index: Int) -> Hours {
  Hours.units(total.units / day_count + if index < total.units % day_count { 1 } else { 0 })
}

// An entry adds its share to those before it, and the entries after it can only add more.
proof fn one_more_entry(entries: [Overtime], done: Int) {
  require 0 <= done < entries.size

  claim every day: Int {
    entered_on(entries[..done + 1], day)
      == entered_on(entries[..done], day) + share_on(entries[done], day)
  }

  claim every day: Int {
    entered_on(entries[..done + 1], day) <= entered_on(entries, day)
  }
}

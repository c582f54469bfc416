// The terms that govern each day of service.
part proofs/days

import time { Date }
import ./contracts {
  Contract, adds_cover, governing, governs, later_papers_displace_nothing, only_adds_from,
  same_versions_stand, only_adds_temporary, same_versions_govern,
  temporary_versions_displace_nothing,
}
import ./ranks { Rank, rank_on }
import ./service { Service }
import ./terms { Terms, best_of, lowest_meeting, meets }
import ./voyage { are_recent, only_adds_next }

// The least that a rank may be paid under a law or a collective agreement.
pub data Minimum { name: Text, rank: Rank, from: Date, until: Date? = none, terms: Terms }
  where from <= (until else from), "minimum terms can't end before they start"

// Without a minimum there's no telling whether a day was underpaid, and the usual cause is a rank
// that's spelled in two ways.
pub data NoMinimum { rank: Rank, date: Date }

NoMinimum is Shown {
  fn text(self) -> Text { "no minimum terms cover the rank {@rank} on {@date}" }
}

pub type Cover = under_contract | contract_ran_out | no_contract

// The terms of a day, and the names of the papers that they come from.
pub data Basis {
  rank: Rank,
  cover: Cover,
  contracts: List<Text>,
  // The minimums that improve on the contracts.
  raised_by: List<Text>,
  terms: Terms,
}

pub data Day { date: Date, basis: Basis }

// A run of days that have the same basis.
pub data Period { from: Date, until: Date, basis: Basis }

pub spec fn applies(minimum: Minimum, rank: Rank, date: Date) -> Bool {
  minimum.rank.matches(rank)
    and minimum.from <= date
    and not (minimum.until is some(last) and last < date)
}

pub spec fn meets_minimums(offer: Terms, date: Date, rank: Rank, minimums: [Minimum]) -> Bool {
  every minimum in minimums {
    if applies(minimum, rank, date) { meets(offer, minimum.terms) }
  }
}

// Each day of service has a minimum for the rank that was served on it.
pub spec fn cover_service(minimums: [Minimum], service: Service) -> Bool {
  every date: Date {
    if service.joined <= date <= service.left {
      any minimum in minimums {
        applies(minimum, rank_on(date, service.rank, service.rank_changes), date)
      }
    }
  }
}

pub fn days_served(service: Service, recent: [Contract], minimums: [Minimum]) -> List<Day> {
  proved require are_recent(recent, service.joined)

  claim succeeds == cover_service(minimums, service)

  // Each day from joining to leaving is there once, whatever the contracts say.
  claim if succeeds {
    result.size == service.left.day_number() - service.joined.day_number() + 1
      and every at in 0..result.size {
        result[at].date.day_number() == service.joined.day_number() + at
      }
  }

  // No contract takes a day beneath a minimum for the rank that was served.
  claim if succeeds {
    every day in result {
      day.basis.rank == rank_on(day.date, service.rank, service.rank_changes)
        and meets_minimums(day.basis.terms, day.date, day.basis.rank, minimums)
    }
  }

  // So all that's proved of `basis_on` holds for each day.
  claim if succeeds {
    every day in result {
      day.basis == basis_on(day.date, day.basis.rank, recent, minimums)
    }
  }

  claim if succeeds {
    every day in result {
      day.basis.terms == terms_due(day.date, day.basis.rank, recent, minimums)
        and day.basis.cover == cover_due(day.date, recent)
    }
  }

  service.joined.through(service.left).map(date => {
    rank = rank_on(date, service.rank, service.rank_changes)
    Day { date, basis: basis_on(date, rank, recent, minimums) }
  })
}

pub spec fn are_consecutive(days: [Day]) -> Bool {
  every at, day in days { day.date.day_number() == days[0].date.day_number() + at }
}

// The periods run from `first` to `last`, with no gap and no overlap.
pub spec fn run_unbroken(periods: [Period], first: Date, last: Date) -> Bool {
  periods.size > 0
    and periods[0].from == first
    and periods[periods.size - 1].until == last
    and (every period in periods { first <= period.from <= period.until <= last })
    and every at in 1..periods.size {
      periods[at].from.day_number() == periods[at - 1].until.day_number() + 1
    }
}

spec fn show(periods: [Period], days: [Day]) -> Bool {
  run_unbroken(periods, days[0].date, days[days.size - 1].date) and every period in periods {
    every day in days {
      if period.from <= day.date <= period.until { day.basis == period.basis }
    }
  }
}

pub fn by_period(days: [Day]) -> List<Period> {
  claim if days.size > 0 and are_consecutive(days) { show(result, days) }

  proof runs_show_days(days)
  days.chunks_by(day => day.basis).map(run => {
    Period { from: run[0].date, until: run[run.size - 1].date, basis: run[0].basis }
  })
}

// The offer meets each version that governs the date, and each minimum for the rank that was served
// or that one of those versions names.
pub spec fn meets_all(
  offer: Terms,
  date: Date,
  rank: Rank,
  versions: [Contract],
  minimums: [Minimum],
) -> Bool {
  meets_minimums(offer, date, rank, minimums) and every version in versions {
    if governs(version, versions, date) {
      meets(offer, version.terms) and meets_minimums(offer, date, version.rank, minimums)
    }
  }
}

// The terms that the records call for on a day: they meet all of that, and are no higher.
pub spec fn terms_due(date: Date, rank: Rank, versions: [Contract], minimums: [Minimum]) -> Terms {
  opaque

  claim meets_all(result, date, rank, versions, minimums)
  claim every other: Terms {
    if meets_all(other, date, rank, versions, minimums) { meets(other, result) }
  }

  in_effect = versions.filter(version => governs(version, versions, date))
  floors = minimums.filter(minimum => {
    applies(minimum, rank, date) or in_effect.any(version => applies(minimum, version.rank, date))
  })

  lowest_meeting(in_effect.map(version => version.terms) + floors.map(floor => floor.terms))
}

// A day is under contract just when a version that governs it runs that far.
pub spec fn cover_due(date: Date, versions: [Contract]) -> Cover {
  opaque

  if any version in versions { governs(version, versions, date) and date <= version.until } {
    return :under_contract
  }

  if any version in versions { governs(version, versions, date) } {
    :contract_ran_out
  } else {
    :no_contract
  }
}

pub fn basis_on(date: Date, rank: Rank, versions: [Contract], minimums: [Minimum]) -> Basis {
  claim fails == not (any minimum in minimums { applies(minimum, rank, date) })
  claim if succeeds { result.rank == rank }
  claim if succeeds { result.terms == terms_due(date, rank, versions, minimums) }
  claim if succeeds { result.cover == cover_due(date, versions) }

  if not minimums.any(minimum => minimum.covers(rank, date)) { fail NoMinimum { rank, date } }

  // A contract for a higher rank than was served still has to meet that rank's minimum.
  in_effect = governing(versions, date)
  prove cover_on(date, in_effect) == cover_due(date, versions) by {
    // `in_effect` holds just those that govern.
    prove in_effect.is_empty() == not (any version in versions { governs(version, versions, date) })
  }

  floors = minimums.filter(minimum => {
    minimum.covers(rank, date) or in_effect.any(version => minimum.covers(version.rank, date))
  })

  agreed = best_of(in_effect.map(version => version.terms))
  terms = best_of([agreed, best_of(floors.map(floor => floor.terms))])

  // The proof that these are the `terms_due` needs both halves: they're enough, and no higher.
  prove meets_all(terms, date, rank, versions, minimums)
  prove every other: Terms {
    if meets_all(other, date, rank, versions, minimums) { meets(other, terms) }
  }

  Basis {
    rank,
    cover: cover_on(date, in_effect),
    contracts: in_effect.map(version => version.name),
    raised_by: floors.filter(floor => not agreed.is_at_least(floor.terms)).map(floor => floor.name),
    terms,
  }
}

fn Minimum.covers(self, rank: Rank, date: Date) -> Bool {
  @rank.matches(rank) and @from <= date <= (@until else date)
}

fn cover_on(date: Date, in_effect: [Contract]) -> Cover {
  if in_effect.is_empty() { return :no_contract }
  if in_effect.any(version => date <= version.until) { :under_contract } else { :contract_ran_out }
}

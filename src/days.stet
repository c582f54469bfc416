// The terms that govern each day of service.
import time { Date }
import ./contracts { Contract, governing, later_paper_displaces_nothing }
import ./ranks { Rank, rank_on }
import ./service { Service }
import ./terms { Terms, best_of, meets }

// The least that a rank may be paid under a law or a collective agreement.
pub data Minimum { name: Text, rank: Rank, from: Date, until: Date? = none, terms: Terms }
  where from <= (until else from), "minimum terms can't end before they start"

// Without a minimum there's no telling whether a day was underpaid, and the usual cause is a rank
// that's spelled in two ways.
pub data NoMinimum { rank: Rank, date: Date }

NoMinimum is Shown {
  fn text(self) -> Text { "no minimum terms cover the rank {@rank} on {@date}" }
}

pub type Cover = under_contract | contract_ran_out | no_contract

// The terms of a day, and the names of the papers that they come from.
pub data Basis {
  rank: Rank,
  cover: Cover,
  contracts: List<Text>,
  // The minimums that improve on the contracts.
  raised_by: List<Text>,
  terms: Terms,
}

pub data Day { date: Date, basis: Basis }

// A run of days that have the same basis.
pub data Period { from: Date, until: Date, basis: Basis }

spec fn applies(minimum: Minimum, rank: Rank, date: Date) -> Bool {
  minimum.rank.matches(rank)
    and minimum.from <= date
    and not (minimum.until is some(last) and last < date)
}

spec fn meets_minimums(day: Day, minimums: [Minimum]) -> Bool {
  every minimum in minimums {
    if applies(minimum, day.basis.rank, day.date) { meets(day.basis.terms, minimum.terms) }
  }
}

pub fn days_served(service: Service, contracts: [Contract], minimums: [Minimum]) -> List<Day> {
  // Each day from joining to leaving is there once, whatever the contracts say.
  claim if succeeds {
    result.size == service.left.day_number() - service.joined.day_number() + 1
      and every at in 0..result.size {
        result[at].date.day_number() == service.joined.day_number() + at
      }
  }

  // No contract takes a day beneath a minimum for the rank that was served.
  claim if succeeds {
    every day in result {
      day.basis.rank == rank_on(day.date, service.rank, service.rank_changes)
        and meets_minimums(day, minimums)
    }
  }

  // So all that's proved of `basis_on` holds for each day.
  claim if succeeds {
    every day in result {
      day.basis == basis_on(day.date, day.basis.rank, contracts, minimums)
    }
  }

  service.joined.through(service.left).map(date => {
    rank = rank_on(date, service.rank, service.rank_changes)
    Day { date, basis: basis_on(date, rank, contracts, minimums) }
  })
}

pub fn periods(days: [Day]) -> List<Period> {
  days.chunks_by(day => day.basis).map(run => {
    Period { from: run[0].date, until: run[run.size - 1].date, basis: run[0].basis }
  })
}

spec fn meets_all(
  offer: Terms,
  versions: [Contract],
  minimums: [Minimum],
  rank: Rank,
  date: Date,
) -> Bool {
  (every version in versions { meets(offer, version.terms) }) and every minimum in minimums {
    if applies(minimum, rank, date)
        or (any version in versions { applies(minimum, version.rank, date) }) {
      meets(offer, minimum.terms)
    }
  }
}

pub fn basis_on(date: Date, rank: Rank, contracts: [Contract], minimums: [Minimum]) -> Basis {
  claim fails == not (any minimum in minimums { applies(minimum, rank, date) })
  claim if succeeds {
    result.rank == rank and meets_minimums(Day { date, basis: result }, minimums)
  }

  claim if succeeds {
    meets_all(result.terms, governing(contracts, date), minimums, rank, date)
  }

  // The terms are no higher than the papers call for.
  claim if succeeds {
    every other: Terms {
      if meets_all(other, governing(contracts, date), minimums, rank, date) {
        meets(other, result.terms)
      }
    }
  }

  if not minimums.any(minimum => minimum.covers(rank, date)) { fail NoMinimum { rank, date } }

  // A contract for a higher rank than was served still has to meet that rank's minimum.
  versions = governing(contracts, date)
  floors = minimums.filter(minimum => {
    minimum.covers(rank, date) or versions.any(version => minimum.covers(version.rank, date))
  })

  agreed = best_of(versions.map(version => version.terms))
  Basis {
    rank,
    cover: cover_on(date, versions),
    contracts: versions.map(version => version.name),
    raised_by: floors.filter(floor => not agreed.is_at_least(floor.terms)).map(floor => floor.name),
    terms: best_of([agreed, best_of(floors.map(floor => floor.terms))]),
  }
}

fn Minimum.covers(self, rank: Rank, date: Date) -> Bool {
  @rank.matches(rank) and @from <= date <= (@until else date)
}

fn cover_on(date: Date, versions: [Contract]) -> Cover {
  if versions.is_empty() { return :no_contract }
  if versions.any(version => date <= version.until) { :under_contract } else { :contract_ran_out }
}

// A version that's signed after a day lowers none of that day's terms.
pub proof fn later_paper_lowers_nothing(
  earlier: [Contract],
  all: [Contract],
  later: Contract,
  date: Date,
  rank: Rank,
  minimums: [Minimum],
) {
  require all == earlier + [later] and date < later.signed
  require any minimum in minimums { applies(minimum, rank, date) }

  claim meets(
    basis_on(date, rank, all, minimums).terms,
    basis_on(date, rank, earlier, minimums).terms,
  )

  later_paper_displaces_nothing(earlier, all, later, date)
  prove meets_all(
    basis_on(date, rank, all, minimums).terms,
    governing(earlier, date),
    minimums,
    rank,
    date,
  )
}

// The signed versions of a contract, and which of them govern a day.
import time { Date }
import ./ranks { Rank }
import ./terms { Terms }

// One signed version. `from` and `until` are both days of the contract.
pub data Contract { name: Text, signed: Date, from: Date, until: Date, rank: Rank, terms: Terms }
  where from <= until, "a contract can't end before it starts"

// The version wasn't signed after its own end, and no other such version starts after that end.
spec fn is_current(version: Contract, versions: [Contract]) -> Bool {
  version.signed <= version.until
    and every other in versions { other.until < other.signed or other.from <= version.until }
}

// The version is current, and none that's current was signed after it.
pub spec fn stands(version: Contract, versions: [Contract]) -> Bool {
  versions.has(version) and is_current(version, versions) and every other in versions {
    other.signed <= version.signed or not is_current(other, versions)
  }
}

pub spec fn governs(version: Contract, contracts: [Contract], date: Date) -> Bool {
  opaque

  if date < version.signed {
    contracts.has(version) and version.from <= date <= version.until
  } else {
    stands(version, contracts.filter(each => each.from <= date and each.signed <= date))
  }
}

// Returns the version in force on the date, and those that were signed later and backdated over it.
// The seafarer gets the best of them, so backdating can raise a day's pay but can't lower it.
pub fn governing(contracts: [Contract], date: Date) -> List<Contract> {
  claim every version in result { contracts.has(version) and governs(version, contracts, date) }
  claim every version in contracts {
    if governs(version, contracts, date) { result.has(version) }
  }

  // No other paper leaves a day that a version covers with no contract at all.
  claim if any version in contracts { version.from <= date <= version.until } { result.size > 0 }

  // Once a version has taken effect, nothing that was signed earlier for its days governs.
  claim every older in result {
    every newer in contracts {
      if older.signed < newer.signed and max(newer.from, newer.signed) <= min(date, newer.until) {
        newer.until < older.from
      }
    }
  }

  backdated = contracts.filter(each => each.from <= date <= each.until and date < each.signed)
  in_force(contracts, date) + backdated
}

// Returns the end date that the versions come to, once they've all started.
pub fn agreed_end(contracts: [Contract]) -> Date? {
  claim every version in contracts {
    if stands(version, contracts) { result is some(end) and version.until <= end }
  }

  claim if result is some(end) {
    any version in contracts { stands(version, contracts) and version.until == end }
  }

  not_replaced(contracts).map(each => each.until).max()
}

fn in_force(contracts: [Contract], date: Date) -> List<Contract> {
  not_replaced(contracts.filter(each => each.from <= date and each.signed <= date))
}

// Returns the last version to be signed, or several if they were signed on the same day. A version
// outlasts its end date until another one starts. One that was signed after its own end only speaks
// of the past, and replaces nothing.
fn not_replaced(contracts: [Contract]) -> List<Contract> {
  claim every version in result { stands(version, contracts) }
  claim every version in contracts {
    if stands(version, contracts) { result.has(version) }
  }

  claim if any version in contracts { version.signed <= version.until } { result.size > 0 }

  effective = contracts.filter(each => each.signed <= each.until)
  newest_start = effective.map(each => each.from).max() else return []
  current = effective.filter(each => each.until >= newest_start)
  prove every version in contracts { current.has(version) == is_current(version, contracts) }
  last_signed = current.map(each => each.signed).max() else panic("the newest version is current")
  current.filter(each => each.signed == last_signed)
}

// `all` has the `earlier` papers in any order, and any others in it were signed on `today` or
// later.
pub spec fn only_adds_from(today: Date, earlier: [Contract], all: [Contract]) -> Bool {
  (every version in earlier { all.has(version) })
    and every version in all { earlier.has(version) or today <= version.signed }
}

// Versions that are signed after a day displace none of those that governed it.
pub proof fn later_papers_displace_nothing(
  today: Date,
  earlier: [Contract],
  all: [Contract],
  date: Date,
) {
  require only_adds_from(today, earlier, all) and date < today

  claim every version in earlier {
    if governs(version, earlier, date) { governs(version, all, date) }
  }

  same_versions_stand(
    earlier.filter(each => each.from <= date and each.signed <= date),
    all.filter(each => each.from <= date and each.signed <= date),
  )
}

// Whatever else was signed, a version that has stopped governing never governs again.
pub proof fn no_version_comes_back(
  version: Contract,
  contracts: [Contract],
  first: Date,
  between: Date,
  last: Date,
) {
  require first <= between <= last
  require governs(version, contracts, first) and governs(version, contracts, last)

  claim governs(version, contracts, between)
}

// Which versions govern doesn't depend on the order of the list.
pub proof fn same_versions_govern(some_order: [Contract], other_order: [Contract], date: Date) {
  require has_same_versions(some_order, other_order)

  claim every version in some_order {
    governs(version, some_order, date) == governs(version, other_order, date)
  }

  same_versions_stand(
    some_order.filter(each => each.from <= date and each.signed <= date),
    other_order.filter(each => each.from <= date and each.signed <= date),
  )
}

pub spec fn has_same_versions(a: [Contract], b: [Contract]) -> Bool {
  (every version in a { b.has(version) }) and every version in b { a.has(version) }
}

pub proof fn same_versions_stand(a: [Contract], b: [Contract]) {
  require has_same_versions(a, b)

  claim every version: Contract { stands(version, a) == stands(version, b) }

  prove every version: Contract { is_current(version, a) == is_current(version, b) }
}

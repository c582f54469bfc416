// The signed versions of a contract, and which of them govern a day.
part proofs/contracts

import time { Date }
import ./ranks { Rank }
import ./terms { Terms }

// One signed version. `from` and `until` are both days of the contract. A `temporary` one, such as
// a letter for an acting rank, governs just those days, beside the others.
pub data Contract {
  name: Text,
  signed: Date,
  from: Date,
  until: Date,
  rank: Rank,
  terms: Terms,
  temporary: Bool = false,
} where from <= until, "a contract can't end before it starts"

// The version isn't temporary, and wasn't signed after its own end.
spec fn can_replace(version: Contract) -> Bool {
  not version.temporary and version.signed <= version.until
}

// The version can replace others, and every such version that was signed later ends before it
// starts.
spec fn survives(version: Contract, versions: [Contract]) -> Bool {
  can_replace(version) and every other in versions {
    not can_replace(other) or other.signed <= version.signed or other.until < version.from
  }
}

// The version survives, and no other that survives starts after its end.
pub spec fn stands(version: Contract, versions: [Contract]) -> Bool {
  versions.has(version)
    and survives(version, versions)
    and every other in versions { other.from <= version.until or not survives(other, versions) }
}

pub spec fn governs(version: Contract, versions: [Contract], date: Date) -> Bool {
  opaque

  if version.temporary or date < version.signed {
    versions.has(version) and version.from <= date <= version.until
  } else {
    stands(version, versions.filter(each => each.from <= date and each.signed <= date))
  }
}

// Returns the version in force on the date, and those over it that are temporary or were signed
// later. The seafarer gets the best of them, so those can raise a day's pay but can't lower it.
pub fn governing(versions: [Contract], date: Date) -> List<Contract> {
  claim every version in result { versions.has(version) and governs(version, versions, date) }
  claim every version in versions {
    if governs(version, versions, date) { result.has(version) }
  }

  // No other paper leaves a day that a version covers with no contract at all.
  claim if any version in versions { version.from <= date <= version.until } { result.size > 0 }

  // Once a version has taken effect, nothing that was signed earlier for its days governs, unless
  // one of them is temporary.
  claim every older in result {
    every newer in versions {
      if older.signed < newer.signed and max(newer.from, newer.signed) <= min(date, newer.until) {
        newer.until < older.from or older.temporary or newer.temporary
      }
    }
  }

  beside = versions.filter(each => {
    each.from <= date <= each.until and (each.temporary or date < each.signed)
  })

  in_force(versions, date) + beside
}

// Returns the end date that the versions come to, once they've all started.
pub fn agreed_end(versions: [Contract]) -> Date? {
  claim every version in versions {
    if stands(version, versions) { result is some(end) and version.until <= end }
  }

  claim if result is some(end) {
    any version in versions { stands(version, versions) and version.until == end }
  }

  not_replaced(versions).map(each => each.until).max()
}

fn in_force(versions: [Contract], date: Date) -> List<Contract> {
  not_replaced(versions.filter(each => each.from <= date and each.signed <= date))
}

// Returns the last version to be signed, or an extension of it that was signed in advance, or
// several if they were signed on the same day. A version outlasts its end date until another one
// starts that hasn't been replaced. One that was signed after its own end only speaks of the past,
// and replaces nothing. Nor does a temporary one.
fn not_replaced(versions: [Contract]) -> List<Contract> {
  claim every version in result { stands(version, versions) }
  claim every version in versions {
    if stands(version, versions) { result.has(version) }
  }

  claim if any version in versions { can_replace(version) } { result.size > 0 }

  effective = versions.filter(each => not each.temporary and each.signed <= each.until)
  latest = effective.max_by(each => each.signed) else return []

  // The latest usually replaces all the rest, so trying it first saves comparing every pair.
  surviving = effective.filter(each => {
    not latest.replaces(each) and not effective.any(other => other.replaces(each))
  })

  // Setting the temporary and the late ones aside first shortens the search.
  prove every version in versions { effective.has(version) == can_replace(version) }
  prove every version in surviving { survives(version, versions) }
  prove every version in versions { surviving.has(version) or not survives(version, versions) }
  newest_start = surviving.map(each => each.from).max() else panic("the latest version survives")

  // Naming the version that starts last keeps the proof quick.
  prove any newest in versions { survives(newest, versions) and newest.from == newest_start }

  // So does saying that none starts later.
  prove every other in surviving { other.from <= newest_start }
  prove every other in versions { other.from <= newest_start or not survives(other, versions) }
  surviving.filter(each => each.until >= newest_start)
}

fn Contract.replaces(self, other: Contract) -> Bool {
  other.signed < @signed and other.from <= @until
}

// `all` has the `earlier` papers in any order, and any others in it were signed on `today` or
// later.
pub spec fn only_adds_from(today: Date, earlier: [Contract], all: [Contract]) -> Bool {
  (every version in earlier { all.has(version) })
    and every version in all { earlier.has(version) or today <= version.signed }
}

// Versions that are signed after a day displace none of those that governed it.
pub proof fn later_papers_displace_nothing(
  today: Date,
  earlier: [Contract],
  all: [Contract],
  date: Date,
) {
  require only_adds_from(today, earlier, all) and date < today

  claim every version in earlier {
    if governs(version, earlier, date) { governs(version, all, date) }
  }

  same_versions_stand(
    earlier.filter(each => each.from <= date and each.signed <= date),
    all.filter(each => each.from <= date and each.signed <= date),
  )
}

// `all` has the `earlier` papers in any order, and any others in it are temporary.
pub spec fn only_adds_temporary(earlier: [Contract], all: [Contract]) -> Bool {
  (every version in earlier { all.has(version) })
    and every version in all { earlier.has(version) or version.temporary }
}

// The date is within the dates of a version that `all` adds.
pub spec fn adds_cover(earlier: [Contract], all: [Contract], date: Date) -> Bool {
  any version in all {
    not earlier.has(version) and version.from <= date <= version.until
  }
}

// Temporary versions displace nothing, and govern no day outside their own dates.
pub proof fn temporary_versions_displace_nothing(earlier: [Contract], all: [Contract], date: Date) {
  require only_adds_temporary(earlier, all)

  claim every version in earlier {
    governs(version, earlier, date) == governs(version, all, date)
  }

  claim every version in all {
    if governs(version, all, date) { earlier.has(version) or adds_cover(earlier, all, date) }
  }

  spec was = earlier.filter(each => each.from <= date and each.signed <= date)
  spec now = all.filter(each => each.from <= date and each.signed <= date)
  prove only_adds_temporary(was, now)
  prove every version: Contract { survives(version, was) == survives(version, now) }
  prove every version: Contract { stands(version, was) == stands(version, now) }
}

// Whatever else was signed, a version that has stopped governing never governs again.
pub proof fn no_version_comes_back(
  version: Contract,
  versions: [Contract],
  first: Date,
  between: Date,
  last: Date,
) {
  require first <= between <= last
  require governs(version, versions, first) and governs(version, versions, last)

  claim governs(version, versions, between)

  if version.temporary or between < version.signed { return }
  spec then = versions.filter(each => each.from <= between and each.signed <= between)
  spec later = versions.filter(each => each.from <= last and each.signed <= last)
  prove every each in then { later.has(each) }
  prove stands(version, later)
  prove then.has(version) and survives(version, then)

  // Suppose that a successor had started, and was replaced later. The last version to replace it
  // would be a successor too.
  prove every successor in then {
    successor.from <= version.until or not survives(successor, then)
  } by {
    if version.until < successor.from and survives(successor, then) {
      // Whatever replaced it hadn't started then, though it had been signed.
      prove every each in later {
        if can_replace(each) and successor.signed < each.signed and successor.from <= each.until {
          between < each.from
        }
      }

      last_replacement_survives(successor, later)
    }
  }
}

// A version that governs a day has governed every day since its start.
pub proof fn governs_from_its_start(
  version: Contract,
  versions: [Contract],
  between: Date,
  last: Date,
) {
  claim if governs(version, versions, last) {
    version.from <= last
      and if version.from <= between <= last { governs(version, versions, between) }
  }

  if not governs(version, versions, last) { return }
  prove version.from <= last
  if version.from <= between <= last {
    no_version_comes_back(version, versions, version.from, between, last)
  }
}

// Which versions govern doesn't depend on the order of the list.
pub proof fn same_versions_govern(some_order: [Contract], other_order: [Contract], date: Date) {
  require has_same_versions(some_order, other_order)

  claim every version in some_order {
    governs(version, some_order, date) == governs(version, other_order, date)
  }

  same_versions_stand(
    some_order.filter(each => each.from <= date and each.signed <= date),
    other_order.filter(each => each.from <= date and each.signed <= date),
  )
}

pub spec fn has_same_versions(a: [Contract], b: [Contract]) -> Bool {
  (every version in a { b.has(version) }) and every version in b { a.has(version) }
}

pub proof fn same_versions_stand(a: [Contract], b: [Contract]) {
  require has_same_versions(a, b)

  claim every version: Contract { stands(version, a) == stands(version, b) }

  prove every version: Contract { survives(version, a) == survives(version, b) }
}

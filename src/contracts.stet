// The signed versions of a contract, and which of them govern a day.
part proofs/contracts

import time { Date }
import ./ranks { Rank }
import ./terms { Terms }

// One signed version. `from` and `until` are both days of the contract. A `temporary` one, such as
// a letter for an acting rank, governs just those days, beside the others.
pub data Contract {
  name: Text,
  signed: Date,
  from: Date,
  until: Date,
  rank: Rank,
  terms: Terms,
  temporary: Bool = false,
} where from <= until, "a contract can't end before it starts"

// The version isn't temporary, and wasn't signed after its own end.
spec fn can_replace(version: Contract) -> Bool {
  not version.temporary and version.signed <= version.until
}

// The version can replace others, and every such version that was signed later ends before it
// starts.
spec fn survives(version: Contract, versions: [Contract]) -> Bool {
  can_replace(version) and every other in versions {
    not can_replace(other) or other.signed <= version.signed or other.until < version.from
  }
}

// The version survives, and no other that survives starts after its end.
pub spec fn stands(version: Contract, versions: [Contract]) -> Bool {
  versions.has(version)
    and survives(version, versions)
    and every other in versions { other.from <= version.until or not survives(other, versions) }
}

pub spec fn governs(version: Contract, versions: [Contract], date: Date) -> Bool {
  opaque

  if version.temporary or date < version.signed {
    versions.has(version) and version.from <= date <= version.until
  } else {
    stands(version, versions.filter(each => each.from <= date and each.signed <= date))
  }
}

// Returns the version in force on the date, and those over it that are temporary or were signed
// later. The seafarer gets the best of them, so those can raise a day's pay but can't lower it.
pub fn governing(versions: [Contract], date: Date) -> List<Contract> {
  claim every version in result { versions.has(version) and governs(version, versions, date) }
  claim every version in versions {
    if governs(version, versions, date) { result.has(version) }
  }

  // No other paper leaves a day that a version covers with no contract at all.
  claim if any version in versions { version.from <= date <= version.until } { result.size > 0 }

  // Once a version has taken effect, nothing that was signed earlier for its days governs, unless
  // one of them is temporary.
  claim every older in result {
    every newer in versions {
      if older.signed < newer.signed and max(newer.from, newer.signed) <= min(date, newer.until) {
        newer.until < older.from or older.temporary or newer.temporary
      }
    }
  }

  beside = versions.filter(each => {
    each.from <= date <= each.until and (each.temporary or date < each.signed)
  })

  in_force(versions, date) + beside
}

// Returns the end date that the versions come to, once they've all started.
pub fn agreed_end(versions: [Contract]) -> Date? {
  claim every version in versions {
    if stands(version, versions) { result is some(end) and version.until <= end }
  }

  claim if result is some(end) {
    any version in versions { stands(version, versions) and version.until == end }
  }

  not_replaced(versions).map(each => each.until).max()
}

fn in_force(versions: [Contract], date: Date) -> List<Contract> {
  not_replaced(versions.filter(each => each.from <= date and each.signed <= date))
}

// Returns the last version to be signed, or an extension of it that was signed in advance, or
// several if they were signed on the same day. A version outlasts its end date until another one
// starts that hasn't been replaced. One that was signed after its own end only speaks of the past,
// and replaces nothing. Nor does a temporary one.
fn not_replaced(versions: [Contract]) -> List<Contract> {
  claim every version in result { stands(version, versions) }
  claim every version in versions {
    if stands(version, versions) { result.has(version) }
  }

  claim if any version in versions { can_replace(version) } { result.size > 0 }

  effective = versions.filter(each => not each.temporary and each.signed <= each.until)
  latest = effective.max_by(each => each.signed) else return []

  // The latest usually replaces all the rest, so trying it first saves comparing every pair.
  surviving = effective.filter(each => {
    not latest.replaces(each) and not effective.any(other => other.replaces(each))
  })

  // Setting the temporary and the late ones aside first shortens the search.
  prove every version in versions { effective.has(version) == can_replace(version) }
  prove every version in surviving { survives(version, versions) }
  prove every version in versions { surviving.has(version) or not survives(version, versions) }
  newest_start = surviving.map(each => each.from).max() else panic("the latest version survives")

  // Naming the version that starts last keeps the proof quick.
  prove any newest in versions { survives(newest, versions) and newest.from == newest_start }

  // So does saying that none starts later.
  prove every other in surviving { other.from <= newest_start }
  prove every other in versions { other.from <= newest_start or not survives(other, versions) }
  surviving.filter(each => each.until >= newest_start)
}

fn Contract.replaces(self, other: Contract) -> Bool {
  other.signed < @signed and other.from <= @until
}

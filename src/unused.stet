// Versions that govern no day of service. That may be a slip in a date, or a paper that's rightly
// replaced or for another voyage, so they're pointed out and not refused.
import time { Date }
import ./contracts { Contract, governing, governs, governs_from_its_start }
import ./service { Service }

pub data UnusedContract { name: Text, signed: Date, from: Date, until: Date }

spec fn governs_a_day(version: Contract, recent: [Contract], service: Service) -> Bool {
  any date: Date {
    service.joined <= date <= service.left and governs(version, recent, date)
  }
}

// The list has just the versions that govern no day of service, in the order entered.
pub spec fn are_unused(
  listed: [UnusedContract],
  entered: [Contract],
  recent: [Contract],
  service: Service,
) -> Bool {
  listed == entered.filter(each => not governs_a_day(each, recent, service)).map(each => {
    UnusedContract { name: each.name, signed: each.signed, from: each.from, until: each.until }
  })
}

// An earlier voyage's version is `entered` but isn't `recent`, so it's always listed.
pub fn find_unused(
  entered: [Contract],
  recent: [Contract],
  service: Service,
) -> List<UnusedContract> {
  claim are_unused(result, entered, recent, service)

  used = versions_used(recent, service)
  entered.filter(each => not used.has(each)).map(each => {
    UnusedContract { name: each.name, signed: each.signed, from: each.from, until: each.until }
  })
}

// A version governs from its start without a break, if at all. So it's enough to look at the days
// on which one starts, or at the day of joining for one that started earlier.
fn versions_used(recent: [Contract], service: Service) -> Set<Contract> {
  claim every version: Contract {
    result.has(version) == governs_a_day(version, recent, service)
  }

  prove every version: Contract {
    every date: Date {
      if service.joined <= date and governs(version, recent, date) {
        recent.has(version)
          and version.from <= date
          and governs(version, recent, max(version.from, service.joined))
      }
    }
  } by {
    governs_from_its_start(version, recent, max(version.from, service.joined), date)
  }

  starts = Set.of(recent.map(each => max(each.from, service.joined))).keys()
  prove every date in starts { service.joined <= date }
  prove every version in recent { starts.has(max(version.from, service.joined)) }
  var used = Set<Contract>()
  for done, date in starts {
    invariant every version: Contract {
      used.has(version)
        == any start in starts[..done] { start <= service.left and governs(version, recent, start) }
    }

    if date <= service.left { used.extend(governing(recent, date)) }
  }

  used
}

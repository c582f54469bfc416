// Versions that govern no day of service. That may be a slip in a date, or a paper that's rightly
// replaced or for another voyage, so they're pointed out and not refused.
import time { Date }
import ./contracts { Contract, governing, governs, governs_from_its_start }
import ./service { Service }

pub data UnusedContract { name: Text, signed: Date, from: Date, until: Date }

spec fn governs_a_day(version: Contract, contracts: [Contract], service: Service) -> Bool {
  any date: Date {
    service.joined <= date <= service.left and governs(version, contracts, date)
  }
}

// The list has just the versions that govern no day of service, in the order entered.
pub spec fn are_unused(
  listed: [UnusedContract],
  entered: [Contract],
  contracts: [Contract],
  service: Service,
) -> Bool {
  listed == entered.filter(each => not governs_a_day(each, contracts, service)).map(each => {
    UnusedContract { name: each.name, signed: each.signed, from: each.from, until: each.until }
  })
}

// `contracts` are those of the `entered` versions that aren't for an earlier voyage.
pub fn find_unused(
  entered: [Contract],
  contracts: [Contract],
  service: Service,
) -> List<UnusedContract> {
  claim are_unused(result, entered, contracts, service)

  used = versions_used(contracts, service)
  entered.filter(each => not used.has(each)).map(each => {
    UnusedContract { name: each.name, signed: each.signed, from: each.from, until: each.until }
  })
}

// A version governs from its start without a break, if at all. So it's enough to look at the days
// on which one starts, or at the day of joining for one that started earlier.
fn versions_used(contracts: [Contract], service: Service) -> Set<Contract> {
  claim every version: Contract {
    result.has(version) == governs_a_day(version, contracts, service)
  }

  prove every version: Contract {
    every date: Date {
      if service.joined <= date and governs(version, contracts, date) {
        contracts.has(version)
          and version.from <= date
          and governs(version, contracts, max(version.from, service.joined))
      }
    }
  } by {
    governs_from_its_start(version, contracts, max(version.from, service.joined), date)
  }

  starts = Set.of(contracts.map(each => max(each.from, service.joined))).keys()
  prove every date in starts { service.joined <= date }
  prove every version in contracts { starts.has(max(version.from, service.joined)) }
  var used = Set<Contract>()
  for done, date in starts {
    invariant every version: Contract {
      used.has(version) == any start in starts[..done] {
        start <= service.left and governs(version, contracts, start)
      }
    }

    if date <= service.left { used.extend(governing(contracts, date)) }
  }

  used
}

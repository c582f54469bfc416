// Versions that govern no day of service. That may be a slip in a date, or a paper that's rightly
// replaced or for another voyage, so they're pointed out and not refused.
import time { Date }
import ./contracts { Contract, governs }
import ./service { Service }

pub data UnusedContract { name: Text, signed: Date, from: Date, until: Date }

spec fn governs_a_day(version: Contract, contracts: [Contract], service: Service) -> Bool {
  any date: Date {
    service.joined <= date <= service.left and governs(version, contracts, date)
  }
}

// The list has just the versions that govern no day of service, in the order entered.
pub spec fn are_unused(listed: [UnusedContract], contracts: [Contract], service: Service) -> Bool {
  listed == contracts.filter(each => not governs_a_day(each, contracts, service)).map(each => {
    UnusedContract { name: each.name, signed: each.signed, from: each.from, until: each.until }
  })
}

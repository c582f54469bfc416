// The signed versions of a contract, and which of them govern a day.
import time { Date }
import ./ranks { Rank }
import ./terms { Terms }

// One signed version. `from` and `until` are both days of the contract.
pub data Contract { name: Text, signed: Date, from: Date, until: Date, rank: Rank, terms: Terms }
  where from <= until, "a contract can't end before it starts"

// Returns the version in force on the date, and those that were signed later and backdated over it.
// The seafarer gets the best of them, so backdating can raise a day's pay but can't lower it.
pub fn governing(contracts: [Contract], date: Date) -> List<Contract> {
  backdated = contracts.filter(each => each.from <= date <= each.until and date < each.signed)
  in_force(contracts, date) + backdated
}

// Returns the end date that the versions come to, once they've all started.
pub fn agreed_end(contracts: [Contract]) -> Date? {
  not_replaced(contracts).map(each => each.until).max()
}

fn in_force(contracts: [Contract], date: Date) -> List<Contract> {
  not_replaced(contracts.filter(each => each.from <= date and each.signed <= date))
}

// Returns the last version to be signed, or several if they were signed on the same day. A version
// outlasts its end date until another one starts. One that was signed after its own end only speaks
// of the past, and replaces nothing.
fn not_replaced(contracts: [Contract]) -> List<Contract> {
  effective = contracts.filter(each => each.signed <= each.until)
  newest_start = effective.map(each => each.from).max() else return []
  current = effective.filter(each => each.until >= newest_start)
  last_signed = current.map(each => each.signed).max() else panic("the newest version is current")
  current.filter(each => each.signed == last_signed)
}

// A version that's signed after a day displaces none of those that governed it.
pub proof fn later_paper_displaces_nothing(
  earlier: [Contract],
  all: [Contract],
  later: Contract,
  date: Date,
) {
  require all == earlier + [later] and date < later.signed

  claim every version in governing(earlier, date) { governing(all, date).has(version) }
}

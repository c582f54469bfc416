// The signed versions of a contract, and which of them govern a day.
import time { Date }
import ./ranks { Rank }
import ./terms { Terms }

// One signed version. `from` and `until` are both days of the contract.
pub data Contract { name: Text, signed: Date, from: Date, until: Date, rank: Rank, terms: Terms }
  where from <= until, "a contract can't end before it starts"

// Returns the version in force on the date, and those that were signed later and backdated over it.
// The seafarer gets the best of them, so backdating can raise a day's pay but can't lower it.
pub fn governing(contracts: [Contract], date: Date) -> List<Contract> {
  backdated = contracts.filter(each => each.from <= date <= each.until and date < each.signed)
  in_force(contracts, date) + backdated
}

// Returns the last version to be signed, of those that have taken effect. There are several if they
// were signed on the same day. A version outlasts its end date until another one starts.
fn in_force(contracts: [Contract], date: Date) -> List<Contract> {
  effective = contracts.filter(each => each.has_taken_effect(date))
  newest_start = effective.map(each => each.from).max() else return []
  current = effective.filter(each => each.until >= newest_start)
  last_signed = current.map(each => each.signed).max() else return []
  current.filter(each => each.signed == last_signed)
}

// A version that was signed after its own end only speaks of the past, and replaces nothing.
fn Contract.has_taken_effect(self, date: Date) -> Bool {
  @from <= date and @signed <= date and @signed <= @until
}

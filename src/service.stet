// The time that was really served, whatever the contracts say.
import time { Date }
import ./conflict { Conflict }
import ./ranks { Rank, RankChange }

// Why the service ended, and whether that earns termination pay if the contract had days left.
pub table Ending | earns_termination_pay: Bool {
  completed      | false
  still_aboard   | false
  resigned       | false
  misconduct     | false
  dismissed      | true
  ship_sold      | true
  ship_laid_up   | true
  ship_lost      | true
  abandoned      | true
}

// `joined` and `left` are both days of service, and `rank` is the one held on joining.
pub data Service {
  joined: Date,
  left: Date,
  ending: Ending,
  rank: Rank,
  rank_changes: List<RankChange> = [],
} where joined <= left, "service can't end before it starts"

// Each change is on a day of service, and has that day to itself.
pub spec fn rank_changes_agree(service: Service) -> Bool {
  changes = service.rank_changes
  every at, change in changes {
    service.joined <= change.from <= service.left
      and every before in 0..at { changes[before].from != change.from }
  }
}

pub fn check_rank_changes(service: Service) {
  claim succeeds == rank_changes_agree(service)

  var dates = Set<Date>()
  for change in service.rank_changes {
    if change.from < service.joined or change.from > service.left {
      fail Conflict.rank_change_outside_service(change.from)
    }

    if not dates.add(change.from) { fail Conflict.two_ranks(change.from) }
  }
}

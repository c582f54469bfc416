// The time that was really served, whatever the contracts say.
import time { Date }
import ./ranks { Rank, RankChange }

// Why the service ended, and whether that earns termination pay if the contract had days left.
pub table Ending | earns_termination_pay: Bool {
  completed      | false
  still_aboard   | false
  resigned       | false
  misconduct     | false
  dismissed      | true
  ship_sold      | true
  ship_laid_up   | true
  ship_lost      | true
  abandoned      | true
}

// `joined` and `left` are both days of service, and `rank` is the one held on joining.
pub data Service {
  joined: Date,
  left: Date,
  ending: Ending,
  rank: Rank,
  rank_changes: List<RankChange> = [],
} where joined <= left, "service can't end before it starts"

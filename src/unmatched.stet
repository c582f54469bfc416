// Papers whose rank matches nothing. That's often a second spelling, which keeps a minimum from
// applying, but it may just be the rest of a wage scale, so they're pointed out and not refused.
import ./contracts { Contract }
import ./days { Minimum }
import ./ranks { Rank }

pub data Unmatched {
  // Those whose rank was neither served nor named by any version.
  minimums: List<RankedPaper>,
  // Those whose rank has no minimum.
  contracts: List<RankedPaper>,
}

pub data RankedPaper { name: Text, rank: Rank }

pub fn find_unmatched(served: [Rank], entered: [Contract], minimums: [Minimum]) -> Unmatched {
  named = served + entered.map(version => version.rank)
  Unmatched {
    minimums: minimums
      .filter(minimum => not named.any(rank => rank.matches(minimum.rank)))
      .map(minimum => RankedPaper { name: minimum.name, rank: minimum.rank }),
    contracts: entered
      .filter(version => not minimums.any(minimum => minimum.rank.matches(version.rank)))
      .map(version => RankedPaper { name: version.name, rank: version.rank }),
  }
}

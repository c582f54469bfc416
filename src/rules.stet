// What an account has to say, in terms of the records alone. `rebuild` is proved against these.
import time { Date }
import ./days { Period, cover_due, run_unbroken, terms_due }
import ./ranks { Rank, rank_on }
import ./records { Records }
import ./terms { Terms }

pub spec fn rank_served(records: Records, date: Date) -> Rank {
  rank_on(date, records.service.rank, records.service.rank_changes)
}

pub spec fn terms_on(records: Records, date: Date) -> Terms {
  terms_due(date, rank_served(records, date), records.contracts, records.minimums)
}

// The periods hold each day of service once, with its own rank, terms and cover.
pub spec fn show_each_day(periods: [Period], records: Records) -> Bool {
  run_unbroken(periods, records.service.joined, records.service.left) and every period in periods {
    every date: Date {
      if period.from <= date <= period.until {
        period.basis.rank == rank_served(records, date)
          and period.basis.terms == terms_on(records, date)
          and period.basis.cover == cover_due(date, records.contracts)
      }
    }
  }
}

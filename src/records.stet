// Everything that the welfare worker enters about one seafarer.
import json { Json }
import ./contracts { Contract }
import ./conversion { ClaimIn }
import ./credits { Deduction, Payment }
import ./days { Minimum }
import ./overtime { Overtime }
import ./rates { PublishedRate }
import ./service { Service }
import ./transfers { Transfer }

// Every amount is in `currency`, except a receipt's that names another. No list has to be in order.
pub data Records {
  seafarer: Text,
  currency: Text,
  service: Service,
  contracts: List<Contract>,
  minimums: List<Minimum>,
  overtime: List<Overtime> = [],
  payments: List<Payment> = [],
  deductions: List<Deduction> = [],
  transfers: List<Transfer> = [],
  rates: List<PublishedRate> = [],
  claim_in: ClaimIn? = none,
}

pub Records is Json

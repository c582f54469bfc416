// Rebuilds a seafarer's wage account, and works out what's still owed. This is all that a caller
// can use. Each type is described where it's declared.
pub module

import ./src/account
import ./src/comparisons  // So that whatever proves the library proves these rules too.
import ./src/conflict
import ./src/contracts
import ./src/conversion
import ./src/credits
import ./src/currencies
import ./src/days
import ./src/earnings
import ./src/money
import ./src/overtime
import ./src/ranks
import ./src/rates
import ./src/records
import ./src/service
import ./src/settlement
import ./src/statement
import ./src/termination
import ./src/terms
import ./src/transfers
import ./src/unmatched
import ./src/unused

// Each failure is a mistake in the records, and prints as a sentence. README.md says what's proved
// of the account.
pub fn rebuild(entered: Records) -> Account fails Conflict | NoMinimum | OvertimeProblem {
  // So all that's proved in src/account.stet holds for a caller.
  claim if account.rebuild(entered) returns expected {
    succeeds and result == expected
  } else {
    fails
  }

  account.rebuild(entered)
}

// Returns the account as a statement to read.
pub fn render(rebuilt: Account) -> Text { statement.render(rebuilt) }

// What's entered.
pub type Records = records.Records
pub type Service = service.Service
pub type Ending = service.Ending
pub type Rank = ranks.Rank
pub type RankChange = ranks.RankChange
pub type Contract = contracts.Contract
pub type Minimum = days.Minimum
pub type Terms = terms.Terms
pub type Days = terms.Days
pub type LeaveDays = terms.LeaveDays
pub type TerminationDays = terms.TerminationDays
pub type Overtime = overtime.Overtime
pub type LoggedHours = overtime.LoggedHours
pub type Payment = credits.Payment
pub type PaymentKind = credits.PaymentKind
pub type Deduction = credits.Deduction
pub type DeductionKind = credits.DeductionKind
pub type Chargeable = credits.Chargeable
pub type Transfer = transfers.Transfer
pub type Fee = transfers.Fee
pub type Receipt = transfers.Receipt
pub type PublishedRate = rates.PublishedRate
pub type Currency = currencies.Currency
pub type Rate = rates.Rate
pub type Source = rates.Source
pub type ClaimIn = conversion.ClaimIn
pub type Citation = transfers.Citation
pub type Authority = credits.Authority
pub type Evidence = transfers.Evidence
pub type Amount = money.Amount

// What's returned.
pub type Account = account.Account
pub type Unmatched = unmatched.Unmatched
pub type RankedPaper = unmatched.RankedPaper
pub type Period = days.Period
pub type Basis = days.Basis
pub type Cover = days.Cover
pub type UnusedContract = unused.UnusedContract
pub type Month = earnings.Month
pub type Termination = termination.Termination
pub type LoweredFrom = termination.LoweredFrom
pub type JudgedDeduction = credits.JudgedDeduction
pub type Verdict = credits.Verdict
pub type TracedTransfer = transfers.TracedTransfer
pub type FeeVerdict = transfers.FeeVerdict
pub type Exchange = transfers.Exchange
pub type ValuedReceipt = transfers.ValuedReceipt
pub type Settlement = settlement.Settlement
pub type Claim = settlement.Claim
pub type Converted = conversion.Converted
pub type Money = money.Money
pub type Hours = overtime.Hours

// Why records are refused.
pub type Conflict = conflict.Conflict
pub type NoMinimum = days.NoMinimum
pub type OvertimeProblem = overtime.OvertimeProblem

// Why records are refused, apart from a missing minimum or overtime that can't be right.
import time { Date }
import ./currencies { Currency }
import ./exchange_limits { margin_percent, max_converted, max_rate_age }

// Entries that can't all be true, or a `claim_in` that can't be met. Those about a transfer hold
// its reference.
pub type Conflict =
  | rank_change_outside_service(Date)
  | two_ranks(Date)
  | repeated_transfer(Text)
  | repeated_receipt(Text, Date)
  | received_before_sent(Text)
  | received_more_than_sent(Text)
  | fee_above_amount(Text)
  | received_more_than_net(Text)
  | rate_for_own_currency(Currency, Date)
  | two_rates(Currency, Date)
  | no_rate(Text, Currency, Date)
  | worth_too_much(Text)
  | paid_rate_not_foreign(Text, Date)
  | claim_in_own_currency(Currency, Date)
  | claim_in_no_rate(Currency, Date)
  | claim_in_too_large(Currency, Date)

Conflict is Shown {
  fn text(self) -> Text {
    match self {
      :rank_change_outside_service(date) =>
        "the rank changes on {date}, which isn't a day of service"
      :two_ranks(date) => "the rank changes twice on {date}"
      :repeated_transfer(reference) => "transfer {reference} is entered twice"
      :repeated_receipt(reference, date) =>
        "transfer {reference} has a receipt of {date} that's entered twice. "
          + "If there were two, tell them apart by their evidence"
      :received_before_sent(reference) =>
        "transfer {reference} has a receipt from before it was sent"
      :received_more_than_sent(reference) =>
        "transfer {reference} has receipts for more than was sent"
      :fee_above_amount(reference) => "transfer {reference} has a fee above its amount"
      :received_more_than_net(reference) =>
        "transfer {reference} has receipts for more than was sent, less its fee"
      :rate_for_own_currency(currency, date) =>
        "the rate for {currency} on {date} is for the account's own currency"
      :two_rates(currency, date) => "there are two rates for {currency} on {date}"
      :no_rate(reference, currency, date) =>
        "transfer {reference} has a receipt in {currency} on {date}, "
          + "with no rate on that day or the {max_rate_age} before"
      :worth_too_much(reference) => "transfer {reference} has receipts that are worth over {margin_percent}% more than was sent, "
        + "less any fee"
      :paid_rate_not_foreign(reference, date) =>
        "transfer {reference} has a paid rate on its receipt of {date}, which isn't foreign"
      :claim_in_own_currency(currency, date) =>
        "claim_in asks for {currency} on {date}, which is the account's own currency"
      :claim_in_no_rate(currency, date) => "claim_in asks for {currency} on {date}, "
        + "with no rate on that day or the {max_rate_age} before"
      :claim_in_too_large(currency, date) => "claim_in asks for {currency} on {date}, "
        + "which puts a figure beyond {max_converted.with_commas()}"
    }
  }
}

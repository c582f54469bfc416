# Seafarer's Final Wages Rechecked

A library, with a small command, that rebuilds a seafarer's wage account after an extended, shortened
or replaced contract. It decides which terms govern each day, works out wages, overtime, leave pay and
termination pay, and splits what's still owed into underpayment, improper deductions and transfers
that never arrived.

## Running it

    stet build
    tmp/main examples/extended.json           # a statement to read
    tmp/main --json examples/extended.json    # the same account as JSON

With no file, it reads standard input. It exits with 1 for a mistake in the records, which it names,
with 2 if it can't read them, with 3 if it can't write, and with 141 if its reader goes away. The
example's [statement](examples/extended.txt) ends:

    CLAIM
    Earned                          4,742.58
    Less proper deductions             45.00
    Less paid to the seafarer         200.00
    Less received at home             820.00
    Still owed                      3,677.58
      Underpayment                  2,747.58
      Improper deductions             250.00
      Transfers that never arrived    680.00

The family's receipts may be in their own currency. In [examples/pesos.json](examples/pesos.json), the
wages are in dollars and the passbook is in pesos:

```json
"transfers": [{
  "reference": "JAN", "date": "2026-01-31", "amount": 500,
  "fee": { "amount": 10, "authority": "CBA art. 6" },
  "receipts": [
    { "date": "2026-02-02", "amount": 27440, "currency": "PHP", "paid_rate": 56, "evidence": "passbook" }
  ]
}],
"rates": [{ "currency": "PHP", "date": "2026-02-02", "rate": 58, "source": "Central bank" }]
```

Its [statement](examples/pesos.txt) splits that 500.00 into a proper fee of 10.00, the 473.10 that the
pesos were worth at the published rate, and 16.90 that was lost at the agent's.

To tell the family what the claim comes to in their own money, add a `claim_in` to those records:

```json
"claim_in": { "currency": "PHP", "date": "2026-03-03" }
```

The statement, in which 1,668.90 is still owed, then ends with one more section:

    CLAIM IN PHP
    Still owed                      96,170.36
      Underpayment                  94,505.00
      Improper deductions            1,665.36
      Transfers that never arrived       0.00
    The rate is 57.625 PHP to 1 USD, of 2026-02-27, from Central bank.
    Each figure is the claim's times the rate, rounded so that the parts add up.
    The claim is still owed in USD.

The library is [wages.stet](wages.stet), and does no input or output. Add it to another project with
`stet add THIS_FOLDER mission/wages`. Then build a `Records` or read one from JSON, and pass it to
`rebuild`. `render` turns the account into the statement.

```stet
import json
import mission/wages { Records, rebuild }

pub fn summary(records_json: Str) -> Text {
  owed = rebuild(json.decode_strict<Records>(records_json)).settlement.owed
  "{owed.total} is owed, of which {owed.missing_transfers} never arrived"
}
```

## The records
Start from a copy of [examples/extended.json](examples/extended.json). A field marked `?` may be left
out. A range of dates includes both ends, and no list has to be in order. Every amount is from 0 to
1,000,000,000 with up to two decimals, and is in the account's `currency` unless a receipt names another.

An amount, `hours` or `leave_days` that's written with three or more decimals is refused, even if they're
zeros, since `1.200` may mean twelve hundred. That holds for a caller who reads the JSON too. Rates are
read by their value, so `58.000` is 58, and a point between a rate's thousands isn't noticed.

| Field | What it holds |
|-|-|
| `seafarer`, `currency` | The seafarer's name, and the currency that the account is kept in |
| `service` | `joined`, `left`, `ending`, the `rank` on joining, and `rank_changes?`, each with `from` and `rank`. These are the ranks really served, with or without a paper |
| `contracts` | Each signed version: `name`, `signed`, `from`, `until`, `rank`, `terms`, and `temporary?`, which is `true` for one such as an acting letter |
| `minimums` | Each minimum scale: `name`, `rank`, `from`, `until?`, `terms`. Every day needs one for the rank that was served |
| `terms`, in both | `monthly_wage`, the hourly `overtime_rate`, `leave_days` a month (up to 31), and `termination_days` of wages (up to 3,660) |
| `overtime?` | `date`, `hours`, and `until?` if the hours are a total to spread evenly over those days |
| `payments?` | Money paid to the seafarer: `date`, `kind` (`cash_advance`, `wages`, `leave_pay` or `termination_pay`), `amount`, and whether the seafarer has `confirmed` it |
| `deductions?` | `date`, `kind`, `amount`, and the `authority?` that allows it, which is left out if nothing does. An advance or a sum sent home goes in its own list, even if the pay slip calls it a deduction |
| `transfers?` | Money said to be sent home: `reference`, `date`, `amount`, a `fee?` that was taken out of it, with `amount` and `authority?`, and its confirmed `receipts?` |
| `receipts?`, in a transfer | `date`, `amount`, `evidence` and `currency?`. One that isn't in the account's currency is foreign, and may give the `paid_rate?` that the agent really used |
| `rates?` | Published rates: `currency`, `date`, `rate` and `source`. A rate, like a paid rate, is how much of that currency one unit of the account's buys, from 0.0001 to 10,000,000 with up to six decimals |
| `claim_in?` | The `currency` to show the claim in as well, which can't be the account's, and the `date` whose rate it takes |

**The rates that are entered are trusted.** Nothing checks them against their source. The statement
gives each one that was used, with its date and source, so that the employer can.

An `authority`, `evidence` or `source` is refused if it has no letter or digit of any script, or if its
whole text is `none`, `no`, `nil`, `n/a`, `na` or `unknown`, whatever its case and the spaces around it.
Leave out the authority, the receipt or the rate. Any other text is trusted, even "none given".

A transfer is refused if two of its receipts have the same date, amount, currency and evidence. Evidence
is compared as references are, by its words, and no currency means the account's. If there really were
two, tell them apart by their evidence, as in "passbook, line 2". Different transfers' receipts aren't
compared.

## How the account is worked out
- **Which version governs.** The last one signed governs from its first day, or from its signing if
  that's later. It goes on after its end date until another starts, and a version that it replaced
  never comes back. Versions signed on one day govern together, and a backdated one stands beside the
  old one for the days before it was signed.
- **A temporary version** governs just from its `from` to its `until`, whenever it was signed, beside
  whatever else governs. It replaces nothing, nothing replaces it, and it has no bearing on the agreed
  end. Without the mark, a short version is taken for a shortened contract.
- **A day's terms.** Each term is the best among the governing versions and the minimums, both for the
  rank served and for the ranks that those versions name.
- **Ranks that match nothing.** The program doesn't guess that "A.B." means "AB". It names each minimum
  whose rank was neither served nor named by any version, and each version whose rank has no minimum,
  and the statement asks for the spelling to be checked. In the account and its JSON they're
  `unmatched_ranks`. No figure changes.
- **Versions that govern no day** of service are listed straight after the terms, in the order entered,
  and the statement asks for their dates to be checked if they belong to this voyage. In the account and
  its JSON they're `unused_contracts`, each with `name`, `signed`, `from` and `until`. No figure changes.
- **Earnings.** A day earns its share of that calendar month's wage and leave. A day of leave is worth
  a thirtieth of the monthly wage. Each month's three figures are rounded once, to the nearest cent.
- **Termination pay** is a thirtieth of the last monthly wage for each termination day. It's due if
  service ended before the agreed end, and `ending` is `dismissed`, `ship_sold`, `ship_laid_up`,
  `ship_lost` or `abandoned`. It isn't due for `completed`, `still_aboard`, `resigned` or `misconduct`.
  A paper signed on the last day or afterward can't reduce it, even by naming a lower rank.
- **Termination pay that's lost.** If service ended before the agreed end, with an ending that earns
  termination pay, each day's terms are worked out to the nearest cent. If the highest is more than is
  paid, the statement gives that sum and the last day whose terms give it, and asks for a check that
  whatever lowered them was freely signed. In the account and its JSON, `termination` then has
  `lowered_from`, with `pay` and `until`. No figure changes. With such an ending but no agreed end, the
  statement says that none is due because no version sets an end date.
- **The agreed end** is where the versions that weren't replaced run out. A paper signed after its own
  end can supply it or make it later, if it covers the last day and isn't temporary. The account then
  names that paper in `signed_late`, and the statement asks for its signing date to be checked.
- **An earlier voyage.** A version that ended more than 14 days before joining is for an earlier voyage.
  It governs no day, replaces nothing and sets no agreed end, so it's listed with the versions that govern
  no day. It still counts for the ranks that match nothing.
- **The next voyage.** A version is for another voyage if it starts more than 14 days after both the last
  day of service and the agreed end of this voyage's versions that start before it. So is one that was
  both signed and started after leaving. It replaces nothing, and sets no agreed end.
- **Deductions** for `tax`, `social_security`, `union_dues`, `purchases` or `other` are proper if they
  have an authority. `repatriation` also needs an ending of `misconduct`. A `recruitment_fee`, `food`,
  `medical_care` or `protective_equipment` is never proper.
- **A foreign receipt** is worth its amount divided by its currency's latest rate, dated on its day or up
  to 7 days before, to the nearest cent. With no such rate, the records are refused.
- **A fee** is a proper deduction if it has an authority and something was received of that transfer.
  Otherwise it's an improper one. The transfer's net is its amount less the fee.
- **Receipts above the net** may be worth up to 5% more, since rates move, and just the net then counts
  as received. Those in the account's own currency can't exceed the net by themselves.
- **A loss on exchange** is how much more a receipt comes to at its paid rate than at the published one.
  A transfer's losses are an improper deduction, up to its net less what was received.
- **The claim.** Whatever is left of a transfer's net counts as never having arrived. Underpayment is
  the earnings that no confirmed payment, deduction or transfer accounts for. If those come to more than
  was earned, it's negative, and offsets the other two parts.
- **The claim in another currency** takes the rate that a receipt in that currency on that date would.
  What's still owed and each part are multiplied by it, to the nearest cent, and half a cent rounds up,
  even below zero. If the parts then miss the total by a cent, the improper deductions or the transfers
  that never arrived make it up, so that one can be a cent from what a calculator gives. The records are
  refused if there's no such rate, or if a figure times the rate is beyond 1,000,000,000,000,000 either
  side of zero.

In the account and its JSON, a transfer that has a fee also has a `fee_verdict`: `proper`, `no_authority`
or `nothing_received`. One that has a foreign receipt also has an `exchange`, with the transfer's `loss`,
what its receipts are `worth`, and those `receipts`, each with its `value`, `loss` and any `rate`. With a
`claim_in`, the account also has `converted`, with the published `rate` and the claim's four figures as
`owed`.

NOTES.md has the rules that the brief left open.

## What's proved, and what's tested
The proofs start from a `Records` and end at the `Account` that `rebuild` returns. Its claims are in
src/account.stet, and src/rules.stet, src/tracing.stet and src/conversion.stet define most of their terms.

They take the records as entered. So a minimum protects a rank only if the two are spelled alike, and a
payment that's entered twice counts twice, as does a receipt that's entered under two transfers.

Proved:
- Once they've been read, records are refused for these faults, and for no others:
  - A day has no minimum, two rank changes, or over 24 hours of overtime.
  - A rank change or overtime is outside the service.
  - A transfer's reference is repeated, its fee is too large, or its receipts are repeated, too early or
    too large.
  - A foreign receipt has no rate, or a receipt that isn't foreign has a paid rate.
  - A rate is repeated, or is for the account's own currency.
  - A `claim_in` is for the account's own currency, has no rate, or puts a figure beyond the limit.
- The periods hold each day from joining to leaving once, with the rank that was served and whether a
  contract covered it. A day's terms are never beneath a minimum for that rank. They're just the best
  of the governing versions and the minimums, in whatever order those are listed.
- A version that has stopped governing never governs again. Once a later one has taken effect, an older
  one governs only if it starts after the later one's end, if either is temporary, or if the later one
  was signed after its own end or is for an earlier voyage.
- The account lists just the versions that govern no day of service, in the order entered.
- Each day is paid for in one month. A month's wages, overtime and leave pay are the exact sums for its
  days, to the nearest cent, and never less than the minimums alone would give.
- The overtime hours that are paid are the hours that were entered, each on its own day or spread
  evenly over its days.
- Papers that are signed after a day lower none of that day's terms, nor any figure of a month whose
  service was already over, wherever they're listed.
- Adding temporary versions lowers no day's terms, no figure of any month and no termination pay, and
  changes no day's terms outside their own dates.
- Adding the next voyage's contract changes no day's terms, no month's figures, no termination pay and no
  part of the claim, in either currency. That holds if it starts more than 14 days after leaving, or was
  both signed and started after leaving. Any other counts as this voyage's, and can earn termination pay.
- Adding a contract that ended more than 14 days before joining changes nothing in the account, except
  the versions that govern no day and the ranks that match nothing.
- Termination pay is paid just when the rules above make it due. It's then at least what any minimum for
  the last day's rank gives. Adding a paper that was signed on the last day or afterward never lowers it.
- The account has a `lowered_from` just when service ended early with an ending that earns termination
  pay, and some day's terms would give more. It's then the highest such sum, and the last day to give it.
- No transfer in the account has two receipts with the same date, amount, currency and evidence.
- A foreign receipt's rate, value and loss are those that the rules above give. Money sent home counts
  for just what its receipts are worth, and never for more than its net.
- Each sum sent home splits exactly into its fee, what was received, what was lost on exchange and what
  never arrived, and none of them is negative.
- A paid rate never changes the total that's owed, in either currency.
- No rate, fee or receipt changes the underpayment. In another currency, only the rate that it's converted
  at does.
- A deduction or a fee is proper just by the rules above, and every other one is claimed in full. So is
  a transfer's loss on exchange.
- The payments, deductions and transfers that the account lists are those that were entered, and add up
  to its totals. So do its months and termination pay.
- The claim's three parts add up exactly to earnings, less proper deductions, confirmed payments and what
  was received at home.
- Asking for the claim in another currency changes nothing else in the account.
- The claim is converted just when that's asked for, at the rate that a receipt would take. Each converted
  figure is less than a cent from the original times the rate, and the parts add up exactly to what's
  still owed. Each is the nearest cent, except perhaps one of the improper deductions and the transfers
  that never arrived.

Only tested:
- Which spellings are the same rank, currency, reference or evidence, which are blank, and which are no
  authority, evidence or source. The proofs take that from the code.
- Whether a version that starts over 14 days after leaving extends this voyage. That can change the end
  dates that are shown, but no money.
- Whether the converted improper deductions or the transfers that never arrived make up an odd cent.
- What the account says in explanation: the ranks that match nothing, the names of the papers behind a
  day's terms, the end dates shown with termination pay, the papers whose signing date is to be checked,
  why a deduction or a fee is improper, and which fault a refusal names.
- Reading the records, which is where a third decimal is refused.
- Printing the JSON and the statement, with its warnings and its subtotals of fees and losses.

A slow model, which shares no logic with the library, also checks the periods, the unused versions, the
months, the end dates and termination pay on generated voyages. Two others check how generated transfers
are split, and how generated claims are converted.

Overflow is checked at run time, and would stop the program before it gave a wrong figure. The proofs
don't rule that out, or running out of memory.

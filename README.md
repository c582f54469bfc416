# Seafarer's Final Wages Rechecked

A library, with a small command, that rebuilds a seafarer's wage account after an extended, shortened
or replaced contract. It decides which terms govern each day, works out wages, overtime, leave pay and
termination pay, and splits what's still owed into underpayment, improper deductions and transfers
that never arrived.

## Running it

    stet build
    tmp/main examples/extended.json           # a statement to read
    tmp/main --json examples/extended.json    # the same account as JSON

With no file, it reads standard input. It exits with 1 for a mistake in the records, which it names,
with 2 if it can't read them, and with 3 if it can't write. The example's
[statement](examples/extended.txt) ends:

    CLAIM
    Earned                          4,742.58
    Less proper deductions             45.00
    Less paid to the seafarer         200.00
    Less received at home             820.00
    Still owed                      3,677.58
      Underpayment                  2,747.58
      Improper deductions             250.00
      Transfers that never arrived    680.00

The library is all of src/ but main.stet, and does no input or output. Build a `Records` or read one
from JSON, and pass it to `rebuild`. From a file in src/:

```stet
import json
import ./records { Records }
import ./wages { rebuild }

pub fn summary(records_json: Str) -> Text {
  owed = rebuild(json.decode_strict<Records>(records_json)).settlement.owed
  "{owed.total} is owed, of which {owed.missing_transfers} never arrived"
}
```

## The records
Start from a copy of [examples/extended.json](examples/extended.json). A field marked `?` may be left
out. A range of dates includes both ends, and no list has to be in order. Every amount is in the one
`currency`, from 0 to 1,000,000,000 with up to two decimals.

| Field | What it holds |
|-|-|
| `seafarer`, `currency` | Labels for the statement |
| `service` | `joined`, `left`, `ending`, the `rank` on joining, and `rank_changes?`, each with `from` and `rank`. These are the ranks really served, with or without a paper |
| `contracts` | Each signed version: `name`, `signed`, `from`, `until`, `rank`, `terms` |
| `minimums` | Each minimum scale: `name`, `rank`, `from`, `until?`, `terms`. Every day needs one for the rank that was served |
| `terms`, in both | `monthly_wage`, the hourly `overtime_rate`, `leave_days` a month (up to 31), and `termination_days` of wages (up to 3,660) |
| `overtime?` | `date`, `hours`, and `until?` if the hours are a total to spread evenly over those days |
| `payments?` | Money paid to the seafarer: `date`, `kind` (`cash_advance`, `wages`, `leave_pay` or `termination_pay`), `amount`, and whether the seafarer has `confirmed` it |
| `deductions?` | `date`, `kind`, `amount`, and the `authority?` that allows it. An advance or a sum sent home goes in its own list, even if the pay slip calls it a deduction |
| `transfers?` | Money said to be sent home: `reference`, `date`, `amount`, and its confirmed `receipts?`, each with `date`, `amount` and `evidence` |

## How the account is worked out
- **Which version governs.** The last one signed governs from its first day, or from its signing if
  that's later. It goes on after its end date until another starts. Versions signed on one day govern
  together, and a backdated one stands beside the old one for the days before it was signed.
- **A day's terms.** Each term is the best among the governing versions and the minimums, both for the
  rank served and for the ranks that those versions name.
- **Earnings.** A day earns its share of that calendar month's wage and leave. A day of leave is worth
  a thirtieth of the monthly wage. Each month's three figures are rounded once, to the nearest cent.
- **Termination pay** is a thirtieth of the last monthly wage for each termination day. It's due if
  service ended before the agreed end, and `ending` is `dismissed`, `ship_sold`, `ship_laid_up`,
  `ship_lost` or `abandoned`. It isn't due for `completed`, `still_aboard`, `resigned` or `misconduct`.
  A paper signed on the last day or afterward can't reduce it.
- **Deductions** for `tax`, `social_security`, `union_dues`, `purchases` or `other` are proper if they
  have an authority. `repatriation` also needs an ending of `misconduct`. A `recruitment_fee`, `food`,
  `medical_care` or `protective_equipment` is never proper.
- **The claim.** Whatever has no receipt counts as never having arrived. Underpayment is the earnings
  that no confirmed payment, deduction or transfer accounts for. If those come to more than was earned,
  it's negative, and offsets the other two parts.

NOTES.md has the questions that the brief left open.

## What's proved, and what's tested
Proved, for all records that are accepted:
- The claim's three parts add up exactly to earnings, less proper deductions and confirmed payments.
- Money sent home counts for just what its receipts show, and never for more than was sent. The rest is
  claimed as missing.
- A deduction is proper only by the rule above, and every other one is claimed in full.
- Each day from joining to leaving gets one set of terms, which is never beneath a minimum for the rank
  served, and no higher than the governing versions and the minimums call for.
- A version that's signed after a day, and added to the end of the list, lowers none of that day's
  terms.
- A month's wages, overtime and leave pay are the exact sums for the days that it's given, to the
  nearest cent, and the months have as many days as were served.

Only tested:
- By examples and against a slow model: choosing the governing versions, that their order doesn't
  matter, passing each day's terms and overtime on to its month, grouping days into the periods that
  are shown, and termination pay.
- By examples: spreading overtime, matching the spellings of a rank, refusing repeated or impossible
  entries, reading the records, and printing the statement and the JSON.

Overflow is checked at run time, and would stop the program before it gave a wrong figure.

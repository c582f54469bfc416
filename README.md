# Seafarer's Final Wages Rechecked

This program is for a welfare worker who is helping a seafarer to claim unpaid wages, after a contract was
extended, shortened or replaced. The worker enters each signed version, the minimum terms, the overtime,
and whatever was paid, deducted or said to be sent home. The program decides which terms govern each day,
and works out wages, overtime, leave pay and termination pay. It then splits what's still owed into
underpayment, improper deductions and transfers that never arrived.

## Rebuilding an account

Run these commands in this folder. The second prints a statement to go through with the seafarer, and the
third prints the same account as JSON.

    stet build
    tmp/main examples/extended.json
    tmp/main --json examples/extended.json

In that example, Ramon was promoted with no new paper, signed an extension at a lower wage, and left early
when the ship was sold. His [statement](examples/extended.txt) ends with his claim:

    CLAIM
    Earned                          4,742.58
    Less proper deductions             45.00
    Less paid to the seafarer         200.00
    Less received at home             820.00
    Still owed                      3,677.58
      Underpayment                  2,747.58
      Improper deductions             250.00
      Transfers that never arrived    680.00

With no file, the command reads standard input. It exits with 1 for a mistake in the records, which it
names, with 2 if it can't read them, with 3 if it can't write, and with 141 if its reader goes away.

### What you enter
Start from a copy of [examples/extended.json](examples/extended.json). A field marked `?` may be left
out. A range of dates includes both ends, and no list has to be in order. Amounts are in the account's
`currency`. Write an amount, `hours` or `leave_days` with at most two decimals. A third is refused, since
`1.200` may mean twelve hundred.

| Field | What it holds |
|-|-|
| `seafarer`, `currency` | The seafarer's name, and the currency that the account is kept in |
| `service` | `joined`, `left`, `ending`, the `rank` on joining, and `rank_changes?`, each with `from` and `rank`. These are the ranks really served, with or without a paper |
| `contracts` | Each signed version: `name`, `signed`, `from`, `until`, `rank`, `terms`, and `temporary?`, which is `true` for one such as an acting letter |
| `minimums` | Each minimum scale: `name`, `rank`, `from`, `until?`, `terms`. Every day needs one for the rank that was served |
| `terms`, in both | `monthly_wage`, the hourly `overtime_rate`, `leave_days` a month, and `termination_days` of wages |
| `overtime?` | `date`, `hours`, and `until?` if the hours are a total to spread evenly over those days |
| `payments?` | Money paid to the seafarer: `date`, `kind` (`cash_advance`, `wages`, `leave_pay` or `termination_pay`), `amount`, and whether the seafarer has `confirmed` it |
| `deductions?` | `date`, `kind`, `amount`, and the `authority?` that allows it, if anything does. An advance or a sum sent home goes in its own list, even if the pay slip calls it a deduction |
| `transfers?` | Money said to be sent home: `reference`, `date`, `amount`, and a `fee?` that was taken out of it, with `amount` and `authority?` |
| `receipts?`, in a transfer | What the family is confirmed to have received: `date`, `amount` and `evidence` |

### How the account is worked out
**The last version to be signed governs** from its first day, or from its signing if that's later. It goes
on after its end date until another starts. A temporary version governs just its own dates, beside the
others. Without that mark, a short version is taken for a shortened contract. A version that ended more
than 14 days before joining is set aside as an earlier voyage's, and the next voyage's is set aside too.

**Each day gets the best of each term** among the governing versions and the minimums, both for the rank
served and for the ranks that those versions name. It earns its share of that calendar month's wage and
leave. All leave is valued in money, at a thirtieth of the monthly wage a day, so enter any leave pay that
was handed over as a payment.

**Termination pay** is a thirtieth of the last monthly wage for each termination day. It's due if service
ended before the agreed end, and `ending` is `dismissed`, `ship_sold`, `ship_laid_up`, `ship_lost` or
`abandoned`. It isn't due for `completed`, `still_aboard`, `resigned` or `misconduct`.

**Deductions** for `tax`, `social_security`, `union_dues`, `purchases` or `other` are proper if they have
an authority. `repatriation` also needs an ending of `misconduct`. A `recruitment_fee`, `food`,
`medical_care` or `protective_equipment` is never proper. A transfer's fee is a proper deduction if it has
an authority and something was received, and otherwise it's an improper one.

**The claim** counts whatever is left of a transfer, after its fee and its receipts, as never having
arrived. Underpayment is the earnings that no confirmed payment, deduction or transfer accounts for. If
those come to more than was earned, it's negative, and offsets the other two parts.

**The statement asks you to check** a rank that matches nothing, a version that governs no day, a doubtful
end date, and termination pay that was lowered. These warnings change no figure.
[NOTES.md](NOTES.md) has the finer rules.

## Limits to know before you rely on a claim
It doesn't work out everything that may be owed.
- Sick pay and guaranteed overtime aren't worked out. Only the overtime hours that you enter are paid.
- An amount can be from 0 to 1,000,000,000, so enter a larger receipt in parts. Leave can be up to 31 days
  a month, and termination pay up to 3,660 days.

It believes what you enter.
- It doesn't check evidence, authorities, rates or the dates of payments, so "none given" confirms a
  receipt, "N.A." allows a deduction, and a payment from a year before joining counts.
- A rate of 5.8 typed for 58 can make a short transfer look settled, and a rate typed `16.000` is read as 16.
- A published rate that's far below the one really paid can hide missing money, or get a full receipt refused.
- A fee with an authority is proper once a single cent has arrived, even if it took all the rest.
- Overtime, a deduction or a payment that's entered twice counts twice, as does a receipt that's entered
  under two transfers. The statement shows only each month's hours, so look for repeats in the records.
- One transfer counts twice if its two references only look alike, as with "NİSAN" and "Nisan", two kinds
  of hyphen, or a braille blank.
- The account's currency may be left blank, and the statement then has gaps where it should be named.

Some trouble with the papers is easy to miss.
- A minimum for "A.B." doesn't protect an "AB", and isn't pointed out if any version also says "A.B.", so
  spell each rank one way throughout.
- A minimum with the wrong dates is never mentioned, so long as another covers those days.
- A contract that's entered as signed after its own end stops at that end, so the days after it can fall
  to the minimum.
- If two versions were signed on one day and the second starts on the first's last day, the first keeps
  paying after its end.
- The next voyage's contract can earn termination pay on this one, if it was signed by the last day and
  starts within 14 days of it.
- The next voyage's contract can also supply the end date on the statement, which doesn't say so, if it
  starts no more than 14 days after this one's agreed end.

The statement can mislead even when its total is right.
- A lost transfer that was sent again is still shown as never having arrived, and the underpayment is
  lower by as much.
- Arabic or other right-to-left text can make a row's figures appear under the wrong headings, so check
  that row against the JSON.

## Other currencies
A receipt may name the family's own `currency`, and the `paid_rate` that the agent really used. The records
then need published `rates`. A rate is how much of that currency one unit of the account's buys. In
[examples/pesos.json](examples/pesos.json), the wages are in dollars and the passbook is in pesos:

```json
"transfers": [{
  "reference": "JAN", "date": "2026-01-31", "amount": 500,
  "fee": { "amount": 10, "authority": "CBA art. 6" },
  "receipts": [
    { "date": "2026-02-02", "amount": 27440, "currency": "PHP", "paid_rate": 56, "evidence": "passbook" }
  ]
}],
"rates": [{ "currency": "PHP", "date": "2026-02-02", "rate": 58, "source": "Central bank" }]
```

A receipt is valued at the latest published rate of its day or the 7 days before. What the agent's poorer
rate kept back is claimed as an improper deduction. So the [statement](examples/pesos.txt) splits that
500.00 into a proper fee of 10.00, 473.10 that was received, and 16.90 that was lost on exchange.

To tell the family what the claim comes to in their own money, add a `claim_in` to those records:

```json
"claim_in": { "currency": "PHP", "date": "2026-03-03" }
```

The statement, in which 1,668.90 is still owed, then ends with one more section:

    CLAIM IN PHP
    Still owed                      96,170.36
      Underpayment                  94,505.00
      Improper deductions            1,665.36
      Transfers that never arrived       0.00
    The rate is 57.625 PHP to 1 USD, of 2026-02-27, from Central bank.
    Each figure is the claim's times the rate, rounded so that the parts add up.
    The claim is still owed in USD.

## Using it as a library
The library is [wages.stet](wages.stet), and does no input or output. Add it to another project with
`stet add THIS_FOLDER mission/wages`. Then build a `Records` or read one from JSON, and pass it to
`rebuild`. That returns an `Account`, whose fields are those of the JSON, and `render` turns it into the
statement.

```stet
import json
import mission/wages { Records, rebuild }

pub fn summary(records_json: Str) -> Text {
  owed = rebuild(json.decode_strict<Records>(records_json)).settlement.owed
  "{owed.total} is owed, of which {owed.missing_transfers} never arrived"
}
```

## What's proved, and what's only tested
The proofs start from the records, once they've been read, and end at the account. The claims on one
account are in src/account.stet, those that compare two are in src/comparisons.stet, and those on adding or
reordering versions are in src/proofs. `stet prove` checks them, and `stet test --scripts` runs the tests.

These things are proved for all records:
- Records that have been read are refused for the faults that NOTES.md lists, and for no others.
- Each day of service is shown once, with the rank that was served. Its terms are just the best of the
  governing versions and the minimums, in whatever order those are listed.
- A version that has stopped governing never governs again, and the account lists just the versions that
  govern no day.
- A month's wages, overtime and leave pay are the exact sums for its days, to the nearest cent, and never
  less than the minimums alone would give. The hours that are paid are the hours that were entered.
- Termination pay is paid just when it's due, and is then at least what the minimums give. If it's due and
  some day's terms would give more, the account has the highest such sum.
- Adding a paper lowers no terms of a day before it was signed, nor any figure of a month that was already
  over. One that's signed on the last day or afterward never lowers termination pay.
- Adding a temporary version lowers nothing that was earned, and changes no terms outside its own dates.
- Adding a contract changes no earnings and no part of the claim if it ended more than 14 days before
  joining, starts more than 14 days after leaving, or was both signed and started after leaving.
- Money sent home counts for just what its receipts are worth, up to the sum sent less its fee, and no
  receipt counts twice toward one transfer. Each sum splits exactly into its fee, what was received, what
  was lost on exchange and what never arrived, and none of them is negative.
- A paid rate never changes the total that's owed. No rate, fee or receipt changes the underpayment in the
  account's own currency.
- A deduction or a fee is proper just by the rules above, and every other one is claimed in full.
- The entries and earnings that the account lists add up to its totals. The claim's three parts add up
  exactly to earnings, less proper deductions, confirmed payments and what was received at home.
- Asking for the claim in another currency changes nothing else. Each converted figure is less than a cent
  from the original times the rate, and the parts still add up exactly.

These things are only tested:
- Reading the records, and printing the JSON and the statement, are tested. That includes refusing a third
  decimal, and the statement's warnings and subtotals.
- The proofs rely on the code to say which spellings are the same, and which texts are blank or mean "none".
- The account's explanations are tested. They are the ranks that match nothing, the names of the papers, the
  end dates, why a deduction or a fee is improper, and which fault a refusal names.
- Tests check which part of a converted claim makes up an odd cent.

Three slow models, which share no logic with the library, also check generated voyages, transfers and
converted claims. Overflow is checked at run time, and would stop the program before it gave a wrong
figure. The proofs don't rule that out, or running out of memory.

# Notes

## Open questions
None.

## Rules that must always hold
1. No contract, however late it was signed, puts my pay for a day beneath the minimum terms for the
   rank that I served in.
2. A paper that I sign today never lowers what I earned before today.
3. Every day that I served is paid exactly once, even after my contract ran out.
4. Money sent home counts as paid only as far as its receipt is confirmed.
5. A deduction that nothing allows is claimed back in full.
6. My claim's three parts add up exactly to my earnings, less proper deductions and confirmed
   payments. In another currency, they still add up exactly to what's owed.
7. Adding a temporary version never lowers anything that I earned, and changes no day's terms outside
   its own dates.
8. Adding my next voyage's contract changes no figure of this one.
9. A paper signed on my last day or afterward never lowers my termination pay.
10. Each sum sent home splits exactly into its fee, what was received, what was lost on exchange and
    what never arrived, and none of them is negative.
11. The rate that the agent says it used never changes the total that I'm owed.
12. No rate, fee or receipt changes my underpayment. In another currency, only the rate that it's
    converted at does.
13. Asking for my claim in another currency changes no figure in the account's own.
14. Each converted figure is less than a cent from the original figure times the rate.
15. One receipt never counts twice toward a transfer.
16. Every version that I enter either governs a day or is pointed out.
17. Adding a contract that ended more than 14 days before I joined changes no figure of this voyage.

## Other rules
Versions and pay:
- Versions signed on one day govern together, and a backdated one stands beside the old one for the days
  before it was signed. A day that no version governs is paid at the minimum.
- An extension that was signed in advance survives a later version that ends before it starts, unless
  the gap puts it in the next voyage. Any other later version replaces it.
- A temporary version, whenever it was signed, neither replaces nor is replaced. If it covers the last
  day, its terms count toward termination pay.
- A version that was signed after its own end can raise the days that it covers, and replaces nothing. If
  it covers the last day and isn't temporary, it can supply the agreed end or make it later, by its own end
  or by leading on to an extension. The account then names, in `signed_late`, those of them that end last,
  and the statement asks for their signing dates to be checked.
- A version is for the next voyage if it starts more than 14 days after both the last day of service and
  the agreed end, if any, of this voyage's versions that start before it. So is one that was both signed
  and started after leaving. No other voyage's version replaces anything, or is said to have run longer.
- The agreed end is where this voyage's versions run out, leaving aside the replaced and the temporary
  ones. With none, there's no termination pay, and the statement says why if the ending would earn it.
- Termination pay is owed in full, however few days were left. A shorter contract that was signed before
  the last day gives it up for leaving at that contract's end.
- Each month's three figures, each receipt's value and each converted figure are rounded once, to the
  nearest cent, before they're added up or compared. Half a cent rounds up, which below zero is toward
  zero. Hundredths of an hour that don't spread evenly go to the first days.

Warnings:
- `unmatched_ranks` has each minimum whose rank was neither served nor named by a version, and each
  version whose rank has no minimum. Every version and minimum counts for this, whatever its dates.
- `unused_contracts` has each version that governs no day, in the order entered, even another voyage's or
  an extension that hadn't started. One that governs a day beside better terms isn't listed.
- The statement asks for a check if another version ran past both the agreed end and the last day, or if
  the service is `completed` but ended before the contract did.
- If termination pay is due and some day's terms would give more, to the nearest cent, `lowered_from` has
  the highest sum and the last day that gives it. The cause doesn't matter, even if it's just that a
  temporary version or a higher minimum ended, or that the rank changed.

Money sent home, and other currencies:
- A transfer's receipts may be worth up to 5% more than its net, which is its amount less any fee. The
  5% isn't rounded. Just the net then counts as received.
- A receipt's loss is what it's worth at the paid rate, less its value. A good rate on one receipt
  doesn't offset a poor one on another. A transfer loses no more than its net less what was received.
- A transfer has a `fee_verdict` just if it has a fee: `proper`, `no_authority` or `nothing_received`. One
  that fails both tests is said to have no authority.
- If a transfer has a foreign receipt, its `exchange` lists all of its receipts, with the date and source
  of each rate. Rates that weren't used aren't shown, but are checked like the others.
- A `claim_in` takes the rate that a receipt in its currency on its date would take. If the `converted`
  parts miss the total by a cent, the improper deductions or the transfers that never arrived make it up:
  whichever stays nearer its exact figure, and the deductions in a tie. The statement says that the claim
  is still owed in the account's currency, even if there's nothing to claim.

Reading and refusing records:
- Ranks, currencies, references and evidence are compared by their words, without regard to case, the kind
  or number of spaces, or invisible characters. One that has nothing visible is refused as blank, except
  for the account's own currency.
- An authority, evidence or a rate's source is refused if it has no visible letter or numeral of any
  script, or if its only word is `none`, `no`, `nil`, `n/a`, `na` or `unknown`.
- A number's decimals are the digits after its point, even if they're zeros, in quotes or before an
  exponent. So `1.200e3` is refused where two are allowed, and `1.2e3` isn't. A rate goes by its value,
  which is from 0.0001 to 10,000,000 with up to six decimals.
- An unknown field is refused as the records are read. Payments, deductions and transfers are accepted,
  and count, even if they're dated outside the service. Once read, records are refused for these faults:
  - A day has no minimum, two rank changes or over 24 hours of overtime, or a rank change or overtime is
    outside the service.
  - A transfer's reference is repeated, or its fee is above its amount. Or its receipts in the account's
    currency are for more than its net, or all of them together are worth over 5% more.
  - A receipt is from before its transfer, is foreign and has no rate, or isn't foreign and has a paid rate.
  - Two receipts of one transfer have the same date, amount, currency and evidence, even if they're for
    nothing or their paid rates differ. No currency means the account's.
  - A rate is for the account's own currency, or shares its currency and date with another.
  - A `claim_in` is for the account's own currency, has no rate, or puts any of the four figures beyond
    1,000,000,000,000,000 either side of zero, before rounding.

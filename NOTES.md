# Notes

## Open questions
None.

## Rules that must always hold
1. No contract, however late it was signed, puts my pay for a day beneath the minimum terms for the
   rank that I served in.
2. A paper that I sign today never lowers what I earned before today.
3. Every day that I served is paid exactly once, even after my contract ran out.
4. Money sent home counts as paid only as far as its receipt is confirmed.
5. A deduction that nothing allows is claimed back in full.
6. My claim's three parts add up exactly to my earnings, less proper deductions and confirmed
   payments. In another currency, they still add up exactly to what's owed.
7. Adding a temporary version never lowers anything that I earned, and changes no day's terms outside
   its own dates.
8. Adding my next voyage's contract changes no figure of this one.
9. A paper signed on my last day or afterward never lowers my termination pay.
10. Each sum sent home splits exactly into its fee, what was received, what was lost on exchange and
    what never arrived, and none of them is negative.
11. The rate that the agent says it used never changes the total that I'm owed.
12. No rate, fee or receipt changes my underpayment. In another currency, only the rate that it's
    converted at does.
13. Asking for my claim in another currency changes no figure in the account's own.
14. Each converted figure is less than a cent from the original figure times the rate.
15. One receipt never counts twice toward a transfer.
16. Every version that I enter either governs a day or is pointed out.
17. Adding a contract that ended more than 14 days before I joined changes no figure of this voyage.

## Other rules
- Ranks, currencies, transfer references and receipts' evidence are compared by their words, without
  regard to case, the kind or number of spaces, or invisible characters. One that has nothing visible is
  refused as blank, except for the account's own currency.
- A different `paid_rate` doesn't tell two receipts apart. Even a receipt for nothing can't be repeated.
- A minimum is pointed out if its rank was served on no day and no version names it. A version is
  pointed out if no minimum has its rank. Every version and minimum counts for this, whatever its dates.
- A version that governs no day is listed even if it's the next voyage's, or an extension that sets the
  agreed end but hadn't started. One that governs a day beside better terms isn't.
- A day before any contract starts is paid at the minimum. With no contract at all, or only temporary
  ones or an earlier voyage's, there's no agreed end, and so no termination pay.
- A temporary version governs just its own dates, beside the others. It neither replaces nor is
  replaced, and has no bearing on the agreed end. If it covers the last day, its terms count toward
  termination pay. Without the mark, a short version sets the pay from then on.
- A version that was signed after its own end date can raise the days that it covers, and replaces
  nothing. If it covers the last day and isn't temporary, it can supply the agreed end or make it later,
  by its own end or by leading on to an extension. The statement then asks for its signing date to be
  checked. Of several such versions, it names those that end last.
- An extension that was signed in advance survives a later version that ends before it starts, unless
  the gap puts it in another voyage, as shortening a contract can. Any other later version replaces it,
  and then nothing changes on the day that it would have started.
- A version is for another voyage if it starts more than 14 days after both the last day of service and
  the agreed end, if any, of this voyage's versions that start before it. So is one that was both signed
  and started after leaving. It replaces nothing, sets no agreed end, and isn't said to have run longer.
- Termination pay is owed in full, however few days of the contract were left.
- A shorter contract that was signed before the last day gives up termination pay for leaving at its
  end. The statement points it out, since it may have been signed under pressure.
- Termination pay that was lowered is pointed out whatever the cause, even if it's just that a temporary
  version or a higher minimum ended, or that the rank changed.
- The statement asks for a check if the service is `completed` but ended before the contract did.
- Only the overtime hours that are entered are paid. None are guaranteed.
- All leave is valued in money. Leave pay that was handed over is entered as a payment.
- Payments, deductions and transfers count even if they're dated before joining or after leaving.
- A foreign receipt is worth its amount divided by the latest rate for its currency, dated on its day or
  up to 7 days before. Each value is rounded to the cent before any are added up or compared.
- A foreign receipt has the limit of every amount, 1,000,000,000, in its own currency. A larger one is
  entered in parts.
- A transfer's receipts may be worth up to 5% more than its net, which is its amount less any fee. The
  5% isn't rounded. Just the net then counts as received.
- A fee is proper if it has an authority and at least a cent counts as received, however large the fee
  is. So a fee that takes the whole sum is never proper. One that fails both tests is said to have no
  authority.
- A receipt's loss is what it's worth at the paid rate, less its value. A good rate on one receipt
  doesn't offset a poor one on another. A transfer loses no more than its net less what was received.
- If a transfer has a foreign receipt, the account lists all of its receipts, so that they can be added
  up. Rates that weren't used aren't shown, but are checked like the others.
- A `claim_in` takes the rate that a receipt in its currency on its date would take. What's still owed and
  each part are multiplied by it, and rounded to the nearest cent. Half a cent rounds up, which for a
  negative figure is toward zero.
- If the converted parts then miss the total by a cent (rule 6), the improper deductions or the transfers
  that never arrived make it up: whichever stays nearer its exact figure, and the deductions in a tie.
  The underpayment never does, since a fee or a receipt could then change it (rule 12).
- The converted section says that the claim is still owed in the account's currency, even if there's
  nothing to claim.
- An authority, a receipt's evidence or a rate's source is refused if it has no letter or digit, or is
  just a word for "none". Any numeral counts as a digit, and an invisible letter doesn't count.
- A number's decimals are the digits after its point, even in quotes or before an exponent. So `1.200e3`
  is refused where two are allowed, and `1.2e3` isn't.
- Half a cent rounds up. Hundredths of an hour that don't spread evenly go to the first days.
- Records are refused for an unknown field, a rank change or overtime outside the service, two rank
  changes on one day, over 24 hours of overtime on one day, a repeated transfer reference, a receipt
  that's repeated in its transfer or is from before it, a fee above its transfer's amount, receipts in
  the account's currency for more than the net, or receipts that are worth over 5% more than the net.
- They're also refused for a rate for the account's own currency, two rates for one currency and date,
  a foreign receipt with no rate, or a paid rate on a receipt that isn't foreign.
- A `claim_in` is refused if its currency is blank or the account's own, if it has no rate, or if any of
  the four figures times the rate is beyond 1,000,000,000,000,000 either side of zero, before rounding.

# Notes

## Open questions
- **Does shortening a contract cut off an extension that was already signed?** Here it does, if that
  leaves more than 14 days before the extension starts, counted from leaving too. The extension is then
  for another voyage, and earns no termination pay. The statement only says that the first contract ran
  longer. The alternative is to count the 14 days from the end that was agreed when it was signed.

## Rules that must always hold
1. No contract, however late it was signed, puts my pay for a day beneath the minimum terms for the
   rank that I served in.
2. A paper that I sign today never lowers what I earned before today.
3. Every day that I served is paid exactly once, even after my contract ran out.
4. Money sent home counts as paid only as far as its receipt is confirmed.
5. A deduction that nothing allows is claimed back in full.
6. My claim's three parts add up exactly to my earnings, less proper deductions and confirmed
   payments.
7. Adding a temporary version never lowers anything that I earned, and changes no day's terms outside
   its own dates.
8. Adding my next voyage's contract changes no figure of this one.
9. A paper signed on my last day or afterward never lowers my termination pay.

## Other rules
- Ranks and transfer references are compared by their words, without regard to case, the kind or
  number of spaces, or invisible characters. A rank or reference that has nothing visible is refused as
  blank.
- A minimum is pointed out if its rank was served on no day and no version names it. A version is
  pointed out if no minimum has its rank. Every version and minimum counts for this, whatever its dates.
- A day before any contract starts is paid at the minimum. With no contract at all, or only temporary
  ones, there's no agreed end, and so no termination pay.
- A temporary version governs just its own dates, beside the others. It neither replaces nor is
  replaced, and has no bearing on the agreed end. If it covers the last day, its terms count toward
  termination pay. Without the mark, a short version sets the pay from then on.
- A version that was signed after its own end date can raise the days that it covers, and replaces
  nothing. If it covers the last day and isn't temporary, it can supply the agreed end or make it later,
  by its own end or by leading on to an extension. The statement then asks for its signing date to be
  checked. Of several such versions, it names those that end last.
- An extension that was signed in advance survives a later version that ends before it starts, unless
  the gap puts it in another voyage. Any other later version replaces it, and then nothing changes on
  the day that it would have started.
- A version is for another voyage if it starts more than 14 days after both the last day of service and
  the agreed end, if any, of this voyage's versions that start before it. So is one that was both signed
  and started after leaving. It replaces nothing, sets no agreed end, and isn't said to have run longer.
- Termination pay is owed in full, however few days of the contract were left.
- A shorter contract that was signed before the last day gives up termination pay for leaving at its
  end. The statement points it out, since it may have been signed under pressure.
- The statement asks for a check if the service is `completed` but ended before the contract did.
- Only the overtime hours that are entered are paid. None are guaranteed.
- All leave is valued in money. Leave pay that was handed over is entered as a payment.
- Payments, deductions and transfers count even if they're dated before joining or after leaving.
- An authority or a receipt's evidence is refused if it has no letter or digit, or is just a word for
  "none". Any numeral counts as a digit, and an invisible letter doesn't count.
- Half a cent rounds up. Hundredths of an hour that don't spread evenly go to the first days.
- Records are refused for an unknown field, a rank change or overtime outside the service, two rank
  changes on one day, over 24 hours of overtime on one day, a repeated transfer reference, a receipt
  from before its transfer, or receipts for more than was sent.

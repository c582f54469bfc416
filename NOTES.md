# Notes

## Open questions
SPEC.md names no law or agreement, so these were decided here. Check them against the agreement that
covers the ship.
- **Is termination pay limited to the rest of the contract?** Here it isn't: the terms give a number
  of days' wages, which is owed in full however few days were left.
- **Does signing a shorter contract give up termination pay?** Here it does, if it was signed before
  the last day of service. The statement points it out, since it may have been signed under pressure.
- **Is a contract for the next voyage an extension, if it's signed aboard?** Here it is, however long
  the gap before it starts. So a ship that's sold on the old contract's last day earns termination pay.
  The alternative is to ignore a version that starts after both leaving and a gap.
- **Does a short version outlast its end date?** Here it does, even where a longer one covers the day.
  So a letter for one month in an acting rank sets the pay from then on, and the agreed end too if it
  was signed later. The alternative is to go back to the longer one when it ends.
- **Does a paper that was signed after its own end date set the agreed end?** Here it doesn't, so it
  earns no termination pay, even if it's the only contract or its signing date was mistyped. The
  alternative is to count its end, or to refuse it.
- **Should a rank that matches nothing be pointed out?** Here only the rank that was served needs a
  minimum. A higher minimum for "A.B." does nothing for an "AB" who has another, and nor does the "AB"
  minimum for a contract that names "A.B.". Nothing says so. The alternative is a warning, or a refusal
  that would also stop a worker from entering a whole wage scale.
- **Which deductions are proper?** Those for which the worker names a law or an agreement, apart from
  costs that the Maritime Labour Convention puts on the shipowner. README.md lists them. Any text counts
  as an authority, or as a receipt's evidence, even "none" or "-". The alternative is to refuse a list
  of such words.
- **What is a day's wage?** Here it's the monthly wage over the days in that calendar month. A day of
  leave or of termination pay is a thirtieth of the monthly wage.
- **Is guaranteed overtime needed?** Here only the hours that are entered are paid.

## Rules that must always hold
1. No contract, however late it was signed, puts my pay for a day beneath the minimum terms for the
   rank that I served in.
2. A paper that I sign today never lowers what I earned before today.
3. Every day that I served is paid exactly once, even after my contract ran out.
4. Money sent home counts as paid only as far as its receipt is confirmed.
5. A deduction that nothing allows is claimed back in full.
6. My claim's three parts add up exactly to my earnings, less proper deductions and confirmed
   payments.

## Other rules
- Ranks and transfer references are compared by their words, without regard to case, the kind or
  number of spaces, or invisible characters. A rank, reference, authority or evidence that has nothing
  visible is refused as blank.
- A day before any contract starts is paid at the minimum. With no contract at all, there's no agreed
  end, and so no termination pay.
- A version that was signed after its own end date can raise the days that it covers, and replaces
  nothing.
- An extension that was signed in advance survives a later version that ends before it starts. Any
  other later version replaces it, and then nothing changes on the day that it would have started.
- A contract that was both signed and started after leaving is for another voyage, and is ignored.
- The statement asks for a check if the service is `completed` but ended before the contract did.
- All leave is valued in money. Leave pay that was handed over is entered as a payment.
- Payments, deductions and transfers count even if they're dated before joining or after leaving.
- Half a cent rounds up. Hundredths of an hour that don't spread evenly go to the first days.
- Records are refused for an unknown field, a rank change or overtime outside the service, two rank
  changes on one day, over 24 hours of overtime on one day, a repeated transfer reference, a receipt
  from before its transfer, or receipts for more than was sent.

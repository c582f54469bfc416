# Reviews

## 2027-01-09, at aad8eb1

**No bug found.**

### What was tried
- 10,000 random records, against a separate model written from README.md and NOTES.md. The governing
  versions, the agreed end, the claim, the converted claim and the statement's totals all agreed.
  Shuffling the lists changed no figure.
- Odd numbers and dates, repeated and unknown fields, a file cut short or given twice, UTF-16, a link, a
  full disk, and the program's own JSON as input. Each was read rightly or refused with the right exit code.
- Control characters in the names, references, currencies and sources. None broke the statement.
- Both sides of the 14-day gap and of the `claim_in` limit, negative claims, and the lowest and highest rates.
- 10,000 years with every term at its limit, 200 versions over 50 years, and 100,000 transfers with as many
  rates. Each took under 2 s.
- The library from another project, with the records and the account written to JSON and read back.

### For the owner to decide
Each of these follows README.md or NOTES.md, but could hurt a user. All were seen in the built program.
Unless a case says otherwise, dates are in 2026, and Ana is an AB who joins on 1 January. Her contract was
signed on 20 December 2025, and runs to 30 September at 1,200 a month, 3 leave days and 30 termination
days. The AB minimum is 600 with 2.5 leave days. In 6 to 9 she resigns on 31 January, having earned 1,320.00.

1. **A misspelled minimum can drop out with no warning.** There's also a minimum of 1,500 for "A.B.". Her
   contract names "A.B.", at 1,500 until 31 March, and an extension names "AB", at 900 for April and May.
   She's owed 6,930.00, where one spelling throughout gives 8,250.00. No rank is pointed out, since a
   version names "A.B.". Should a minimum be pointed out whenever its rank was never served?
2. **A contract that was signed after its own end stops at that end.** Hers runs to 31 March, and she serves
   until 31 May. If it's entered as signed on 5 April, or on 20 December 2026 by a slip, April and May are
   paid at the minimum, as "No contract". She's owed 5,260.00 in place of 6,600.00, and nothing asks for the
   signing date to be checked. Should its terms go on, or the statement ask?
3. **The last voyage's contract can pay for this one.** Hers is signed aboard on 20 January, and the records
   also hold one at 3,000 that ended in September 2024. That one sets the pay for 1 to 19 January, which
   makes January 2,533.55 in place of 1,320.00. It's named as a source, and isn't said to have run out.
   Should a version that ended long before joining be set aside, as the next voyage's is?
4. **Termination pay can be lost with no warning.** The ship is sold on 31 May, which earns 1,200.00.
   - A paper signed on 30 May that cuts the wage to 600, with the same end date, makes it 600.00. The
     statement asks whether a paper was freely signed only if it's shorter.
   - If her only contract is marked `temporary`, there's none, and no TERMINATION section to say so.
   - There's none either after a paper of 30 May that ends on 31 May, or a letter for February that isn't
     marked `temporary`. In these two the statement does ask for a check.
5. **Termination pay can come from the next contract.** The ship is sold on 30 September, her contract's last
   day. A new one, signed on 1 September, earns her 1,200.00 if it starts on 14 October, and nothing if it
   starts on the 15th. The records have no way to say that it's for another voyage.
6. **Money can count as received twice.** One receipt of 250, entered twice with the same date and evidence,
   settles a transfer of 500. So does one transfer count twice if its references are "NİSAN" and "Nisan",
   or differ just in the kind of hyphen or by a braille blank (U+2800). Nothing is pointed out.
7. **Whatever is entered is believed.** The evidence "none given" confirms a receipt, and the authority "N.A."
   makes a deduction proper. A rate of 5.8 typed for 58 makes 2,900 pesos settle a transfer of 500. A
   confirmed payment of 1,320 dated a year before she joined leaves nothing to claim, with no remark on its date.
8. **A fee can take nearly everything.** Of 500 sent, a fee of 499.99 with an authority is proper once 0.01
   has arrived, and none of it is claimed.
9. **The account's currency may be blank.** With a `claim_in`, the statement then says "58 PHP to 1 ," and
   "The claim is still owed in ."

## 2027-01-09, second review, at d3ef3e1

**No bug found.** The code is as it was at the first review, so this one looked where that one didn't.

### What was tried
- The explanations, which are only tested, on 20,000 random voyages with many tied dates. The papers
  named for a period always gave its terms. The late papers, the versions with no minimum and the
  termination warnings were as NOTES.md says. No paper took termination pay to nothing unremarked.
- Every field in turn, left out or given 30 odd values, such as null, a number in quotes or a date with
  a time. Each was accepted where that made sense, or refused in one line with an exit of 1.
- A byte-order mark, Windows line ends, Latin-1, a million nested brackets, a slow pipe, a file name that
  isn't UTF-8, a closed input or output, and wrong arguments.
- Other large shapes: 600 versions signed on one day, 10,000 minimums, a rank change on each day for ten
  years, 100,000 receipts on one transfer, 100,000 overtime ranges, and very long texts. Each took under
  2 s. The slowest was 2,000 versions signed in advance, at 3.5 s.
- README.md's examples, and its library sample in another project. Each gives what it says.

### For the owner to decide
None of these breaks a written rule, but each could hurt a user. All were seen in the built program.
Ana is as above, with an overtime rate of 7, and resigns on 31 January unless a case says otherwise.

10. **A version that governs no day vanishes.** She serves until 31 May, with a raise to 1,500 from 1 March
    that was signed on 20 February. She's owed 7,590.00. That falls to 6,600.00 if the raise's signing year
    is typed as 2025, or if her first contract is reissued unchanged and signed on 25 February. The
    statement then never mentions the raise. Should it list each version that set no day's terms?
11. **A minimum with the wrong dates vanishes too.** Beside the 600 there's an AB minimum of 1,500, from
    1 January 2027 by a slip for 2026. She's owed 1,320.00 in place of 1,650.00, and it's never mentioned,
    since its rank matches. Should a minimum that covers no day of service be pointed out?
12. **A point between the thousands is read as a decimal point.** A wage typed `1.200` is taken for 1.20, so
    she's paid the minimum, 660.00 in place of 1,320.00. A receipt of `29.000` pesos at 58 is worth 0.50,
    and 499.50 is claimed as never having arrived. `1200.005` is refused. Should any third decimal be?
13. **One shared day keeps an ended contract paying.** She serves until 31 May, under two versions that were
    both signed on 20 December: 1,500 until 31 March, and then 1,200. If the second starts on 1 April, she's
    owed 7,590.00. If it starts on 31 March, the first pays through May, which makes 8,250.00, and isn't
    said to have run out. Should it stop at its end, when the other covers the day?
14. **A published rate far below the real one hides missing money.** Of 500 sent, 1,050,000 MMK arrives at a
    paid rate of 3,500, so just 300 was changed. At a published 2,100, all 500 counts as received, with no
    remark. Had the whole 1,750,000 arrived, the records would be refused as over 5% too much.
15. **A transfer that was sent again is still claimed as missing.** 1,000 never arrives, and is sent again
    and received. The total of 320.00 is right, but it's split as 1,000.00 that never arrived and an
    underpayment of -680.00. The records can't say that one transfer makes good another.
16. **Overtime or a deduction that's entered twice counts twice.** January's 100 hours, entered twice, make
    the claim 2,720.00 in place of 2,020.00. The statement shows just the month's 200 hours, so the repeat
    can't be seen there. A tax of 200, entered twice, is listed twice and leaves 920.00.
17. **The next voyage can supply the end date.** The ship is sold on 31 May. Her next contract was signed on
    25 May, for 1 August to 30 April 2027. The statement says "The contract was to end on 2027-04-30", and
    doesn't name that paper. The pay is right, but the employer could dispute the date.
18. **Arabic text can reverse a row's figures.** A transfer of 500 with 320 received has the reference
    "حوالة يناير" and the evidence "كشف حساب". The text is in the right order, but laid out by Unicode's
    rules for direction (tried with FriBidi), it shows 180.00 under Sent and 500.00 under Missing.

// The account as a statement that the worker can go through with the seafarer.
import printf { replace_control_chars }
import unicode { Align, format_table }
import ./account as wages { Account }
import ./credits { Verdict }
import ./days { Basis }
import ./money { Money }
import ./rates { Rate }
import ./settlement { Claim }
import ./transfers { FeeVerdict, Exchange, TracedTransfer, ValuedReceipt, total_loss }
import ./unmatched { Unmatched }
import ./unused { UnusedContract }

pub fn render(account: Account) -> Text {
  sections = [
    heading(account),
    unmatched_section(account.unmatched_ranks),
    terms_section(account),
    unused_section(account.unused_contracts),
    earnings_section(account),
    termination_section(account),
    payments_section(account),
    deductions_section(account),
    transfers_section(account),
    fees_section(account),
    exchange_section(account),
    claim_section(account),
    converted_section(account),
  ]

  sections.filter(section => not section.is_empty()).join("\n")
}

fn heading(account: Account) -> Text {
  service = account.service
  line("Wage account of {account.seafarer}, in {account.currency}")
    + "Served from {service.joined} to {service.left} ({in_words(service.ending.name)})\n"
}

fn unmatched_section(unmatched: Unmatched) -> Text {
  listed = section(
    "RANKS THAT MATCH NOTHING",
    ["Name", "Rank", "Finding"],
    [:left],
    unmatched.minimums.map(each => {
      [each.name, "{each.rank}", "this minimum's rank wasn't served, and no version names it"]
    })
      + unmatched.contracts.map(each => {
        [each.name, "{each.rank}", "this version's rank has no minimum"]
      }),
  )

  if listed.is_empty() { return "" }
  listed + "Check the spelling of these ranks. A minimum counts only if it's spelled the same.\n"
}

fn terms_section(account: Account) -> Text {
  section(
    "TERMS",
    ["From", "Until", "Rank", "Monthly", "Overtime", "Leave days", "Termination days", "Source"],
    [:left, :left, :left, :right, :right, :right, :right],
    account.periods.map(period => {
      terms = period.basis.terms
      [
        "{period.from}",
        "{period.until}",
        "{period.basis.rank}",
        figure(terms.monthly_wage),
        figure(terms.overtime_rate),
        "{terms.leave_days}",
        "{terms.termination_days}",
        source(period.basis),
      ]
    }),
  )
}

fn source(basis: Basis) -> Text {
  names = basis.contracts.join(" and ")
  agreed = match basis.cover {
    :under_contract => names
    :contract_ran_out => "{names} (ran out)"
    :no_contract => "No contract"
  }

  if basis.raised_by.is_empty() { return agreed }
  "{agreed}, raised to meet {basis.raised_by.join(" and ")}"
}

fn unused_section(unused: [UnusedContract]) -> Text {
  if unused.is_empty() { return "" }
  section(
    "VERSIONS THAT GOVERN NO DAY",
    ["Name", "Signed", "From", "Until"],
    [:left],
    unused.map(each => [each.name, "{each.signed}", "{each.from}", "{each.until}"]),
  ) + "Check these dates if the version belongs to this voyage.\n"
}

fn earnings_section(account: Account) -> Text {
  section(
    "EARNINGS",
    ["Month", "Days", "Wages", "Hours", "Overtime", "Leave pay", "Total"],
    [:left, :right, :right, :right, :right, :right, :right],
    account.months.map(month => [
      "{month.month}",
      "{month.days}",
      figure(month.wages),
      "{month.overtime_hours}",
      figure(month.overtime_pay),
      figure(month.leave_pay),
      figure(month.total()),
    ]),
  )
}

fn termination_section(account: Account) -> Text {
  termination = account.termination
  end = termination.agreed_end else {
    if not account.service.ending.earns_termination_pay { return "" }
    return "TERMINATION\nNo termination pay is due, because no version sets an end date.\n"
  }

  var text = "TERMINATION\nThe contract was to end on {end}.\n"
  for name in termination.signed_late {
    text += line(
      "That depends on {name}, which was signed after its own end. Check its signing date."
    )
  }

  if termination.shortened_from is some(promised) {
    text += "Another version ran to {promised}. Check that the shorter one was freely signed.\n"
  }

  if account.service.ending is :completed and account.service.left < end {
    text += "The service is entered as completed, but it ended before then. Check why.\n"
  }

  if termination.days_paid == 0 {
    text += "No termination pay is due.\n"
  } else {
    days = termination.days_paid.with_noun("day", "days")
    text += "Termination pay for {days} is {figure(termination.pay)}.\n"
  }

  if termination.lowered_from is some(was) {
    text += "The terms that held until {was.until} would have given {figure(was.pay)}."
    text += " Check that whatever lowered them was freely signed.\n"
  }

  text
}

fn payments_section(account: Account) -> Text {
  section(
    "PAID TO THE SEAFARER",
    ["Date", "Kind", "Amount", "Finding"],
    [:left, :left, :right],
    account.payments.map(payment => [
      "{payment.date}",
      in_words(payment.kind.name),
      figure(payment.amount),
      if payment.confirmed { "confirmed" } else { "not confirmed, so not counted" },
    ]),
  )
}

fn deductions_section(account: Account) -> Text {
  section(
    "DEDUCTIONS",
    ["Date", "Kind", "Amount", "Finding", "Authority"],
    [:left, :left, :right],
    account.deductions.map(each => [
      "{each.entry.date}",
      in_words(each.entry.kind.name),
      figure(each.entry.amount),
      finding(each.verdict),
      each.entry.authority else "none",
    ]),
  )
}

table finding(verdict: Verdict) -> Str {
  :proper         => "proper"
  :no_authority   => "improper: nothing allows it"
  :employers_cost => "improper: the employer's cost"
}

fn transfers_section(account: Account) -> Text {
  // With no fee or exchange, a sum just splits into what was received and what's missing.
  is_plain = account.transfers.all(each => each.entry.fee is none and each.exchange is none)
  parts: List<Text> = if is_plain {
    ["Received"]
  } else {
    ["Fee", "Net", "Received", "Lost on exchange"]
  }

  section(
    "SENT HOME",
    ["Date", "Reference", "Sent"] + parts + ["Missing", "Evidence"],
    [:left, :left] + List.filled(parts.size + 2, Align.right),
    account.transfers.map(each => {
      entry = each.entry
      figures: List<Money> = if is_plain {
        [entry.amount, each.received, each.missing]
      } else {
        [entry.amount, entry.fee_amount(), entry.net(), each.received, each.lost(), each.missing]
      }

      evidence = if entry.receipts.is_empty() {
        "none"
      } else {
        entry.receipts.map(receipt => receipt.evidence).join("; ")
      }

      ["{entry.date}", entry.reference] + figures.map(figure) + [evidence]
    }),
  )
}

fn fees_section(account: Account) -> Text {
  section(
    "FEES",
    ["Reference", "Fee", "Finding", "Authority"],
    [:left, :right],
    account.transfers.filter_map(each => {
      fee = try each.entry.fee
      verdict = try each.fee_verdict
      row: List<Text> = [
        each.entry.reference,
        figure(fee.amount),
        fee_finding(verdict),
        fee.authority else "none",
      ]
      row
    }),
  )
}

table fee_finding(verdict: FeeVerdict) -> Str {
  :proper           => "proper: it's allowed, and money was received"
  :no_authority     => "improper: nothing allows it"
  :nothing_received => "improper: nothing was received"
}

fn exchange_section(account: Account) -> Text {
  var rows = List<List<Text>>(), remarks = ""
  for traced in account.transfers {
    exchange = traced.exchange else continue
    for each in exchange.receipts {
      rows.push([traced.entry.reference] + receipt_cells(each, account.currency))
    }

    remarks += limits_reached(traced, exchange)
  }

  if rows.is_empty() { return "" }
  section(
    "EXCHANGE",
    [
      "Reference", "Date", "Amount", "Currency", "Value", "Rate", "Rate's date", "Source",
      "Paid rate", "Loss",
    ],
    [:left, :left, :right, :left, :right, :right, :left, :left, :right, :right],
    rows,
  )
    + "A foreign receipt's value is its amount divided by the rate, to the nearest cent.\n"
    + "Its loss is how much more that comes to at the paid rate, if one is given.\n"
    + remarks
}

// Says why a transfer's figures are less than those of its receipts add up to.
fn limits_reached(traced: TracedTransfer, exchange: Exchange) -> Text {
  name = traced.entry.reference
  var text = ""
  if exchange.worth > traced.received {
    text += line(
      "The receipts for {name} are worth {figure(exchange.worth)}, which is above its net."
        + " Just {figure(traced.received)} counts as received."
    )
  }

  if total_loss(exchange.receipts) > exchange.loss.units {
    text += line(
      "The loss on {name} is limited to {figure(exchange.loss)},"
        + " which is its net less what was received."
    )
  }

  text
}

fn receipt_cells(valued: ValuedReceipt, own_currency: Str) -> List<Text> {
  receipt = valued.entry
  currency = receipt.currency?.text() else own_currency
  var cells: List<Text> = ["{receipt.date}", figure(receipt.amount), currency, figure(valued.value)]
  published = valued.rate else return cells
  cells += [rate_figure(published.rate), "{published.date}", published.source]
  paid_rate = receipt.paid_rate else return cells
  cells + [rate_figure(paid_rate), figure(valued.loss)]
}

fn claim_section(account: Account) -> Text {
  settlement = account.settlement
  owed = settlement.owed
  transfers = account.transfers
  var rows: List<List<Text>> = [
    ["Earned", figure(settlement.earned)],
    ["Less proper deductions", figure(settlement.proper_deductions)],
  ]

  rows += share_row("  of which fees", transfers.sum(each => each.proper_fee()))
  rows += [
    ["Less paid to the seafarer", figure(settlement.paid_to_seafarer)],
    ["Less received at home", figure(settlement.received_at_home)],
  ]

  improper_shares = share_row("    of which fees", transfers.sum(each => each.improper_fee()))
    + share_row("    of which losses on exchange", transfers.sum(each => each.lost()))
  rows += claim_rows(owed, improper_shares)

  var text = "CLAIM\n" + format_table(rows, [:left, :right])
  if owed.underpayment < 0 {
    text += "Underpayment is negative because more was paid, deducted or sent than was earned.\n"
  }

  if owed.total <= 0 { text += "There is nothing to claim.\n" }
  text
}

// What's still owed and its three parts, with any shares of the improper deductions beneath those.
fn claim_rows(owed: Claim, take improper_shares: List<List<Text>> = []) -> List<List<Text>> {
  var rows: List<List<Text>> = [
    ["Still owed", figure(owed.total)],
    ["  Underpayment", figure(owed.underpayment)],
    ["  Improper deductions", figure(owed.improper_deductions)],
  ]

  rows += improper_shares
  rows.push(["  Transfers that never arrived", figure(owed.missing_transfers)])
  rows
}

// A row for a share of the figure above it, or no row if the share is nothing.
fn share_row(label: Str, share: Money) -> List<List<Text>> {
  if share > 0 { [[label, figure(share)]] } else { [] }
}

fn converted_section(account: Account) -> Text {
  converted = account.converted else return ""
  published = converted.rate
  line("CLAIM IN {published.currency}")
    + format_table(claim_rows(converted.owed), [:left, :right])
    + line(
      "The rate is {rate_figure(published.rate)} {published.currency} to 1 {account.currency}, "
        + "of {published.date}, from {published.source}."
    )
    + "Each figure is the claim's times the rate, rounded so that the parts add up.\n"
    + line("The claim is still owed in {account.currency}.")
}

// One line, whatever was typed in the names that it holds. Every sentence with such a name goes
// through here, and `format_table` does the same for a table's cells.
fn line(text: Str) -> Text { replace_control_chars(text) + "\n" }

// A section that has no rows is left out.
fn section(
  title: Str,
  take columns: List<Text>,
  alignments: [Align],
  take rows: List<List<Text>>,
) -> Text {
  if rows.is_empty() { return "" }
  rows.insert(0, columns)
  "{title}\n{format_table(rows, alignments)}"
}

fn figure(amount: Money) -> Text { amount.text().with_commas() }

fn rate_figure(rate: Rate) -> Text { rate.text().without_trailing_zeros().with_commas() }

fn in_words(case_name: Str) -> Text { case_name.replace("_", " ") }

// Compares whole accounts with a slow model that's written from the rules in README.md and
// NOTES.md. The model counts days from 1 January 2028 and money in cents, and calls none of the
// library's logic.
import time { Date }
import ./account as wages { Account, rebuild }
import ./contracts { Contract }
import ./days { Basis, Cover, Minimum, NoMinimum, Period }
import ./money { Money }
import ./overtime { Hours, Overtime }
import ./ranks { RankChange }
import ./records { Records }
import ./samples { day, rank }
import ./service { Ending, Service }
import ./statement { render }
import ./termination { Termination }
import ./terms { Terms }

// Dates fall on every fifth day, so that they often coincide.
type Step = Int where 0 <= it <= 17
type Job = os | ab
type DayHours = Int where 0 <= it <= 2400
type Hundredths = Int where 0 <= it <= 99
type Mark = Int where 0 <= it <= 3  // Only the highest makes a paper temporary.
data Paper { signed: Step, start: Step, end: Step, job: Job, terms: Terms, mark: Mark }
data Scale { start: Step, end: Step?, job: Job, terms: Terms }

data Voyage {
  start: Step,
  end: Step,
  promoted: Step,
  ending: Ending,
  overtime: DayHours,  // in hundredths, on every third day
  spread: Hundredths,  // more overtime, as a total for each pair of days between those
  papers: List<Paper>,
  base: Terms,  // the minimum for both ranks throughout
  scales: List<Scale>,
}

fn Paper.from(self) -> Int { 5 * min(@start, @end) }
fn Paper.until(self) -> Int { 5 * max(@start, @end) }
fn Paper.signed_on(self) -> Int { 5 * @signed }
fn Paper.is_temporary(self) -> Bool { @mark == 3 }
fn Scale.from(self) -> Int { 5 * min(@start, @end else @start) }
fn Scale.until(self) -> Int? { @end.map(end => 5 * max(@start, end)) }
fn Scale.holds_on(self, today: Int) -> Bool { @from() <= today <= (@until() else today) }
fn Voyage.joined(self) -> Int { 5 * min(@start, @end) }
fn Voyage.left(self) -> Int { 5 * max(@start, @end) }

fn Voyage.job_on(self, today: Int) -> Job {
  if today >= 5 * @promoted { :ab } else { :os }
}

fn date(offset: Int) -> Date {
  day("2028-01-01").plus_days(offset) else panic("it's in 2028")
}

fn Voyage.records(self) -> Records {
  days = @days()
  promotion = days.filter(today => today == 5 * @promoted)
  scales = @scales + Job.all.map(job => Scale { start: 0, end: none, job, terms: @base })
  Records {
    seafarer: "Ana",
    currency: "USD",
    service: Service {
      joined: date(@joined()),
      left: date(@left()),
      ending: @ending,
      rank: rank(@job_on(@joined()).name),
      rank_changes: promotion.map(today => RankChange { from: date(today), rank: rank("ab") }),
    },
    contracts: @papers.map(paper => Contract {
      name: "paper",
      signed: date(paper.signed_on()),
      from: date(paper.from()),
      until: date(paper.until()),
      rank: rank(paper.job.name),
      terms: paper.terms,
      temporary: paper.is_temporary(),
    }),
    minimums: scales.map(scale => {
      Minimum {
        name: "scale",
        rank: rank(scale.job.name.upper_ascii()),
        from: date(scale.from()),
        until: scale.until().map(date),
        terms: scale.terms,
      }
    }),
    overtime: days.filter(today => today % 3 == 0).map(today => {
      Overtime { date: date(today), hours: Hours.units(@overtime) }
    })
      + days.filter(today => @starts_pair(today)).map(today => {
        Overtime { date: date(today), until: date(today + 1), hours: Hours.units(@spread) }
      }),
  }
}

fn Voyage.days(self) -> List<Int> {
  List.filled_by(@left() - @joined() + 1, at => @joined() + at)
}

fn Voyage.starts_pair(self, today: Int) -> Bool { today % 3 == 1 and @joined() <= today < @left() }

fn Voyage.overtime_on(self, today: Int) -> Int {
  if today % 3 == 0 { return @overtime }
  if @starts_pair(today) { return @spread - @spread / 2 }
  if @starts_pair(today - 1) { @spread / 2 } else { 0 }
}

// Goes through the papers as they were signed. Each tears up the older ones that start by its end.
fn standing(papers: [Paper]) -> List<Paper> {
  var kept = List<Paper>()
  for paper in papers.sorted_by(each => each.signed) {
    if paper.signed_on() > paper.until() { continue }
    kept.retain(other => other.signed == paper.signed or other.from() > paper.until())
    kept.push(paper)
  }

  kept.filter(paper => not kept.any(other => other.from() > paper.until()))
}

fn Voyage.is_past(self, paper: Paper) -> Bool { paper.until() < @joined() - 14 }

fn Voyage.papers_on(self, today: Int) -> List<Paper> {
  papers = @papers.filter(paper => not @is_past(paper))
  started = papers.filter(paper => not paper.is_temporary() and paper.from() <= today)
  standing(started.filter(paper => paper.signed_on() <= today))
    + started.filter(paper => paper.signed_on() > today and paper.until() >= today)
    + papers.filter(paper => paper.is_temporary() and paper.from() <= today <= paper.until())
}

fn Voyage.offers_on(self, today: Int) -> List<Terms> {
  papers = @papers_on(today)
  jobs = papers.map(paper => paper.job) + [@job_on(today)]
  scales = @scales.filter(scale => scale.holds_on(today) and jobs.has(scale.job))
  papers.map(paper => paper.terms) + scales.map(scale => scale.terms) + [@base]
}

fn top(offers: [Terms], term: fn(Terms) -> Int) -> Int {
  offers.map(term).max() else panic("there's always a minimum")
}

fn nearest(numerator: Int, denominator: Int) -> Int {
  (2 * numerator + denominator) / (2 * denominator)
}

// Returns the cents of wages, overtime pay and leave pay, for each month that has a day of service.
fn Voyage.months(self) -> List<(Int, Int, Int)> {
  var months = List<(Int, Int, Int)>()
  for (first, length) in [(0, 31), (31, 29), (60, 31)] {
    days = @days().filter(today => first <= today < first + length)
    if days.is_empty() { continue }
    var wages = 0, overtime = 0, leave = 0
    for today in days {
      offers = @offers_on(today)
      wage = top(offers, terms => terms.monthly_wage.units)
      wages += wage
      leave += wage * top(offers, terms => terms.leave_days.units)
      overtime += @overtime_on(today) * top(offers, terms => terms.overtime_rate.units)
    }

    months.push((nearest(wages, length), nearest(overtime, 100), nearest(leave, 3000 * length)))
  }

  months
}

fn Voyage.is_late(self, paper: Paper) -> Bool {
  paper.signed_on() > paper.until() and paper.from() <= @left() <= paper.until()
}

fn Voyage.end_of(self, papers: [Paper]) -> Int? {
  earlier = papers.filter(paper => paper.signed_on() < @left())
  counted = standing(earlier) + standing(papers) + papers.filter(paper => @is_late(paper))
  counted.map(paper => paper.until()).max()
}

// The papers that bear on this voyage's end.
fn Voyage.own_papers(self) -> List<Paper> {
  var own = List<Paper>()
  for paper in @papers.sorted_by(each => each.from()) {
    if paper.is_temporary() or (paper.signed_on() > @left() and paper.from() > @left()) { continue }
    if not @is_past(paper) and not @is_next(paper, own) { own.push(paper) }
  }

  own
}

fn Voyage.is_next(self, paper: Paper, own: [Paper]) -> Bool {
  if paper.from() <= @left() + 14 { return false }
  end = @end_of(own.filter(other => other.from() < paper.from())) else return true
  paper.from() > end + 14
}

fn Voyage.agreed_end(self) -> Int? { @end_of(@own_papers()) }

fn Voyage.is_ended_for_her(self) -> Bool {
  @ending is not (:completed | :still_aboard | :resigned | :misconduct)
}

fn Voyage.is_cut_short(self) -> Bool {
  @is_ended_for_her() and @agreed_end() is some(end) and end > @left()
}

fn termination_pay_by(offers: [Terms]) -> Int {
  wage = top(offers, terms => terms.monthly_wage.units)
  nearest(wage * top(offers, terms => terms.termination_days), 30)
}

fn Voyage.termination_pay(self) -> Int {
  if not @is_cut_short() { return 0 }
  earlier = @papers.filter(paper => paper.signed_on() < @left())
  termination_pay_by(@offers_on(@left()) + Voyage { ..self, papers: earlier }.offers_on(@left()))
}

// Returns the cents, and the day.
fn Voyage.lowered_from(self) -> (Int, Int)? {
  if not @is_cut_short() { return none }
  var most = @termination_pay(), until: Int? = none
  for today in @days().reversed() {
    cents = termination_pay_by(@offers_on(today))
    if cents > most {
      most = cents
      until = today
    }
  }

  (most, try until)
}

test "earnings match the model" (voyage: Voyage) {
  account = rebuild(voyage.records())
  months = voyage.months()
  expect account.months.map(
    each => (each.wages.units, each.overtime_pay.units, each.leave_pay.units)
  ) == months
  expect account.months.sum(each => each.overtime_hours.units)
    == voyage.days().sum(today => voyage.overtime_on(today))
  expect account.termination.pay.units == voyage.termination_pay()
  expect account.settlement.owed.total.units
    == months.sum(month => month.0 + month.1 + month.2) + voyage.termination_pay()
}

test "the end dates match the model" (voyage: Voyage) { expect_ends_match(voyage) }

fn expect_ends_match(voyage: Voyage) {
  termination = rebuild(voyage.records()).termination
  end = voyage.agreed_end()
  expect termination.agreed_end == end.map(date)
  expect termination.pay.units == voyage.termination_pay()

  longer = voyage.own_papers()
    .map(paper => paper.until())
    .filter(until => until > voyage.left() and until > (end else until - 1))
  expect termination.shortened_from == longer.max().map(date)
}

test "termination pay that's lost is remarked on as the model says" (voyage: Voyage) {
  account = rebuild(voyage.records())
  lowered = voyage.lowered_from()
  expect account.termination.lowered_from.map(was => (was.pay.units, was.until))
    == lowered.map(was => (was.0, date(was.1)))

  statement = render(account)
  expect statement.contains("whatever lowered them") == (lowered is not none)
  expect statement.contains("no version sets an end date")
    == (voyage.is_ended_for_her() and voyage.agreed_end() is none)
}

test "late papers never bring the end forward, and are named just when they move it" (
  voyage: Voyage,
) {
  timely = Voyage {
    ..voyage,
    papers: voyage.papers.filter(paper => paper.signed_on() <= paper.until()),
  }

  before = rebuild(timely.records()).termination
  after = rebuild(voyage.records()).termination
  if before.agreed_end is some(was) { expect after.agreed_end is some(now) and now >= was }
  expect after.signed_late.is_empty() == (after.agreed_end == before.agreed_end)
}

test "the periods hold each day of service once" (voyage: Voyage) {
  periods = rebuild(voyage.records()).periods
  expect periods.flat_map(period => period.from.through(period.until)) == voyage.days().map(date)
}

fn Voyage.cover_on(self, today: Int) -> Cover {
  last = @papers_on(today).map(paper => paper.until()).max() else return :no_contract
  if last < today { :contract_ran_out } else { :under_contract }
}

fn each_day(periods: [Period]) -> List<Basis> {
  periods.flat_map(period => period.from.through(period.until).map(_ => period.basis))
}

test "the periods show the model's rank, cover and terms for each day" (voyage: Voyage) {
  shown = each_day(rebuild(voyage.records()).periods)
  for at, today in voyage.days() {
    basis = shown[at]
    offers = voyage.offers_on(today)
    expect basis.rank.matches(rank(voyage.job_on(today).name))
    expect basis.cover == voyage.cover_on(today)
    expect basis.contracts.size == voyage.papers_on(today).size
    expect basis.terms.monthly_wage.units == top(offers, terms => terms.monthly_wage.units)
    expect basis.terms.overtime_rate.units == top(offers, terms => terms.overtime_rate.units)
    expect basis.terms.leave_days.units == top(offers, terms => terms.leave_days.units)
    expect basis.terms.termination_days == top(offers, terms => terms.termination_days)
  }
}

test "just the papers that the model uses on no day are listed, in order" (voyage: Voyage) {
  used = voyage.days().flat_map(today => voyage.papers_on(today))
  expect rebuild(voyage.records()).unused_contracts
      .map(each => (each.signed, each.from, each.until))
    == voyage.papers.filter(paper => not used.has(paper)).map(paper => {
      (date(paper.signed_on()), date(paper.from()), date(paper.until()))
    })
}

test "the statement mentions every paper, either in the terms or as unused" (voyage: Voyage) {
  var records = voyage.records()
  for at, edit version in records.contracts { version.name = "<{at}>" }
  account = rebuild(records)
  statement = render(account)
  for version in records.contracts {
    expect statement.contains(version.name)
    expect account.periods.any(period => period.basis.contracts.has(version.name))
      != account.unused_contracts.any(each => each.name == version.name)
  }
}

test "without the base minimum, the first day that no scale covers is refused" (voyage: Voyage) {
  var records = voyage.records()
  records.minimums.truncate(voyage.scales.size)
  uncovered = voyage.days().filter(today => {
    not voyage.scales.any(scale => scale.job == voyage.job_on(today) and scale.holds_on(today))
  })

  if uncovered.first() is some(today) {
    held = rank(voyage.job_on(today).name)
    expect rebuild(records) fails NoMinimum { rank: held, date: date(today) }
  } else {
    expect rebuild(records) succeeds
  }
}

fn earned(voyage: Voyage) -> Money { rebuild(voyage.records()).settlement.earned }

test "no set of contracts earns less than the minimum terms alone" (voyage: Voyage) {
  expect earned(voyage) >= earned(Voyage { ..voyage, papers: [] })
}

test "papers that are signed after leaving never lower earnings" (voyage: Voyage) {
  earlier = voyage.papers.filter(paper => paper.signed_on() <= voyage.left())
  expect earned(voyage) >= earned(Voyage { ..voyage, papers: earlier })
}

test "papers that are signed on leaving or afterward never lower termination pay" (voyage: Voyage) {
  earlier = voyage.papers.filter(paper => paper.signed_on() < voyage.left())
  expect rebuild(voyage.records()).termination.pay
    >= rebuild(Voyage { ..voyage, papers: earlier }.records()).termination.pay
}

test "nor does one such paper lower what the others have added" (voyage: Voyage, paper: Paper) {
  parting = Paper { ..paper, signed: max(paper.signed, max(voyage.start, voyage.end)) }
  expect rebuild(Voyage { ..voyage, papers: [parting] + voyage.papers }.records()).termination.pay
    >= rebuild(voyage.records()).termination.pay
}

test "a temporary version lowers nothing, and changes no other day and no end date" (
  voyage: Voyage,
  paper: Paper,
) {
  before = rebuild(voyage.records())
  after =
    rebuild(Voyage { ..voyage, papers: [Paper { ..paper, mark: 3 }] + voyage.papers }.records())
  for at, was in before.months {
    now = after.months[at]
    expect now.wages >= was.wages and now.leave_pay >= was.leave_pay
    expect now.overtime_pay >= was.overtime_pay
  }

  expect after.termination.pay >= before.termination.pay
  expect Termination { ..after.termination, days_paid: 0, pay: 0, lowered_from: none }
    == Termination { ..before.termination, days_paid: 0, pay: 0, lowered_from: none }

  (was_shown, now_shown) = (each_day(before.periods), each_day(after.periods))
  for at, today in voyage.days() {
    if not (paper.from() <= today <= paper.until()) { expect now_shown[at] == was_shown[at] }
  }
}

// Drawn papers seldom form a chain of extensions, so these are made to. Each starts from 5 days
// before to 20 days after the end of the one before it.
type Link = Int where 0 <= it <= 5
data Sequel { signed: Step, gap: Link, length: Link }

test "a chain of papers ends where the model says" (voyage: Voyage, sequels: List<Sequel>) {
  var chained = Voyage { ..voyage, start: 0, end: voyage.end / 3 }
  chained.papers.truncate(2)
  var end = 4
  for sequel in sequels {
    start = end + sequel.gap - 1
    end = start + sequel.length
    if start < 0 or end > 17 { break }
    chained.papers.push(Paper {
      signed: sequel.signed / 3,
      start,
      end,
      job: :ab,
      terms: voyage.base,
      mark: 0,
    })
  }

  expect_ends_match(chained)
}

test "the next voyage's contract changes no figure and no end date" (voyage: Voyage, paper: Paper) {
  short = Voyage { ..voyage, start: voyage.start / 3, end: voyage.end / 3 }
  if not short.is_next(paper, short.own_papers()) { return }
  before = rebuild(short.records())
  after = rebuild(Voyage { ..short, papers: [paper] + short.papers }.records())
  expect_just_listed(before, after)
}

// The paper that was put first is listed as unused, and changes nothing but the ranks to check.
fn expect_just_listed(before: Account, after: Account) {
  expect after.unused_contracts[1..] == before.unused_contracts
  expect Account {
    ..after,
    unmatched_ranks: before.unmatched_ranks,
    unused_contracts: before.unused_contracts,
  } == before
}

test "an earlier voyage's contract changes no figure and no end date" (
  voyage: Voyage,
  paper: Paper,
) {
  late = Voyage { ..voyage, start: 9 + voyage.start / 2, end: 9 + voyage.end / 2 }
  past = Paper { ..paper, signed: paper.signed / 2, start: paper.start / 3, end: paper.end / 3 + 1 }
  before = rebuild(late.records())
  after = rebuild(Voyage { ..late, papers: [past] + late.papers }.records())
  expect_just_listed(before, after)
}

test "the order of the papers doesn't matter" (voyage: Voyage) {
  reversed = Voyage { ..voyage, papers: voyage.papers.reversed(), scales: voyage.scales.reversed() }
  expect earned(reversed) == earned(voyage)
}

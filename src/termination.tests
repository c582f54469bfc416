import ./samples { contract, day, minimum, os, served }
import ./service { Ending }

fn first() -> Contract {
  contract("first", from: "2026-01-01", until: "2026-06-30", post: os(900))
}

// With no periods, no pay is found to be lowered. src/lowering.tests tries that.
fn leaving(left: Str, contracts: [Contract], ending: Ending = :dismissed) -> Termination {
  assess(served("2026-01-01", left, ending), contracts, [minimum("OS", 100)], periods: [])
}

test "an early end is paid for unless the seafarer chose or caused it" {
  paid = Ending.all.filter(ending => leaving("2026-06-29", [first()], ending).pay == 1800)
  unpaid = Ending.all.filter(ending => leaving("2026-06-29", [first()], ending).pay == 0)
  expect paid == [:dismissed, :ship_sold, :ship_laid_up, :ship_lost, :abandoned]
  expect unpaid == [:completed, :still_aboard, :resigned, :misconduct]
}

test "nothing is due once the contract has run its course, or if there's none" {
  expect leaving(each("2026-06-30", "2026-08-01"), [first()]).pay == 0
  expect leaving("2026-03-01", []).pay == 0
}

test "an extension moves the end, even before it starts" {
  extension = contract("extension", from: "2026-07-01", until: "2026-09-30", signed: "2026-06-01")
  expect leaving(each("2026-06-30", "2026-08-01"), [first(), extension])
    == Termination { agreed_end: day("2026-09-30"), shortened_from: none, days_paid: 60, pay: 1800 }
}

test "a contract that was shortened beforehand ends on its new date, and that's pointed out" {
  shorter = contract("shorter", from: "2026-03-01", until: "2026-03-31")
  expect leaving("2026-03-31", [first(), shorter]) == Termination {
    agreed_end: day("2026-03-31"),
    shortened_from: day("2026-06-30"),
    days_paid: 0,
    pay: 0,
  }
}

test "the latest end that was promised and not reached is the one pointed out" {
  longer = contract("longer", from: "2026-02-01", until: "2026-08-31")
  shorter = contract("shorter", from: "2026-03-01", until: "2026-03-31")
  expect leaving("2026-03-31", [first(), longer, shorter]).shortened_from == day("2026-08-31")
  expect leaving("2026-08-31", [first(), longer, shorter]).shortened_from is none
}

test "an extension that's signed on the last day moves the end" {
  extension = contract("extension", from: "2026-06-30", until: "2026-09-30")
  expect leaving("2026-06-30", [first(), extension])
    == Termination { agreed_end: day("2026-09-30"), shortened_from: none, days_paid: 60, pay: 1800 }

  shorter = contract("shorter", from: "2026-06-30", until: "2026-07-31", signed: "2026-07-05")
  expect leaving("2026-06-30", [first(), extension, shorter]).shortened_from == day("2026-09-30")
}

test "a paper signed on leaving or afterward takes nothing away" {
  signed = each("2026-03-31", "2026-04-05")
  waiver =
    contract("waiver", from: "2026-01-01", until: "2026-03-31", signed: signed, post: os(100))
  expect leaving("2026-03-31", [first(), waiver])
    == Termination { agreed_end: day("2026-06-30"), shortened_from: none, days_paid: 60, pay: 1800 }
}

test "a contract for the next voyage doesn't make this one end early" {
  next = contract("next", from: "2026-10-01", until: "2027-03-31")
  expect leaving("2026-08-01", [first(), next])
    == Termination { agreed_end: day("2026-06-30"), shortened_from: none, days_paid: 0, pay: 0 }
}

test "the pay follows the last day's terms, where a minimum has raised them" {
  service = served("2026-01-01", "2026-03-31", :ship_sold)
  expect assess(service, [first()], [minimum("OS", 1100)], periods: []).pay == 2200
}

fn late(name: Str, from: Str, until: Str) -> Contract {
  contract(name, from: from, until: until, signed: "2027-01-01")
}

test "a paper signed after its own end can make the agreed end later, and is then named" {
  papers = [
    late("a", "2026-06-30", "2026-08-31"),
    late("b", "2026-01-01", "2026-07-31"),
    late("c", "2026-01-01", "2026-08-31"),
  ]
  expect leaving("2026-06-30", papers + [first()]) == Termination {
    agreed_end: day("2026-08-31"),
    signed_late: ["a", "c"],
    shortened_from: none,
    days_paid: 60,
    pay: 1800,
  }
}

test "it can supply an end on the last day itself" {
  termination = leaving("2026-03-31", [late("late", "2026-01-01", "2026-03-31")])
  expect termination.agreed_end == day("2026-03-31") and termination.signed_late == ["late"]
  expect termination.pay == 0
}

test "it changes nothing if another version runs as long" {
  paper = late("late", "2026-01-01", each("2026-03-31", "2026-04-30", "2026-06-30"))
  expect leaving("2026-03-31", [first(), paper]) == leaving("2026-03-31", [first()])
}

test "it sets no end if it misses the last day, or is temporary" {
  paper = each(
    late("before", "2026-01-01", "2026-03-30"),
    late("after", "2026-04-01", "2026-06-30"),
    Contract { ..late("temporary", "2026-01-01", "2026-06-30"), temporary: true },
  )

  expect leaving("2026-03-31", [paper]) == leaving("2026-03-31", [])
}

// A version that's signed in February, for the rest of the year.
fn sequel(from: Str) -> Contract {
  contract("sequel", from: from, until: "2026-12-31", signed: "2026-02-01")
}

test "the gap before an extension counts from the later of leaving and the agreed end" {
  (left, last_start, too_late) =
    each(("2026-03-31", "2026-07-14", "2026-07-15"), ("2026-08-01", "2026-08-15", "2026-08-16"))

  expect leaving(left, [first(), sequel(last_start)]).agreed_end == day("2026-12-31")
  expect leaving(left, [first(), sequel(too_late)]) == leaving(left, [first()])
}

test "with no agreed end, the gap counts from leaving" {
  expect leaving("2026-03-31", [sequel("2026-04-14")]).agreed_end == day("2026-12-31")
  expect leaving("2026-03-31", [sequel("2026-04-15")]) == leaving("2026-03-31", [])
}

test "only an extension of this voyage bridges a gap" {
  bridge = contract("bridge", from: "2026-07-01", until: "2026-09-30", signed: "2026-01-15")
  expect leaving("2026-03-31", [sequel("2026-10-01"), bridge, first()]).agreed_end
    == day("2026-12-31")

  broken = each(
    Contract { ..bridge, temporary: true },
    Contract { ..bridge, from: day("2026-07-15") },
    Contract { ..bridge, signed: day("2026-04-01") },
  )

  expect leaving("2026-03-31", [sequel("2026-10-01"), broken, first()])
    == leaving("2026-03-31", [first()])
}

test "a shorter contract cuts off an extension only if it's signed before the last day" {
  shorter = contract("shorter", from: "2026-03-01", until: "2026-03-31")
  expect leaving("2026-03-31", [first(), sequel("2026-07-01"), shorter])
    == leaving("2026-03-31", [first(), shorter])

  waiver = Contract { ..shorter, signed: day("2026-03-31") }
  expect leaving("2026-03-31", [first(), sequel("2026-07-01"), waiver]).agreed_end
    == day("2026-12-31")
}

test "a paper signed after its own end is named if the extension hangs on it" {
  papers = [late("late", "2026-01-01", "2026-06-30"), sequel("2026-07-01")]
  termination = leaving("2026-03-31", papers)
  expect termination.agreed_end == day("2026-12-31") and termination.signed_late == ["late"]
  expect leaving("2026-06-30", papers).signed_late.is_empty()
}

test "the last day of the calendar is no trouble" {
  last = contract("last", from: "9999-12-31", until: "9999-12-31", signed: "2026-02-01")
  expect leaving("2026-03-31", [first(), last]) == leaving("2026-03-31", [first()])
  expect leaving("9999-12-30", [first(), last]).agreed_end == day("9999-12-31")
}

import ./samples { day }

fn kinds_that_pass(authority: Authority?, ending: Ending) -> List<DeductionKind> {
  DeductionKind.all.filter(kind => {
    Deduction { date: day("2026-01-31"), kind, amount: 10, authority }.verdict(ending) is :proper
  })
}

test "no deduction is proper without an authority" {
  expect kinds_that_pass(none, each(Ending.all)).is_empty()
}

test "no clause passes the employer's own costs to the seafarer" {
  expect kinds_that_pass("clause 9", each(Ending.all.filter(ending => ending != :misconduct)))
    == [:tax, :social_security, :union_dues, :purchases, :other]
}

test "the fare home may be recovered after misconduct" {
  expect kinds_that_pass("clause 9", :misconduct)
    == [:tax, :social_security, :union_dues, :purchases, :other, :repatriation]
}

test "a deduction that only lacks an authority isn't called the employer's cost" {
  lacking = DeductionKind.all.filter(kind => {
    Deduction { date: day("2026-01-31"), kind, amount: 10 }.verdict(:completed) is :no_authority
  })

  expect lacking == [:tax, :social_security, :union_dues, :purchases, :other]
}

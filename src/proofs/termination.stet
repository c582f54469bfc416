// Why temporary versions and papers that are signed on leaving can only add to termination pay, and
// why the next voyage's make no difference to it.
part of termination

// Papers that are signed on the last day or afterward never lower termination pay, even what other
// such papers have added.
pub proof fn parting_papers_lower_no_termination_pay(
  service: Service,
  earlier: [Contract],
  all: [Contract],
  minimums: [Minimum],
) {
  require only_adds_from(service.left, earlier, all)

  claim cents_due(service, earlier, minimums) <= cents_due(service, all, minimums)

  spec rank = rank_on(service.left, service.rank, service.rank_changes)
  stays_due(service, earlier, all)
  parting_terms_only_rise(service.left, rank, earlier, all, minimums)
  better_terms_pay_more(service, earlier, all, minimums)
}

// Nor do temporary versions, which have no bearing on whether it's due.
pub proof fn temporary_versions_lower_no_termination_pay(
  service: Service,
  earlier: [Contract],
  all: [Contract],
  minimums: [Minimum],
) {
  require only_adds_temporary(earlier, all)

  claim is_due(service, earlier) == is_due(service, all)
  claim cents_due(service, earlier, minimums) <= cents_due(service, all, minimums)

  spec left = service.left
  spec rank = rank_on(left, service.rank, service.rank_changes)
  same_versions_are_cut_short(
    left,
    earlier.filter(each => is_at_stake(each, left)),
    all.filter(each => is_at_stake(each, left)),
  )
  temporary_versions_lower_no_term(earlier, all, left, rank, minimums)
  temporary_versions_lower_no_term(
    earlier.filter(each => each.signed < left),
    all.filter(each => each.signed < left),
    left,
    rank,
    minimums,
  )

  // It's due just as before, on terms that are no worse.
  better_terms_pay_more(service, earlier, all, minimums)
}

// The next voyage's versions neither raise termination pay nor lower it.
pub proof fn next_voyage_changes_no_termination_pay(
  service: Service,
  earlier: [Contract],
  all: [Contract],
  minimums: [Minimum],
) {
  require only_adds_next(service.left, earlier, all)

  claim is_due(service, earlier) == is_due(service, all)
  claim cents_due(service, earlier, minimums) == cents_due(service, all, minimums)

  spec left = service.left
  spec rank = rank_on(left, service.rank, service.rank_changes)
  same_versions_are_cut_short(
    left,
    earlier.filter(each => is_at_stake(each, left)),
    all.filter(each => is_at_stake(each, left)),
  )
  next_voyage_changes_no_term(left, earlier, all, left, rank, minimums)
  next_voyage_changes_no_term(
    left,
    earlier.filter(each => each.signed < left),
    all.filter(each => each.signed < left),
    left,
    rank,
    minimums,
  )
  better_terms_pay_more(service, earlier, all, minimums)
  better_terms_pay_more(service, all, earlier, minimums)
}

proof fn parting_terms_only_rise(
  left: Date,
  rank: Rank,
  earlier: [Contract],
  all: [Contract],
  minimums: [Minimum],
) {
  require only_adds_from(left, earlier, all)

  spec low = parting_terms(left, rank, earlier, minimums)
  spec high = parting_terms(left, rank, all, minimums)

  claim low.monthly_wage <= high.monthly_wage and low.termination_days <= high.termination_days

  spec earlier_before = earlier.filter(each => each.signed < left)
  spec all_before = all.filter(each => each.signed < left)
  same_versions_govern(earlier_before, all_before, left)
  todays_papers_displace_only_older(left, earlier, all)
  spec promised = terms_due(left, rank, all_before, minimums)
  spec last = terms_due(left, rank, all, minimums)
  prove meets_all(promised, left, rank, earlier_before, minimums)
  spec both = Terms {
    monthly_wage: max(promised.monthly_wage, last.monthly_wage),
    overtime_rate: max(promised.overtime_rate, last.overtime_rate),
    leave_days: max(promised.leave_days, last.leave_days),
    termination_days: max(promised.termination_days, last.termination_days),
  }

  prove meets_all(both, left, rank, all_before, minimums)
  prove meets_all(both, left, rank, all, minimums)
  prove meets_all(both, left, rank, earlier, minimums)
}

proof fn better_terms_pay_more(
  service: Service,
  earlier: [Contract],
  all: [Contract],
  minimums: [Minimum],
) {
  spec rank = rank_on(service.left, service.rank, service.rank_changes)
  spec low = parting_terms(service.left, rank, earlier, minimums)
  spec high = parting_terms(service.left, rank, all, minimums)

  require if is_due(service, earlier) { is_due(service, all) }
  require low.monthly_wage <= high.monthly_wage and low.termination_days <= high.termination_days

  claim cents_due(service, earlier, minimums) <= cents_due(service, all, minimums)

  prove low.monthly_wage.units * low.termination_days
    <= high.monthly_wage.units * high.termination_days
}

proof fn stays_due(service: Service, earlier: [Contract], all: [Contract]) {
  require only_adds_from(service.left, earlier, all)

  claim if is_due(service, earlier) { is_due(service, all) }

  spec left = service.left
  spec was = earlier.filter(each => is_at_stake(each, left))
  spec now = all.filter(each => is_at_stake(each, left))
  stays_cut_short(left, was, now)
}

// What becomes of a version as days pass, as papers are added and as the list is reordered.
part of contracts

// `all` has the `earlier` papers in any order, and any others in it were signed on `today` or
// later.
pub spec fn only_adds_from(today: Date, earlier: [Contract], all: [Contract]) -> Bool {
  (every version in earlier { all.has(version) })
    and every version in all { earlier.has(version) or today <= version.signed }
}

// Versions that are signed after a day displace none of those that governed it.
pub proof fn later_papers_displace_nothing(
  today: Date,
  earlier: [Contract],
  all: [Contract],
  date: Date,
) {
  require only_adds_from(today, earlier, all) and date < today

  claim every version in earlier {
    if governs(version, earlier, date) { governs(version, all, date) }
  }

  same_versions_stand(
    earlier.filter(each => each.from <= date and each.signed <= date),
    all.filter(each => each.from <= date and each.signed <= date),
  )
}

// `all` has the `earlier` papers in any order, and any others in it are temporary.
pub spec fn only_adds_temporary(earlier: [Contract], all: [Contract]) -> Bool {
  (every version in earlier { all.has(version) })
    and every version in all { earlier.has(version) or version.temporary }
}

// The date is within the dates of a version that `all` adds.
pub spec fn adds_cover(earlier: [Contract], all: [Contract], date: Date) -> Bool {
  any version in all {
    not earlier.has(version) and version.from <= date <= version.until
  }
}

// Temporary versions displace nothing, and govern no day outside their own dates.
pub proof fn temporary_versions_displace_nothing(earlier: [Contract], all: [Contract], date: Date) {
  require only_adds_temporary(earlier, all)

  claim every version in earlier {
    governs(version, earlier, date) == governs(version, all, date)
  }

  claim every version in all {
    if governs(version, all, date) { earlier.has(version) or adds_cover(earlier, all, date) }
  }

  spec was = earlier.filter(each => each.from <= date and each.signed <= date)
  spec now = all.filter(each => each.from <= date and each.signed <= date)
  prove only_adds_temporary(was, now)
  prove every version: Contract { survives(version, was) == survives(version, now) }
  prove every version: Contract { stands(version, was) == stands(version, now) }
}

// Whatever else was signed, a version that has stopped governing never governs again.
pub proof fn no_version_comes_back(
  version: Contract,
  versions: [Contract],
  first: Date,
  between: Date,
  last: Date,
) {
  require first <= between <= last
  require governs(version, versions, first) and governs(version, versions, last)

  claim governs(version, versions, between)

  if version.temporary or between < version.signed { return }
  spec then = versions.filter(each => each.from <= between and each.signed <= between)
  spec later = versions.filter(each => each.from <= last and each.signed <= last)
  prove every each in then { later.has(each) }
  prove stands(version, later)
  prove then.has(version) and survives(version, then)

  // Suppose that a successor had started, and was replaced later. The last version to replace it
  // would be a successor too.
  prove every successor in then {
    successor.from <= version.until or not survives(successor, then)
  } by {
    if version.until < successor.from and survives(successor, then) {
      // Whatever replaced it hadn't started then, though it had been signed.
      prove every each in later {
        if can_replace(each) and successor.signed < each.signed and successor.from <= each.until {
          between < each.from
        }
      }

      last_replacement_survives(successor, later)
    }
  }
}

// A version that governs a day has governed every day since its start.
pub proof fn governs_from_its_start(
  version: Contract,
  versions: [Contract],
  between: Date,
  last: Date,
) {
  claim if governs(version, versions, last) {
    version.from <= last
      and if version.from <= between <= last { governs(version, versions, between) }
  }

  if not governs(version, versions, last) { return }
  prove version.from <= last
  if version.from <= between <= last {
    no_version_comes_back(version, versions, version.from, between, last)
  }
}

// Which versions govern doesn't depend on the order of the list.
pub proof fn same_versions_govern(some_order: [Contract], other_order: [Contract], date: Date) {
  require has_same_versions(some_order, other_order)

  claim every version in some_order {
    governs(version, some_order, date) == governs(version, other_order, date)
  }

  same_versions_stand(
    some_order.filter(each => each.from <= date and each.signed <= date),
    other_order.filter(each => each.from <= date and each.signed <= date),
  )
}

pub spec fn has_same_versions(a: [Contract], b: [Contract]) -> Bool {
  (every version in a { b.has(version) }) and every version in b { a.has(version) }
}

pub proof fn same_versions_stand(a: [Contract], b: [Contract]) {
  require has_same_versions(a, b)

  claim every version: Contract { stands(version, a) == stands(version, b) }

  prove every version: Contract { survives(version, a) == survives(version, b) }
}

// A version that today's papers displace today is one that the older papers alone would give.
pub proof fn todays_papers_displace_only_older(today: Date, earlier: [Contract], all: [Contract]) {
  require only_adds_from(today, earlier, all)

  spec before = all.filter(each => each.signed < today)

  claim every version in earlier {
    if governs(version, earlier, today) {
      governs(version, all, today) or (before.has(version) and governs(version, before, today))
    }
  }

  spec was = earlier.filter(each => each.from <= today and each.signed <= today)
  spec older = before.filter(each => each.from <= today and each.signed <= today)
  prove every version in older { was.has(version) }
  prove every version in was { older.has(version) == (version.signed < today) }
  prove every version in was {
    if stands(version, was) and version.signed < today { stands(version, older) }
  } by {
    if stands(version, was) and version.signed < today {
      // Any that took effect today would have replaced it.
      prove every other in was { older.has(other) or not can_replace(other) }
      prove every other in older { survives(other, older) == survives(other, was) }
    }
  }
}

// If a version runs past today, then one still does, either with today's papers and later ones or
// in `before`, which has none of them.
pub proof fn later_papers_keep_the_end(
  today: Date,
  before: [Contract],
  earlier: [Contract],
  all: [Contract],
) {
  require only_adds_from(today, earlier, all)
  require every version in before { earlier.has(version) }
  require every version in earlier { before.has(version) == (version.signed < today) }

  claim if any version in earlier { stands(version, earlier) and today < version.until } {
    (any version in before { stands(version, before) and today < version.until })
      or any version in all { stands(version, all) and today < version.until }
  }

  version = earlier.first_where(each => stands(each, earlier) and today < each.until) else return
  if version.signed < today {
    survivor_has_a_successor(version, before)
  } else {
    running = all.filter(each => can_replace(each) and today < each.until)
    last = running.max_by(each => each.signed) else return
    prove survives(last, all)
    survivor_has_a_successor(last, all)
  }
}

// If a version runs past a day, then one still does beside versions that start after them all.
pub proof fn later_starts_keep_the_end(date: Date, near: [Contract], all: [Contract]) {
  require every version in near { all.has(version) }
  require every version in all {
    near.has(version) or (date < version.from and every each in near { each.from <= version.from })
  }

  claim if any version in near { stands(version, near) and date < version.until } {
    any version in all { stands(version, all) and date < version.until }
  }

  version = near.first_where(each => stands(each, near) and date < each.until) else return
  if survives(version, all) {
    survivor_has_a_successor(version, all)
  } else {
    // Whatever replaced the last of the newcomers to be signed would have replaced `version`.
    newcomers = all.filter(each => can_replace(each) and not near.has(each))
    last = newcomers.max_by(each => each.signed) else return
    prove version.signed < last.signed and version.from <= last.from
    survivor_has_a_successor(last, all)
  }
}

// A version that survives stands, unless one that ends later does.
proof fn survivor_has_a_successor(version: Contract, versions: [Contract]) {
  require versions.has(version) and survives(version, versions)

  claim any other in versions { stands(other, versions) and version.until <= other.until }

  longest = versions.filter(each => survives(each, versions)).max_by(each => each.until) else return
  prove stands(longest, versions)
}

// If all that replace a version start no earlier than it does, the last of them survives.
proof fn last_replacement_survives(version: Contract, versions: [Contract]) {
  spec replacements = versions.filter(each => {
    can_replace(each) and version.signed < each.signed and version.from <= each.until
  })

  claim if replacements.size > 0 and every each in replacements { version.from <= each.from } {
    any each in replacements { survives(each, versions) }
  }

  last = replacements.max_by(each => each.signed) else return
  prove if version.from <= last.from { survives(last, versions) }
}

// What becomes of a version when more papers are signed or start.
part of contracts

// A version that today's papers displace today is one that the older papers alone would give.
pub proof fn todays_papers_displace_only_older(today: Date, earlier: [Contract], all: [Contract]) {
  require only_adds_from(today, earlier, all)

  spec before = all.filter(each => each.signed < today)

  claim every version in earlier {
    if governs(version, earlier, today) {
      governs(version, all, today) or (before.has(version) and governs(version, before, today))
    }
  }

  spec was = earlier.filter(each => each.from <= today and each.signed <= today)
  spec older = before.filter(each => each.from <= today and each.signed <= today)
  prove every version in older { was.has(version) }
  prove every version in was { older.has(version) == (version.signed < today) }
  prove every version in was {
    if stands(version, was) and version.signed < today { stands(version, older) }
  } by {
    if stands(version, was) and version.signed < today {
      // Any that took effect today would have replaced it.
      prove every other in was { older.has(other) or not can_replace(other) }
      prove every other in older { survives(other, older) == survives(other, was) }
    }
  }
}

// If a version runs past today, then one still does, either with today's papers and later ones or
// in `before`, which has none of them.
pub proof fn later_papers_keep_the_end(
  today: Date,
  before: [Contract],
  earlier: [Contract],
  all: [Contract],
) {
  require only_adds_from(today, earlier, all)
  require every version in before { earlier.has(version) }
  require every version in earlier { before.has(version) == (version.signed < today) }

  claim if any version in earlier { stands(version, earlier) and today < version.until } {
    (any version in before { stands(version, before) and today < version.until })
      or any version in all { stands(version, all) and today < version.until }
  }

  version = earlier.first_where(each => stands(each, earlier) and today < each.until) else return
  if version.signed < today {
    survivor_has_a_successor(version, before)
  } else {
    running = all.filter(each => can_replace(each) and today < each.until)
    last = running.max_by(each => each.signed) else return
    prove survives(last, all)
    survivor_has_a_successor(last, all)
  }
}

// If a version runs past a day, then one still does beside versions that start after them all.
pub proof fn later_starts_keep_the_end(date: Date, near: [Contract], all: [Contract]) {
  require every version in near { all.has(version) }
  require every version in all {
    near.has(version) or (date < version.from and every each in near { each.from <= version.from })
  }

  claim if any version in near { stands(version, near) and date < version.until } {
    any version in all { stands(version, all) and date < version.until }
  }

  version = near.first_where(each => stands(each, near) and date < each.until) else return
  if survives(version, all) {
    survivor_has_a_successor(version, all)
  } else {
    // Whatever replaced the last of the newcomers to be signed would have replaced `version`.
    newcomers = all.filter(each => can_replace(each) and not near.has(each))
    last = newcomers.max_by(each => each.signed) else return
    prove version.signed < last.signed and version.from <= last.from
    survivor_has_a_successor(last, all)
  }
}

// A version that survives stands, unless one that ends later does.
proof fn survivor_has_a_successor(version: Contract, versions: [Contract]) {
  require versions.has(version) and survives(version, versions)

  claim any other in versions { stands(other, versions) and version.until <= other.until }

  longest = versions.filter(each => survives(each, versions)).max_by(each => each.until) else return
  prove stands(longest, versions)
}

// If all that replace a version start no earlier than it does, the last of them survives.
proof fn last_replacement_survives(version: Contract, versions: [Contract]) {
  spec replacements = versions.filter(each => {
    can_replace(each) and version.signed < each.signed and version.from <= each.until
  })

  claim if replacements.size > 0 and every each in replacements { version.from <= each.from } {
    any each in replacements { survives(each, versions) }
  }

  last = replacements.max_by(each => each.signed) else return
  prove if version.from <= last.from { survives(last, versions) }
}

// Why neither a later paper nor a far one changes that the voyage was cut short.
part of voyage

pub proof fn stays_cut_short(left: Date, was: [Contract], now: [Contract]) {
  require only_adds_from(left, was, now)

  claim if are_cut_short(was, left) { are_cut_short(now, left) }

  spec before = now.filter(each => each.signed < left)
  same_versions_stand(was.filter(each => each.signed < left), before)
  later_papers_keep_the_end(left, before, was, now)
}

pub proof fn same_versions_are_cut_short(left: Date, a: [Contract], b: [Contract]) {
  require has_same_versions(a, b)

  claim are_cut_short(a, left) == are_cut_short(b, left)

  stays_cut_short(left, a, b)
}

proof fn far_versions_keep_it_short(left: Date, near: [Contract], all: [Contract]) {
  require every version in near { all.has(version) and starts_soon(version.from, left) }
  require every version in all { near.has(version) or not starts_soon(version.from, left) }

  claim if are_cut_short(near, left) { are_cut_short(all, left) }

  later_starts_keep_the_end(left, near, all)
  later_starts_keep_the_end(
    left,
    near.filter(each => each.signed < left),
    all.filter(each => each.signed < left),
  )
}

// `kept` has all the `versions` that start soon, and a far one only if there's no gap before it.
proof fn far_versions_decide_nothing(
  left: Date,
  near: [Contract],
  versions: [Contract],
  kept: [Contract],
) {
  require every version in near { kept.has(version) and starts_soon(version.from, left) }
  require every version in versions { near.has(version) or not starts_soon(version.from, left) }
  require every version in kept { versions.has(version) }
  require every version in kept {
    every far in versions {
      if far.from <= version.from and not starts_soon(far.from, left) {
        are_cut_short(versions.filter(each => each.from < far.from), left)
      }
    }
  }

  claim are_cut_short(kept, left) == are_cut_short(near, left)

  far_versions_keep_it_short(left, near, kept)

  // If a far one is kept, the first of them followed no gap, and only near ones start before it.
  if any version in kept { not near.has(version) } {
    first = versions.filter(each => not starts_soon(each.from, left)).min_by(each => each.from)
      else return
    prove are_cut_short(versions.filter(each => each.from < first.from), left)
    same_versions_are_cut_short(left, near, versions.filter(each => each.from < first.from))
  }
}

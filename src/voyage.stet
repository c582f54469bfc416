// Which versions belong to this voyage, and when they say that it ends. The list is narrowed twice:
// - The `entered` versions are all those in the records.
// - The `recent` ones leave out an earlier voyage's. Each day's terms come from these. The next
//   voyage's can stay among them, since they start after the last day.
// - Those `bearing_on_end` also leave out the next voyage's, and the temporary ones.
// A parameter that's just called `versions` may be any list.
part proofs/voyage

import time { Date }
import ./contracts {
  Contract, agreed_end, has_same_versions, later_papers_keep_the_end, later_starts_keep_the_end,
  only_adds_from, same_versions_stand, stands,
}

// A version that ended more than this many days before joining is for an earlier voyage.
const longest_lapse = 14

// The most days after the last day or the agreed end that an extension can start.
const longest_gap = 14

spec fn is_recent(version: Contract, joined: Date) -> Bool {
  joined.day_number() - version.until.day_number() <= 14
}

// None of the versions is for an earlier voyage.
pub spec fn are_recent(versions: [Contract], joined: Date) -> Bool {
  opaque

  every version in versions { is_recent(version, joined) }
}

pub spec fn recent_versions(entered: [Contract], joined: Date) -> [Contract] {
  opaque

  claim are_recent(result, joined)
  claim every version: Contract {
    result.has(version) == (entered.has(version) and is_recent(version, joined))
  }

  entered.filter(each => is_recent(each, joined))
}

pub fn find_recent_versions(entered: [Contract], joined: Date) -> List<Contract> {
  claim result == recent_versions(entered, joined)

  entered.filter(each => time.days_between(each.until, joined) <= longest_lapse)
}

spec fn run_past(versions: [Contract], date: Date) -> Bool {
  opaque

  any version in versions { stands(version, versions) and date < version.until }
}

// The versions run past the last day if one that stands does, either among those signed before that
// day or among them all. So they do if one that covers that day and the next was signed after its
// own end.
pub spec fn are_cut_short(versions: [Contract], left: Date) -> Bool {
  opaque

  run_past(versions.filter(each => each.signed < left), left)
    or run_past(versions, left)
    or any version in versions { version.from <= left < version.until < version.signed }
}

spec fn starts_soon(start: Date, left: Date) -> Bool {
  start.day_number() <= left.day_number() + 14
}

// A version that starts more than 14 days after leaving can only be this voyage's if the others run
// past the last day already. So it may move the agreed end, but never decides what's paid.
pub spec fn is_at_stake(version: Contract, left: Date) -> Bool {
  not version.temporary
    and min(version.signed, version.from) <= left
    and starts_soon(version.from, left)
}

// Returns the versions that bear on this voyage's end. One that's both signed and started after
// leaving is for another voyage. So is the first to start after a gap, and all that start after it.
pub fn versions_bearing_on_end(recent: [Contract], left: Date) -> List<Contract> {
  spec at_stake = recent.filter(each => is_at_stake(each, left))

  claim are_cut_short(result, left) == are_cut_short(at_stake, left)

  versions = recent.filter(each => not each.temporary and min(each.signed, each.from) <= left)
  after_gaps = versions.filter(each => follows_gap(each.from, versions, left))
  next_voyage = after_gaps.map(each => each.from).min()
  kept = versions.filter(each => not (next_voyage is some(start) and start <= each.from))
  proof far_versions_decide_nothing(left, at_stake, versions, kept)
  kept
}

fn follows_gap(start: Date, versions: [Contract], left: Date) -> Bool {
  claim if result { not starts_soon(start, left) }
  claim result
    or starts_soon(start, left)
    or are_cut_short(versions.filter(each => each.from < start), left)

  is_long_after(start, left)
    and is_long_after(start, end_of(versions.filter(each => each.from < start), left) else left)
}

fn is_long_after(start: Date, end: Date) -> Bool {
  start.day_number() - end.day_number() > longest_gap
}

// Returns the agreed end of some of this voyage's versions.
pub fn end_of(versions: [Contract], left: Date) -> Date? {
  claim every date: Date {
    (result is some(end) and date < end)
      == (run_past(versions.filter(each => each.signed < left), date)
        or run_past(versions, date)
        or any version in versions {
          version.from <= left <= version.until < version.signed and date < version.until
        })
  }

  claim (result is some(end) and left < end) == are_cut_short(versions, left)

  late_end = versions.filter(each => is_late_cover(each, left)).map(each => each.until).max()
  [agreed_end(versions.filter(each => each.signed < left)), agreed_end(versions), late_end]
    .filter_map(each => each)
    .max()
}

// The version covers the last day, and was signed after its own end, perhaps by a slip in the year.
fn is_late_cover(version: Contract, left: Date) -> Bool {
  version.from <= left <= version.until < version.signed
}

// Names the last to end of those versions, if the agreed end would be another without them.
pub fn late_papers_behind(end: Date?, versions: [Contract], left: Date) -> List<Text> {
  late = versions.filter(each => is_late_cover(each, left))
  last = late.map(each => each.until).max() else return []

  // Without them, an extension that follows one may be for another voyage.
  others = versions_bearing_on_end(versions.filter(each => not is_late_cover(each, left)), left)
  if end_of(others, left) == end { return [] }
  late.filter(each => each.until == last).map(each => each.name)
}

// `all` has the `earlier` papers in any order. Any others in it start over 14 days after leaving,
// or were both signed and started after leaving, as every contract for another voyage does.
pub spec fn only_adds_next(left: Date, earlier: [Contract], all: [Contract]) -> Bool {
  (every version in earlier { all.has(version) }) and every version in all {
    earlier.has(version)
      or left.day_number() + 14 < version.from.day_number()
      or left < min(version.signed, version.from)
  }
}

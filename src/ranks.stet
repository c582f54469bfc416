// Ranks, and which one the seafarer served in on a day.
import time { Date }
import ./spelling

// A rank as it was typed. Compare two with `matches`, which goes by the words that can be seen.
pub type Rank { name: Text, key: Text }

pub Rank is Shown, FromText {
  misfit = "can't be blank"

  fn text(self) -> Text { @name }

  fn read(text: Str) -> Rank? {
    (name, key) = try spelling.name_and_key(text)
    Rank { name, key }
  }
}

pub fn Rank.matches(self, other: Rank) -> Bool { @key == other.key }

// A change in the work that was really done, whether or not any paper shows it.
pub data RankChange { from: Date, rank: Rank }

pub fn rank_on(date: Date, joined_as: Rank, changes: [RankChange]) -> Rank {
  claim if changes.all(change => date < change.from) {
    result == joined_as
  } else {
    any change in changes {
      change.rank == result
        and change.from <= date
        and every other in changes { other.from <= change.from or date < other.from }
    }
  }

  latest = changes.filter(change => change.from <= date).max_by(change => change.from)
    else return joined_as
  latest.rank
}

// Short ways to write the values that tests need.
import time { Date }
import ./ranks { Rank }

pub fn day(text: Str) -> Date { Date.read(text) else panic("a test's date is valid") }

pub fn rank(name: Str) -> Rank { Rank.read(name) else panic("a test's rank isn't blank") }

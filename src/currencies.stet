// The currencies that the records name.
import ./spelling

// A currency as it was typed. Two are the same if their keys are, as with ranks. It's a type of its
// own so that a rank can't be passed for one.
pub type Currency { name: Text, pub readonly key: Text }

pub Currency is Shown, FromText {
  misfit = "can't be blank"

  fn text(self) -> Text { @name }

  fn read(text: Str) -> Currency? {
    (name, key) = try spelling.name_and_key(text)
    Currency { name, key }
  }
}

// The currency that the account is kept in, for comparing others with. It isn't a Currency, since
// its name may be blank.
pub type OwnCurrency { pub readonly key: Text }

pub fn OwnCurrency.new(name: Str) -> OwnCurrency {
  claim result.key == spelling.key(name)

  OwnCurrency { key: spelling.key(name) }
}

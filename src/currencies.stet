// The currencies that the records name.
import unicode
import ./spelling

// A currency as it was typed. Two are the same if their keys are, as with ranks.
pub type Currency { name: Text, pub readonly key: Text }

pub Currency is Shown, FromText {
  misfit = "can't be blank"

  fn text(self) -> Text { @name }

  fn read(text: Str) -> Currency? {
    if spelling.is_blank(text) { return none }
    Currency { name: unicode.trim(text), key: spelling.key(text) }
  }
}

// The currency that the account is kept in, for comparing others with. It isn't a Currency, since
// its name may be blank.
pub type OwnCurrency { pub readonly key: Text }

pub fn OwnCurrency.new(name: Str) -> OwnCurrency {
  claim result.key == spelling.key(name)

  OwnCurrency { key: spelling.key(name) }
}

// The names that people give to things. Each has one spelling, so that it can be a key.

// The short name of a site, a family or a model, such as "akl1". It's kept in lower case.
pub type Code = distinct Text where is_name(it) and it == it.lower_ascii()

pub Code is Shown {
  fn text(self) -> Text { Text(self) }
}

pub Code is FromText {
  misfit = not_a_name

  fn read(text: Str) -> Code? { Code.of(text.lower_ascii()) }
}

// A unit's serial number. It's kept in upper case, so that one unit can't be registered twice.
pub type Serial = distinct Text where is_name(it) and it == it.upper_ascii()

pub Serial is Shown {
  fn text(self) -> Text { Text(self) }
}

pub Serial is FromText {
  misfit = not_a_name
  fn read(text: Str) -> Serial? { Serial.of(text.upper_ascii()) }
}

// What a person would call it, such as "Auckland 1".
pub type Title = Text where 1 <= it.char_count() <= 100

const not_a_name: Str = "must be 1 to 64 letters, digits or . - _, with a letter or digit first"

// A name can go in a path as it is.
fn is_name(text: Str) -> Bool {
  first = text.get(0) else return false
  text.size <= 64
    and (first.is_letter() or first.is_digit())
    and text.bytes.all(c => c.is_letter() or c.is_digit() or c is '.' | '-' | '_')
}

expect Code.read("AKL-1") is some(code) and code == "akl-1"
expect ["", "..", "a b", "a/b", "é"].all(text => Code.read(text) is none)

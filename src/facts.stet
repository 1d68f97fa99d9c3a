// The facts that a library asks about each home, and the values that they can have.
import unicode
import ./money { Money }
import ./outline { Place }

pub type Kind = text | number | money | choice(List<Text>)
pub type Value = text(Text) | number(WholeNumber) | money(Money)
pub type WholeNumber = Int where it >= 0

// The kind of each fact that the library declares, by the fact's name.
pub type Facts = Map<Text, Kind>

// What is known about one home. A fact that was left blank has no entry.
pub type Details = Map<Text, Value>

pub fn read_kind(text: Str, place: Place) -> Kind {
  if text.strip_prefix("one of ") is some(list) {
    options: List<Text> = list.split(',').map(option => copy option.trim())
    if options.any(option => option.is_empty()) { fail place.mistake("a choice is blank") }
    return :choice(options)
  }

  match text {
    "text" => :text
    "whole number" => :number
    "money" => :money
    "yes or no" => :choice(["yes", "no"])
    else =>
      fail place.mistake("expected 'text', 'whole number', 'money', 'yes or no' or 'one of A, B'")
  }
}

pub fn kind_of(declared: Facts, name: Str, place: Place) -> Kind {
  declared.get(name) else fail place.mistake("no fact is called '{name}'")
}

// A choice may be typed in any case, and is returned as the library spells it.
pub fn Kind.read(self, text: Str) -> Value? {
  match self {
    :text => if outline.has_control_character(text) { none } else { :text(text) }
    :number => if text.starts_with("-") { none } else { :number(try text.to_int()) }
    :money => :money(try money.read(text))
    :choice(options) => {
      key = unicode.name_key(text)
      :text(try options.first_where(option => unicode.name_key(option) == key))
    }
  }
}

pub fn Kind.description(self) -> Text {
  match self {
    :text => "printable text"
    :number => "a whole number"
    :money => "a sum of money"
    :choice(options) => "one of {options.join(", ")}"
  }
}

pub fn Value.show(self) -> Text {
  match self {
    :text(text) => text
    :number(number) => "{number}"
    :money(amount) => money.show(amount)
  }
}

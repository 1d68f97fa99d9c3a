// The conditions for attaching an endorsement, and whether a home meets them.
import ./facts { Details, Facts, Value }
import ./outline { Place }

pub table Relation | symbol: Str | needs_order: Bool {
  equal            | "="         | false
  unequal          | "!="        | false
  below            | "<"         | true
  at_most          | "<="        | true
  above            | ">"         | true
  at_least         | ">="        | true
}

pub data Comparison { fact: Text, relation: Relation, value: Value }

// A home meets an alternative if all of its comparisons hold, so one with none is always met.
pub data Alternative { comparisons: List<Comparison> }

pub type Verdict =
  | met(Alternative)
  | not_met
  | depends_on(fact: Text)  // This fact is blank, and the others don't settle it.

// Reads text such as "has_pool = yes and roof_age >= 15".
pub fn read_alternative(text: Str, declared: Facts, place: Place) -> Alternative {
  var comparisons = List<Comparison>()
  for part in text.split_text(" and ") { comparisons.push(read_comparison(part, declared, place)) }
  Alternative { comparisons }
}

fn read_comparison(text: Str, declared: Facts, place: Place) -> Comparison {
  words = text.words().list()
  [fact, symbol, _, ..] =
    words else fail place.mistake("expected a comparison, such as 'age >= 15'")
  kind = facts.kind_of(declared, fact, place)
  relation = Relation.all.first_where(known => known.symbol == symbol)
    else fail place.mistake("expected =, !=, <, <=, > or >= after '{fact}'")

  // A slip in free text would leave an endorsement off without anyone noticing.
  if kind is :text {
    fail place.mistake("'{fact}' is free text: to test it, declare it as 'one of'")
  }

  if kind is :choice(_) and relation.needs_order {
    fail place.mistake("'{fact}' is a choice, so it only takes = or !=")
  }

  written = words[2..].join(" ")
  value = kind.read(written) else fail place.mistake("'{written}' isn't {kind.description()}")
  Comparison { fact, relation, value }
}

fn is_below(left: Value, right: Value) -> Bool {
  match (left, right) {
    (:number(a), :number(b)) => a < b
    (:money(a), :money(b)) => a < b
    else => panic("only two numbers or two sums of money are put in order")
  }
}

// Returns none if the fact is blank.
fn Comparison.holds(self, details: Details) -> Bool? {
  actual = try details.get(@fact)
  match @relation {
    :equal => actual == @value
    :unequal => actual != @value
    :below => is_below(actual, @value)
    :at_most => not is_below(@value, actual)
    :above => is_below(@value, actual)
    :at_least => not is_below(actual, @value)
  }
}

// Says whether the home meets any of the alternatives.
pub fn judge(alternatives: [Alternative], details: Details) -> Verdict {
  // An endorsement is only attached if each comparison of an alternative is known to hold.
  claim if result is :met(reason) {
    alternatives.has(reason) and reason.comparisons.all(part => part.holds(details) == true)
  }

  // It's left off just when every alternative has a comparison that's known not to hold.
  claim (result is :not_met)
    == alternatives.all(option => option.comparisons.any(part => part.holds(details) == false))

  // A home that meets the condition isn't held up by a blank elsewhere.
  claim if alternatives.any(option => option.comparisons.all(part => part.holds(details) == true)) {
    result is :met(_)
  }

  if alternatives.first_where(option => option.is_met(details)) is some(reason) {
    return :met(reason)
  }

  open = alternatives.first_where(option => not option.is_ruled_out(details)) else return :not_met
  blank = open.comparisons.first_where(part => not details.has(part.fact))
    else panic("an alternative with no blank is either met or ruled out")
  :depends_on(blank.fact)
}

fn Alternative.is_met(self, details: Details) -> Bool {
  @comparisons.all(part => part.holds(details) == true)
}

fn Alternative.is_ruled_out(self, details: Details) -> Bool {
  @comparisons.any(part => part.holds(details) == false)
}

pub fn Alternative.show(self) -> Text {
  if @comparisons.is_empty() { return "always" }
  @comparisons.map(part => "{part.fact} {part.relation.symbol} {part.value.show()}").join(" and ")
}

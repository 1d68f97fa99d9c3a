// Finds sums of money, and scales that would change a limit. There are three searches:
// - `has_sum_in_wording` and `has_scaled_limit` are strict, since the library can be reworded.
// - `has_sum_in_detail_alone` reads one of a home's details, without the words around it.
// - `first_turn_with_sum` reads the wording with a home's details filled in.
part of unmarked

// The tokens from `first` to `last` make a sum or change a limit, unless they end in a number that
// has a unit. All three are positions in the text.
data Finding { first: Int, last: Int, unit: Int? = none }

// `ending` is the rest of the text from the last token.
fn finding(text: [Token], first: Int, ending: [Token]) -> Finding {
  Finding { first, last: text.size - ending.size }
}

fn number_finding(text: [Token], first: Int, number: [Token]) -> Finding {
  Finding {
    ..finding(text, first, number),
    unit: unit_of(number).map(rest => text.size - rest.size),
  }
}

const currency_codes = "usd cad aud nzd eur gbp"
const plural_currencies = "dollars cents euros " + currency_codes
const currencies = "dollar cent euro " + plural_currencies

fn Token.is_currency_sign(self) -> Bool {
  self is :sign(sign) and unicode.category(sign) is :currency_symbol
}

// Whether the text states a sum of money, which the summary of limits wouldn't have. A currency's
// sign counts even with no figure.
fn has_sum_in_wording(text: [Token]) -> Bool {
  text.any(token => token.is_currency_sign())
    or numbers_near_currency_word(text, currencies).any(found => found.unit is none)
}

// Finds the likes of "500 U.S. dollars" and "USD 500". `names` has the currencies that count after
// a number.
fn numbers_near_currency_word(text: [Token], names: Str) -> List<Finding> {
  var found = List<Finding>()
  for at, token in text {
    rest = text[at + 1..]
    if token is :figure | :detail or token.is_one_of(number_words) {
      next = skip(rest, :currency_qualifiers)
      if starts_with(next, names) { found.push(finding(text, at, next)) }
    }

    if token.is_one_of(currency_codes) {
      next = skip(rest, :after_currency_code)
      if next is [:detail, ..] { found.push(finding(text, at, next)) }
      if starts_with_number(next) { found.push(number_finding(text, at, next)) }
    }

    if token.is_one_of("dollars") {
      next = skip(rest, :only_spaces)
      if starts_with_number(next) { found.push(number_finding(text, at, next)) }
    }
  }

  found
}

const full_scales =
  "hundred thousand thousands million millions billion billions trillion trillions"

const scales = full_scales + " k m mm mn mil bn grand"

// Whether a limit would be read as a larger sum than the summary gives, as in "$1 million".
fn has_scaled_limit(text: [Token]) -> Bool {
  scaled_limits(text, scales).any(found => found.unit is none)
}

// `set_off` has the scales that count even after a dash or a bracket.
fn scaled_limits(text: [Token], set_off: Str) -> List<Finding> {
  var found = List<Finding>()
  for at, token in text {
    if token is not :limit { continue }
    next = skip(text[at + 1..], :only_spaces)
    if starts_with(next, scales) { found.push(finding(text, at, next)) }
    if next is [:figure, ..] { found.push(number_finding(text, at, next)) }

    beyond = skip(next, :before_scale)
    if starts_with(beyond, set_off) { found.push(finding(text, at, beyond)) }
  }

  found
}

// Whether a home's detail has a figure right beside a currency, whatever follows them.
pub fn has_sum_in_detail_alone(detail: Str) -> Bool {
  text = tokens(detail).filter(token => token is not :space)
  for at in 1..text.size {
    if text[at - 1..=at] is [:figure, other] | [other, :figure] {
      if other.is_currency_sign() or other.is_one_of("dollars " + currency_codes) { return true }
    }
  }

  false
}

// Finds each figure that has a currency's sign, or is joined to its name, as in "500-dollar".
fn figures_joined_to_currency(text: [Token]) -> List<Finding> {
  var found = List<Finding>()
  for at, token in text {
    rest = text[at + 1..]
    if token.is_currency_sign() {
      next = skip(rest, :after_currency_sign)
      if next is [:figure, ..] { found.push(finding(text, at, next)) }
    } else if token is :figure {
      next = skip(rest, :only_spaces)
      if next is [sign, ..] and sign.is_currency_sign() { found.push(finding(text, at, next)) }
      if starts_with(rest, "-") and starts_with(rest[1..], currencies) {
        found.push(finding(text, at, rest[1..]))
      }
    }
  }

  found
}

// A home's details are filled in by turns, and `turns` has the one at which each token appears.
// Returns the first turn at which the wording has a sum or a scaled limit.
//
// This lets more through than the strict searches, since a detail can't be reworded, and may be
// like "Ke$ha", "12 Dollar Street" or "(Grand piano)". It must find nothing that they accept, or a
// home would be withheld for the library's own words.
fn first_turn_with_sum(text: [Token], turns: [Size]) -> Size? {
  require turns.size == text.size

  all = figures_joined_to_currency(text)
    + numbers_near_currency_word(text, plural_currencies)
    + scaled_limits(text, full_scales)
  all.filter_map(found => found.turn(turns)).min()
}

// Returns the turn that completes the sum, unless its number has a unit by then.
fn Finding.turn(self, turns: [Size]) -> Size? {
  turn = turns[@first..=@last].max()
  if @unit is some(unit) and turns[@first..=unit].max() == turn { none } else { turn }
}

// Finds numbers that were typed into the wording where they should have been marked. It looks at a
// whole paragraph at once, since a number and its meaning may be on either side of a mark.
import unicode
import ./facts { Details }
import ./wording { Piece }

pub table Fault      | message: Str {
  scaled_limit       | "what follows a limit could be read as part of its number"
  sum                | `write a sum of money as {limit LABEL: $500} or {amount $500}`
  prefixed_reference | "what comes before a reference could be read as part of its number"
  clause_number      | `write a clause's number as {ref NAME}, or one in a law as {cite section 12}`
}

// Searches the library's own wording, whatever a home's details may be.
pub fn find_fault(pieces: [Piece]) -> Fault? {
  // A citation may have a clause's number, so the full search can't look inside it. It may not have
  // a sum, or complete one, so a second search for sums does.
  any_fault(pieces.flat_map(piece => typed_tokens(piece)))
    else sum_fault(pieces.flat_map(piece => cited_tokens(piece)))
}

// Searches text that has no marks, such as a heading.
pub fn find_fault_in_phrase(text: Str) -> Fault? { any_fault(tokens(text)) }

fn any_fault(text: [Token]) -> Fault? {
  if sum_fault(text) is some(fault) { return fault }
  if has_prefixed_reference(text) { return :prefixed_reference }
  if has_clause_number(text) { :clause_number } else { none }
}

fn sum_fault(text: [Token]) -> Fault? {
  if has_scaled_limit(text) { return :scaled_limit }
  if has_sum(text) { :sum } else { none }
}

// Returns the first fact whose detail, with the words around it, makes a sum or changes a limit.
pub fn find_fact_to_blame(pieces: [Piece], details: Details) -> Text? {
  if not pieces.any(piece => piece is :fact(_, _)) { return none }

  // The facts take turns in the order that they're first printed. Other words are there throughout.
  var turn_of = Map<Text, Size>(), text = List<Token>(), turns = List<Size>()
  for piece in pieces {
    var turn: Size = 0
    if piece is :fact(fact, _) and details.get(fact) is some(value) {
      turn = turn_of.get_or_insert(fact, turn_of.size)
      text.append(tokens(value.show()))
    } else {
      text.append(cited_tokens(piece))
    }

    turns.grow_to(text.size, turn)
  }

  turn_of.keys()[try first_turn_with_sum(text, turns)]
}

// A citation or a fact is one token, which stands for whatever it might print.
fn typed_tokens(piece: Piece) -> List<Token> {
  match piece {
    :fixed(:words(text) | :term(_, text)) => tokens(text)
    :fixed(:paragraph_break) => [:boundary]
    :fixed(:reference(_)) => [:reference]
    :fixed(:limit(_)) | :limit(_, _) => [:limit]
    :citation(_) => [:detail]
    :amount(_) => [:amount]
    :fact(_, is_number) => [if is_number { :figure } else { :detail }]
  }
}

// A citation is spelled out, and nothing is read across a fact.
fn cited_tokens(piece: Piece) -> List<Token> {
  match piece {
    :citation(text) => tokens(text)
    :fact(_, _) => [:boundary]
    else => typed_tokens(piece)
  }
}

const double_quotes = "\"“”„\u{201f}\u{ff02}\u{301d}\u{301e}\u{301f}"

// A word in double quotation marks would pass for a defined term.
pub fn has_double_quote(text: Str) -> Bool {
  double_quotes.chars.any(mark => text.contains("{mark}"))
}

type Token =
  | word(Text)  // This is in lower case.
  | figure      // A run of digits, or a fact that is a number.
  | sign(Char)
  | space
  | detail  // A citation, or a fact that is text. Either might be a figure.
  | reference
  | limit
  | amount
  | boundary  // Nothing is read across this.

fn tokens(text: Str) -> List<Token> {
  // Neither a full-width digit nor an invisible character should hide a number.
  plain = unicode.nfkc(text)
  var found = List<Token>()
  for char in plain.chars {
    if unicode.is_default_ignorable(char) { continue }
    if unicode.is_letter(char) {
      if found.last() is not some(:word(_)) { found.push(:word("")) }
      if edit found[found.size - 1] is :word(word) { word.push_char(unicode.lower_char(char)) }
    } else if unicode.is_digit(char) {
      if found.last() is not some(:figure) { found.push(:figure) }
    } else {
      found.push(if char.is_space() { :space } else { :sign(plain_dash(char)) })
    }
  }

  found
}

fn plain_dash(char: Char) -> Char {
  if unicode.category(char) is :dash_punctuation { '-' } else { char }
}

// `choices` has words and signs, with spaces between them.
fn Token.is_one_of(self, choices: Str) -> Bool {
  match self {
    :word(word) => has_choice(choices, word)
    :sign(sign) => has_choice(choices, "{sign}")
    else => false
  }
}

// The first test is only for speed.
fn has_choice(choices: Str, word: Str) -> Bool {
  choices.contains(word) and choices.words().has(word)
}

// Returns what follows any leading spaces and `fillers`, whose words have to be in `all_fillers`.
fn skip(text: [Token], fillers: Str) -> [Token] {
  text[
    (text.find_where(token => token is not :space and not token.is_one_of(fillers))
      else text.size)..
  ]
}

fn starts_with(text: [Token], choices: Str) -> Bool {
  text.first() is some(first) and first.is_one_of(choices)
}

const units = "% percent hour hours day days week weeks month months year years "
  + "inch inches foot feet mile miles meter meters metre metres"

const unit_qualifiers = "- ) business calendar consecutive square"

const full_scales =
  "hundred thousand thousands million millions billion billions trillion trillions"

const scales = full_scales + " k m mm mn mil bn grand"

const number_words = "one two three four five six seven eight nine ten eleven twelve thirteen "
  + "fourteen fifteen sixteen seventeen eighteen nineteen twenty thirty forty fifty sixty seventy "
  + "eighty ninety hundred thousand million millions billion billions trillion k m bn"

const number_parts = "- ( " + number_words

fn starts_with_number(text: [Token]) -> Bool {
  text is [:figure, ..] or starts_with(text, number_words)
}

// Returns the rest of the text from the unit, if the number that it starts with is plainly a
// measure, as in "30 days", "ten days" or "ten (10) days".
fn unit_of(number: [Token]) -> [Token]? {
  var rest = skip(number, number_parts)
  if rest is [:figure, ..] {
    rest = rest[1..]
    while rest is [:sign('.' | ','), :figure, ..] { rest = rest[2..] }
  }

  rest = skip(rest, unit_qualifiers)
  if starts_with(rest, units) { rest } else { none }
}

// The tokens from `first` to `last` make a sum or change a limit, unless they end in a number that
// has a unit. All three are positions in the text.
data Finding { first: Int, last: Int, unit: Int? = none }

// `ending` is the rest of the text from the last token.
fn finding(text: [Token], first: Int, ending: [Token]) -> Finding {
  Finding { first, last: text.size - ending.size }
}

fn number_finding(text: [Token], first: Int, number: [Token]) -> Finding {
  Finding {
    ..finding(text, first, number),
    unit: unit_of(number).map(rest => text.size - rest.size),
  }
}

const currency_codes = "usd cad aud nzd eur gbp"
const plural_currencies = "dollars cents euros " + currency_codes
const currencies = "dollar cent euro " + plural_currencies

// What may stand between a number and its currency, as in "fifty (50) U.S. dollars".
const currency_qualifiers =
  "- ( ) . u s us united states american canadian australian n z nz new zealand"

fn Token.is_currency_sign(self) -> Bool {
  self is :sign(sign) and unicode.category(sign) is :currency_symbol
}

// Whether the text states a sum of money, which the summary of limits wouldn't have.
fn has_sum(text: [Token]) -> Bool {
  text.any(token => token.is_currency_sign())
    or named_sums(text, currencies).any(found => found.unit is none)
}

// `names` has the currencies that count after a number.
fn named_sums(text: [Token], names: Str) -> List<Finding> {
  var found = List<Finding>()
  for at, token in text {
    rest = text[at + 1..]
    if token is :figure | :detail or token.is_one_of(number_words) {
      next = skip(rest, currency_qualifiers)
      if starts_with(next, names) { found.push(finding(text, at, next)) }
    }

    if token.is_one_of(currency_codes) {
      next = skip(rest, ": (")
      if next is [:detail, ..] { found.push(finding(text, at, next)) }
      if starts_with_number(next) { found.push(number_finding(text, at, next)) }
    }

    if token.is_one_of("dollars") {
      next = skip(rest, "")
      if starts_with_number(next) { found.push(number_finding(text, at, next)) }
    }
  }

  found
}

// Whether a limit would be read as a larger sum than the summary gives, as in "$1 million".
fn has_scaled_limit(text: [Token]) -> Bool {
  scaled_limits(text, scales).any(found => found.unit is none)
}

// `set_off` has the scales that count even after a dash or a bracket.
fn scaled_limits(text: [Token], set_off: Str) -> List<Finding> {
  var found = List<Finding>()
  for at, token in text {
    if token is not :limit { continue }
    next = skip(text[at + 1..], "")
    if starts_with(next, scales) { found.push(finding(text, at, next)) }
    if next is [:figure, ..] { found.push(number_finding(text, at, next)) }

    beyond = skip(next, "- ( )")
    if starts_with(beyond, set_off) { found.push(finding(text, at, beyond)) }
  }

  found
}

// Whether a home's detail has a figure right beside a currency, whatever follows them.
pub fn has_sum_in_detail(detail: Str) -> Bool {
  text = tokens(detail).filter(token => token is not :space)
  for at in 1..text.size {
    if text[at - 1..=at] is [:figure, other] | [other, :figure] {
      if other.is_currency_sign() or other.is_one_of("dollars " + currency_codes) { return true }
    }
  }

  false
}

// Finds each figure that has a currency's sign, or is joined to its name, as in "500-dollar".
fn signed_sums(text: [Token]) -> List<Finding> {
  var found = List<Finding>()
  for at, token in text {
    rest = text[at + 1..]
    if token.is_currency_sign() {
      next = skip(rest, ". (")
      if next is [:figure, ..] { found.push(finding(text, at, next)) }
    } else if token is :figure {
      next = skip(rest, "")
      if next is [sign, ..] and sign.is_currency_sign() { found.push(finding(text, at, next)) }
      if starts_with(rest, "-") and starts_with(rest[1..], currencies) {
        found.push(finding(text, at, rest[1..]))
      }
    }
  }

  found
}

// A home's details are filled in by turns, and `turns` has the one at which each token appears.
// Returns the first turn at which the wording has a sum or a scaled limit.
//
// This lets more through than `has_sum` and `has_scaled_limit`, since a detail can't be reworded,
// and may be like "Ke$ha", "12 Dollar Street" or "(Grand piano)". It must find nothing that they
// accept, or a home would be withheld for the library's own words.
fn first_turn_with_sum(text: [Token], turns: [Size]) -> Size? {
  require turns.size == text.size

  all = signed_sums(text) + named_sums(text, plural_currencies) + scaled_limits(text, full_scales)
  all.filter_map(found => found.turn(turns)).min()
}

// Returns the turn that completes the sum, unless its number has a unit by then.
fn Finding.turn(self, turns: [Size]) -> Size? {
  turn = turns[@first..=@last].max()
  if @unit is some(unit) and turns[@first..=unit].max() == turn { none } else { turn }
}

const clause_words = "clause section paragraph article part exclusion condition"
const clause_abbreviations = "cl sec sect para § ¶"
const number_prefixes = "( ) # : - § ¶ no nos number numbers numbered"
const list_joints = "( ) , ; / & - and or nor to through thru"

// Whether the text gives a clause's number, which would go stale when the policy is renumbered.
fn has_clause_number(text: [Token]) -> Bool {
  for at, token in text {
    rest = text[at + 1..]
    if token is :reference and starts_with_clause_number(skip(rest, list_joints)) { return true }
    if names_a_clause(token, clause_words) and follows_clause_word(rest) { return true }
    if names_a_clause(token, clause_abbreviations) and follows_clause_word(skip(rest, ".")) {
      return true
    }
  }

  false
}

// Also accepts a plural, and a word such as "subsection".
fn names_a_clause(token: Token, choices: Str) -> Bool {
  :word(word) = token else return token.is_one_of(choices)
  var stem: Str = word.trim_suffix("s")
  while stem.starts_with("sub") { stem = stem[3..] }
  has_choice(choices, stem)
}

// A full stop ends the sentence, unless it's that of "no.".
fn follows_clause_word(text: [Token]) -> Bool {
  next = skip(text, "")
  if next is [:figure, ..] { return true }
  starts_with_clause_number(
    skip(next, if starts_with(next, "no nos") { "no nos ." } else { number_prefixes })
  )
}

fn starts_with_clause_number(text: [Token]) -> Bool {
  text is [:figure, ..] and unit_of(text) is none
    or text is [:word(word), ..] and is_roman_numeral(word)
}

fn is_roman_numeral(word: Str) -> Bool { word.bytes.all(byte => byte is 'i' | 'v' | 'x') }

// Whether a reference would be read as the end of a longer number, as in "2.{ref a}".
fn has_prefixed_reference(text: [Token]) -> Bool {
  for at, token in text {
    if token is not :figure | :detail | :amount { continue }
    if text[at + 1..] is [:reference, ..] | [:sign('.'), :reference, ..] { return true }
  }

  false
}

// These have every word that `skip` is asked to pass over.
const all_fillers: Set<Text> = Set.of(
  [unit_qualifiers[..], number_parts, currency_qualifiers, number_prefixes, list_joints].flat_map(
    fillers => fillers.words().map(word => copy word)
  )
)

// Whether the text ends, but for any signs, in a word that none of these searches reads past.
pub fn is_barrier(text: Str) -> Bool {
  found = tokens(text)
  found.last_where(token => token is not :sign(_)) is some(:word(word))
    and not all_fillers.has(word)
}

// Splits text into words, figures and signs, and says which of them a search may pass over.
part of unmarked

type Token =
  | word(Text)  // This is in lower case.
  | figure      // A run of digits, or a fact that is a number.
  | sign(Char)
  | space
  | detail  // A citation, or a fact that is text. Either might be a figure.
  | reference
  | limit
  | amount
  | boundary  // Nothing is read across this.

fn tokens(text: Str) -> List<Token> {
  // Neither a full-width digit nor an invisible character should hide a number.
  plain = unicode.nfkc(text)
  var found = List<Token>()
  for char in plain.chars {
    if unicode.is_default_ignorable(char) { continue }
    if unicode.is_letter(char) {
      if found.last() is not some(:word(_)) { found.push(:word("")) }
      if edit found[found.size - 1] is :word(word) { word.push_char(unicode.lower_char(char)) }
    } else if unicode.is_digit(char) {
      if found.last() is not some(:figure) { found.push(:figure) }
    } else {
      found.push(if char.is_space() { :space } else { :sign(plain_dash(char)) })
    }
  }

  found
}

fn plain_dash(char: Char) -> Char {
  if unicode.category(char) is :dash_punctuation { '-' } else { char }
}

// `choices` has words and signs, with spaces between them.
fn Token.is_one_of(self, choices: Str) -> Bool {
  match self {
    :word(word) => has_choice(choices, word)
    :sign(sign) => has_choice(choices, "{sign}")
    else => false
  }
}

// The first test is only for speed.
fn has_choice(choices: Str, word: Str) -> Bool {
  choices.contains(word) and choices.words().has(word)
}

// What a search may pass over, besides spaces.
table Fillers         | choices: Str {
  only_spaces         | ""
  full_stop           | "."
  number_parts        | spelled_number_parts
  unit_qualifiers     | "- ) business calendar consecutive square"
  currency_qualifiers | currency_prefixes
  after_currency_code | ": ("
  after_currency_sign | ". ("
  before_scale        | "- ( )"
  number_prefixes     | "( ) # : - § ¶ no nos number numbers numbered"
  abbreviated_number  | "no nos ."
  list_joints         | "( ) , ; / & - and or nor to through thru"
}

const spelled_number_parts = "- ( " + number_words

// What may stand between a number and its currency, as in "fifty (50) U.S. dollars".
const currency_prefixes =
  "- ( ) . u s us united states american canadian australian n z nz new zealand"

const all_fillers: Set<Text> =
  Set.of(Fillers.all.flat_map(fillers => fillers.choices.words().map(word => copy word)))

// Returns what follows any leading spaces and fillers.
fn skip(text: [Token], fillers: Fillers) -> [Token] {
  text[
    (text.find_where(token => token is not :space and not token.is_one_of(fillers.choices))
      else text.size)..
  ]
}

fn starts_with(text: [Token], choices: Str) -> Bool {
  text.first() is some(first) and first.is_one_of(choices)
}

const units = "% percent hour hours day days week weeks month months year years "
  + "inch inches foot feet mile miles meter meters metre metres"

const number_words = "one two three four five six seven eight nine ten eleven twelve thirteen "
  + "fourteen fifteen sixteen seventeen eighteen nineteen twenty thirty forty fifty sixty seventy "
  + "eighty ninety hundred thousand million millions billion billions trillion k m bn"

fn starts_with_number(text: [Token]) -> Bool {
  text is [:figure, ..] or starts_with(text, number_words)
}

// Returns the rest of the text from the unit, if the number that it starts with is plainly a
// measure, as in "30 days", "ten days" or "ten (10) days".
fn unit_of(number: [Token]) -> [Token]? {
  var rest = skip(number, :number_parts)
  if rest is [:figure, ..] {
    rest = rest[1..]
    while rest is [:sign('.' | ','), :figure, ..] { rest = rest[2..] }
  }

  rest = skip(rest, :unit_qualifiers)
  if starts_with(rest, units) { rest } else { none }
}

// Whether the text ends, but for any signs, in a word that none of these searches reads past.
pub fn is_barrier(text: Str) -> Bool {
  found = tokens(text)
  found.last_where(token => token is not :sign(_)) is some(:word(word))
    and not all_fillers.has(word)
}

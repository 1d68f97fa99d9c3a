// Finds a clause's number that was typed in place of a reference, or that runs into one.
part of unmarked

const clause_words = "clause section paragraph article part exclusion condition"
const clause_abbreviations = "cl sec sect para § ¶"

// Whether the text gives a clause's number, which would go stale when the policy is renumbered.
fn has_clause_number(text: [Token]) -> Bool {
  for at, token in text {
    rest = text[at + 1..]
    if token is :reference and starts_with_clause_number(skip(rest, :list_joints)) { return true }
    if names_a_clause(token, clause_words) and follows_clause_word(rest) { return true }
    if names_a_clause(token, clause_abbreviations) and follows_clause_word(skip(rest, :full_stop)) {
      return true
    }
  }

  false
}

// Also accepts a plural, and a word such as "subsection".
fn names_a_clause(token: Token, choices: Str) -> Bool {
  :word(word) = token else return token.is_one_of(choices)
  var stem: Str = word.trim_suffix("s")
  while stem.starts_with("sub") { stem = stem[3..] }
  has_choice(choices, stem)
}

// A full stop ends the sentence, unless it's that of "no.".
fn follows_clause_word(text: [Token]) -> Bool {
  next = skip(text, :only_spaces)
  if next is [:figure, ..] { return true }
  starts_with_clause_number(
    skip(next, if starts_with(next, "no nos") { :abbreviated_number } else { :number_prefixes })
  )
}

fn starts_with_clause_number(text: [Token]) -> Bool {
  text is [:figure, ..] and unit_of(text) is none
    or text is [:word(word), ..] and is_roman_numeral(word)
}

fn is_roman_numeral(word: Str) -> Bool { word.bytes.all(byte => byte is 'i' | 'v' | 'x') }

// Whether a reference would be read as the end of a longer number, as in "2.{ref a}".
fn has_prefixed_reference(text: [Token]) -> Bool {
  for at, token in text {
    if token is not :figure | :detail | :amount { continue }
    if text[at + 1..] is [:reference, ..] | [:sign('.'), :reference, ..] { return true }
  }

  false
}

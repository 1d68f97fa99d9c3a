import ./markup { placed_mistake }

table Sample   | text: Text            | has_words: Bool | ends_sentence: Bool {
  whole        | "| We pay."           | true            | true
  half         | "| We pay. But"       | true            | false
  pointer      | `? See {ref a}.`      | true            | true
  half_pointer | `? See {ref a}. But`  | true            | false
  bar          | "|"                   | false           | true
  unseen       | "| \u{200b} \u{2060}" | false           | false
}

test "wording is refused at the first ? line that shares a sentence with another line" {
  var lines = List<Text>(), sentences: List<List<Int>> = [[]]
  for number in 1..=each(1..=4) {
    sample = each(Sample.all)
    lines.push(sample.text)
    if sample.has_words { sentences[sentences.size - 1].push(number) }
    if sample.ends_sentence { sentences.push([]) }
  }

  sharing = sentences.filter(numbers => numbers.size > 1).flat_map(numbers => numbers)
  found = placed_mistake(lines.map(line => line[..]))
  match sharing.first_where(number => lines[number - 1].starts_with("?")) {
    some(number) => expect found.starts_with("{number}: a ? line may be left out")
    none => expect found == "none"
  }
}

test "only closing parentheses and single quotation marks may follow the end of a sentence" {
  stop = each(".", "!", "?")
  (ending, is_end) = each(
    (stop + each("", ")", "'", "’", "')’)", "\u{200b}", "\u{ad}) \u{200b}"), true),
    (" etc.", true),
    (stop + each("(", " )", "‘", ",", " x", `{fact owner}`), false),
    (each("", ";", ":", "…", ")", "'", " [etc.]", ` {cite the Act.}`), false),
  )
  expect (placed_mistake(["| We pay{ending}", `? See {ref a}`]) == "none") == is_end
  expect (placed_mistake(["? \{ref a} applies{ending}", "| We pay"]) == "none") == is_end
}

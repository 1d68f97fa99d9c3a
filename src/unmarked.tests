import random

test "a home is never withheld for words that the library was allowed" {
  words = "5|30 days|ten|k|million|grand|USD|dollar|dollars|cents|US|$|-|(|)|.|:| | |x"
  choices = words.split('|').map(word => tokens(word)) + [[:limit], [:amount], [:boundary]]
  var rng = random.new(1), found = 0
  for _ in 0..20_000 {
    var text = List<Token>()
    for _ in 0..=rng.below(5) { text += choices[rng.below(choices.size)] }
    if first_turn_with_sum(text, List.filled(text.size, 0)) is none { continue }
    expect has_sum(text) or has_scaled_limit(text)
    found += 1
  }

  expect found > 500
}

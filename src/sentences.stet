// Checks that each ? line is made of whole sentences, so that it can be left out.
import unicode
import ./outline { Line }

// Refuses a paragraph in which leaving out a ? line would leave part of a sentence behind.
pub fn check(paragraph: [Line]) {
  lines = paragraph.filter(line => not visible_words(line).is_empty())
  for at in 1..lines.size {
    (earlier, later) = (lines[at - 1], lines[at])
    if ends_sentence(visible_words(earlier)) { continue }
    if earlier.is_pointer() {
      fail earlier.place.mistake(
        "a ? line may be left out, so it has to end a sentence or its paragraph"
      )
    }

    if later.is_pointer() {
      fail later.place.mistake(
        "a ? line may be left out, so the line before it has to end a sentence"
      )
    }
  }
}

fn visible_words(line: Line) -> Text { outline.visible(line.text[1..]).trim() }

fn ends_sentence(words: Str) -> Bool {
  (inside, _) = unicode.split_suffix_where(words, char => char is ')' | '\'' | '’')
  inside.bytes.last() is some('.' | '!' | '?')
}

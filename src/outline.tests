fn shape(lines: [Line]) -> Text {
  lines.map(line => "{line.text}@{line.place.line}({shape(line.children)})").join(" ")
}

test "lines nest by their indentation" {
  expect shape(read("f", "a\n  b\n     c\n  d\ne\n")) == "a@1(b@2(c@3()) d@4()) e@5()"
}

test "comments, blank lines, a byte-order mark, CR LF and extra spaces are ignored" {
  expect shape(read("f", "\u{feff}a \t b\r\n\r\n# note\r\n  | #1 \r\n")) == "a b@1(| #1@4())"
}

test "unclear indentation and control characters are refused" {
  expect read("f", each("a\n    b\n  c", "  a\n  b\nc", "a\n\n\tb", "a\n\nb\u{1b}")) fails Mistake {
    place: Place { line: 3, .. },
    ..,
  }
}

test "a name is safe to use for a folder" {
  expect is_name(each("HE-210", "roof_age", "7"))
  expect not is_name(each("", "..", "a/b", "-a", "a b", "é"))
}

// These are all that Unicode counts as ending a line, and an editor may show any of them as one.
test "a line is never run into the one above it, whatever break is between them" {
  ending = each("\n", "\r\n", "\r", "\u{b}", "\u{c}", "\u{85}", "\u{2028}", "\u{2029}")
  above = each("# note", "  # note", "  | words", "  strike clause a", "")
  below = each("  strike clause b", "  | more", "endorsement E2: Two")
  text = "endorsement E1: One\n{above}{ending}{below}\n"
  if ending.ends_with("\n") {
    expect read("f", text).flat_map(line => [line] + line.children).last()?.text == below.trim()
  } else {
    expect read("f", text) fails Mistake { place: Place { line: 2, .. }, .. }
  }
}

test "a page break or a stray CR is harmless if no text follows it on its line" {
  expect shape(read("f", "a\r\r\n\u{c}\n\u{c}# note\u{2028}\n  b\u{b}\n")) == "a@1(b@4())"
}

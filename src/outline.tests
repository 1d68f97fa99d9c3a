fn shape(lines: [Line]) -> Text {
  lines.map(line => "{line.text}@{line.place.line}({shape(line.children)})").join(" ")
}

test "lines nest by their indentation" {
  expect shape(read("f", "a\n  b\n     c\n  d\ne\n")) == "a@1(b@2(c@3()) d@4()) e@5()"
}

test "comments, blank lines, a byte-order mark, CR LF and extra spaces are ignored" {
  expect shape(read("f", "\u{feff}a \t b\r\n\r\n# note\r\n  | #1 \r\n")) == "a b@1(| #1@4())"
}

test "unclear indentation and control characters are refused" {
  expect read("f", each("a\n    b\n  c", "  a\n  b\nc", "a\n\n\tb", "a\n\nb\u{1b}")) fails Mistake {
    place: Place { line: 3, .. },
    ..,
  }
}

test "a name is safe to use for a folder" {
  expect is_name(each("HE-210", "roof_age", "7"))
  expect not is_name(each("", "..", "a/b", "-a", "a b", "é"))
}

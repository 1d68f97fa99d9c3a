fn kind(text: Str) -> Kind { read_kind(text, Place { file: "f", line: 1 }) }

test "each kind reads its own values" {
  expect kind("text").read("12 Elm St") == :text("12 Elm St")
  expect kind("whole number").read("3") == :number(3)
  expect kind("money").read("$1,200") == :money(1200)
  expect kind("yes or no").read("YES") == :text("yes")
  expect kind("one of Frame, Brick veneer").read("brick veneer") == :text("Brick veneer")
}

test "each kind refuses other values" {
  expect kind(each("whole number", "money", "yes or no", "one of a, b")).read("n/a") is none
  expect kind("text").read("a\u{202e}b") is none
}

test "a whole number is read as it's written, and never with a minus sign" (number: WholeNumber) {
  digits = "{each("", "00")}{number}"
  expect kind("whole number").read("{each("", "+")}{digits}") == :number(number)
  expect kind("whole number").read("{each("-", "+-", "\u{2212}")}{digits}") is none
}

test "an unknown kind is refused" {
  expect kind(each("", "date", "one of a,, b")) fails outline.Mistake { .. }
}

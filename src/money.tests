test "sums are read with or without a sign, commas and cents" {
  expect read(each("1500", "$1500", "1,500", "$1,500.00", "1500.0")) == 1500
  expect read("$0.05") == 0.05
}

test "a sum that could be misread is refused" {
  expect read(each("", "$", "-5", "+5", "1,50", "0,500", "1.500", "1234,567", ",500", "5.")) is none
  expect read(each("1e3", ".5", "$$5", "5 000", "99999999999999999999")) is none
}

test "cents are shown only if there are any" {
  expect show(1_250_000) == "$1,250,000"
  expect show(1000.5) == "$1,000.50"
  expect show(0) == "$0"
}

test "what is shown reads back as the same sum" (amount: Money) {
  expect read(show(amount)) == amount
}

test "a share is rounded to the cent" {
  expect read_percent("12.5%") == 12.5
  expect read_percent("12.5") is none
  expect share(333.33, 10) == 33.33
  expect share(0.05, 10) == 0.01
  expect share(90_000_000_000_000_000, 200) is none
}

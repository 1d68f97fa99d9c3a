import ./homes

fn sample_facts() -> Facts {
  var declared: Facts = Map()
  declared["age"] = :number
  declared["pool"] = :choice(["yes", "no"])
  declared["worth"] = :money
  declared["owner"] = :text
  declared
}

fn alternative(text: Str) -> Alternative {
  read_alternative(text, sample_facts(), Place { file: "f", line: 1 })
}

// `cells` has the home's age, pool and worth.
fn verdict(condition: [Str], cells: Str) -> Text {
  rows = homes.read("f", "home,owner,age,pool,worth\nH1,,{cells}", sample_facts())
  match judge(condition.map(text => alternative(text)), rows[0].details) {
    :met(reason) => "met: {reason.show()}"
    :not_met => "not met"
    :depends_on(fact) => "needs {fact}"
  }
}

test "each relation, on either side of its value and at it" {
  (symbol, expected) =
    each(("=", "15"), ("!=", "14 16"), ("<", "14"), ("<=", "14 15"), (">", "16"), (">=", "15 16"))
  for age in 14..=16 {
    expect (verdict(["age {symbol} 15"], "{age},,") != "not met") == expected.contains("{age}")
    expect (verdict(["worth {symbol} $9.15"], ",,9.{age}") != "not met")
      == expected.contains("{age}")
  }
}

test "all of one alternative has to hold" {
  expect verdict(["age > 5 and pool = yes"], "9,no,") == "not met"
  expect verdict(["age > 5 and pool = yes"], "9,Yes,") == "met: age > 5 and pool = yes"
  expect verdict(["pool = yes", "worth >= 1000"], "9,no,1000") == "met: worth >= $1,000"
}

test "a blank only matters if the other facts don't settle the condition" {
  expect verdict(["pool != yes"], ",,") == "needs pool"
  expect verdict(["age > 5 and pool = yes"], ",yes,") == "needs age"
  expect verdict(["age > 5 and pool = yes"], ",no,") == "not met"
  expect verdict(["age > 5", "pool = yes"], ",yes,") == "met: pool = yes"
  expect verdict(["age > 5", "pool = yes"], ",no,") == "needs age"
}

test "a comparison that makes no sense is refused" {
  text = each("age", "size = 1", "age == 1", "age = old", "pool < yes", "pool = y", "owner = Ann")
  expect alternative(text) fails outline.Mistake { .. }
  expect alternative("pool = yes or age > 5") fails outline.Mistake { .. }
}

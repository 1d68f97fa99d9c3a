import ./markup { filled }

test "facts, amounts and limits are filled in for the home" {
  expect filled(`| {fact owner}{amount worth}{limit Sheds: 2.5% of worth} {limit Cash: $200}`) == [
    :words("Ann"),
    :words("$250,000"),
    :limit(Limit { label: "Sheds", amount: 6250 }),
    :words(" "),
    :limit(Limit { label: "Cash", amount: 200 }),
  ]
}

test "a home's details are never read as marks" {
  expect filled(`| {fact owner}`, `{ref a} [b],1`) == [:words(`{ref a} [b]`)]
}

test "wording can't be filled from a blank, or from a sum that is too large" {
  expect filled(`| {fact owner}`, ",1") fails Gap.blank("owner")
  expect filled(`| {limit A: worth}`, "Ann,") fails Gap.blank("worth")
  expect filled(`| {limit A: 200% of worth}`, ",90000000000000000") fails Gap.too_large("worth")
}

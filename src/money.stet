// Exact sums of money, as underwriters write them and as a policy prints them.

pub type Hundredths = Decimal(2)

pub type Money = Hundredths where it >= 0
pub type Percent = Hundredths where it >= 0

// Reads a number such as 1500, 1,500 or 12.75. Commas have to mark thousands, so that a decimal
// comma, as in 1,50, is refused and not read as 150.
fn read_figure(text: Str) -> Money? {
  (whole, fraction) = text.cut('.')
  groups = whole.split(',').list()
  if not groups.all(group => is_digits(group)) { return none }
  if groups.size > 1 {
    if groups[0].size > 3 or groups[0].starts_with("0") { return none }
    if groups[1..].any(group => group.size != 3) { return none }
  }

  if fraction is some(digits) and not (is_digits(digits) and digits.size <= 2) { return none }
  Money.of(try Hundredths.read(text.replace(",", "")))
}

fn is_digits(text: Str) -> Bool {
  not text.is_empty() and text.bytes.all(byte => byte.is_digit())
}

// The dollar sign is optional.
pub fn read(text: Str) -> Money? { read_figure(text.strip_prefix("$") else text) }

pub fn read_percent(text: Str) -> Percent? { read_figure(try text.strip_suffix("%")) }

// Whole dollars are shown without their cents.
pub fn show(amount: Money) -> Text { "${amount.text().with_commas().trim_suffix(".00")}" }

// Returns none if the share is too large to hold.
pub fn share(amount: Money, percent: Percent) -> Money? {
  // The share is the nearest cent, and half a cent goes up.
  claim if result is some(part) {
    part.units == (amount.units * percent.units + 5_000) / 10_000
  }

  // A part of a sum can always be worked out, and is never more than the sum.
  claim if percent <= 100 { result is some(part) and part <= amount }

  Money.of(try amount.mul_div(percent.units, 10_000, :half_up))
}

// The numbers that the treasurer enters, and how they're typed and shown.

pub type Usd = Decimal(2)

// An amount that was entered. The limit leaves room to add amounts up in 64 bits.
pub type Amount = Usd where 0 <= it <= 999_999_999_999.99

pub type Hundredths = Decimal(2)
pub type Percent = Hundredths where 0 <= it <= 999.99

// The most overhead that a grant will pay. A rate's base is usually the grant's direct costs.
pub type Cap = amount(Amount) | rate(Rate)
pub data Rate { percent: Percent, base: Amount }

// A rate is rounded down, since rounding up would go beyond it.
pub fn Cap.limit(self) -> Usd {
  claim result >= 0
  claim match self {
    :amount(amount) => result == amount
    :rate(rate) => result.units == rate.base.units * rate.percent.units / 10_000
  }

  match self {
    :amount(amount) => amount
    :rate(rate) => rate.base.mul_div(rate.percent.units, 10_000, :floor) else panic("it fits")
  }
}

pub fn Cap.text(self) -> Text {
  match self {
    :amount(amount) => dollars(amount)
    :rate(rate) => "{rate.percent.text().without_trailing_zeros()}% of {dollars(rate.base)}"
  }
}

// Reads "5,000" or "10% of 80,000".
pub fn read_cap(text: Str) -> Cap? {
  (number, some(rest)) = text.cut('%') else return :amount(try read_amount(text))
  percent = try Percent.of(try read_number<Hundredths>(number.trim()))
  :rate(Rate { percent, base: try read_amount(try rest.trim().strip_prefix("of")) })
}

// Reads dollars and cents, such as "$1,250.50".
pub fn read_amount(text: Str) -> Amount? {
  Amount.of(try read_number<Usd>(text.trim().trim_prefix("$")))
}

pub fn dollars(amount: Usd) -> Text { amount.text().with_commas() }

// How much someone uses a service, in that service's own measure, such as 2.5 staff.
pub type Quantity = Decimal(4)
pub type Usage = Quantity where 0 <= it <= 999_999_999.9999

pub fn read_usage(text: Str) -> Usage? { Usage.of(try read_number<Quantity>(text.trim())) }

pub fn quantity(count: Quantity) -> Text { count.text().without_trailing_zeros().with_commas() }

// A comma is refused unless it's between thousands, since "1,50" may have been meant as one and a
// half. So are extra places, even zeros, since "48.000" may have been meant as thousands.
fn read_number<D: Decimal>(text: Str) -> D? {
  (whole, fraction) = text.cut('.')
  if fraction is some(places) and (not is_digits(places) or places.size > D.places) { return none }

  groups = whole.split(',').list()
  if not groups.all(group => is_digits(group)) { return none }
  if groups is [first, _, ..] {
    if not 1 <= first.size <= 3 or first.starts_with("0") { return none }
    if groups[1..].any(group => group.size != 3) { return none }
  }

  D.read(text.replace(",", ""))
}

fn is_digits(text: Str) -> Bool { text.bytes.all(byte => byte.is_digit()) }

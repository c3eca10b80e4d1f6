// The numbers that the treasurer enters, and how they're typed and shown.

pub type Usd = Decimal(2)

// An amount that was entered. The limit leaves room to add amounts up in 64 bits.
pub type Amount = Usd where 0 <= it <= 999_999_999_999.99

// Reads dollars and cents, such as "$1,250.50".
pub fn read_amount(text: Str) -> Amount? {
  digits = try plain_digits(text.trim().trim_prefix("$"))
  Amount.of(try Usd.read(digits))
}

pub fn dollars(amount: Usd) -> Text { amount.text().with_commas() }

// Removes the commas between thousands. A comma anywhere else is refused, since "1,50" may have
// been meant as one and a half.
fn plain_digits(text: Str) -> Text? {
  (whole, fraction) = text.cut('.')
  if fraction is some(places) and not is_digits(places) { return none }

  groups = whole.split(',').list()
  if not groups.all(group => is_digits(group)) { return none }
  if groups is [first, _, ..] {
    if not 1 <= first.size <= 3 or first.starts_with("0") { return none }
    if groups[1..].any(group => group.size != 3) { return none }
  }

  text.replace(",", "")
}

fn is_digits(text: Str) -> Bool { text.bytes.all(byte => byte.is_digit()) }

test "an amount may have a dollar sign, commas and cents" {
  expect read_amount(each("1250.5", " $1,250.50 ", "1,250.50")) == 1250.50
  expect read_amount(".5") == 0.50
  expect read_amount("0") == 0
  expect read_amount("999,999,999,999.99") == 999_999_999_999.99
}

test "an amount is never rounded or guessed at" {
  expect read_amount(each("", ".", "$", "-1", "+1", "1e3", "1.005", "1 000", "1.2.3")) is none
  expect read_amount(each("1,50", "0,500", ",500", "1,", "1,250.500", "1234,567", "1.250,50"))
    is none
  expect read_amount(each("1,000,000,000,000", "99999999999999999999999")) is none
}

test "an amount reads back as it's shown" (amount: Amount) {
  expect read_amount(dollars(amount)) == amount
}

test "a cap is an amount, or a rate that's rounded down" {
  expect read_cap("$5,000")?.limit() == 5000
  expect read_cap("12.5% of $80,000")?.limit() == 10_000
  expect read_cap("10 % of 0.99")?.limit() == 0.09
  expect read_cap("999.99% of 999,999,999,999.99")?.limit() == 9_999_899_999_999.90
  expect read_cap(each("10%", "10% of", "% of 5", "-1% of 5", "1000% of 5", "10% 5", "x")) is none
}

test "a cap reads back as it's shown" (cap: Cap) { expect read_cap(cap.text()) == cap }

test "a use has up to four places" {
  expect read_usage("1,200.125") == 1200.125 and quantity(1200) == "1,200" and quantity(0) == "0"
  expect read_usage(each("", "-1", "0.00001", "1,000,000,000", "$5")) is none
}

test "a use reads back as it's shown" (usage: Usage) { expect read_usage(quantity(usage)) == usage }

test "a figure is read if it has no more places than its kind, whatever their digits" (
  whole: u8,
  digits: u16,
) {
  places = each(1..=6)
  fraction = each("000000", "500000", Int(digits).zero_pad(6))
  typed = "{whole}.{fraction.first_bytes(places)}"
  expect (read_amount(typed) is not none) == (places <= 2)
  expect (read_cap(each("{typed}", "{typed}% of 100", "10% of {typed}")) is not none)
    == (places <= 2)
  expect (read_usage(typed) is not none) == (places <= 4)
}

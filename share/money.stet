pub type Pounds = Decimal(2)

// The upper limit only catches a slip of the finger, and keeps every sum far from overflowing.
pub type Amount = Pounds
  where 0.01 <= it <= 10_000_000, "Enter an amount from £0.01 to £10,000,000."

pub fn pounds(amount: Pounds) -> Text {
  pence = amount.units.abs()
  sign = if amount.units < 0 { "-" } else { "" }
  "{sign}£{(pence / 100).with_commas()}.{(pence % 100).zero_pad(2)}"
}

expect pounds(1250.05) == "£1,250.05"
expect pounds(0) == "£0.00"
expect pounds(-0.5) == "-£0.50"

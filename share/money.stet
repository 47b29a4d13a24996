// Amounts of money, which are exact to the cent.

pub const currency = "USD"

pub type Money = Decimal(2)

// An amount that someone types. The limit catches a slipped key, and keeps every sum in range.
pub type Amount = Money where 0 < it <= 1_000_000, "Enter an amount from 0.01 to 1,000,000."

// The numbers that the library counts in.

pub type Count = Int where it >= 0
pub type PackSize = Int where it >= 1

pub type Hundredths = Decimal(2)
pub type Money = Hundredths where it >= 0

pub type TenThousandths = Decimal(4)
pub type Percent = TenThousandths where 0 <= it <= 100

// 100%, in the units that a Percent is stored in.
const whole = 1_000_000

// Returns the allowance that purchases earn. It's rounded down, since a cent more would exceed it.
pub fn allowance_on(purchases: Money, rate: Percent) -> Money {
  claim result.units == purchases.units * rate.units / 1_000_000

  Money.units(purchases.units.mul_div(rate.units, whole, :floor) else never)
}

// Returns what's left of an allowance or of a branch's earnings, which is never below zero.
pub fn left_after(amount: Money, earlier: Money) -> Money {
  if earlier < amount { amount - earlier } else { 0 }
}

// Returns the restocking fee on parts of this cost, to the nearest cent. Half a cent is rounded up.
pub fn fee_on(cost: Money, rate: Percent) -> Money {
  claim result.units == (cost.units * rate.units + 500_000) / 1_000_000
  claim result <= cost

  Money.units(cost.units.mul_div(rate.units, whole, :half_up) else never)
}

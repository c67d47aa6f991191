// What a request's rows say, worked out straight from them. These terms are for proofs alone. They
// share no code with the reading of a request, so that a slip there can't change them too.
import time { Date }
import ./request { Demand, Part, Purchase, Stock, Supplier }

pub spec fn cents_bought(purchases: [Purchase], supplier: Str) -> Int {
  purchases.sum(row => if row.supplier == supplier { row.amount.units } else { 0 })
}

pub spec fn cents_bought_by(purchases: [Purchase], supplier: Str, branch: Str) -> Int {
  purchases.sum(row => if row.supplier == supplier and row.branch == branch {
    row.amount.units
  } else {
    0
  })
}

pub spec fn has_bought(purchases: [Purchase], supplier: Str, branch: Str) -> Bool {
  purchases.any(row => row.supplier == supplier and row.branch == branch)
}

pub spec fn window_of(supplier: Supplier, part: Part) -> Int {
  if part.return_window_days is some(days) { days } else { supplier.return_window_days }
}

// The restocking fee, in millionths of the cost.
pub spec fn fee_rate_of(supplier: Supplier, part: Part) -> Int {
  if part.restocking_fee_percent is some(rate) {
    rate.units
  } else {
    supplier.restocking_fee_percent.units
  }
}

pub spec fn minimum_of(demand: [Demand], part: Str, branch: Str) -> Int {
  demand.sum(row => if row.part == part and row.branch == branch { row.minimum } else { 0 })
}

pub spec fn sales_of(demand: [Demand], part: Str, branch: Str) -> Int {
  demand.sum(row => if row.part == part and row.branch == branch { row.expected_sales } else { 0 })
}

pub spec fn units_held(stock: [Stock], part: Str, branch: Str) -> Int {
  stock.sum(row => if row.part == part and row.branch == branch { row.units } else { 0 })
}

// The days that a row's units have left to go back in. It's 0 on the last day of their window.
pub spec fn days_left(row: Stock, window: Int, day: Date) -> Int {
  row.received.day_number() + window - day.day_number()
}

pub spec fn units_in_window(
  stock: [Stock],
  part: Str,
  branch: Str,
  window: Int,
  today: Date,
) -> Int {
  stock.sum(
    row => if row.part == part and row.branch == branch and days_left(row, window, today) >= 0 {
      row.units
    } else {
      0
    }
  )
}

// The units that can go back today, but not after `day`.
pub spec fn units_closing_by(
  stock: [Stock],
  part: Str,
  branch: Str,
  window: Int,
  today: Date,
  day: Date,
) -> Int {
  stock.sum(
    row => if row.part == part
        and row.branch == branch
        and days_left(row, window, today) >= 0
        and days_left(row, window, day) <= 0 {
      row.units
    } else {
      0
    }
  )
}

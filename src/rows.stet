// What a request's rows say, worked out straight from them. These terms are for proofs alone. They
// share no code with the reading of a request, so that a slip there can't change them too.
import time { Date }
import ./request { Demand, EarlierReturn, Part, Purchase, Request, Stock, Supplier }

pub spec fn cents_bought(purchases: [Purchase], supplier: Str) -> Int {
  purchases.sum(row => if row.supplier == supplier { row.amount.units } else { 0 })
}

pub spec fn cents_bought_by(purchases: [Purchase], supplier: Str, branch: Str) -> Int {
  purchases.sum(row => if row.supplier == supplier and row.branch == branch {
    row.amount.units
  } else {
    0
  })
}

// The supplier's percentage of all that was bought from it, and its extra allowance, in cents.
pub spec fn allowance_of(request: Request, supplier: Supplier) -> Int {
  cents_bought(request.purchases, supplier.name) * supplier.allowance_percent.units / 1_000_000
    + supplier.extra_allowance.units
}

pub spec fn has_bought(purchases: [Purchase], supplier: Str, branch: Str) -> Bool {
  purchases.any(row => row.supplier == supplier and row.branch == branch)
}

pub spec fn cents_earlier(earlier: [EarlierReturn], supplier: Str) -> Int {
  earlier.sum(row => if row.supplier == supplier { row.amount.units } else { 0 })
}

pub spec fn cents_earlier_by(earlier: [EarlierReturn], supplier: Str, branch: Str) -> Int {
  earlier.sum(row => if row.supplier == supplier and row.branch == branch {
    row.amount.units
  } else {
    0
  })
}

pub spec fn has_returned(earlier: [EarlierReturn], supplier: Str, branch: Str) -> Bool {
  earlier.any(row => row.supplier == supplier and row.branch == branch)
}

// The supplier's percentage of what one branch bought from it, in cents.
pub spec fn earned_by(request: Request, supplier: Supplier, branch: Str) -> Int {
  cents_bought_by(request.purchases, supplier.name, branch) * supplier.allowance_percent.units
    / 1_000_000
}

// What the period's earlier returns have left of the allowance.
pub spec fn allowance_left(request: Request, supplier: Supplier) -> Int {
  max(allowance_of(request, supplier) - cents_earlier(request.earlier_returns, supplier.name), 0)
}

// What a branch's own earlier returns have left of its earnings.
pub spec fn earnings_left(request: Request, supplier: Supplier, branch: Str) -> Int {
  earlier = cents_earlier_by(request.earlier_returns, supplier.name, branch)
  max(earned_by(request, supplier, branch) - earlier, 0)
}

// Whether some branch has already returned more than it earned.
pub spec fn is_overdrawn(request: Request, supplier: Supplier) -> Bool {
  any branch: Text {
    cents_earlier_by(request.earlier_returns, supplier.name, branch)
      > earned_by(request, supplier, branch)
  }
}

pub spec fn window_of(supplier: Supplier, part: Part) -> Int {
  if part.return_window_days is some(days) { days } else { supplier.return_window_days }
}

// The restocking fee, in millionths of the cost.
pub spec fn fee_rate_of(supplier: Supplier, part: Part) -> Int {
  if part.restocking_fee_percent is some(rate) {
    rate.units
  } else {
    supplier.restocking_fee_percent.units
  }
}

// Whether a part has a price, and a fee that's less than all of it.
pub spec fn is_credited(supplier: Supplier, part: Part) -> Bool {
  part.unit_cost.units > 0 and fee_rate_of(supplier, part) < 1_000_000
}

pub spec fn minimum_of(demand: [Demand], part: Str, branch: Str) -> Int {
  demand.sum(row => if row.part == part and row.branch == branch { row.minimum } else { 0 })
}

pub spec fn sales_of(demand: [Demand], part: Str, branch: Str) -> Int {
  demand.sum(row => if row.part == part and row.branch == branch { row.expected_sales } else { 0 })
}

pub spec fn on_order_of(demand: [Demand], part: Str, branch: Str) -> Int {
  demand.sum(row => if row.part == part and row.branch == branch { row.on_order } else { 0 })
}

pub spec fn units_held(stock: [Stock], part: Str, branch: Str) -> Int {
  stock.sum(row => if row.part == part and row.branch == branch { row.units } else { 0 })
}

// The units that a branch has beyond its minimum and its expected sales once its orders come, but
// no more than it holds above its minimum now. It's negative if the branch is short.
pub spec fn excess_of(request: Request, part: Str, branch: Str) -> Int {
  above_minimum = units_held(request.stock, part, branch) - minimum_of(request.demand, part, branch)
  min(
    above_minimum
      + on_order_of(request.demand, part, branch)
      - sales_of(request.demand, part, branch),
    max(above_minimum, 0),
  )
}

// The days that a row's units have left to go back in. It's 0 on the last day of their window.
pub spec fn days_left(row: Stock, window: Int, day: Date) -> Int {
  row.received.day_number() + window - day.day_number()
}

pub spec fn units_in_window(
  stock: [Stock],
  part: Str,
  branch: Str,
  window: Int,
  today: Date,
) -> Int {
  stock.sum(
    row => if row.part == part and row.branch == branch and days_left(row, window, today) >= 0 {
      row.units
    } else {
      0
    }
  )
}

// The units that can go back today, but not after `day`.
pub spec fn units_closing_until(
  stock: [Stock],
  part: Str,
  branch: Str,
  window: Int,
  today: Date,
  day: Date,
) -> Int {
  stock.sum(
    row => if row.part == part
        and row.branch == branch
        and days_left(row, window, today) >= 0
        and days_left(row, window, day) <= 0 {
      row.units
    } else {
      0
    }
  )
}

pub spec fn cents_in_stock(parts: [Part], stock: [Stock]) -> Int {
  stock.sum(row => row.units * unit_cents_of(parts, row.part))
}

pub spec fn unit_cents_of(parts: [Part], number: Str) -> Int {
  parts.sum(part => if part.number == number { part.unit_cost.units } else { 0 })
}

pub spec fn units_in_demand(demand: [Demand]) -> Int {
  demand.sum(row => row.minimum + row.expected_sales + row.on_order)
}

pub spec fn has_branch(request: Request, name: Str) -> Bool {
  any branch in request.branches { branch == name }
}

pub spec fn has_supplier(request: Request, name: Str) -> Bool {
  any supplier in request.suppliers { supplier.name == name }
}

pub spec fn has_part(request: Request, number: Str) -> Bool {
  any part in request.parts { part.number == number }
}

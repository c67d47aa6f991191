// Refuses a request whose totals don't fit in 64 bits.
import ./accounts { Account, are_accounts_of }
import ./amounts { Count, Money }
import ./refusals { Reason, Refusal }
import ./request { Demand, EarlierReturn, Purchase, Request, Stock }
import ./rows
import ./rules

// Every sum that a plan works out is at most one of these, so if they fit, none overflows. The
// first three are counted as the rows are read, so that a refusal names the first row at fault.
pub data Totals {
  purchase_cents: Count = 0,
  earlier_cents: Count = 0,
  units: Count = 0,  // minimums, expected sales, orders and stock
  allowance_cents: Count = 0,
  stock_cents: Count = 0,
}

pub fn Totals.count_purchase(edit self, row: Purchase) {
  add(edit @purchase_cents, row.amount.units)
}

pub fn Totals.count_earlier_return(edit self, row: EarlierReturn) {
  add(edit @earlier_cents, row.amount.units)
}

pub fn Totals.count_demand(edit self, row: Demand) {
  add(edit @units, row.minimum)
  add(edit @units, row.expected_sales)
  add(edit @units, row.on_order)
}

pub fn Totals.count_stock(edit self, row: Stock) { add(edit @units, row.units) }

// A branch's credit covers every supplier, so their allowances have to fit together too.
pub fn Totals.count_allowances(edit self, request: Request, accounts: Map<Text, Account>) {
  proved require are_accounts_of(accounts, request) and @allowance_cents == 0
  claim succeeds == rules.has_valid_allowances(request)

  for row, supplier in request.suppliers {
    invariant @allowance_cents
      == request.suppliers[..row].sum(each => rows.allowance_of(request, each))

    add_allowance(edit @allowance_cents, accounts[supplier.name]) catch reason {
      fail Refusal { list: "suppliers", row, reason }
    }
  }
}

// Only an outlook works out the cost of what stays on the shelves, so only it needs this to fit.
pub fn Totals.count_stock_cost(edit self, request: Request) {
  proved require rules.are_valid_parts(request, request.parts) and @stock_cents == 0
  claim succeeds == rules.has_valid_stock_cost(request)

  if request.next_plan is none { return }
  unit_costs = Map.of(request.parts, part => (part.number, part.unit_cost))
  for row, stock in request.stock {
    invariant @stock_cents == rows.cents_in_stock(request.parts, request.stock[..row])

    add_cost(edit @stock_cents, stock.units, unit_costs[stock.part]) catch reason {
      fail Refusal { list: "stock", row, reason }
    }
  }
}

// Returns the cost of some units, if it fits.
pub fn cost_of(units: Count, unit_cost: Money) -> Money {
  Money.units(unit_cost.units.checked_mul(units) else fail Reason.too_large)
}

fn add(edit total: Count, more: Count) {
  total = total.checked_add(more) else fail Reason.too_large
}

fn add_allowance(edit total: Count, account: Account) {
  add(edit total, account.allowance_on_purchases().units)
  add(edit total, account.extra_allowance.units)
}

fn add_cost(edit total: Count, units: Count, unit_cost: Money) {
  add(edit total, cost_of(units, unit_cost).units)
}

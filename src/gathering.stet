// Checks a request, and gathers its rows into an account for each supplier.
import time { Date }
import ./accounts {
  Account, Holding, are_accounts_of, are_earlier_returns_of, are_purchases_of, are_terms_of,
  is_shelf_of,
}
import ./amounts { Count, Money }
import ./overflow { Totals, cost_of }
import ./refusals { Reason, Refusal }
import ./request { Demand, EarlierReturn, Part, Purchase, Request, Stock, Supplier }
import ./rows { days_left, window_of }
import ./rules
import ./sharing { Terms, cents_of }
import ./shelves { Shelf, units_due_until, units_in }

part proofs/gathering

// Returns each supplier's account, by name.
pub fn gather(request: Request) -> Map<Text, Account> fails Refusal {
  claim succeeds == rules.is_acceptable(request)
  claim if succeeds { are_accounts_of(result, request) }

  var books = Books { today: request.today }
  books.read_branches(request)
  books.read_suppliers(request)
  books.read_parts(request)
  books.read_purchases(request)
  books.read_earlier_returns(request)
  books.read_demand(request)
  books.read_stock(request)
  proof accounts_are_complete(books, request)
  books.totals.count_allowances(request, books.accounts)
  check_next_plan(request)
  books.totals.count_stock_cost(request)
  books.accounts
}

fn check_next_plan(request: Request) {
  claim succeeds == rules.has_valid_next_plan(request)

  if request.next_plan is some(day) and day <= request.today {
    fail Refusal { list: "next_plan", row: 0, reason: :not_after_today }
  }
}

// The rows that have been read so far.
type Books {
  today: Date,
  branches: Set<Text> = Set(),
  suppliers: Map<Text, Supplier> = Map(),
  sources: Map<Text, Source> = Map(),  // by part
  accounts: Map<Text, Account> = Map(),
  totals: Totals = Totals {},
}

data Source { supplier: Text, window_days: Count }

fn Books.read_branches(edit self, request: Request) {
  proved require @branches.is_empty()
  claim identical(self, Books { ..old self, branches: @branches })
  claim if succeeds { @has_branches(request.branches) }
  claim succeeds == rules.are_valid_branches(request.branches)

  for row, name in request.branches {
    invariant @has_branches(request.branches[..row])

    @add_branch(name) catch reason { fail Refusal { list: "branches", row, reason } }
  }
}

fn Books.read_suppliers(edit self, request: Request) {
  proved require @has_read_up_to(request, :suppliers)
  claim @today == old @today and identical(@branches, old @branches)
  claim @totals == old @totals
  claim succeeds == rules.are_valid_suppliers(request.suppliers)
  claim if succeeds { @has_read_up_to(request, :parts) }

  for row, supplier in request.suppliers {
    invariant rules.are_valid_suppliers(request.suppliers[..row])
    invariant @is_reading(request, :suppliers, row)

    @add_supplier(supplier) catch reason { fail Refusal { list: "suppliers", row, reason } }
  }
}

fn Books.read_parts(edit self, request: Request) {
  proved require @has_read_up_to(request, :parts)
  claim @today == old @today and identical(@branches, old @branches)
  claim @totals == old @totals
  claim succeeds == rules.are_valid_parts(request, request.parts)
  claim if succeeds { @has_shelves_for([]) }
  claim if succeeds { @has_read_up_to(request, :purchases) }

  for row, part in request.parts {
    invariant rules.are_valid_parts(request, request.parts[..row])
    invariant @has_shelves_for([])
    invariant @is_reading(request, :parts, row)

    @add_part(part) catch reason { fail Refusal { list: "parts", row, reason } }
  }
}

fn Books.read_purchases(edit self, request: Request) {
  proved require @has_read_up_to(request, :purchases)
  proved require @has_branches(request.branches)
    and @has_shelves_for([])
    and @totals.purchase_cents == 0
  claim @today == old @today and identical(@branches, old @branches)
  claim @totals.units == old @totals.units
  claim succeeds == rules.are_valid_purchases(request, request.purchases)
  claim if succeeds { @has_shelves_for([]) }
  claim if succeeds { @has_read_up_to(request, :earlier_returns) }

  for row, purchase in request.purchases {
    invariant rules.are_valid_purchases(request, request.purchases[..row])
    invariant @totals.purchase_cents == request.purchases[..row].sum(each => each.amount.units)
    invariant @has_shelves_for([])
    invariant @is_reading(request, :purchases, row)

    spec before = self
    @add_purchase(purchase) catch reason { fail Refusal { list: "purchases", row, reason } }
    proof purchase_is_read(before, self, request.purchases, row)
  }
}

fn Books.read_earlier_returns(edit self, request: Request) {
  proved require @has_read_up_to(request, :earlier_returns)
  proved require @has_branches(request.branches)
    and @has_shelves_for([])
    and @totals.earlier_cents == 0
  claim @today == old @today and identical(@branches, old @branches)
  claim @totals.units == old @totals.units
  claim succeeds == rules.are_valid_earlier_returns(request, request.earlier_returns)
  claim if succeeds { @has_shelves_for([]) }
  claim if succeeds { @has_read_up_to(request, :demand) }

  for row, earlier in request.earlier_returns {
    invariant rules.are_valid_earlier_returns(request, request.earlier_returns[..row])
    invariant @totals.earlier_cents == request.earlier_returns[..row].sum(each => each.amount.units)
    invariant @has_shelves_for([])
    invariant @is_reading(request, :earlier_returns, row)

    spec before = self
    @add_earlier_return(earlier) catch reason {
      fail Refusal { list: "earlier_returns", row, reason }
    }

    proof earlier_return_is_read(before, self, request, row)
  }
}

fn Books.read_demand(edit self, request: Request) {
  proved require @has_read_up_to(request, :demand)
  proved require @has_branches(request.branches) and @has_shelves_for([]) and @totals.units == 0
  claim @today == old @today and identical(@branches, old @branches)
  claim succeeds == rules.is_valid_demand(request, request.demand)
  claim if succeeds { @totals.units == rows.units_in_demand(request.demand) }
  claim if succeeds { @has_read_up_to(request, :stock) }

  for row, demand in request.demand {
    invariant rules.is_valid_demand(request, request.demand[..row])
    invariant @totals.units == rows.units_in_demand(request.demand[..row])
    invariant @has_shelves_for(request.demand[..row])
    invariant @is_reading(request, :demand, row)

    spec before = self
    @add_demand(demand) catch reason { fail Refusal { list: "demand", row, reason } }
    proof terms_are_kept(before, self, request)
    proof demand_is_read(before, self, request.demand, row)
  }
}

fn Books.read_stock(edit self, request: Request) {
  proved require @has_read_up_to(request, :stock)
  proved require @today == request.today
  proved require @has_branches(request.branches)
    and @totals.units == rows.units_in_demand(request.demand)
  claim @today == old @today and identical(@branches, old @branches)
  claim succeeds == rules.is_valid_stock(request, request.stock)
  claim if succeeds { @has_read_up_to(request, :end) }

  for row, stock in request.stock {
    invariant rules.is_valid_stock(request, request.stock[..row])
    invariant @totals.units
      == rows.units_in_demand(request.demand) + request.stock[..row].sum(each => each.units)

    // The shelves hold the rows so far, and nothing else has changed.
    invariant @is_reading(request, :stock, row)

    spec before = self
    proof stock_is_checked(self, request, stock)
    @add_stock(stock) catch reason { fail Refusal { list: "stock", row, reason } }
    proof terms_are_kept(before, self, request)
    proof stock_is_read(before, self, request.demand, request.stock, row)
  }
}

fn Books.add_branch(edit self, name: Str) {
  if @branches.has(name) { fail Reason.repeated }
  @branches.add(name)
}

fn Books.add_supplier(edit self, supplier: Supplier) {
  if @suppliers.has(supplier.name) { fail Reason.repeated }
  @suppliers[supplier.name] = supplier
  @accounts[supplier.name] = Account {
    allowance_percent: supplier.allowance_percent,
    extra_allowance: supplier.extra_allowance,
  }
}

fn Books.add_part(edit self, part: Part) {
  if @sources.has(part.number) { fail Reason.repeated }
  supplier = @suppliers.get(part.supplier) else fail Reason.unknown_supplier(part.supplier)
  terms = Terms {
    pack_size: part.pack_size,
    pack_cost: cost_of(part.pack_size, part.unit_cost),
    restocking_fee: part.restocking_fee_percent else supplier.restocking_fee_percent,
  }

  window_days = part.return_window_days else supplier.return_window_days
  @sources[part.number] = Source { supplier: part.supplier, window_days }
  @accounts[part.supplier].holdings[part.number] = Holding { terms }
}

fn Books.add_purchase(edit self, purchase: Purchase) {
  claim if succeeds { @has_added_purchase(old self, purchase) }

  if not @branches.has(purchase.branch) { fail Reason.unknown_branch(purchase.branch) }
  edit account =
    @accounts.get(purchase.supplier) else fail Reason.unknown_supplier(purchase.supplier)
  @totals.count_purchase(purchase)
  account.purchases.get_or_insert(purchase.branch, 0) += purchase.amount
}

fn Books.add_earlier_return(edit self, row: EarlierReturn) {
  claim if succeeds { @has_added_earlier_return(old self, row) }

  if not @branches.has(row.branch) { fail Reason.unknown_branch(row.branch) }
  edit account = @accounts.get(row.supplier) else fail Reason.unknown_supplier(row.supplier)
  @totals.count_earlier_return(row)
  account.earlier.get_or_insert(row.branch, 0) += row.amount
}

// Demand is read before stock, so a shelf that's already there came from an earlier row of demand.
fn Books.add_demand(edit self, demand: Demand) {
  claim if succeeds { @has_added_demand(old self, demand) }
  claim succeeds == (old self).accepts_demand(demand)
  claim if succeeds {
    @totals.units == old @totals.units + demand.minimum + demand.expected_sales + demand.on_order
  }

  source = @source_of(demand.branch, demand.part)
  @totals.count_demand(demand)
  edit shelves = @accounts[source.supplier].holdings[demand.part].shelves
  if shelves.has(demand.branch) { fail Reason.repeated }
  shelves[demand.branch] = Shelf {
    minimum: demand.minimum,
    expected_sales: demand.expected_sales,
    on_order: demand.on_order,
  }
}

fn Books.add_stock(edit self, stock: Stock) {
  claim if succeeds { @has_added_stock(old self, stock) }
  claim succeeds == (old self).accepts_stock(stock)
  claim if succeeds { @totals.units == old @totals.units + stock.units }

  source = @source_of(stock.branch, stock.part)
  if stock.received > @today { fail Reason.not_yet_received }
  return_by = last_day(stock, source.window_days) else fail Reason.window_too_long
  @totals.count_stock(stock)
  edit shelves = @accounts[source.supplier].holdings[stock.part].shelves
  shelves.get_or_insert(stock.branch, Shelf {}).add(stock.units, return_by, @today)
}

// Returns the last day on which a row's units can go back, unless that's after the year 9999.
fn last_day(stock: Stock, window_days: Count) -> Date? {
  claim (result is not none) == rules.has_valid_window(stock, window_days)
  claim if result is some(last) {
    every day: Date {
      (last < day) == (days_left(stock, window_days, day) < 0)
        and (last <= day) == (days_left(stock, window_days, day) <= 0)
    }
  }

  stock.received.plus_days(window_days)
}

// Checks the names in a row about a shelf. A misspelled one could hide a branch's minimum.
fn Books.source_of(self, branch: Str, part: Str) -> Source {
  if not @branches.has(branch) { fail Reason.unknown_branch(branch) }
  @sources.get(part) else fail Reason.unknown_part(part)
}

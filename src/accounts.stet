// Checks a request, and gathers its rows into an account for each supplier.
import time { Date }
import ./amounts { Count, Money, Percent }
import ./request { Demand, Part, Purchase, Request, Stock, Supplier }
import ./sharing { Terms }
import ./shelves { Shelf }

pub data Account {
  allowance_percent: Percent,
  purchases: Map<Text, Money> = Map(),   // by branch
  holdings: Map<Text, Holding> = Map(),  // by part
}

// One part, and each branch's shelf of it.
pub data Holding { terms: Terms, shelves: Map<Text, Shelf> = Map() }

// Why a request was refused. `row` is a position in the request's `list`, counted from 0.
pub data Refusal { list: Text, row: Size, reason: Reason }

pub type Reason =
  | unknown_branch(Text)
  | unknown_supplier(Text)
  | unknown_part(Text)
  | repeated
  | not_yet_received
  | window_too_long
  | too_large

pub Refusal is Shown {
  fn text(self) -> Text {
    why = match @reason {
      :unknown_branch(name) => "there's no branch named \"{name}\""
      :unknown_supplier(name) => "there's no supplier named \"{name}\""
      :unknown_part(number) => "there's no part numbered \"{number}\""
      :repeated => "an earlier row already gives this"
      :not_yet_received => "it was received after today"
      :window_too_long => "its return window ends after the year 9999"
      :too_large => "this makes a total too large to count"
    }

    "{@list}[{@row}]: {why}"
  }
}

// Returns each supplier's account, by name.
pub fn gather(request: Request) -> Map<Text, Account> fails Refusal {
  var books = Books { today: request.today }
  each_row("branches", request.branches, name => books.add_branch(name))
  each_row("suppliers", request.suppliers, supplier => books.add_supplier(supplier))
  each_row("parts", request.parts, part => books.add_part(part))
  each_row("purchases", request.purchases, purchase => books.add_purchase(purchase))
  each_row("demand", request.demand, demand => books.add_demand(demand))
  each_row("stock", request.stock, stock => books.add_stock(stock))
  books.accounts
}

fn each_row<T>(list: Str, rows: [T], add: fn(T) fails Reason) {
  for row, item in rows {
    add(item) catch reason { fail Refusal { list, row, reason } }
  }
}

// The rows that have been read so far.
type Books {
  today: Date,
  branches: Set<Text> = Set(),
  suppliers: Map<Text, Supplier> = Map(),
  sources: Map<Text, Source> = Map(),  // by part
  accounts: Map<Text, Account> = Map(),

  // Every sum that a plan works out is at most one of these, so if they fit, none overflows.
  all_units: Count = 0,
  all_cents: Count = 0,
}

data Source { supplier: Text, window_days: Count }

fn Books.add_branch(edit self, name: Str) {
  if @branches.has(name) { fail Reason.repeated }
  @branches.add(name)
}

fn Books.add_supplier(edit self, supplier: Supplier) {
  if @suppliers.has(supplier.name) { fail Reason.repeated }
  @suppliers[supplier.name] = supplier
  @accounts[supplier.name] = Account { allowance_percent: supplier.allowance_percent }
}

fn Books.add_part(edit self, part: Part) {
  if @sources.has(part.number) { fail Reason.repeated }
  supplier = @suppliers.get(part.supplier) else fail Reason.unknown_supplier(part.supplier)
  pack_cents = part.unit_cost.units.checked_mul(part.pack_size) else fail Reason.too_large
  terms = Terms {
    pack_size: part.pack_size,
    pack_cost: Money.units(pack_cents),
    restocking_fee: part.restocking_fee_percent else supplier.restocking_fee_percent,
  }

  window_days = part.return_window_days else supplier.return_window_days
  @sources[part.number] = Source { supplier: part.supplier, window_days }
  @accounts[part.supplier].holdings[part.number] = Holding { terms }
}

fn Books.add_purchase(edit self, purchase: Purchase) {
  if not @branches.has(purchase.branch) { fail Reason.unknown_branch(purchase.branch) }
  edit account =
    @accounts.get(purchase.supplier) else fail Reason.unknown_supplier(purchase.supplier)
  count(edit @all_cents, purchase.amount.units)
  account.purchases.get_or_insert(purchase.branch, 0) += purchase.amount
}

// Demand is read before stock, so a shelf that's already there came from an earlier row of demand.
fn Books.add_demand(edit self, demand: Demand) {
  source = @source_of(demand.branch, demand.part)
  count(edit @all_units, demand.minimum)
  count(edit @all_units, demand.expected_sales)
  edit shelves = @accounts[source.supplier].holdings[demand.part].shelves
  if shelves.has(demand.branch) { fail Reason.repeated }
  shelves[demand.branch] = Shelf { minimum: demand.minimum, demand: demand.expected_sales }
}

fn Books.add_stock(edit self, stock: Stock) {
  source = @source_of(stock.branch, stock.part)
  if stock.received > @today { fail Reason.not_yet_received }
  return_by = stock.received.plus_days(source.window_days) else fail Reason.window_too_long
  count(edit @all_units, stock.units)
  edit shelves = @accounts[source.supplier].holdings[stock.part].shelves
  shelves.get_or_insert(stock.branch, Shelf {}).add(stock.units, return_by, @today)
}

// Checks the names in a row about a shelf. A misspelled one could hide a branch's minimum.
fn Books.source_of(self, branch: Str, part: Str) -> Source {
  if not @branches.has(branch) { fail Reason.unknown_branch(branch) }
  @sources.get(part) else fail Reason.unknown_part(part)
}

fn count(edit total: Count, more: Count) {
  total = total.checked_add(more) else fail Reason.too_large
}

// What the books hold partway through reading a request.
part of gathering

// The lists of rows that go into the accounts, in the order that they're read.
spec type Section = suppliers | parts | purchases | earlier_returns | demand | stock | end

// Whether the books hold just what the sections before `next` say.
spec fn Books.has_read_up_to(self, request: Request, next: Section) -> Bool {
  @is_reading(request, next, 0)
}

// The same, with the first `count` rows of `next` as well.
spec fn Books.is_reading(self, request: Request, next: Section, count: Int) -> Bool {
  @has_suppliers(rows_read(request.suppliers, :suppliers, next, count))
    and @has_parts(rows_read(request.parts, :parts, next, count))
    and @has_purchases(rows_read(request.purchases, :purchases, next, count))
    and @has_earlier_returns(rows_read(request.earlier_returns, :earlier_returns, next, count))
    and @has_shelves(
      rows_read(request.demand, :demand, next, count),
      rows_read(request.stock, :stock, next, count),
    )
}

spec fn rows_read<T: Exact>(all: [T], section: Section, next: Section, count: Int) -> [T] {
  if Int(section) < Int(next) { all } else if section == next { all[..count] } else { [] }
}

spec fn Books.has_branches(self, branches: [Text]) -> Bool {
  every name: Text { @branches.has(name) == branches.has(name) }
}

spec fn Books.has_suppliers(self, suppliers: [Supplier]) -> Bool {
  (every supplier in suppliers { @suppliers.get(supplier.name) == supplier })
    and (every name, supplier in @suppliers { suppliers.has(supplier) and supplier.name == name })
    and (every name: Text { @accounts.has(name) == @suppliers.has(name) })
    and (every name, account in @accounts {
      @suppliers.get(name) is some(supplier)
        and account.allowance_percent == supplier.allowance_percent
        and account.extra_allowance == supplier.extra_allowance
    })
}

spec fn Books.has_part(self, part: Part) -> Bool {
  @suppliers.get(part.supplier) is some(supplier)
    and @sources.get(part.number) is some(source)
    and source.supplier == part.supplier
    and source.window_days == window_of(supplier, part)
    and @accounts.get(part.supplier) is some(account)
    and account.holdings.get(part.number) is some(holding)
    and are_terms_of(holding.terms, supplier, part)
}

spec fn Books.has_parts(self, parts: [Part]) -> Bool {
  (every part in parts { @has_part(part) })
    and (every number, _ in @sources {
      any part in parts { part.number == number }
    })
    and (every name, account in @accounts {
      every number, _ in account.holdings {
        any part in parts { part.number == number and part.supplier == name }
      }
    })
}

spec fn Books.has_purchases(self, purchases: [Purchase]) -> Bool {
  every name, account in @accounts { are_purchases_of(account.purchases, purchases, name) }
}

spec fn Books.has_earlier_returns(self, earlier: [EarlierReturn]) -> Bool {
  every name, account in @accounts { are_earlier_returns_of(account.earlier, earlier, name) }
}

spec fn Books.has_shelves(self, demand: [Demand], stock: [Stock]) -> Bool {
  every part, source in @sources {
    every branch: Text {
      is_shelf_of(@shelf_of(part, branch), demand, stock, part, branch, source.window_days, @today)
    }
  }
}

spec fn Books.shelf_of(self, part: Str, branch: Str) -> Shelf {
  @find_shelf(part, branch) else Shelf {}
}

spec fn Books.find_shelf(self, part: Str, branch: Str) -> Shelf? {
  source = try @sources.get(part)
  account = try @accounts.get(source.supplier)
  holding = try account.holdings.get(part)
  holding.shelves.get(branch)
}

// Whether the only shelves so far are those that these rows name.
spec fn Books.has_shelves_for(self, demand: [Demand]) -> Bool {
  every part: Text {
    every branch: Text {
      (@find_shelf(part, branch) is not none)
        == demand.any(row => row.part == part and row.branch == branch)
    }
  }
}

spec fn Books.accepts_demand(self, row: Demand) -> Bool {
  @branches.has(row.branch)
    and @sources.has(row.part)
    and @find_shelf(row.part, row.branch) is none
    and @totals.units + row.minimum + row.expected_sales + row.on_order <= Int.max_value()
}

spec fn Books.accepts_stock(self, row: Stock) -> Bool {
  @branches.has(row.branch)
    and @sources.get(row.part) is some(source)
    and row.received <= @today
    and rules.has_valid_window(row, source.window_days)
    and @totals.units + row.units <= Int.max_value()
}

// Whether the books differ only in their shelves and their totals.
spec fn Books.has_terms_of(self, before: Books) -> Bool {
  @today == before.today
    and identical(@suppliers, before.suppliers)
    and identical(@sources, before.sources)
    and (every name: Text { @accounts.has(name) == before.accounts.has(name) })
    and every name, account in @accounts {
      before.accounts.get(name) is some(was)
        and account.allowance_percent == was.allowance_percent
        and account.extra_allowance == was.extra_allowance
        and identical(account.purchases, was.purchases)
        and identical(account.earlier, was.earlier)
        and every part: Text {
          account.holdings.get(part)?.terms == was.holdings.get(part)?.terms
        }
    }
}

// Whether all of the shelves but one are as they were.
spec fn Books.has_changed_only(self, before: Books, part: Str, branch: Str) -> Bool {
  @has_terms_of(before) and every number: Text {
    every name: Text {
      (number == part and name == branch)
        or @find_shelf(number, name) == before.find_shelf(number, name)
    }
  }
}

spec fn Books.has_added_purchase(self, before: Books, row: Purchase) -> Bool {
  every name, account in @accounts {
    before.accounts.get(name) is some(was)
      and identical(account.earlier, was.earlier)
      and if name == row.supplier {
        is_added(account.purchases, was.purchases, row.branch, row.amount)
      } else {
        identical(account.purchases, was.purchases)
      }
  }
}

spec fn Books.has_added_earlier_return(self, before: Books, row: EarlierReturn) -> Bool {
  every name, account in @accounts {
    before.accounts.get(name) is some(was)
      and identical(account.purchases, was.purchases)
      and if name == row.supplier {
        is_added(account.earlier, was.earlier, row.branch, row.amount)
      } else {
        identical(account.earlier, was.earlier)
      }
  }
}

spec fn is_added(
  amounts: Map<Text, Money>,
  before: Map<Text, Money>,
  to: Str,
  more: Money,
) -> Bool {
  amounts.values().sum(amount => amount.units)
      == before.values().sum(amount => amount.units) + more.units
    and every branch: Text {
      amounts.has(branch) == (before.has(branch) or branch == to)
        and cents_of(amounts, branch)
          == cents_of(before, branch) + if branch == to { more.units } else { 0 }
    }
}

spec fn Books.has_added_demand(self, before: Books, row: Demand) -> Bool {
  @has_changed_only(before, row.part, row.branch)
    and before.find_shelf(row.part, row.branch) is none
    and @find_shelf(row.part, row.branch)
      == Shelf { minimum: row.minimum, expected_sales: row.expected_sales, on_order: row.on_order }
}

spec fn Books.has_added_stock(self, before: Books, row: Stock) -> Bool {
  @has_changed_only(before, row.part, row.branch)
    and @sources.get(row.part) is some(source)
    and is_stocked(
      @shelf_of(row.part, row.branch),
      before.shelf_of(row.part, row.branch),
      row,
      source.window_days,
      @today,
    )
}

spec fn is_stocked(shelf: Shelf, before: Shelf, row: Stock, window: Int, today: Date) -> Bool {
  open = if days_left(row, window, today) >= 0 { row.units } else { 0 }
  shelf.minimum == before.minimum
    and shelf.expected_sales == before.expected_sales
    and shelf.on_order == before.on_order
    and shelf.expired == before.expired + row.units - open
    and units_in(shelf.lots) == units_in(before.lots) + open
    and (shelf.is_in_order() or not before.is_in_order())
    and every day: Date {
      units_due_until(shelf.lots, day)
        == units_due_until(before.lots, day)
          + if days_left(row, window, day) <= 0 { open } else { 0 }
    }
}

proof fn terms_are_kept(before: Books, after: Books, request: Request) {
  require after.has_terms_of(before)
  claim if before.has_suppliers(request.suppliers) { after.has_suppliers(request.suppliers) }
  claim if before.has_parts(request.parts) { after.has_parts(request.parts) }
  claim if before.has_purchases(request.purchases) { after.has_purchases(request.purchases) }
  claim if before.has_earlier_returns(request.earlier_returns) {
    after.has_earlier_returns(request.earlier_returns)
  }
}

proof fn stock_is_checked(books: Books, request: Request, row: Stock) {
  require books.today == request.today and books.has_branches(request.branches)
  require books.has_suppliers(request.suppliers) and books.has_parts(request.parts)
  claim books.accepts_stock(row)
    == (rules.is_valid_delivery(request, row) and books.totals.units + row.units <= Int.max_value())
}

proof fn purchase_is_read(before: Books, after: Books, purchases: [Purchase], row: Int) {
  require 0 <= row < purchases.size
  require before.has_purchases(purchases[..row])
    and after.has_added_purchase(before, purchases[row])
  claim after.has_purchases(purchases[..row + 1])
}

proof fn earlier_return_is_read(before: Books, after: Books, request: Request, row: Int) {
  require 0 <= row < request.earlier_returns.size
  require before.has_earlier_returns(request.earlier_returns[..row])
    and after.has_added_earlier_return(before, request.earlier_returns[row])
  claim after.has_earlier_returns(request.earlier_returns[..row + 1])
  claim if before.has_purchases(request.purchases) { after.has_purchases(request.purchases) }
}

proof fn demand_is_read(before: Books, after: Books, demand: [Demand], row: Int) {
  require 0 <= row < demand.size
  require before.has_shelves(demand[..row], []) and after.has_added_demand(before, demand[row])
  require before.has_shelves_for(demand[..row])
  claim after.has_shelves(demand[..row + 1], []) and after.has_shelves_for(demand[..row + 1])
}

proof fn stock_is_read(before: Books, after: Books, demand: [Demand], stock: [Stock], row: Int) {
  require 0 <= row < stock.size
  require before.has_shelves(demand, stock[..row]) and after.has_added_stock(before, stock[row])
  claim after.has_shelves(demand, stock[..row + 1])
}

proof fn accounts_are_complete(books: Books, request: Request) {
  require books.today == request.today
  require books.has_read_up_to(request, :end)
  claim are_accounts_of(books.accounts, request)

  prove every part in request.parts {
    every branch: Text {
      books.accounts.get(part.supplier) is some(account)
        and account.holdings.get(part.number) is some(holding)
        and holding.shelf_of(branch) == books.shelf_of(part.number, branch)
    }
  }
}

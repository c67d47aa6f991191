// All that a request says about one supplier, and what it means for an account to say just that.
import time { Date }
import ./amounts { Money, Percent, allowance_on }
import ./request { Demand, EarlierReturn, Part, Purchase, Request, Stock, Supplier }
import ./rows {
  cents_bought, cents_bought_by, cents_earlier, cents_earlier_by, fee_rate_of, has_bought,
  has_returned, has_supplier, minimum_of, on_order_of, sales_of, units_closing_until, units_held,
  units_in_window, window_of,
}
import ./sharing { Terms, cents_of }
import ./shelves { Shelf, units_due_until, units_in }

pub data Account {
  allowance_percent: Percent,
  extra_allowance: Money,
  purchases: Map<Text, Money> = Map(),   // by branch
  earlier: Map<Text, Money> = Map(),     // what's already gone back, by branch
  holdings: Map<Text, Holding> = Map(),  // by part
}

// The part of the allowance that the branches earned together.
pub fn Account.allowance_on_purchases(self) -> Money {
  allowance_on(@purchases.values().sum(), @allowance_percent)
}

// One part, and each branch's shelf of it.
pub data Holding { terms: Terms, shelves: Map<Text, Shelf> = Map() }

// A branch with no rows for a part has an empty shelf of it.
pub spec fn Holding.shelf_of(self, branch: Str) -> Shelf { @shelves.get(branch) else Shelf {} }

// Whether there's an account for each supplier, and none for any other name.
pub spec fn are_accounts_of(accounts: Map<Text, Account>, request: Request) -> Bool {
  (every name, _ in accounts { has_supplier(request, name) })
    and every supplier in request.suppliers {
      accounts.get(supplier.name) is some(account) and is_account_of(account, request, supplier)
    }
}

// Whether an account holds all that a request says about a supplier and its parts, and no more.
pub spec fn is_account_of(account: Account, request: Request, supplier: Supplier) -> Bool {
  account.allowance_percent == supplier.allowance_percent
    and account.extra_allowance == supplier.extra_allowance
    and are_purchases_of(account.purchases, request.purchases, supplier.name)
    and are_earlier_returns_of(account.earlier, request.earlier_returns, supplier.name)
    and (every number, _ in account.holdings {
      any part in request.parts { part.number == number and part.supplier == supplier.name }
    })
    and (every part in request.parts {
      if part.supplier == supplier.name {
        account.holdings.get(part.number) is some(holding)
          and is_holding_of(holding, request, supplier, part)
      }
    })
}

pub spec fn are_purchases_of(
  amounts: Map<Text, Money>,
  purchases: [Purchase],
  supplier: Str,
) -> Bool {
  amounts.values().sum(amount => amount.units) == cents_bought(purchases, supplier)
    and every branch: Text {
      cents_of(amounts, branch) == cents_bought_by(purchases, supplier, branch)
        and amounts.has(branch) == has_bought(purchases, supplier, branch)
    }
}

pub spec fn are_earlier_returns_of(
  amounts: Map<Text, Money>,
  earlier: [EarlierReturn],
  supplier: Str,
) -> Bool {
  amounts.values().sum(amount => amount.units) == cents_earlier(earlier, supplier)
    and every branch: Text {
      cents_of(amounts, branch) == cents_earlier_by(earlier, supplier, branch)
        and amounts.has(branch) == has_returned(earlier, supplier, branch)
    }
}

pub spec fn is_holding_of(
  holding: Holding,
  request: Request,
  supplier: Supplier,
  part: Part,
) -> Bool {
  are_terms_of(holding.terms, supplier, part) and every branch: Text {
    is_shelf_of(
      holding.shelf_of(branch),
      request.demand,
      request.stock,
      part.number,
      branch,
      window_of(supplier, part),
      request.today,
    )
  }
}

pub spec fn are_terms_of(terms: Terms, supplier: Supplier, part: Part) -> Bool {
  terms.pack_size == part.pack_size
    and terms.pack_cost.units == part.unit_cost.units * part.pack_size
    and terms.restocking_fee.units == fee_rate_of(supplier, part)
}

pub spec fn is_shelf_of(
  shelf: Shelf,
  demand: [Demand],
  stock: [Stock],
  part: Str,
  branch: Str,
  window: Int,
  today: Date,
) -> Bool {
  shelf.minimum == minimum_of(demand, part, branch)
    and shelf.expected_sales == sales_of(demand, part, branch)
    and shelf.on_order == on_order_of(demand, part, branch)
    and shelf.expired + units_in(shelf.lots) == units_held(stock, part, branch)
    and units_in(shelf.lots) == units_in_window(stock, part, branch, window, today)
    and shelf.is_in_order()
    and every day: Date {
      units_due_until(shelf.lots, day)
        == units_closing_until(stock, part, branch, window, today, day)
    }
}

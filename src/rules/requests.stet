// Which requests are accepted.
part of rules

// Whether a request has none of the faults that NOTES.md lists. Its types rule out the others.
pub spec fn is_acceptable(request: Request) -> Bool {
  are_valid_branches(request.branches)
    and are_valid_suppliers(request.suppliers)
    and are_valid_parts(request, request.parts)
    and are_valid_purchases(request, request.purchases)
    and are_valid_earlier_returns(request, request.earlier_returns)
    and is_valid_demand(request, request.demand)
    and is_valid_stock(request, request.stock)
    and has_valid_allowances(request)
    and has_valid_next_plan(request)
    and has_valid_stock_cost(request)
}

pub spec fn are_valid_branches(branches: [Text]) -> Bool {
  every j, name in branches {
    every i in 0..j { branches[i] != name }
  }
}

pub spec fn are_valid_suppliers(suppliers: [Supplier]) -> Bool {
  every j, supplier in suppliers {
    every i in 0..j { suppliers[i].name != supplier.name }
  }
}

pub spec fn are_valid_parts(request: Request, parts: [Part]) -> Bool {
  (every j, part in parts {
    every i in 0..j { parts[i].number != part.number }
  })
    and every part in parts {
      has_supplier(request, part.supplier)
        and part.unit_cost.units * part.pack_size <= Int.max_value()
    }
}

pub spec fn are_valid_purchases(request: Request, purchases: [Purchase]) -> Bool {
  purchases.sum(row => row.amount.units) <= Int.max_value() and every row in purchases {
    request.branches.has(row.branch) and has_supplier(request, row.supplier)
  }
}

pub spec fn are_valid_earlier_returns(request: Request, earlier: [EarlierReturn]) -> Bool {
  earlier.sum(row => row.amount.units) <= Int.max_value() and every row in earlier {
    request.branches.has(row.branch) and has_supplier(request, row.supplier)
  }
}

pub spec fn is_valid_demand(request: Request, demand: [Demand]) -> Bool {
  units_in_demand(demand) <= Int.max_value()
    and (every row in demand {
      request.branches.has(row.branch) and has_part(request, row.part)
    })
    and every j, row in demand {
      every i in 0..j { demand[i].part != row.part or demand[i].branch != row.branch }
    }
}

pub spec fn is_valid_stock(request: Request, stock: [Stock]) -> Bool {
  units_in_demand(request.demand) + stock.sum(row => row.units) <= Int.max_value()
    and every row in stock { is_valid_delivery(request, row) }
}

pub spec fn is_valid_delivery(request: Request, row: Stock) -> Bool {
  request.branches.has(row.branch) and row.received <= request.today and any part in request.parts {
    any supplier in request.suppliers {
      part.number == row.part
        and supplier.name == part.supplier
        and has_valid_window(row, window_of(supplier, part))
    }
  }
}

pub spec fn has_valid_window(row: Stock, window: Int) -> Bool {
  days_left(row, window, Date { year: 9999, month: 12, day: 31 }) <= 0
}

pub spec fn has_valid_allowances(request: Request) -> Bool {
  request.suppliers.sum(supplier => allowance_of(request, supplier)) <= Int.max_value()
}

pub spec fn has_valid_next_plan(request: Request) -> Bool {
  next_plan = request.next_plan else return true
  next_plan > request.today
}

pub spec fn has_valid_stock_cost(request: Request) -> Bool {
  request.next_plan is none or cents_in_stock(request.parts, request.stock) <= Int.max_value()
}

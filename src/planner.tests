import ./amounts { Money }
import ./request { Demand, Part, Purchase, Stock, Supplier }
import ./samples { empty_shelves, march }

test "with no stock, every supplier and branch is still listed" {
  expect make_plan(empty_shelves()) == Plan {
    today: march(20),
    transfers: [],
    return_lists: [ReturnList { supplier: "Acme", allowance: 0, used: 0, shares: [], returns: [] }],
    credits: [Credit { branch: "Leeds" }, Credit { branch: "York" }],
  }
}

// Leeds has 40 belts from Acme and 3 pumps from Bolt, and has bought 1,000.00 from each.
fn two_suppliers() -> Request {
  var request = empty_shelves()
  request.suppliers.push(Supplier { name: "Bolt", allowance_percent: 20, return_window_days: 30 })
  request.parts.push(Part { number: "pump", supplier: "Bolt", unit_cost: 45, pack_size: 1 })
  for (supplier, part, units) in [("Acme", "belt", 40), ("Bolt", "pump", 3)] {
    request.purchases.push(Purchase { branch: "Leeds", supplier, amount: 1000 })
    request.stock.push(Stock { branch: "Leeds", part, units, received: march(15) })
  }

  request
}

test "one supplier's spare allowance isn't spent on another's parts" {
  lists = make_plan(two_suppliers()).return_lists
  expect lists.map(list => (list.allowance, list.used)) == [(50, 50), (200, 135)]
}

test "a branch's credit covers all of its suppliers" {
  expect make_plan(two_suppliers()).credits
    == [Credit { branch: "Leeds", cost: 185, fee: 7.50, credit: 177.50 }, Credit { branch: "York" }]
}

test "the largest totals that are accepted are planned without overflow" {
  most = Int.max_value()
  var request = empty_shelves()
  request.suppliers[0].allowance_percent = 100
  request.parts[0].unit_cost = each(0, 0.01, 1_000_000)
  request.parts[0].pack_size = each(1, 7, 1_000_000_000)
  request.purchases = [Purchase { branch: "York", supplier: "Acme", amount: Money.units(most) }]
  request.stock = [Stock { branch: "Leeds", part: "belt", units: most - 5, received: march(20) }]
  request.demand = [Demand { branch: "York", part: "belt", minimum: 5 }]
  plan = make_plan(request)
  expect plan.transfers == [Transfer { part: "belt", from: "Leeds", to: "York", units: 5 }]
  expect plan.credits[0].cost == plan.return_lists[0].used
    and plan.return_lists[0].returns.size == 1
}

import ./gathering { gather }
import ./request { Demand, Purchase, Request, Stock }
import ./samples { empty_shelves, march }

// Leeds has 21 belts, which cost 10.00 for a pack of four. Acme allows 5% of purchases.
fn settled(leeds_bought: Money, york_bought: Money, demand: [Demand] = []) -> Settlement {
  request = Request {
    ..empty_shelves(),
    purchases: [
      Purchase { branch: "York", supplier: "Acme", amount: york_bought },
      Purchase { branch: "Leeds", supplier: "Acme", amount: leeds_bought },
    ],
    stock: [Stock { branch: "Leeds", part: "belt", units: 21, received: march(15) }],
    demand: copy demand,
  }

  settle("Acme", gather(request)["Acme"])
}

test "stock is moved first, and whole packs of what's left go back, down to the minimum" {
  demand = [
    Demand { branch: "Leeds", part: "belt", minimum: 3 },
    Demand { branch: "York", part: "belt", expected_sales: 7 },
  ]
  settlement = settled(1000, 0, demand)
  expect settlement.transfers == [Transfer { part: "belt", from: "Leeds", to: "York", units: 7 }]
  expect settlement.list.returns == [
    Return {
      branch: "Leeds",
      part: "belt",
      return_by: march(25),
      packs: 2,
      units: 8,
      cost: 20,
      fee: 3,
      credit: 17,
    },
  ]
}

test "a branch with nothing to return passes its allowance on" {
  list = settled(200, 500).list
  expect (list.allowance, list.used) == (35, 30)
  expect list.shares == [
    Share { branch: "Leeds", earned: 10, used: 30 },
    Share { branch: "York", earned: 25, used: 0 },
  ]
}

test "the cents that rounding takes from the branches are pooled" {
  list = settled(100.10, 99.90).list
  expect list.shares.map(each => each.earned) == [5, 4.99]
  expect (list.allowance, list.used) == (10, 10)
}

test "nothing goes back if a pack is a cent over the allowance" {
  expect settled(199.99, 0).list.returns == []
}

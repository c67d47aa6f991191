import ./amounts { Money }
import ./plan { LeftoverTotal, Share, Shortage }
import ./request { Purchase, Stock }
import ./samples {
  add_earlier, buy, date, empty_shelves, left_over, march, price, receive, returned, sent,
  three_branches, want,
}

test "with no stock, every supplier and branch is still listed" {
  expect make_plan(empty_shelves()) == Plan {
    today: march(20),
    transfers: [],
    return_lists: [ReturnList { supplier: "Acme", allowance: 0, used: 0, shares: [], returns: [] }],
    credits: [Credit { branch: "Leeds" }, Credit { branch: "York" }],
  }
}

// Leeds has 40 belts from Acme and 3 pumps from Bolt, and has bought 1,000.00 from each.
fn two_suppliers() -> Request {
  var request = empty_shelves()
  request.suppliers.push(Supplier { name: "Bolt", allowance_percent: 20, return_window_days: 30 })
  request.parts.push(Part { number: "pump", supplier: "Bolt", unit_cost: 45, pack_size: 1 })
  for (supplier, part, units) in [("Acme", "belt", 40), ("Bolt", "pump", 3)] {
    request.purchases.push(Purchase { branch: "Leeds", supplier, amount: 1000 })
    request.stock.push(Stock { branch: "Leeds", part, units, received: march(15) })
  }

  request
}

test "one supplier's spare allowance isn't spent on another's parts" {
  lists = make_plan(two_suppliers()).return_lists
  expect lists.map(list => (list.allowance, list.used)) == [(50, 50), (200, 135)]
}

test "a branch's credit covers all of its suppliers" {
  expect make_plan(two_suppliers()).credits
    == [Credit { branch: "Leeds", cost: 185, fee: 7.50, credit: 177.50 }, Credit { branch: "York" }]
}

test "the largest totals that are accepted are planned without overflow" {
  most = Int.max_value()
  var request = empty_shelves()
  request.suppliers[0].allowance_percent = 100
  request.parts[0].unit_cost = each(0, 0.01, 1_000_000)
  request.parts[0].pack_size = each(1, 7, 1_000_000_000)
  request.purchases = [Purchase { branch: "York", supplier: "Acme", amount: Money.units(most) }]
  request.stock = [Stock { branch: "Leeds", part: "belt", units: most - 5, received: march(20) }]
  want(edit request, "York", "belt", minimum: 5)
  plan = make_plan(request)
  expect plan.transfers == [Transfer { part: "belt", from: "Leeds", to: "York", units: 5 }]
  expect plan.credits[0].cost == plan.return_lists[0].used
  expect plan.return_lists[0].returns.size == if request.parts[0].unit_cost == 0 { 0 } else { 1 }
}

// Hull, Leeds and York each earned 100.00 of Acme's 300.00.
fn equal_earnings() -> Request {
  var request = Request { ..three_branches(), next_plan: none }
  for branch in ["Hull", "Leeds", "York"] { buy(edit request, branch, 2000) }
  request
}

test "a pack with a 100% fee leaves the allowance to one that brings credit" {
  var request = equal_earnings()
  price(edit request, "belt", 300, fee: 100)
  receive(edit request, "York", 1, "belt", "2026-03-25")
  price(edit request, "pump", 300)
  receive(edit request, "York", 1, "pump", "2026-03-26")
  plan = make_plan(request)
  expect returned(plan) == ["York 1 pump by 2027-03-26"]
  expect plan.credits[2] == Credit { branch: "York", cost: 300, credit: 300 }
}

test "a part that costs nothing is transferred, but doesn't go back" {
  var request = equal_earnings()
  price(edit request, "clip", 0)
  receive(edit request, "York", 5, "clip", "2026-09-01")
  want(edit request, "Hull", "clip", minimum: 2)
  plan = make_plan(request)
  expect plan.transfers == [Transfer { part: "clip", from: "York", to: "Hull", units: 2 }]
  expect returned(plan) == []
}

test "a supplier's 100% fee keeps its parts, and their branch's earnings are pooled" {
  var request = equal_earnings()
  request.suppliers[0].restocking_fee_percent = 100
  receive(edit request, "Hull", 1, "belt", "2026-03-25")
  price(edit request, "pump", 300, fee: 10)
  receive(edit request, "York", 1, "pump", "2026-09-01")
  expect returned(make_plan(request)) == ["York 1 pump by 2027-09-01"]
}

test "a pack still goes back if it's only rounding that leaves no credit" {
  var request = equal_earnings()
  price(edit request, "clip", 0.01, fee: each(50, 99.9999))
  receive(edit request, "York", 1, "clip", "2026-09-01")
  expect make_plan(request).credits[2] == Credit { branch: "York", cost: 0.01, fee: 0.01 }
}

test "what's left of the allowance goes to the most urgent pack that has earnings, then the pool" {
  var request = equal_earnings()
  add_earlier(edit request, "York", 200)
  price(edit request, "belt", 80)
  receive(edit request, "Hull", 1, "belt", "2026-09-01")
  price(edit request, "hose", 70)
  receive(edit request, "Leeds", 1, "hose", "2026-06-01")
  price(edit request, "pump", 30)
  receive(edit request, "York", 1, "pump", "2026-03-25")
  plan = make_plan(request)
  expect returned(plan) == ["Leeds 1 hose by 2027-06-01", "York 1 pump by 2027-03-25"]
  expect plan.return_lists[0].used == 100
}

test "a branch that has used its earnings waits for the pool, however urgent its pack" {
  var request = equal_earnings()
  add_earlier(edit request, "York", 200)
  price(edit request, "belt", 80)
  receive(edit request, "Hull", 1, "belt", "2026-09-01")
  price(edit request, "pump", 80)
  receive(edit request, "York", 1, "pump", "2026-03-25")
  expect returned(make_plan(request)) == ["Hull 1 belt by 2027-09-01"]
}

test "a branch's earlier returns are added up, and taken from its earnings" {
  var request = equal_earnings()
  add_earlier(edit request, "Hull", 30)
  add_earlier(edit request, "Hull", 40)
  price(edit request, "belt", 50)
  receive(edit request, "Hull", 1, "belt", "2026-09-01")
  price(edit request, "pump", 50)
  receive(edit request, "York", 5, "pump", "2026-03-25")
  plan = make_plan(request)
  expect returned(plan) == ["York 4 pump by 2027-03-25"]
  expect plan.return_lists[0].shares[0] == Share { branch: "Hull", earned: 100, earlier: 70 }
}

test "nothing goes back once the allowance is used up" {
  var request = equal_earnings()
  earlier: Money = each(299.99, 300, 300.01, Money.units(Int.max_value()))
  add_earlier(edit request, "York", earlier)
  price(edit request, "clip", 0.01)
  receive(edit request, "Hull", 5, "clip", "2026-09-01")
  expect returned(make_plan(request))
    == if earlier < 300 { ["Hull 1 clip by 2027-09-01"] } else { [] }
}

test "earlier returns count against their own supplier alone, and give their branch a share" {
  var request = two_suppliers()
  add_earlier(edit request, "York", 110, supplier: "Bolt")
  add_earlier(edit request, "York", 0)
  lists = make_plan(request).return_lists
  expect lists.map(list => (list.allowance, list.earlier, list.used))
    == [(50, 0, 50), (200, 110, 90)]
  expect lists.map(list => list.shares[1])
    == [Share { branch: "York" }, Share { branch: "York", earlier: 110 }]
}

// York has a minimum of one belt. It holds one that has five days left, and a newer one.
fn with_spare_belt(bought: Money) -> Request {
  var request = three_branches()
  buy(edit request, "York", bought)
  receive(edit request, "York", 1, "belt", "2026-03-25")
  receive(edit request, "York", 1, "belt", "2026-09-01")
  want(edit request, "York", "belt", minimum: 1)
  request
}

test "a pack that would lapse goes back before one that can wait" {
  var request = with_spare_belt(2000)
  receive(edit request, "York", 1, "pump", "2026-03-26")
  expect returned(make_plan(request)) == ["York 1 pump by 2027-03-26"]
  expect left_over(make_plan(request)) == ["York 1 belt waiting until 2027-09-01"]
  expect returned(make_plan(Request { ..request, next_plan: none }))
    == ["York 1 pump by 2027-03-26"]
}

test "a spare pack isn't dated by a unit that its branch keeps" {
  var request = with_spare_belt(4000)
  receive(edit request, "York", 1, "pump", "2026-03-26")
  request.next_plan = each(request.next_plan, none)
  expect returned(make_plan(request)) == ["York 1 pump by 2027-03-26", "York 1 belt by 2027-09-01"]
}

test "a pack that would lapse is sent before one that can wait" {
  var request = with_spare_belt(0)
  receive(edit request, "Leeds", 1, "belt", "2026-03-26")
  want(edit request, "Hull", "belt", minimum: 1)
  plan = make_plan(request)
  expect plan.transfers == [Transfer { part: "belt", from: "Leeds", to: "Hull", units: 1 }]
  expect left_over(plan) == ["York 1 belt waiting until 2027-09-01"]
}

test "a return list's packs are counted off from the newest unit" {
  var request = three_branches()
  buy(edit request, "York", 8000)
  price(edit request, "belt", 100, pack_size: 2)
  receive(edit request, "York", 3, "belt", "2026-03-25")
  receive(edit request, "York", 2, "belt", "2026-04-01")
  receive(edit request, "York", 3, "belt", "2026-09-01")
  want(edit request, "York", "belt", minimum: 3)
  expect returned(make_plan(request)) == ["York 1 belt by 2027-04-01", "York 1 belt by 2027-09-01"]
  expect left_over(make_plan(request)) == ["York 1 belt loose"]

  request.purchases[0].amount = 4000
  expect returned(make_plan(request)) == ["York 1 belt by 2027-04-01"]
  expect left_over(make_plan(request))
    == ["York 2 belt waiting until 2027-09-01", "York 1 belt loose"]
}

test "no branch earns any of an extra allowance, and earlier returns count against it" {
  var request = three_branches()
  request.suppliers[0].extra_allowance = 150
  receive(edit request, "York", 2, "pump", "2026-03-26")
  plan = make_plan(request)
  expect plan.return_lists[0].allowance == 150
  expect plan.return_lists[0].shares == [Share { branch: "York", earned: 0, used: 100 }]
  expect left_over(plan) == ["York 1 pump lapsing until 2027-03-26"]

  add_earlier(edit request, "Hull", 50)
  expect returned(make_plan(request)) == ["York 1 pump by 2027-03-26"]
  request.earlier_returns[0].amount = 50.01
  expect returned(make_plan(request)) == []
}

test "the largest extra allowances that are accepted are credited without overflow" {
  most = Int.max_value()
  var request = Request { ..two_suppliers(), purchases: [] }
  for at, cents in [most / 2, most - most / 2] {
    request.suppliers[at].extra_allowance = Money.units(cents)
    request.parts[at].unit_cost = Money.units(cents)
    request.parts[at].pack_size = 1
  }

  expect make_plan(request).credits[0].cost == Money.units(most)
  request.suppliers[0].extra_allowance += 0.01
  expect make_plan(request) fails Refusal { list: "suppliers", row: 1, reason: :too_large }
}

test "when packs tie, the branch whose name comes first takes the whole pool" {
  var request = three_branches()
  buy(edit request, "York", 2000)
  buy(edit request, "Leeds", 18_000)
  receive(edit request, "Hull", 10, "belt", "2026-03-26")
  receive(edit request, "York", 10, "belt", "2026-03-26")
  plan = make_plan(request)
  expect returned(plan) == ["Hull 9 belt by 2027-03-26", "York 1 belt by 2027-03-26"]
  expect plan.credits.map(total => total.credit) == [900, 0, 100]
  expect left_over(plan)
    == ["Hull 1 belt lapsing until 2027-03-26", "York 9 belt lapsing until 2027-03-26"]
}

test "when a branch's packs tie, the part whose number comes first goes back" {
  var request = three_branches()
  buy(edit request, "York", 2000)
  receive(edit request, "York", 1, "pump", "2026-03-26")
  receive(edit request, "York", 1, "belt", "2026-03-26")
  plan = make_plan(request)
  expect returned(plan) == ["York 1 belt by 2027-03-26"]
  expect left_over(plan) == ["York 1 pump lapsing until 2027-03-26"]
}

test "when senders tie, the branch whose name comes first sends all that it can" {
  var request = three_branches()
  receive(edit request, "York", 2, "belt", "2026-03-26")
  receive(edit request, "Leeds", 2, "belt", "2026-03-26")
  want(edit request, "Hull", "belt", minimum: 3)
  plan = make_plan(request)
  expect sent(plan) == ["Leeds to Hull: 2", "York to Hull: 1"]
  expect left_over(plan) == ["York 1 belt lapsing until 2027-03-26"]
}

test "scarce stock goes to the largest shortfall, even if another branch's shelf is empty" {
  var request = three_branches()
  receive(edit request, "York", 5, "belt", "2026-09-01")
  receive(edit request, "Hull", 15, "belt", "2026-09-01")
  want(edit request, "Hull", "belt", minimum: 20)
  want(edit request, "Leeds", "belt", minimum: 2, expected_sales: 1)
  plan = make_plan(request)
  expect plan.transfers == [Transfer { part: "belt", from: "York", to: "Hull", units: 5 }]
  expect plan.outlook?.shortages
    == [Shortage { supplier: "Acme", branch: "Leeds", part: "belt", units: 3, below_minimum: 2 }]
}

test "once a branch has returned more than it earned, a grant goes to others' earnings first" {
  var request = three_branches()
  buy(edit request, "Hull", 2000)
  add_earlier(edit request, "York", 100)
  receive(edit request, "Hull", 1, "belt", "2026-09-01")
  receive(edit request, "York", 1, "pump", "2026-03-26")
  expect returned(make_plan(request)) == []
  expect make_plan(request).outlook?.totals
    == [LeftoverTotal { supplier: "Acme", lapsing: 100, waiting: 100 }]

  request.suppliers[0].extra_allowance = 100
  expect returned(make_plan(request)) == ["Hull 1 belt by 2027-09-01"]
  expect left_over(make_plan(request)) == ["York 1 pump lapsing until 2027-03-26"]

  request.suppliers[0].extra_allowance = 200
  expect returned(make_plan(request)) == ["Hull 1 belt by 2027-09-01", "York 1 pump by 2027-03-26"]
}

test "a fee is rounded on each line, and packs share a line if they have the same last day" {
  var request = three_branches()
  buy(edit request, "York", 2000)
  price(edit request, "belt", 10.05)
  request.suppliers[0].restocking_fee_percent = 10
  receive(edit request, "York", 1, "belt", "2026-09-01")
  receive(edit request, "York", 1, "belt", "2026-09-02")
  apart = make_plan(request)
  expect apart.return_lists[0].returns.map(line => line.fee) == [1.01, 1.01]
  expect apart.credits[2] == Credit { branch: "York", cost: 20.10, fee: 2.02, credit: 18.08 }

  request.stock[1].received = date("2026-09-01")
  together = make_plan(request)
  expect together.return_lists[0].returns.map(line => line.fee) == [2.01]
  expect together.credits[2] == Credit { branch: "York", cost: 20.10, fee: 2.01, credit: 18.09 }
}

import ./amounts { Count, Money, Percent }
import ./plan { LeftoverTotal, Share, Shortage }
import ./request { Demand, EarlierReturn, Name, Part, Purchase, Stock, Supplier }
import ./samples { empty_shelves, march }

test "with no stock, every supplier and branch is still listed" {
  expect make_plan(empty_shelves()) == Plan {
    today: march(20),
    transfers: [],
    return_lists: [ReturnList { supplier: "Acme", allowance: 0, used: 0, shares: [], returns: [] }],
    credits: [Credit { branch: "Leeds" }, Credit { branch: "York" }],
  }
}

// Leeds has 40 belts from Acme and 3 pumps from Bolt, and has bought 1,000.00 from each.
fn two_suppliers() -> Request {
  var request = empty_shelves()
  request.suppliers.push(Supplier { name: "Bolt", allowance_percent: 20, return_window_days: 30 })
  request.parts.push(Part { number: "pump", supplier: "Bolt", unit_cost: 45, pack_size: 1 })
  for (supplier, part, units) in [("Acme", "belt", 40), ("Bolt", "pump", 3)] {
    request.purchases.push(Purchase { branch: "Leeds", supplier, amount: 1000 })
    request.stock.push(Stock { branch: "Leeds", part, units, received: march(15) })
  }

  request
}

test "one supplier's spare allowance isn't spent on another's parts" {
  lists = make_plan(two_suppliers()).return_lists
  expect lists.map(list => (list.allowance, list.used)) == [(50, 50), (200, 135)]
}

test "a branch's credit covers all of its suppliers" {
  expect make_plan(two_suppliers()).credits
    == [Credit { branch: "Leeds", cost: 185, fee: 7.50, credit: 177.50 }, Credit { branch: "York" }]
}

test "the largest totals that are accepted are planned without overflow" {
  most = Int.max_value()
  var request = empty_shelves()
  request.suppliers[0].allowance_percent = 100
  request.parts[0].unit_cost = each(0, 0.01, 1_000_000)
  request.parts[0].pack_size = each(1, 7, 1_000_000_000)
  request.purchases = [Purchase { branch: "York", supplier: "Acme", amount: Money.units(most) }]
  request.stock = [Stock { branch: "Leeds", part: "belt", units: most - 5, received: march(20) }]
  request.demand = [Demand { branch: "York", part: "belt", minimum: 5 }]
  plan = make_plan(request)
  expect plan.transfers == [Transfer { part: "belt", from: "Leeds", to: "York", units: 5 }]
  expect plan.credits[0].cost == plan.return_lists[0].used
  expect plan.return_lists[0].returns.size == if request.parts[0].unit_cost == 0 { 0 } else { 1 }
}

// Hull, Leeds and York each earned 100.00 of Acme's 300.00. It's March 20, 2027.
fn three_branches() -> Request {
  branches: List<Name> = ["Hull", "Leeds", "York"]
  Request {
    today: march(20),
    branches,
    suppliers: [Supplier { name: "Acme", allowance_percent: 5, return_window_days: 365 }],
    parts: [],
    purchases: branches.map(branch => Purchase { branch, supplier: "Acme", amount: 2000 }),
    stock: [],
    demand: [],
  }
}

// Gives a branch packs of one unit, of a part that no other branch holds.
fn Request.hold(
  edit self,
  branch: Str,
  part: Str,
  cost: Money,
  due: Str,
  packs: Count = 1,
  fee: Percent? = none,
) {
  @parts.push(Part {
    number: part,
    supplier: "Acme",
    unit_cost: cost,
    pack_size: 1,
    restocking_fee_percent: fee,
  })

  received = Date.parse(due)?.plus_days(-365) else panic("that's a date")
  @stock.push(Stock { branch, part, units: packs, received })
}

fn Request.add_earlier(edit self, branch: Str, amount: Money, supplier: Str = "Acme") {
  @earlier_returns.push(EarlierReturn { branch, supplier, amount })
}

fn Plan.returned(self) -> List<Text> {
  @return_lists[0].returns.map(line => "{line.branch} {line.packs} {line.part}")
}

test "a pack with a 100% fee leaves the allowance to one that brings credit" {
  var request = three_branches()
  request.hold("York", "belt", 300, "2027-03-25", fee: 100)
  request.hold("York", "pump", 300, "2027-03-26")
  plan = make_plan(request)
  expect plan.returned() == ["York 1 pump"]
  expect plan.credits[2] == Credit { branch: "York", cost: 300, credit: 300 }
}

test "a part that costs nothing is transferred, but doesn't go back" {
  var request = three_branches()
  request.hold("York", "clip", 0, "2027-09-01", packs: 5)
  request.demand = [Demand { branch: "Hull", part: "clip", minimum: 2 }]
  plan = make_plan(request)
  expect plan.transfers == [Transfer { part: "clip", from: "York", to: "Hull", units: 2 }]
  expect plan.returned() == []
}

test "a supplier's 100% fee keeps its parts, and their branch's earnings are pooled" {
  var request = three_branches()
  request.suppliers[0].restocking_fee_percent = 100
  request.hold("Hull", "belt", 100, "2027-03-25")
  request.hold("York", "pump", 300, "2027-09-01", fee: 10)
  expect make_plan(request).returned() == ["York 1 pump"]
}

test "a pack still goes back if it's only rounding that leaves no credit" {
  var request = three_branches()
  request.hold("York", "clip", 0.01, "2027-09-01", fee: each(50, 99.9999))
  expect make_plan(request).credits[2] == Credit { branch: "York", cost: 0.01, fee: 0.01 }
}

test "what's left of the allowance goes to the most urgent pack that has earnings, then the pool" {
  var request = three_branches()
  request.add_earlier("York", 200)
  request.hold("Hull", "belt", 80, "2027-09-01")
  request.hold("Leeds", "hose", 70, "2027-06-01")
  request.hold("York", "pump", 30, "2027-03-25")
  plan = make_plan(request)
  expect plan.returned() == ["Leeds 1 hose", "York 1 pump"]
  expect plan.return_lists[0].used == 100
}

test "a branch that has used its earnings waits for the pool, however urgent its pack" {
  var request = three_branches()
  request.add_earlier("York", 200)
  request.hold("Hull", "belt", 80, "2027-09-01")
  request.hold("York", "pump", 80, "2027-03-25")
  expect make_plan(request).returned() == ["Hull 1 belt"]
}

test "a branch's earlier returns are added up, and taken from its earnings" {
  var request = three_branches()
  request.add_earlier("Hull", 30)
  request.add_earlier("Hull", 40)
  request.hold("Hull", "belt", 50, "2027-09-01")
  request.hold("York", "pump", 50, "2027-03-25", packs: 5)
  plan = make_plan(request)
  expect plan.returned() == ["York 4 pump"]
  expect plan.return_lists[0].shares[0] == Share { branch: "Hull", earned: 100, earlier: 70 }
}

test "nothing goes back once the allowance is used up" {
  var request = three_branches()
  earlier: Money = each(299.99, 300, 300.01, Money.units(Int.max_value()))
  request.add_earlier("York", earlier)
  request.hold("Hull", "clip", 0.01, "2027-09-01", packs: 5)
  expect make_plan(request).returned() == if earlier < 300 { ["Hull 1 clip"] } else { [] }
}

test "earlier returns count against their own supplier alone, and give their branch a share" {
  var request = two_suppliers()
  request.add_earlier("York", 110, supplier: "Bolt")
  request.add_earlier("York", 0)
  lists = make_plan(request).return_lists
  expect lists.map(list => (list.allowance, list.earlier, list.used))
    == [(50, 0, 50), (200, 110, 90)]
  expect lists.map(list => list.shares[1])
    == [Share { branch: "York" }, Share { branch: "York", earlier: 110 }]
}

fn day(text: Str) -> Date { Date.parse(text) else panic("that's a date") }

// Belts and pumps cost 100.00, in packs of one. Nobody holds any, and only York has bought from
// Acme.
fn york_bought(amount: Money) -> Request {
  numbers: List<Name> = ["belt", "pump"]
  Request {
    ..three_branches(),
    next_plan: day("2027-04-20"),
    parts: numbers.map(number => Part { number, supplier: "Acme", unit_cost: 100, pack_size: 1 }),
    purchases: [Purchase { branch: "York", supplier: "Acme", amount }],
  }
}

fn Request.receive(edit self, branch: Str, units: Count, part: Str, received: Str) {
  @stock.push(Stock { branch, part, units, received: day(received) })
}

// York has a minimum of one belt. It holds one that has five days left, and a newer one.
fn with_spare_belt(bought: Money) -> Request {
  var request = york_bought(bought)
  request.receive("York", 1, "belt", "2026-03-25")
  request.receive("York", 1, "belt", "2026-09-01")
  request.demand.push(Demand { branch: "York", part: "belt", minimum: 1 })
  request
}

fn Plan.due(self) -> List<Text> {
  @return_lists[0].returns.map(line => "{line.branch} {line.packs} {line.part} by {line.return_by}")
}

fn Plan.left_over(self) -> List<Text> {
  outlook = @outlook else panic("the request has a next plan")
  outlook.leftovers.map(line => {
    until = line.return_by.map(last => " until {last}") else ""
    "{line.branch} {line.units} {line.part} {line.reason.name}{until}"
  })
}

test "a pack that would lapse goes back before one that can wait" {
  var request = with_spare_belt(2000)
  request.receive("York", 1, "pump", "2026-03-26")
  expect make_plan(request).due() == ["York 1 pump by 2027-03-26"]
  expect make_plan(request).left_over() == ["York 1 belt waiting until 2027-09-01"]
  expect make_plan(Request { ..request, next_plan: none }).due() == ["York 1 pump by 2027-03-26"]
}

test "a spare pack isn't dated by a unit that its branch keeps" {
  var request = with_spare_belt(4000)
  request.receive("York", 1, "pump", "2026-03-26")
  request.next_plan = each(request.next_plan, none)
  expect make_plan(request).due() == ["York 1 pump by 2027-03-26", "York 1 belt by 2027-09-01"]
}

test "a pack that would lapse is sent before one that can wait" {
  var request = with_spare_belt(0)
  request.receive("Leeds", 1, "belt", "2026-03-26")
  request.demand.push(Demand { branch: "Hull", part: "belt", minimum: 1 })
  plan = make_plan(request)
  expect plan.transfers == [Transfer { part: "belt", from: "Leeds", to: "Hull", units: 1 }]
  expect plan.left_over() == ["York 1 belt waiting until 2027-09-01"]
}

test "a return list's packs are counted off from the newest unit" {
  var request = york_bought(8000)
  request.parts[0].pack_size = 2
  request.receive("York", 3, "belt", "2026-03-25")
  request.receive("York", 2, "belt", "2026-04-01")
  request.receive("York", 3, "belt", "2026-09-01")
  request.demand = [Demand { branch: "York", part: "belt", minimum: 3 }]
  expect make_plan(request).due() == ["York 1 belt by 2027-04-01", "York 1 belt by 2027-09-01"]
  expect make_plan(request).left_over() == ["York 1 belt loose"]

  request.purchases[0].amount = 4000
  expect make_plan(request).due() == ["York 1 belt by 2027-04-01"]
  expect make_plan(request).left_over()
    == ["York 2 belt waiting until 2027-09-01", "York 1 belt loose"]
}

test "no branch earns any of an extra allowance, and earlier returns count against it" {
  var request = Request { ..york_bought(0), purchases: [] }
  request.suppliers[0].extra_allowance = 150
  request.receive("York", 2, "pump", "2026-03-26")
  plan = make_plan(request)
  expect plan.return_lists[0].allowance == 150
  expect plan.return_lists[0].shares == [Share { branch: "York", earned: 0, used: 100 }]
  expect plan.left_over() == ["York 1 pump lapsing until 2027-03-26"]

  request.add_earlier("Hull", 50)
  expect make_plan(request).returned() == ["York 1 pump"]
  request.earlier_returns[0].amount = 50.01
  expect make_plan(request).returned() == []
}

test "the largest extra allowances that are accepted are credited without overflow" {
  most = Int.max_value()
  var request = Request { ..two_suppliers(), purchases: [] }
  for at, cents in [most / 2, most - most / 2] {
    request.suppliers[at].extra_allowance = Money.units(cents)
    request.parts[at].unit_cost = Money.units(cents)
    request.parts[at].pack_size = 1
  }

  expect make_plan(request).credits[0].cost == Money.units(most)
  request.suppliers[0].extra_allowance += 0.01
  expect make_plan(request) fails Refusal { list: "suppliers", row: 1, reason: :too_large }
}

test "a transfer is on order while it's on the road, and then keeps its delivery date" {
  var request = Request { ..york_bought(0), purchases: [] }
  request.demand = [Demand { branch: "Hull", part: "belt", minimum: 2, on_order: 2 }]
  expect make_plan(request).outlook?.shortages == []

  request.today = day("2027-04-20")
  request.next_plan = day("2027-05-20")
  request.demand = []
  request.receive("Hull", 2, "belt", "2025-01-10")
  request.purchases = [Purchase { branch: "Hull", supplier: "Acme", amount: 4000 }]
  expect make_plan(request).returned() == []
  expect make_plan(request).left_over() == ["Hull 2 belt expired"]
}

test "when packs tie, the branch whose name comes first takes the whole pool" {
  var request = york_bought(2000)
  request.purchases.push(Purchase { branch: "Leeds", supplier: "Acme", amount: 18_000 })
  request.receive("Hull", 10, "belt", "2026-03-26")
  request.receive("York", 10, "belt", "2026-03-26")
  plan = make_plan(request)
  expect plan.due() == ["Hull 9 belt by 2027-03-26", "York 1 belt by 2027-03-26"]
  expect plan.credits.map(total => total.credit) == [900, 0, 100]
  expect plan.left_over()
    == ["Hull 1 belt lapsing until 2027-03-26", "York 9 belt lapsing until 2027-03-26"]
}

test "when a branch's packs tie, the part whose number comes first goes back" {
  var request = york_bought(2000)
  request.receive("York", 1, "pump", "2026-03-26")
  request.receive("York", 1, "belt", "2026-03-26")
  plan = make_plan(request)
  expect plan.due() == ["York 1 belt by 2027-03-26"]
  expect plan.left_over() == ["York 1 pump lapsing until 2027-03-26"]
}

test "when senders tie, the branch whose name comes first sends all that it can" {
  var request = Request { ..york_bought(0), purchases: [] }
  request.receive("York", 2, "belt", "2026-03-26")
  request.receive("Leeds", 2, "belt", "2026-03-26")
  request.demand = [Demand { branch: "Hull", part: "belt", minimum: 3 }]
  plan = make_plan(request)
  expect plan.transfers.map(move => (move.from, move.to, move.units))
    == [("Leeds", "Hull", 2), ("York", "Hull", 1)]
  expect plan.left_over() == ["York 1 belt lapsing until 2027-03-26"]
}

test "scarce stock goes to the largest shortfall, even if another branch's shelf is empty" {
  var request = Request { ..york_bought(0), purchases: [] }
  request.receive("York", 5, "belt", "2026-09-01")
  request.receive("Hull", 15, "belt", "2026-09-01")
  request.demand = [
    Demand { branch: "Hull", part: "belt", minimum: 20 },
    Demand { branch: "Leeds", part: "belt", minimum: 2, expected_sales: 1 },
  ]
  plan = make_plan(request)
  expect plan.transfers == [Transfer { part: "belt", from: "York", to: "Hull", units: 5 }]
  expect plan.outlook?.shortages
    == [Shortage { supplier: "Acme", branch: "Leeds", part: "belt", units: 3, below_minimum: 2 }]
}

test "once a branch has returned more than it earned, a grant goes to others' earnings first" {
  var request = york_bought(0)
  request.purchases = [Purchase { branch: "Hull", supplier: "Acme", amount: 2000 }]
  request.add_earlier("York", 100)
  request.receive("Hull", 1, "belt", "2026-09-01")
  request.receive("York", 1, "pump", "2026-03-26")
  expect make_plan(request).due() == []
  expect make_plan(request).outlook?.totals
    == [LeftoverTotal { supplier: "Acme", lapsing: 100, waiting: 100 }]

  request.suppliers[0].extra_allowance = 100
  expect make_plan(request).due() == ["Hull 1 belt by 2027-09-01"]
  expect make_plan(request).left_over() == ["York 1 pump lapsing until 2027-03-26"]

  request.suppliers[0].extra_allowance = 200
  expect make_plan(request).due() == ["Hull 1 belt by 2027-09-01", "York 1 pump by 2027-03-26"]
}

test "a fee is rounded on each line, and packs share a line if they have the same last day" {
  var request = york_bought(2000)
  request.parts[0].unit_cost = 10.05
  request.suppliers[0].restocking_fee_percent = 10
  request.receive("York", 1, "belt", "2026-09-01")
  request.receive("York", 1, "belt", "2026-09-02")
  apart = make_plan(request)
  expect apart.return_lists[0].returns.map(line => line.fee) == [1.01, 1.01]
  expect apart.credits[2] == Credit { branch: "York", cost: 20.10, fee: 2.02, credit: 18.08 }

  request.stock[1].received = day("2026-09-01")
  together = make_plan(request)
  expect together.return_lists[0].returns.map(line => line.fee) == [2.01]
  expect together.credits[2] == Credit { branch: "York", cost: 20.10, fee: 2.01, credit: 18.09 }
}

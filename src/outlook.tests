import ./amounts { Money }
import ./planner { make_plan }
import ./request { Demand, Purchase, Request, Stock, Supplier }

fn day(text: Str) -> Date { Date.parse(text) else panic("that's a date") }

// Acme's one part costs 10.00. Each of York's lots is its units, and the last day of their window.
fn york_holds(lots: [(Count, Str)], pack_size: PackSize = 1, minimum: Count = 0) -> Request {
  Request {
    today: day("2027-03-20"),
    next_plan: day("2027-04-20"),
    branches: ["Hull", "Leeds", "York"],
    suppliers: [Supplier { name: "Acme", allowance_percent: 5, return_window_days: 365 }],
    parts: [Part { number: "filter", supplier: "Acme", unit_cost: 10, pack_size }],
    purchases: [],
    stock: lots.map(((units, due)) => Stock {
      branch: "York",
      part: "filter",
      units,
      received: day(due).plus_days(-365) else panic("that's a date"),
    }),
    demand: [Demand { branch: "York", part: "filter", minimum }],
  }
}

fn Request.want(
  edit self,
  branch: Str,
  minimum: Count = 0,
  expected_sales: Count = 0,
  on_order: Count = 0,
) {
  @demand.push(Demand { branch, part: "filter", minimum, expected_sales, on_order })
}

fn outlook_for(request: Request) -> Outlook {
  make_plan(request).outlook else panic("the request has a next plan")
}

fn short(branch: Str, units: Count, below_minimum: Count) -> Shortage {
  Shortage { supplier: "Acme", branch, part: "filter", units, below_minimum }
}

test "a plan has an outlook only if the request has a next plan" {
  request = york_holds([(3, "2027-09-01")])
  expect outlook_for(request).next_plan == day("2027-04-20")
  expect make_plan(Request { ..request, next_plan: none }).outlook is none
}

test "a shortage is what a branch still lacks after the transfers" {
  var request = york_holds([(3, "2027-09-01")])
  request.want("Leeds", minimum: 1, expected_sales: 1)
  request.want("Hull", minimum: 4, expected_sales: 2)
  expect outlook_for(request).shortages == [short("Hull", 3, 1), short("Leeds", 2, 1)]
  expect outlook_for(request).leftovers == []
}

test "a branch that's sent more than its minimum can still be short of its demand" {
  var request = york_holds([(3, "2027-09-01")])
  request.want("Hull", minimum: 1, expected_sales: 4)
  expect outlook_for(request).shortages == [short("Hull", 2, 0)]
}

test "a part that no branch holds is short too" {
  expect outlook_for(york_holds([], minimum: 2)).shortages == [short("York", 2, 2)]
}

fn Plan.sent(self) -> List<Text> {
  @transfers.map(move => "{move.from} to {move.to}: {move.units}")
}

test "an order that covers a branch's minimum puts it behind one that's below its own" {
  var request = york_holds([(3, "2027-09-01")])
  request.want("Hull", minimum: 4, expected_sales: 2, on_order: 4)
  request.want("Leeds", minimum: 1, expected_sales: 1)
  expect make_plan(request).sent() == ["York to Hull: 2", "York to Leeds: 1"]
  expect outlook_for(request).shortages == [short("Leeds", 1, 0)]
}

test "the largest shortfall is found after orders are counted, in both rounds" {
  var request = york_holds([(2, "2027-09-01")])
  (minimum, expected_sales) = each((3, 0), (0, 3))
  request.want("Hull", minimum * 3, expected_sales * 3, on_order: 7)
  request.want("Leeds", minimum, expected_sales)
  expect make_plan(request).sent() == ["York to Leeds: 2"]
}

test "a branch isn't told to order what's already on order" {
  var request = york_holds([])
  request.want("Hull", minimum: 4, expected_sales: 2, on_order: 1)
  request.want("Leeds", minimum: 1, expected_sales: 1, on_order: 2)
  expect outlook_for(request).shortages == [short("Hull", 5, 3)]
}

fn left(reason: LeftoverReason, units: Count, cost: Money, by: Str? = none) -> Leftover {
  return_by = by.map(text => day(text))
  Leftover { supplier: "Acme", reason, branch: "York", part: "filter", return_by, units, cost }
}

test "a branch keeps its oldest units, so they don't lapse" {
  request = york_holds([(1, "2027-03-25"), (1, "2027-09-01")], minimum: 1)
  expect outlook_for(request).leftovers == [left(:waiting, 1, 10, by: "2027-09-01")]
}

fn four_deliveries() -> Request {
  lots: List<(Count, Str)> = [
    (5, "2027-03-01"),
    (3, "2027-03-25"),
    (2, "2027-04-01"),
    (6, "2027-09-01"),
  ]
  york_holds(lots, pack_size: 4, minimum: 2)
}

test "packs are counted off from the newest unit, and dated by their oldest" {
  expect outlook_for(four_deliveries()).leftovers == [
    left(:lapsing, 4, 40, by: "2027-04-01"),
    left(:waiting, 4, 40, by: "2027-09-01"),
    left(:loose, 3, 30),
    left(:expired, 3, 30),
  ]
}

test "what's returned isn't left over, and has the same date on the return list" {
  var request = four_deliveries()
  request.purchases = [Purchase { branch: "York", supplier: "Acme", amount: 800 }]
  expect make_plan(request).return_lists[0].returns.map(line => (line.packs, line.return_by))
    == [(1, day("2027-04-01"))]
  expect outlook_for(request).leftovers
    == [left(:waiting, 4, 40, by: "2027-09-01"), left(:loose, 3, 30), left(:expired, 3, 30)]
}

test "what's sent is left over at neither branch" {
  var request = four_deliveries()
  request.want("Hull", expected_sales: 7)
  outlook = outlook_for(request)
  expect make_plan(request).transfers.map(move => (move.to, move.units)) == [("Hull", 7)]
  expect outlook.leftovers == [left(:waiting, 4, 40, by: "2027-09-01"), left(:loose, 3, 30)]
  expect outlook.shortages == []
}

test "a part that brings no credit has one line, whatever its age" {
  var request = four_deliveries()
  request.parts[0].restocking_fee_percent = 100
  expect outlook_for(request).leftovers == [left(:no_credit, 14, 140)]

  request = four_deliveries()
  request.parts[0].unit_cost = 0
  expect outlook_for(request).leftovers == [left(:no_credit, 14, 0)]
}

test "a line has the earliest last day of its packs, which may be today or the next plan's" {
  request = york_holds([(1, "2027-03-20"), (1, "2027-04-19"), (1, "2027-04-20"), (1, "2027-09-01")])
  expect outlook_for(request).leftovers
    == [left(:lapsing, 2, 20, by: "2027-03-20"), left(:waiting, 2, 20, by: "2027-04-20")]
}

// York has bought this much, and holds filters that can go back until September.
fn york_awaits(
  on_order: Count,
  bought: Money,
  held: Count = 10,
  minimum: Count = 2,
  expected_sales: Count = 5,
) -> Request {
  Request {
    ..york_holds([(held, "2027-09-01")]),
    purchases: [Purchase { branch: "York", supplier: "Acme", amount: bought }],
    demand: [Demand { branch: "York", part: "filter", minimum, expected_sales, on_order }],
  }
}

fn Plan.returned(self) -> List<(Count, Money)> {
  @return_lists[0].returns.map(line => (line.units, line.credit))
}

test "a branch can return the stock that its order will replace" {
  expect make_plan(york_awaits(0, bought: 2000)).returned() == [(3, 30)]
  request = york_awaits(4, bought: 2000)
  expect make_plan(request).returned() == [(7, 70)]
  expect outlook_for(request).leftovers == []
}

test "the stock that an order frees is sent, returned or left over like any other" {
  var request = york_awaits(4, bought: 600)
  request.want("Hull", expected_sales: 2)
  expect make_plan(request).sent() == ["York to Hull: 2"]
  expect make_plan(request).returned() == [(3, 30)]
  expect outlook_for(request).leftovers == [left(:waiting, 2, 20, by: "2027-09-01")]
}

test "units on order are never themselves sent, returned or left over" {
  var request = york_awaits(10, bought: 2000, held: 2, minimum: 0, expected_sales: 3)
  expect make_plan(request).returned() == [(2, 20)]
  expect outlook_for(request).leftovers == [] and outlook_for(request).shortages == []

  request.want("Hull", expected_sales: 5)
  expect make_plan(request).sent() == ["York to Hull: 2"]
  expect outlook_for(request).shortages == [short("Hull", 3, 0)]
}

test "however much is on order, the minimum isn't sent, returned or left over" {
  on_order: Count = each(5, 6, 7, 50)
  expect make_plan(york_awaits(on_order, bought: 2000)).returned() == [(8, 80)]

  var request = york_awaits(on_order, bought: 0)
  expect outlook_for(request).leftovers == [left(:waiting, 8, 80, by: "2027-09-01")]
  request.want("Hull", minimum: 10)
  expect make_plan(request).sent() == ["York to Hull: 8"]
}

test "a branch that's below its minimum until a delivery neither gives up stock nor is short" {
  request = york_awaits(50, bought: 2000, held: 1)
  expect make_plan(request).returned() == []
  expect outlook_for(request).leftovers == [] and outlook_for(request).shortages == []
}

test "every supplier has a row of totals, by name" {
  var request = four_deliveries()
  request.suppliers.push(Supplier { name: "Able", allowance_percent: 5, return_window_days: 365 })
  expect outlook_for(request).totals == [
    LeftoverTotal { supplier: "Able" },
    LeftoverTotal { supplier: "Acme", lapsing: 40, waiting: 40, loose: 30, expired: 30 },
  ]
}

test "the dearest stock that's accepted is totaled without overflow" {
  most = Int.max_value()
  var request = york_holds([(most - 1, "2027-09-01"), (1, "2027-09-01")])
  request.stock[1].branch = "Hull"
  request.parts[0].unit_cost = 0.01
  request.parts[0].restocking_fee_percent = 100
  expect outlook_for(request).totals
    == [LeftoverTotal { supplier: "Acme", no_credit: Money.units(most) }]
}

import ./amounts { Money }
import ./planner { make_plan }
import ./samples { buy, date, outlook_in, price, receive, returned, sent, three_branches, want }

fn outlook_for(request: Request) -> Outlook { outlook_in(make_plan(request)) }

fn short(branch: Str, units: Count, below_minimum: Count) -> Shortage {
  Shortage { supplier: "Acme", branch, part: "filter", units, below_minimum }
}

test "a plan has an outlook only if the request has a next plan" {
  var request = three_branches()
  receive(edit request, "York", 3, "filter", "2026-09-01")
  expect outlook_for(request).next_plan == date("2027-04-20")
  expect make_plan(Request { ..request, next_plan: none }).outlook is none
}

test "a shortage is what a branch still lacks after the transfers" {
  var request = three_branches()
  receive(edit request, "York", 3, "filter", "2026-09-01")
  want(edit request, "Leeds", "filter", minimum: 1, expected_sales: 1)
  want(edit request, "Hull", "filter", minimum: 4, expected_sales: 2)
  expect outlook_for(request).shortages == [short("Hull", 3, 1), short("Leeds", 2, 1)]
  expect outlook_for(request).leftovers == []
}

test "a branch that's sent more than its minimum can still be short of its demand" {
  var request = three_branches()
  receive(edit request, "York", 3, "filter", "2026-09-01")
  want(edit request, "Hull", "filter", minimum: 1, expected_sales: 4)
  expect outlook_for(request).shortages == [short("Hull", 2, 0)]
}

test "a part that no branch holds is short too" {
  var request = three_branches()
  want(edit request, "York", "filter", minimum: 2)
  expect outlook_for(request).shortages == [short("York", 2, 2)]
}

test "an order that covers a branch's minimum puts it behind one that's below its own" {
  var request = three_branches()
  receive(edit request, "York", 3, "filter", "2026-09-01")
  want(edit request, "Hull", "filter", minimum: 4, expected_sales: 2, on_order: 4)
  want(edit request, "Leeds", "filter", minimum: 1, expected_sales: 1)
  expect sent(make_plan(request)) == ["York to Hull: 2", "York to Leeds: 1"]
  expect outlook_for(request).shortages == [short("Leeds", 1, 0)]
}

test "the largest shortfall is found after orders are counted, in both rounds" {
  var request = three_branches()
  receive(edit request, "York", 2, "filter", "2026-09-01")
  (minimum, expected_sales) = each((3, 0), (0, 3))
  want(edit request, "Hull", "filter", minimum * 3, expected_sales * 3, on_order: 7)
  want(edit request, "Leeds", "filter", minimum, expected_sales)
  expect sent(make_plan(request)) == ["York to Leeds: 2"]
}

test "a branch isn't told to order what's already on order" {
  var request = three_branches()
  want(edit request, "Hull", "filter", minimum: 4, expected_sales: 2, on_order: 1)
  want(edit request, "Leeds", "filter", minimum: 1, expected_sales: 1, on_order: 2)
  expect outlook_for(request).shortages == [short("Hull", 5, 3)]
}

fn left(reason: LeftoverReason, units: Count, cost: Money, by: Str? = none) -> Leftover {
  return_by = by.map(text => date(text))
  Leftover { supplier: "Acme", reason, branch: "York", part: "filter", return_by, units, cost }
}

test "a branch keeps its oldest units, so they don't lapse" {
  var request = three_branches()
  receive(edit request, "York", 1, "filter", "2026-03-25")
  receive(edit request, "York", 1, "filter", "2026-09-01")
  want(edit request, "York", "filter", minimum: 1)
  expect outlook_for(request).leftovers == [left(:waiting, 1, 10, by: "2027-09-01")]
}

// York has a minimum of 2 filters, which come in packs of four.
fn four_deliveries() -> Request {
  var request = three_branches()
  price(edit request, "filter", 10, pack_size: 4)
  receive(edit request, "York", 5, "filter", "2026-03-01")
  receive(edit request, "York", 3, "filter", "2026-03-25")
  receive(edit request, "York", 2, "filter", "2026-04-01")
  receive(edit request, "York", 6, "filter", "2026-09-01")
  want(edit request, "York", "filter", minimum: 2)
  request
}

test "packs are counted off from the newest unit, and dated by their oldest" {
  expect outlook_for(four_deliveries()).leftovers == [
    left(:lapsing, 4, 40, by: "2027-04-01"),
    left(:waiting, 4, 40, by: "2027-09-01"),
    left(:loose, 3, 30),
    left(:expired, 3, 30),
  ]
}

test "what's returned isn't left over, and has the same date on the return list" {
  var request = four_deliveries()
  buy(edit request, "York", 800)
  expect returned(make_plan(request)) == ["York 1 filter by 2027-04-01"]
  expect outlook_for(request).leftovers
    == [left(:waiting, 4, 40, by: "2027-09-01"), left(:loose, 3, 30), left(:expired, 3, 30)]
}

test "what's sent is left over at neither branch" {
  var request = four_deliveries()
  want(edit request, "Hull", "filter", expected_sales: 7)
  outlook = outlook_for(request)
  expect sent(make_plan(request)) == ["York to Hull: 7"]
  expect outlook.leftovers == [left(:waiting, 4, 40, by: "2027-09-01"), left(:loose, 3, 30)]
  expect outlook.shortages == []
}

test "a part that brings no credit has one line, whatever its age" {
  var request = four_deliveries()
  price(edit request, "filter", 10, pack_size: 4, fee: 100)
  expect outlook_for(request).leftovers == [left(:no_credit, 14, 140)]

  price(edit request, "filter", 0, pack_size: 4)
  expect outlook_for(request).leftovers == [left(:no_credit, 14, 0)]
}

test "a line has the earliest last day of its packs, which may be today or the next plan's" {
  var request = three_branches()
  receive(edit request, "York", 1, "filter", "2026-03-20")
  receive(edit request, "York", 1, "filter", "2026-04-19")
  receive(edit request, "York", 1, "filter", "2026-04-20")
  receive(edit request, "York", 1, "filter", "2026-09-01")
  expect outlook_for(request).leftovers
    == [left(:lapsing, 2, 20, by: "2027-03-20"), left(:waiting, 2, 20, by: "2027-04-20")]
}

// York has bought this much, and holds filters that can go back until September.
fn york_awaits(
  on_order: Count,
  bought: Money,
  held: Count = 10,
  minimum: Count = 2,
  expected_sales: Count = 5,
) -> Request {
  var request = three_branches()
  buy(edit request, "York", bought)
  receive(edit request, "York", held, "filter", "2026-09-01")
  want(edit request, "York", "filter", minimum, expected_sales, on_order)
  request
}

fn units_and_credits(plan: Plan) -> List<(Count, Money)> {
  plan.return_lists[0].returns.map(line => (line.units, line.credit))
}

test "a branch can return the stock that its order will replace" {
  expect units_and_credits(make_plan(york_awaits(0, bought: 2000))) == [(3, 30)]
  request = york_awaits(4, bought: 2000)
  expect units_and_credits(make_plan(request)) == [(7, 70)]
  expect outlook_for(request).leftovers == []
}

test "the stock that an order frees is sent, returned or left over like any other" {
  var request = york_awaits(4, bought: 600)
  want(edit request, "Hull", "filter", expected_sales: 2)
  expect sent(make_plan(request)) == ["York to Hull: 2"]
  expect units_and_credits(make_plan(request)) == [(3, 30)]
  expect outlook_for(request).leftovers == [left(:waiting, 2, 20, by: "2027-09-01")]
}

test "units on order are never themselves sent, returned or left over" {
  var request = york_awaits(10, bought: 2000, held: 2, minimum: 0, expected_sales: 3)
  expect units_and_credits(make_plan(request)) == [(2, 20)]
  expect outlook_for(request).leftovers == [] and outlook_for(request).shortages == []

  want(edit request, "Hull", "filter", expected_sales: 5)
  expect sent(make_plan(request)) == ["York to Hull: 2"]
  expect outlook_for(request).shortages == [short("Hull", 3, 0)]
}

test "however much is on order, the minimum isn't sent, returned or left over" {
  on_order: Count = each(5, 6, 7, 50)
  expect units_and_credits(make_plan(york_awaits(on_order, bought: 2000))) == [(8, 80)]

  var request = york_awaits(on_order, bought: 0)
  expect outlook_for(request).leftovers == [left(:waiting, 8, 80, by: "2027-09-01")]
  want(edit request, "Hull", "filter", minimum: 10)
  expect sent(make_plan(request)) == ["York to Hull: 8"]
}

test "a branch that's below its minimum until a delivery neither gives up stock nor is short" {
  request = york_awaits(50, bought: 2000, held: 1)
  expect units_and_credits(make_plan(request)) == []
  expect outlook_for(request).leftovers == [] and outlook_for(request).shortages == []
}

test "every supplier has a row of totals, by name" {
  var request = four_deliveries()
  request.suppliers.push(Supplier { name: "Able", allowance_percent: 5, return_window_days: 365 })
  expect outlook_for(request).totals == [
    LeftoverTotal { supplier: "Able" },
    LeftoverTotal { supplier: "Acme", lapsing: 40, waiting: 40, loose: 30, expired: 30 },
  ]
}

test "the dearest stock that's accepted is totaled without overflow" {
  most = Int.max_value()
  var request = three_branches()
  receive(edit request, "York", most - 1, "filter", "2026-09-01")
  receive(edit request, "Hull", 1, "filter", "2026-09-01")
  price(edit request, "filter", 0.01, fee: 100)
  expect outlook_for(request).totals
    == [LeftoverTotal { supplier: "Acme", no_credit: Money.units(most) }]
}

// How what a branch has on order changes transfers, returns and the outlook.
import ./amounts { Count, Money }
import ./outlook { left, outlook_for, short }
import ./plan { Plan }
import ./planner { make_plan }
import ./request { Request }
import ./samples { buy, date, left_over, receive, returned, sent, three_branches, want }

test "an order that covers a branch's minimum puts it behind one that's below its own" {
  var request = three_branches()
  receive(edit request, "York", 3, "filter", "2026-09-01")
  want(edit request, "Hull", "filter", minimum: 4, expected_sales: 2, on_order: 4)
  want(edit request, "Leeds", "filter", minimum: 1, expected_sales: 1)
  expect sent(make_plan(request)) == ["York to Hull: 2", "York to Leeds: 1"]
  expect outlook_for(request).shortages == [short("Leeds", 1, 0)]
}

test "the largest shortfall is found after orders are counted, in both rounds" {
  var request = three_branches()
  receive(edit request, "York", 2, "filter", "2026-09-01")
  (minimum, expected_sales) = each((3, 0), (0, 3))
  want(edit request, "Hull", "filter", minimum * 3, expected_sales * 3, on_order: 7)
  want(edit request, "Leeds", "filter", minimum, expected_sales)
  expect sent(make_plan(request)) == ["York to Leeds: 2"]
}

test "a branch isn't told to order what's already on order" {
  var request = three_branches()
  want(edit request, "Hull", "filter", minimum: 4, expected_sales: 2, on_order: 1)
  want(edit request, "Leeds", "filter", minimum: 1, expected_sales: 1, on_order: 2)
  expect outlook_for(request).shortages == [short("Hull", 5, 3)]
}

// York has bought this much, and holds filters that can go back until September.
fn york_awaits(
  on_order: Count,
  bought: Money,
  held: Count = 10,
  minimum: Count = 2,
  expected_sales: Count = 5,
) -> Request {
  var request = three_branches()
  buy(edit request, "York", bought)
  receive(edit request, "York", held, "filter", "2026-09-01")
  want(edit request, "York", "filter", minimum, expected_sales, on_order)
  request
}

fn units_and_credits(plan: Plan) -> List<(Count, Money)> {
  plan.return_lists[0].returns.map(line => (line.units, line.credit))
}

test "a branch can return the stock that its order will replace" {
  expect units_and_credits(make_plan(york_awaits(0, bought: 2000))) == [(3, 30)]
  request = york_awaits(4, bought: 2000)
  expect units_and_credits(make_plan(request)) == [(7, 70)]
  expect outlook_for(request).leftovers == []
}

test "the stock that an order frees is sent, returned or left over like any other" {
  var request = york_awaits(4, bought: 600)
  want(edit request, "Hull", "filter", expected_sales: 2)
  expect sent(make_plan(request)) == ["York to Hull: 2"]
  expect units_and_credits(make_plan(request)) == [(3, 30)]
  expect outlook_for(request).leftovers == [left(:waiting, 2, 20, by: "2027-09-01")]
}

test "units on order are never themselves sent, returned or left over" {
  var request = york_awaits(10, bought: 2000, held: 2, minimum: 0, expected_sales: 3)
  expect units_and_credits(make_plan(request)) == [(2, 20)]
  expect outlook_for(request).leftovers == [] and outlook_for(request).shortages == []

  want(edit request, "Hull", "filter", expected_sales: 5)
  expect sent(make_plan(request)) == ["York to Hull: 2"]
  expect outlook_for(request).shortages == [short("Hull", 3, 0)]
}

test "however much is on order, the minimum isn't sent, returned or left over" {
  on_order: Count = each(5, 6, 7, 50)
  expect units_and_credits(make_plan(york_awaits(on_order, bought: 2000))) == [(8, 80)]

  var request = york_awaits(on_order, bought: 0)
  expect outlook_for(request).leftovers == [left(:waiting, 8, 80, by: "2027-09-01")]
  want(edit request, "Hull", "filter", minimum: 10)
  expect sent(make_plan(request)) == ["York to Hull: 8"]
}

test "a branch that's below its minimum until a delivery neither gives up stock nor is short" {
  request = york_awaits(50, bought: 2000, held: 1)
  expect units_and_credits(make_plan(request)) == []
  expect outlook_for(request).leftovers == [] and outlook_for(request).shortages == []
}

test "a transfer is on order while it's on the road, and then keeps its delivery date" {
  var request = three_branches()
  want(edit request, "Hull", "belt", minimum: 2, on_order: 2)
  expect make_plan(request).outlook?.shortages == []

  request.today = date("2027-04-20")
  request.next_plan = date("2027-05-20")
  request.demand = []
  receive(edit request, "Hull", 2, "belt", "2025-01-10")
  buy(edit request, "Hull", 4000)
  expect returned(make_plan(request)) == []
  expect left_over(make_plan(request)) == ["Hull 2 belt expired"]
}

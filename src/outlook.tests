import ./amounts { Money }
import ./planner { make_plan }
import ./samples { buy, date, outlook_in, price, receive, returned, sent, three_branches, want }

pub fn outlook_for(request: Request) -> Outlook { outlook_in(make_plan(request)) }

pub fn short(branch: Str, units: Count, below_minimum: Count) -> Shortage {
  Shortage { supplier: "Acme", branch, part: "filter", units, below_minimum }
}

pub fn left(reason: LeftoverReason, units: Count, cost: Money, by: Str? = none) -> Leftover {
  return_by = by.map(text => date(text))
  Leftover { supplier: "Acme", reason, branch: "York", part: "filter", return_by, units, cost }
}

test "a plan has an outlook only if the request has a next plan" {
  var request = three_branches()
  receive(edit request, "York", 3, "filter", "2026-09-01")
  expect outlook_for(request).next_plan == date("2027-04-20")
  expect make_plan(Request { ..request, next_plan: none }).outlook is none
}

test "a shortage is what a branch still lacks after the transfers" {
  var request = three_branches()
  receive(edit request, "York", 3, "filter", "2026-09-01")
  want(edit request, "Leeds", "filter", minimum: 1, expected_sales: 1)
  want(edit request, "Hull", "filter", minimum: 4, expected_sales: 2)
  expect outlook_for(request).shortages == [short("Hull", 3, 1), short("Leeds", 2, 1)]
  expect outlook_for(request).leftovers == []
}

test "a branch that's sent more than its minimum can still be short of its demand" {
  var request = three_branches()
  receive(edit request, "York", 3, "filter", "2026-09-01")
  want(edit request, "Hull", "filter", minimum: 1, expected_sales: 4)
  expect outlook_for(request).shortages == [short("Hull", 2, 0)]
}

test "a part that no branch holds is short too" {
  var request = three_branches()
  want(edit request, "York", "filter", minimum: 2)
  expect outlook_for(request).shortages == [short("York", 2, 2)]
}

test "a branch keeps its oldest units, so they don't lapse" {
  var request = three_branches()
  receive(edit request, "York", 1, "filter", "2026-03-25")
  receive(edit request, "York", 1, "filter", "2026-09-01")
  want(edit request, "York", "filter", minimum: 1)
  expect outlook_for(request).leftovers == [left(:waiting, 1, 10, by: "2027-09-01")]
}

// York has a minimum of 2 filters, which come in packs of four.
fn four_deliveries() -> Request {
  var request = three_branches()
  price(edit request, "filter", 10, pack_size: 4)
  receive(edit request, "York", 5, "filter", "2026-03-01")
  receive(edit request, "York", 3, "filter", "2026-03-25")
  receive(edit request, "York", 2, "filter", "2026-04-01")
  receive(edit request, "York", 6, "filter", "2026-09-01")
  want(edit request, "York", "filter", minimum: 2)
  request
}

test "packs are counted off from the newest unit, and dated by their oldest" {
  expect outlook_for(four_deliveries()).leftovers == [
    left(:lapsing, 4, 40, by: "2027-04-01"),
    left(:waiting, 4, 40, by: "2027-09-01"),
    left(:loose, 3, 30),
    left(:expired, 3, 30),
  ]
}

test "what's returned isn't left over, and has the same date on the return list" {
  var request = four_deliveries()
  buy(edit request, "York", 800)
  expect returned(make_plan(request)) == ["York 1 filter by 2027-04-01"]
  expect outlook_for(request).leftovers
    == [left(:waiting, 4, 40, by: "2027-09-01"), left(:loose, 3, 30), left(:expired, 3, 30)]
}

test "what's sent is left over at neither branch" {
  var request = four_deliveries()
  want(edit request, "Hull", "filter", expected_sales: 7)
  outlook = outlook_for(request)
  expect sent(make_plan(request)) == ["York to Hull: 7"]
  expect outlook.leftovers == [left(:waiting, 4, 40, by: "2027-09-01"), left(:loose, 3, 30)]
  expect outlook.shortages == []
}

test "a part that brings no credit has one line, whatever its age" {
  var request = four_deliveries()
  price(edit request, "filter", 10, pack_size: 4, fee: 100)
  expect outlook_for(request).leftovers == [left(:no_credit, 14, 140)]

  price(edit request, "filter", 0, pack_size: 4)
  expect outlook_for(request).leftovers == [left(:no_credit, 14, 0)]
}

test "a line has the earliest last day of its packs, which may be today or the next plan's" {
  var request = three_branches()
  receive(edit request, "York", 1, "filter", "2026-03-20")
  receive(edit request, "York", 1, "filter", "2026-04-19")
  receive(edit request, "York", 1, "filter", "2026-04-20")
  receive(edit request, "York", 1, "filter", "2026-09-01")
  expect outlook_for(request).leftovers
    == [left(:lapsing, 2, 20, by: "2027-03-20"), left(:waiting, 2, 20, by: "2027-04-20")]
}

test "every supplier has a row of totals, by name" {
  var request = four_deliveries()
  request.suppliers.push(Supplier { name: "Able", allowance_percent: 5, return_window_days: 365 })
  expect outlook_for(request).totals == [
    LeftoverTotal { supplier: "Able" },
    LeftoverTotal { supplier: "Acme", lapsing: 40, waiting: 40, loose: 30, expired: 30 },
  ]
}

test "the dearest stock that's accepted is totaled without overflow" {
  most = Int.max_value()
  var request = three_branches()
  receive(edit request, "York", most - 1, "filter", "2026-09-01")
  receive(edit request, "Hull", 1, "filter", "2026-09-01")
  price(edit request, "filter", 0.01, fee: 100)
  expect outlook_for(request).totals
    == [LeftoverTotal { supplier: "Acme", no_credit: Money.units(most) }]
}

import ./amounts { PackSize }
import ./planner { make_plan }
import ./request { Demand, Request, Stock, Supplier }

fn day(text: Str) -> Date { Date.parse(text) else panic("that's a date") }

// Acme's one part costs 10.00. Each of York's lots is its units, and the last day of their window.
fn york_holds(lots: [(Count, Str)], pack_size: PackSize = 1, minimum: Count = 0) -> Request {
  Request {
    today: day("2027-03-20"),
    next_plan: day("2027-04-20"),
    branches: ["Hull", "Leeds", "York"],
    suppliers: [Supplier { name: "Acme", allowance_percent: 5, return_window_days: 365 }],
    parts: [Part { number: "filter", supplier: "Acme", unit_cost: 10, pack_size }],
    purchases: [],
    stock: lots.map(((units, due)) => Stock {
      branch: "York",
      part: "filter",
      units,
      received: day(due).plus_days(-365) else panic("that's a date"),
    }),
    demand: [Demand { branch: "York", part: "filter", minimum }],
  }
}

fn Request.want(edit self, branch: Str, minimum: Count = 0, expected_sales: Count = 0) {
  @demand.push(Demand { branch, part: "filter", minimum, expected_sales })
}

fn outlook_for(request: Request) -> Outlook {
  make_plan(request).outlook else panic("the request has a next plan")
}

fn short(branch: Str, units: Count, below_minimum: Count) -> Shortage {
  Shortage { supplier: "Acme", branch, part: "filter", units, below_minimum }
}

test "a plan has an outlook only if the request has a next plan" {
  request = york_holds([(3, "2027-09-01")])
  expect outlook_for(request).next_plan == day("2027-04-20")
  expect make_plan(Request { ..request, next_plan: none }).outlook is none
}

test "a shortage is what a branch still lacks after the transfers" {
  var request = york_holds([(3, "2027-09-01")])
  request.want("Leeds", minimum: 1, expected_sales: 1)
  request.want("Hull", minimum: 4, expected_sales: 2)
  expect outlook_for(request).shortages == [short("Hull", 3, 1), short("Leeds", 2, 1)]
}

test "a branch that's sent more than its minimum can still be short of its demand" {
  var request = york_holds([(3, "2027-09-01")])
  request.want("Hull", minimum: 1, expected_sales: 4)
  expect outlook_for(request).shortages == [short("Hull", 2, 0)]
}

test "a part that no branch holds is short too" {
  expect outlook_for(york_holds([], minimum: 2)).shortages == [short("York", 2, 2)]
}

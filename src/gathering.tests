import ./samples { date, empty_shelves, march }
import ./shelves { Lot }

fn refusal_after(change: fn(edit Request)) -> Text {
  var request = empty_shelves()
  change(edit request)
  _ = gather(request) catch refusal { return "{refusal}" }
  "accepted"
}

fn bought(amount: Money, branch: Str = "Leeds", supplier: Str = "Acme") -> Purchase {
  Purchase { branch, supplier, amount }
}

fn returned(amount: Money, branch: Str = "Leeds", supplier: Str = "Acme") -> EarlierReturn {
  EarlierReturn { branch, supplier, amount }
}

fn held(units: Count, day: Int, branch: Str = "Leeds", part: Str = "belt") -> Stock {
  Stock { branch, part, units, received: march(day) }
}

fn kept(minimum: Count, branch: Str = "Leeds", part: Str = "belt") -> Demand {
  Demand { branch, part, minimum }
}

test "rows are added up into accounts and shelves" {
  request = Request {
    ..empty_shelves(),
    purchases: [bought(100), bought(0.50)],
    earlier_returns: [returned(30), returned(0, "York"), returned(0.25)],
    stock: [held(3, 20), held(1, 9), held(2, 10), held(4, 20)],
    demand: [Demand { branch: "Leeds", part: "belt", expected_sales: 5, minimum: 2, on_order: 6 }],
  }

  account = gather(request)["Acme"]
  lots = [Lot { units: 2, return_by: march(20) }, Lot { units: 7, return_by: march(30) }]
  expect account.purchases["Leeds"] == 100.50
  expect account.earlier["Leeds"] == 30.25 and account.earlier["York"] == 0
  expect account.holdings["belt"].terms == Terms { pack_size: 4, pack_cost: 10, restocking_fee: 15 }
  expect account.holdings["belt"].shelves["Leeds"]
    == Shelf { minimum: 2, expected_sales: 5, on_order: 6, expired: 1, lots }
}

test "a part's own window and fee replace its supplier's" {
  var request = Request { ..empty_shelves(), stock: [held(1, 1)] }
  request.parts[0].return_window_days = 30
  request.parts[0].restocking_fee_percent = 0
  holding = gather(request)["Acme"].holdings["belt"]
  expect holding.terms.restocking_fee == 0
  expect holding.shelves["Leeds"].lots == [Lot { units: 1, return_by: march(31) }]
}

// Returns the last day for returning a belt, or "closed" if that's before today.
fn last_day_of(received: Str, window_days: Count, today: Str) -> Text {
  var request = Request { ..empty_shelves(), stock: [held(1, 1)] }
  request.today = date(today)
  request.stock[0].received = date(received)
  request.suppliers[0].return_window_days = window_days
  lot = gather(request)["Acme"].holdings["belt"].shelves["Leeds"].lots.first() else return "closed"
  "{lot.return_by}"
}

test last_day_of {
  "2027-04-25", 10, "2027-05-05"  => "2027-05-05"
  "2027-04-25", 10, "2027-05-06"  => "closed"
  "2026-12-31", 1, "2026-12-31"   => "2027-01-01"
  "2026-12-30", 1, "2027-01-01"   => "closed"
  "2027-02-28", 1, "2027-03-01"   => "2027-03-01"
  "2028-02-28", 1, "2028-02-28"   => "2028-02-29"
  "2028-02-28", 1, "2028-03-01"   => "closed"
  "2027-03-01", 365, "2028-02-29" => "2028-02-29"
  "2028-02-29", 365, "2028-02-29" => "2029-02-28"
  "9999-12-30", 1, "9999-12-31"   => "9999-12-31"
}

test "a name that isn't listed is refused" {
  expect refusal_after(r => r.parts[0].supplier = "acme")
    == `parts[0]: there's no supplier named "acme"`
  expect refusal_after(r => r.purchases = [bought(1), bought(1, supplier: "X")])
    == `purchases[1]: there's no supplier named "X"`
  expect refusal_after(r => r.purchases = [bought(1, "X")])
    == `purchases[0]: there's no branch named "X"`
  expect refusal_after(r => r.earlier_returns = [returned(1), returned(1, supplier: "X")])
    == `earlier_returns[1]: there's no supplier named "X"`
  expect refusal_after(r => r.earlier_returns = [returned(1, "X")])
    == `earlier_returns[0]: there's no branch named "X"`
  expect refusal_after(r => r.stock = [held(1, 1, "X")]) == `stock[0]: there's no branch named "X"`
  expect refusal_after(r => r.demand = [kept(1, part: "X")])
    == `demand[0]: there's no part numbered "X"`
}

test "a row that could contradict an earlier one is refused" {
  repeated = "an earlier row already gives this"
  expect refusal_after(r => r.branches.push("York")) == "branches[2]: {repeated}"
  expect refusal_after(r => r.suppliers += empty_shelves().suppliers) == "suppliers[1]: {repeated}"
  expect refusal_after(r => r.parts += empty_shelves().parts) == "parts[1]: {repeated}"
  expect refusal_after(r => r.demand = [kept(1), kept(1, "York"), kept(2)])
    == "demand[2]: {repeated}"
}

test "a date that can't be right is refused" {
  expect refusal_after(r => r.stock = [held(1, 21)]) == "stock[0]: it was received after today"
  expect refusal_after(r => {
    r.stock = [held(1, 1)]
    r.suppliers[0].return_window_days = each(3_000_000, Int.max_value())
  }) == "stock[0]: its return window ends after the year 9999"
}

test "a total that would overflow is refused" {
  most = Int.max_value()
  too_large = "this makes a total too large to count"
  expect refusal_after(r => r.parts[0].pack_size = most) == "parts[0]: {too_large}"
  expect refusal_after(r => r.purchases = [bought(Money.units(most)), bought(0.01, "York")])
    == "purchases[1]: {too_large}"
  expect refusal_after(r => r.earlier_returns = [
    returned(Money.units(most)),
    returned(0.01, "York"),
  ]) == "earlier_returns[1]: {too_large}"
  expect refusal_after(r => r.stock = [held(most, 1), held(1, 1, "York")])
    == "stock[1]: {too_large}"
  expect refusal_after(r => r.demand = [kept(most), kept(1, "York")]) == "demand[1]: {too_large}"
}

test "units on order are added to the total of the other units" {
  too_large = "this makes a total too large to count"
  huge_order = Demand { ..kept(1), on_order: Int.max_value() - 1 }
  expect refusal_after(r => r.demand = [huge_order]) == "accepted"
  expect refusal_after(r => r.demand = [Demand { ..huge_order, expected_sales: 1 }])
    == "demand[0]: {too_large}"
  expect refusal_after(r => {
    r.demand = [huge_order]
    r.stock = [held(1, 1, "York")]
  }) == "stock[0]: {too_large}"
}

test "earlier returns aren't added to the total of the purchases" {
  most = Money.units(Int.max_value())
  expect refusal_after(r => {
    r.purchases = [bought(most)]
    r.earlier_returns = [returned(most)]
  }) == "accepted"
}

// Acme allows 100.00 on these purchases.
fn refusal_of_extra(extra: Money) -> Text {
  refusal_after(r => {
    r.purchases = [bought(2000)]
    r.suppliers[0].extra_allowance = extra
  })
}

test "an allowance has to fit in 64 bits, with its extra" {
  most = Money.units(Int.max_value())
  expect refusal_of_extra(most - 100) == "accepted"
  expect refusal_of_extra(most - 99.99) == "suppliers[0]: this makes a total too large to count"
}

test "the next plan has to be after today" {
  expect refusal_after(r => r.next_plan = march(each(19, 20)))
    == "next_plan: it must be after today"
  expect refusal_after(r => r.next_plan = march(21)) == "accepted"
}

test "any other fault is named before the next plan's" {
  expect refusal_after(r => {
    r.next_plan = march(20)
    r.stock = [held(1, 1, part: "X")]
  }) == `stock[0]: there's no part numbered "X"`
}

// Each row of stock is a number of belts, which cost 0.07 each.
fn refusal_of_stock(rows: [Count], next_plan: Date?) -> Text {
  refusal_after(r => {
    r.parts[0].unit_cost = 0.07
    r.stock = rows.map(units => held(units, 1))
    r.next_plan = next_plan
  })
}

test "with a next plan, and only then, all of the stock's cost has to fit in 64 bits" {
  most = Int.max_value() / 7  // Nothing remains, so these fill 64 bits exactly.
  too_large = "this makes a total too large to count"
  expect refusal_of_stock([most - 1, 1], march(21)) == "accepted"
  expect refusal_of_stock([most, 1], march(21)) == "stock[1]: {too_large}"
  expect refusal_of_stock([most + 1], march(21)) == "stock[0]: {too_large}"
  expect refusal_of_stock([most + 1], none) == "accepted"
}

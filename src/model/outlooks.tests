// What holds of every outlook, tried on random requests.
import ../plan { LeftoverTotal, Plan }
import ../planner { make_plan }
import ../request { Purchase, Request }
import ../samples { outlook_in }
import ./bins { bins_of, request_after }
import ./budgets { totals_within_earnings }
import ./draws { random_request, random_request_with_outlook, with_huge_stock, with_next_plan }

test "a next plan changes no transfer, return or credit" (seed: u64) {
  request = random_request(seed)
  expect Plan { ..make_plan(with_next_plan(request, seed)), outlook: none } == make_plan(request)
}

test "every surplus unit is sent, returned or left over, and nothing that's needed is" (seed: u64) {
  request = random_request_with_outlook(seed)
  plan = make_plan(request)
  for bin in bins_of(request) {
    returned = bin.lines_in(plan).sum(line => line.units)
    left = outlook_in(plan).leftovers
      .filter(line => line.part == bin.part.number and line.branch == bin.branch)
      .sum(line => line.units)
    expect bin.sent(plan) + returned + left == max(bin.spare(), 0)
  }
}

test "a buyer who orders what's still short is told to order nothing more" (seed: u64) {
  request = random_request_with_outlook(seed)
  plan = make_plan(request)
  var next = request_after(request, plan)
  for line in outlook_in(plan).shortages {
    for edit row in next.demand {
      if row.branch == line.branch and row.part == line.part { row.on_order += line.units }
    }
  }

  again = make_plan(next)
  expect again.transfers == [] and outlook_in(again).shortages == []
}

// With allowance to spare, a plan returns every pack that's eligible.
fn with_ample_allowance(request: Request) -> Request {
  var ample = copy request
  for edit supplier in ample.suppliers {
    supplier.allowance_percent = 100
    ample.purchases.push(Purchase { branch: "A", supplier: supplier.name, amount: 1_000_000 })
  }

  ample
}

test "the next plan can return just the packs that were called waiting" (seed: u64) {
  request = random_request_with_outlook(seed)
  plan = make_plan(request)
  outlook = outlook_in(plan)
  next = Request { ..request_after(request, plan), today: outlook.next_plan, next_plan: none }
  returned = make_plan(with_ample_allowance(next)).return_lists
    .flat_map(list => list.returns)
    .flat_map(line => List.filled(line.units, (line.branch, line.part)))
  waiting = outlook.leftovers
    .filter(line => line.reason == :waiting)
    .flat_map(line => List.filled(line.units, (line.branch, line.part)))
  expect returned.sorted() == waiting.sorted()
}

test "a pack has the same last day whether it's returned or left over" (seed: u64) {
  request = random_request_with_outlook(seed)
  outlook = outlook_in(make_plan(request))
  all_packs = make_plan(with_ample_allowance(request)).return_lists.flat_map(list => list.returns)
  for line in outlook.leftovers.filter(each => each.return_by is not none) {
    days = all_packs
      .filter(each => each.part == line.part and each.branch == line.branch)
      .flat_map(each => List.filled(each.units, each.return_by))
      .filter(day => (day < outlook.next_plan) == (line.reason == :lapsing))
    expect days.last_items(line.units).size == line.units
    expect days.last_items(line.units).min() == line.return_by
  }
}

test "a grant of all that's lapsing leaves nothing lapsing" (seed: u64) {
  request = random_request_with_outlook(seed)
  for total in totals_within_earnings(make_plan(request)) {
    var granted = copy request
    for edit supplier in granted.suppliers {
      if supplier.name == total.supplier { supplier.extra_allowance += total.lapsing }
    }

    after = outlook_in(make_plan(granted)).totals.filter(each => each.supplier == total.supplier)
    expect after == [LeftoverTotal { ..total, lapsing: 0, waiting: after[0].waiting }]
  }
}

test "huge numbers get an outlook or are refused, and never crash the library" (seed: u64) {
  plan = make_plan(with_huge_stock(seed)) catch refusal {
    expect refusal.reason == :too_large
    return
  }

  outlook = outlook_in(plan)
  expect outlook.leftovers.sum(line => line.cost) == outlook.totals.sum(
    each => each.lapsing + each.waiting + each.loose + each.expired + each.no_credit
  )
}

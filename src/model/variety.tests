// Checks that the random requests often reach the cases that the other tests are about.
import ../plan { LeftoverReason, Outlook, Share }
import ../planner { make_plan }
import ../samples { outlook_in }
import ./bins { bins_of }
import ./budgets { cents_left, totals_within_earnings }
import ./draws { random_request, random_request_with_outlook, with_huge_numbers, with_huge_stock }

fn has_used_pool(share: Share) -> Bool {
  share.used > 0 and share.earlier + share.used > share.earned
}

test "the random requests often lead to transfers and to pooling" {
  plans = List.filled_by(100, seed => make_plan(random_request(u64(seed))))
  expect plans.count(plan => plan.transfers.size > 1) > 50
  expect plans.count(plan => plan.return_lists.any(list => list.shares.any(has_used_pool))) > 50
}

test "the random requests often have earnings that exceed what's left of the allowance" {
  var lists = 0
  for seed in 0..200 {
    request = random_request(u64(seed))
    for list in make_plan(request).return_lists {
      earnings = list.shares.sum(share => cents_left(request, list.supplier, share.branch))
      if list.used > 0 and earnings > cents_left(request, list.supplier, none) { lists += 1 }
    }
  }

  expect lists > 20
}

test "the random returns often have a window that crosses a month, a year or a leap day" {
  var months = 0, years = 0, leap_days = 0
  for seed in 0..200 {
    request = random_request(u64(seed))
    lines = make_plan(request).return_lists.flat_map(list => list.returns)
    later = lines.flat_map(line => request.today.through(line.return_by))
    if later.any(day => day.month != request.today.month) { months += 1 }
    if later.any(day => day.year != request.today.year) { years += 1 }
    if later.any(day => day.month == 2 and day.day == 29) { leap_days += 1 }
  }

  expect months > 20 and years > 5 and leap_days > 5
}

test "the random orders often cover a shortfall, free some stock or would free a minimum" {
  bins =
    List.filled_by(100, seed => random_request(u64(seed))).flat_map(request => bins_of(request))
  expect bins.count(bin => bin.days.size < bin.wanted and bin.spare() == 0 and bin.on_order > 0)
    > 20
  expect bins.count(bin => bin.spare() < 0 and bin.on_order > 0) > 20
  expect bins.count(bin => bin.spare() > max(bin.days.size - bin.wanted, 0)) > 20
  expect bins.count(bin => 0 < bin.spare() < bin.covered() - bin.wanted and bin.minimum > 0) > 20
}

test "the random outlooks often call for a grant while other packs are waiting" {
  plans = List.filled_by(200, n => make_plan(random_request_with_outlook(u64(n))))
  totals = plans.flat_map(plan => totals_within_earnings(plan))
  expect totals.count(total => total.lapsing > 0 and total.waiting > 0) > 20
}

test "the random outlooks often have each reason, shortages and huge costs" {
  var outlooks = List<Outlook>(), huge_outlooks = 0
  for seed in 0..200 {
    outlooks.push(outlook_in(make_plan(random_request_with_outlook(u64(seed)))))
    huge = make_plan(with_huge_stock(u64(seed))) catch _ { continue }
    if outlook_in(huge).leftovers.any(line => line.cost.units > 1 << 50) { huge_outlooks += 1 }
  }

  for reason in LeftoverReason.all {
    expect outlooks.count(each => each.leftovers.any(line => line.reason == reason)) > 40
  }

  expect outlooks.count(each => each.shortages.any(line => line.below_minimum > 0)) > 5
  expect huge_outlooks > 10
}

test "the requests with huge numbers often lead to huge returns" {
  var huge_plans = 0
  for seed in 0..200 {
    plan = make_plan(with_huge_numbers(u64(seed))) catch _ { continue }
    if plan.credits.any(total => total.cost.units > 1 << 50) { huge_plans += 1 }
  }

  expect huge_plans > 20
}

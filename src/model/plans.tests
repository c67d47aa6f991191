// What holds of every plan, tried on random requests and checked from their rows.
import random
import ../plan { Plan }
import ../planner { make_plan }
import ../request { EarlierReturn, Request, Stock }
import ./bins { Bin, bins_after, bins_of }
import ./budgets { allowed_cents, cents_left, earlier_cents }
import ./calendar { days_after }
import ./draws { random_request, random_request_with_outlook, with_huge_numbers }

// Carries the plan out on the shelves, and looks for each harm in NOTES.md.
fn check_rules(request: Request, plan: Plan) {
  returns = plan.return_lists.flat_map(list => list.returns)
  for list in plan.return_lists {
    expect list.allowance.units == allowed_cents(request, list.supplier, none)
    expect list.earlier.units == earlier_cents(request, list.supplier, none)
    expect list.returns.sum(line => line.cost) == list.used
    expect list.returns.is_empty() or list.earlier + list.used <= list.allowance
    expect list.shares.sum(share => share.earlier) == list.earlier
    expect list.shares.sum(share => share.used) == list.used
    for share in list.shares {
      expect share.earned.units == allowed_cents(request, list.supplier, share.branch)
      expect share.earlier.units == earlier_cents(request, list.supplier, share.branch)
      expect share.used
        == list.returns.filter(line => line.branch == share.branch).sum(line => line.cost)
    }
  }

  bins = bins_after(request, plan)
  for at, before in bins_of(request) { check_bin(request, plan, before, bins[at]) }
  for bin in bins {
    if bin.spare() < 0 {
      expect not returns.any(line => line.part == bin.part.number)
      expect not bins.any(other => other.part == bin.part and other.spare() > 0)
    }
  }

  expect plan.credits.map(total => total.branch) == request.branches.sorted()
  for total in plan.credits {
    own = returns.filter(line => line.branch == total.branch)
    expect total.cost == own.sum(line => line.cost) and total.fee == own.sum(line => line.fee)
    expect total.credit == total.cost - total.fee
  }
}

// Checks what a plan does to one bin, which is `before` at first and `bin` afterward.
fn check_bin(request: Request, plan: Plan, before: Bin, bin: Bin) {
  list = plan.return_lists.filter(each => each.supplier == bin.part.supplier)[0]
  lines = bin.lines_in(plan)
  for line in lines {
    expect line.packs > 0 and line.units == line.packs * bin.part.pack_size
    expect line.cost == bin.part.unit_cost * line.units and line.credit == line.cost - line.fee
    expect line.fee.units == (line.cost.units * bin.fee + 500_000) / 1_000_000
  }

  expect before.received(plan) <= max(-before.spare(), 0)
  if before.sent(plan) > 0 or not lines.is_empty() {
    expect bin.days.size >= bin.minimum and bin.covered() >= bin.wanted
  }

  if bin.eligible_packs() > 0 {
    used = list.returns.filter(line => line.branch == bin.branch).sum(line => line.cost.units)
    left = cents_left(request, list.supplier, none)
    on_earnings = list.shares.sum(
      share => min(share.used.units, cents_left(request, list.supplier, share.branch))
    )
    expect used + bin.pack_cents() > cents_left(request, list.supplier, bin.branch)
      or on_earnings + bin.pack_cents() > left
    expect list.used.units + bin.pack_cents() > left
  }
}

test "a plan keeps every rule" (seed: u64) {
  request = random_request(seed)
  check_rules(request, make_plan(request))
}

test "prices, fees and earlier returns make no difference to the transfers" (seed: u64) {
  request = random_request(seed)
  var repriced = Request { ..request, earlier_returns: [] }
  for edit part in repriced.parts {
    part.unit_cost = 1
    part.restocking_fee_percent = 0
  }

  expect make_plan(repriced).transfers == make_plan(request).transfers
}

test "no spare pack is left to expire while a branch with more time sends one" (seed: u64) {
  request = random_request(seed)
  plan = make_plan(request)
  bins = bins_of(request)
  for sender in bins.filter(bin => bin.sent(plan) > max(bin.loose(), 0)) {
    day = sender.pack_days()[(sender.sent(plan) - sender.loose() - 1) / sender.part.pack_size]
    for keeper in bins.filter(bin => bin.part == sender.part and bin.sent(plan) < bin.spare()) {
      expect keeper.sent(plan) >= keeper.loose()
      opened = (keeper.sent(plan) - keeper.loose()) / keeper.part.pack_size
      expect keeper.pack_days()[opened] >= day
    }
  }
}

test "no branch's demand is met before another's minimum, or a larger demand" (seed: u64) {
  request = random_request(seed)
  plan = make_plan(request)
  bins = bins_of(request)
  for served in bins.filter(bin => bin.received(plan) > max(bin.minimum - bin.covered(), 0)) {
    for short in bins.filter(bin => bin.part == served.part and bin.received(plan) < -bin.spare()) {
      expect short.covered() + short.received(plan) >= short.minimum
      expect short.unmet_demand() <= served.unmet_demand()
    }
  }
}

// These requests' fees are 50% at most or else 100%, so rounding never takes a line's credit.
test "no branch gives up stock for no credit" (seed: u64) {
  for list in make_plan(random_request(seed)).return_lists {
    expect list.returns.all(line => line.credit > 0)
  }
}

// Each plan is told what the ones before it returned, and finds the shelves full again.
test "a period's plans together never exceed the allowance" (seed: u64) {
  var request = Request { ..random_request(seed), earlier_returns: [] }
  for _ in 0..4 {
    for list in make_plan(request).return_lists {
      for line in list.returns {
        request.earlier_returns.push(EarlierReturn {
          branch: line.branch,
          supplier: list.supplier,
          amount: line.cost,
        })
      }

      expect earlier_cents(request, list.supplier, none)
        <= allowed_cents(request, list.supplier, none)
    }
  }
}

// Each pack goes back on a random day, up to its line's date.
test "a branch that picks its oldest open units can return every pack in time" (seed: u64) {
  request = random_request(seed)
  plan = make_plan(request)
  var rng = random.new(seed)
  for bin in bins_of(request) {
    going = bin.lines_in(plan)
      .flat_map(line => List.filled(line.packs, line.return_by))
      .map(last_day => max(days_after(last_day, -rng.below(4)), request.today))
    var days = copy bin.days[bin.sent(plan)..]
    for day in going.sorted() {
      closed = days.count(last_day => last_day < day)
      expect days.size - closed >= bin.part.pack_size
      days.remove_range(closed, closed + bin.part.pack_size)
    }

    // The packs that stay behind are as they were.
    expect Bin { ..bin, days }.pack_days()
      == bin.pack_days().last_items(Bin { ..bin, days }.packs())
  }
}

// The same request, but the units that each branch keeps anyway are on their last day or past it.
fn with_kept_units_aged(request: Request) -> Request {
  var aged = Request { ..request, stock: [] }
  for bin in bins_of(request) {
    for at, day in bin.days {
      last_day = if at < bin.days.size - bin.spare() { min(day, request.today) } else { day }
      received = days_after(last_day, -bin.window)
      aged.stock.push(Stock { branch: bin.branch, part: bin.part.number, units: 1, received })
    }
  }

  aged
}

test "the units that a branch keeps never decide which packs are sent or returned" (seed: u64) {
  request = random_request(seed)
  plan = make_plan(request)
  aged = make_plan(with_kept_units_aged(request))
  expect aged.return_lists == plan.return_lists

  // Their age does decide whose loose units go first.
  for bin in bins_of(request) {
    expect max(bin.sent(aged), bin.loose()) == max(bin.sent(plan), bin.loose())
  }
}

test "the order of the rows makes no difference" (seed: u64) {
  request = random_request_with_outlook(seed)
  var shuffled = copy request, rng = random.new(seed)
  rng.shuffle(edit shuffled.branches)
  rng.shuffle(edit shuffled.suppliers)
  rng.shuffle(edit shuffled.parts)
  rng.shuffle(edit shuffled.purchases)
  rng.shuffle(edit shuffled.earlier_returns)
  rng.shuffle(edit shuffled.stock)
  rng.shuffle(edit shuffled.demand)
  expect make_plan(shuffled) == make_plan(request)
}

test "a plan's lists are in the order that plan.stet gives, with no row twice" (seed: u64) {
  plan = make_plan(random_request(seed))
  expect is_rising(plan.transfers.map(move => (move.from, move.to, move.part)))
  expect is_rising(plan.return_lists.map(list => list.supplier))
  for list in plan.return_lists {
    expect is_rising(list.shares.map(share => share.branch))
    expect is_rising(list.returns.map(line => (line.branch, line.return_by, line.part)))
  }
}

fn is_rising<T: Ordered>(keys: [T]) -> Bool {
  List.filled_by(keys.size, i => i).all(i => i == 0 or keys[i - 1] < keys[i])
}

// The proofs only cover calls that return, so this looks for an overflow.
test "huge numbers are planned or refused, and never crash the library" (seed: u64) {
  plan = make_plan(with_huge_numbers(seed)) catch refusal {
    expect refusal.reason == :too_large
    return
  }

  expect plan.credits.sum(total => total.cost) == plan.return_lists.sum(list => list.used)
}

// Checks whole plans for random requests. The rules are checked straight from the request's rows,
// and the plan is compared with a slow model that handles one unit and one pack at a time. Neither
// calls any of the library's logic.
import random
import time { Date }
import ./amounts { Money, Percent }
import ./plan { Leftover, LeftoverReason, LeftoverTotal, Outlook, Plan, Return, Share, Shortage }
import ./planner { make_plan }
import ./request { Demand, EarlierReturn, Part, Purchase, Request, Stock, Supplier }

fn date(year: Int, month: Int, day: Int) -> Date {
  Date.of(year, month, day) else panic("the calendar has that day")
}

// The model has a calendar of its own, so that it shares no arithmetic on dates with the library.
fn month_length(year: Int, month: Int) -> Int {
  is_leap_year = year % 4 == 0 and (year % 100 != 0 or year % 400 == 0)
  [31, if is_leap_year { 29 } else { 28 }, 31, 30, 31, 30, 31, 31, 30, 31, 30, 31][month - 1]
}

// Counts forward from a date, or back if `days` is negative, a month at a time.
fn days_after(start: Date, days: Int) -> Date {
  var year = Int(start.year), month = Int(start.month), day = Int(start.day) + days
  while day < 1 {
    if month == 1 { year -= 1 }
    month = if month == 1 { 12 } else { month - 1 }
    day += month_length(year, month)
  }

  while day > month_length(year, month) {
    day -= month_length(year, month)
    if month == 12 { year += 1 }
    month = month % 12 + 1
  }

  date(year, month, day)
}

// A request's `today` is within a few days of one of these.
const landmarks = [
  (2027, 3, 20),  // the middle of a month
  (2027, 5, 1),   // the end of a month
  (2027, 1, 1),   // the end of a year
  (2027, 3, 1),   // the end of a short February
  (2028, 2, 29),  // a leap day
  (2029, 3, 1),   // a year after one
  (2100, 3, 1),   // a century with no leap day
  (2000, 2, 29),  // a century with one
  (1970, 1, 1),   // where day numbers turn negative
]

// The numbers are small and few, so that ties, exact fits and pooling are all common. The windows
// and the stock's ages are all within a week of one length, so that many close around today.
fn random_request(seed: u64) -> Request {
  var rng = random.new(seed)
  (year, month, day) = landmarks[rng.below(landmarks.size)]
  usual_days = [0, 0, 28, 362][rng.below(4)]
  var request = Request {
    today: days_after(date(year, month, day), rng.below(7) - 4),
    branches: ["A", "B", "C", "D"],
    suppliers: [],
    parts: [],
    purchases: [],
    stock: [],
    demand: [],
  }

  for name in ["Acme", "Bolt"] {
    request.suppliers.push(Supplier {
      name,
      allowance_percent: Percent.units(rng.below(5) * 25_000),
      return_window_days: usual_days + rng.below(8),
      restocking_fee_percent: Percent.units(rng.below(3) * 125_000),
    })

    for _ in 0..rng.below(8) {
      branch = request.branches[rng.below(4)]
      request.purchases.push(Purchase {
        branch,
        supplier: name,
        amount: Money.units(rng.below(900)),
      })
    }
  }

  for number in ["belt", "clip", "hose", "pump"] {
    request.parts.push(Part {
      number,
      supplier: request.suppliers[rng.below(2)].name,
      unit_cost: Money.units(rng.below(6) * 3),
      pack_size: 1 + rng.below(4),
      return_window_days: if rng.below(4) == 0 { usual_days + rng.below(8) } else { none },
      restocking_fee_percent: if rng.below(4) == 0 {
        Percent.units(rng.below(3) * 500_000)
      } else {
        none
      },
    })

    for branch in request.branches {
      for _ in 0..rng.below(4) {
        request.stock.push(Stock {
          branch,
          part: number,
          units: rng.below(9),
          received: days_after(request.today, -usual_days - rng.below(7)),
        })
      }

      if rng.below(2) == 0 {
        request.demand.push(Demand {
          branch,
          part: number,
          expected_sales: rng.below(8),
          minimum: rng.below(5),
        })
      }
    }
  }

  for supplier in request.suppliers {
    for _ in 0..[0, 0, 1, 3][rng.below(4)] {
      request.earlier_returns.push(EarlierReturn {
        branch: request.branches[rng.below(4)],
        supplier: supplier.name,
        amount: Money.units(rng.below(20) * 3),
      })
    }
  }

  // A third of the requests have nothing on order.
  if rng.below(3) > 0 {
    for edit row in request.demand { row.on_order = rng.below(2) * rng.below(12) }
  }

  for edit supplier in request.suppliers {
    if rng.below(3) == 0 { supplier.extra_allowance = Money.units(rng.below(60)) }
  }

  request
}

// One branch's stock of one part, with the last day for returning each unit, oldest first.
data Bin {
  today: Date,
  branch: Text,
  part: Part,
  window: Int,
  fee: Int,
  minimum: Int,
  wanted: Int,
  on_order: Int,
  days: List<Date>,
}

fn bins_of(request: Request) -> List<Bin> {
  var bins = List<Bin>()
  for part in request.parts {
    supplier =
      request.suppliers.first_where(each => each.name == part.supplier) else panic("it's listed")
    window = part.return_window_days else supplier.return_window_days
    fee = (part.restocking_fee_percent else supplier.restocking_fee_percent).units
    for branch in request.branches {
      demand = request.demand.filter(row => row.branch == branch and row.part == part.number)
      minimum = demand.sum(row => row.minimum)
      days = request.stock
        .filter(row => row.branch == branch and row.part == part.number)
        .flat_map(row => List.filled(row.units, days_after(row.received, window)))
      wanted = minimum + demand.sum(row => row.expected_sales)
      bins.push(Bin {
        today: request.today,
        branch,
        part,
        window,
        fee,
        minimum,
        wanted,
        on_order: demand.sum(row => row.on_order),
        days: days.sorted(),
      })
    }
  }

  bins
}

// What the branch will have once its orders come.
fn Bin.covered(self) -> Int { @days.size + @on_order }

// It's negative if the branch is short. Only units on the shelf above its minimum can be spared.
fn Bin.spare(self) -> Int {
  beyond_need = @covered() - @wanted
  if beyond_need <= 0 { beyond_need } else { (@days.size - @minimum).clamp(0, beyond_need) }
}

fn Bin.pack_cents(self) -> Int { @part.unit_cost.units * @part.pack_size }

fn Bin.open_days(self) -> List<Date> { @days.filter(day => day >= @today) }

fn Bin.packs(self) -> Int { max(min(@spare(), @open_days().size), 0) / @part.pack_size }

fn Bin.brings_no_credit(self) -> Bool { @part.unit_cost == 0 or @fee == 1_000_000 }

fn Bin.eligible_packs(self) -> Int {
  if @brings_no_credit() { 0 } else { @packs() }
}

// The spare units that are too old to go back, or short of a pack.
fn Bin.loose(self) -> Int { @spare() - @packs() * @part.pack_size }

// When the shelf's next window closes.
fn Bin.closing_day(self) -> Date { @open_days().first() else date(1, 1, 1) }

// The spare packs' last days, soonest first. The packs are counted off from the newest unit.
fn Bin.pack_days(self) -> List<Date> {
  packs = @days.last_items(@packs() * @part.pack_size).chunks(@part.pack_size)
  packs.map(pack => pack.min() else panic("a pack has units"))
}

// The units that it would still lack if it had its minimum.
fn Bin.unmet_demand(self) -> Int { @wanted - max(@covered(), @minimum) }

fn Bin.sent(self, plan: Plan) -> Int {
  plan.transfers
    .filter(move => move.part == @part.number and move.from == @branch)
    .sum(move => move.units)
}

fn Bin.received(self, plan: Plan) -> Int {
  plan.transfers
    .filter(move => move.part == @part.number and move.to == @branch)
    .sum(move => move.units)
}

fn Bin.lines_in(self, plan: Plan) -> List<Return> {
  plan.return_lists
    .flat_map(list => list.returns)
    .filter(line => line.part == @part.number and line.branch == @branch)
}

// What one branch earned from a supplier, or with none, the supplier's whole allowance.
fn allowed_cents(request: Request, supplier: Str, branch: Str?) -> Int {
  terms = request.suppliers.filter(each => each.name == supplier)[0]
  rows = request.purchases.filter(
    row => row.supplier == supplier and row.branch == (branch else row.branch)
  )
  earned = rows.sum(row => row.amount.units) * terms.allowance_percent.units / 1_000_000
  if branch is none { earned + terms.extra_allowance.units } else { earned }
}

// What one branch has already returned to a supplier, or with none, what they all have.
fn earlier_cents(request: Request, supplier: Str, branch: Str?) -> Int {
  request.earlier_returns
    .filter(row => row.supplier == supplier and row.branch == (branch else row.branch))
    .sum(row => row.amount.units)
}

fn cents_left(request: Request, supplier: Str, branch: Str?) -> Int {
  max(allowed_cents(request, supplier, branch) - earlier_cents(request, supplier, branch), 0)
}

// Carries the plan out on the shelves, and looks for each harm in NOTES.md.
fn check_rules(request: Request, plan: Plan) {
  returns = plan.return_lists.flat_map(list => list.returns)
  for list in plan.return_lists {
    expect list.allowance.units == allowed_cents(request, list.supplier, none)
    expect list.earlier.units == earlier_cents(request, list.supplier, none)
    expect list.returns.sum(line => line.cost) == list.used
    expect list.returns.is_empty() or list.earlier + list.used <= list.allowance
    expect list.shares.sum(share => share.earlier) == list.earlier
    expect list.shares.sum(share => share.used) == list.used
    for share in list.shares {
      expect share.earned.units == allowed_cents(request, list.supplier, share.branch)
      expect share.earlier.units == earlier_cents(request, list.supplier, share.branch)
      expect share.used
        == list.returns.filter(line => line.branch == share.branch).sum(line => line.cost)
    }
  }

  bins = bins_after(request, plan)
  for at, before in bins_of(request) { check_bin(request, plan, before, bins[at]) }
  for bin in bins {
    if bin.spare() < 0 {
      expect not returns.any(line => line.part == bin.part.number)
      expect not bins.any(other => other.part == bin.part and other.spare() > 0)
    }
  }

  expect plan.credits.map(total => total.branch) == request.branches.sorted()
  for total in plan.credits {
    own = returns.filter(line => line.branch == total.branch)
    expect total.cost == own.sum(line => line.cost) and total.fee == own.sum(line => line.fee)
    expect total.credit == total.cost - total.fee
  }
}

// Checks what a plan does to one bin, which is `before` at first and `bin` afterward.
fn check_bin(request: Request, plan: Plan, before: Bin, bin: Bin) {
  list = plan.return_lists.filter(each => each.supplier == bin.part.supplier)[0]
  lines = bin.lines_in(plan)
  for line in lines {
    expect line.packs > 0 and line.units == line.packs * bin.part.pack_size
    expect line.cost == bin.part.unit_cost * line.units and line.credit == line.cost - line.fee
    expect line.fee.units == (line.cost.units * bin.fee + 500_000) / 1_000_000
  }

  expect before.received(plan) <= max(-before.spare(), 0)
  if before.sent(plan) > 0 or not lines.is_empty() {
    expect bin.days.size >= bin.minimum and bin.covered() >= bin.wanted
  }

  if bin.eligible_packs() > 0 {
    used = list.returns.filter(line => line.branch == bin.branch).sum(line => line.cost.units)
    left = cents_left(request, list.supplier, none)
    on_earnings = list.shares.sum(
      share => min(share.used.units, cents_left(request, list.supplier, share.branch))
    )
    expect used + bin.pack_cents() > cents_left(request, list.supplier, bin.branch)
      or on_earnings + bin.pack_cents() > left
    expect list.used.units + bin.pack_cents() > left
  }
}

// Moves one unit at a time, and returns the units that each bin gains or loses. It looks at the
// bins afresh for each round of receivers, and for each pack that's opened.
fn model_transfers(edit bins: List<Bin>) -> List<Int> {
  everyone = List.filled_by(bins.size, i => i)
  senders = everyone.sorted_by(i => (bins[i].closing_day(), bins[i].branch[..]))
  var loose = bins.map(bin => bin.loose())
  var changes = List.filled(bins.size, 0)
  for only_minimums in [true, false] {
    receivers = everyone.sorted_by(i => (bins[i].spare(), bins[i].branch[..]))
    for to in receivers {
      goal = if only_minimums { bins[to].minimum } else { bins[to].wanted }
      while bins[to].covered() < goal {
        able = senders.filter(i => bins[i].part == bins[to].part and bins[i].spare() > 0)
        from = able.first_where(i => loose[i] > 0)
          else able.min_by(i => (bins[i].pack_days()[0], bins[i].branch[..]))
          else break
        if loose[from] == 0 { loose[from] = bins[from].part.pack_size }
        unit = bins[from].days.remove(0)
        bins[to].days.push(unit)
        loose[from] -= 1
        changes[from] -= 1
        changes[to] += 1
      }
    }
  }

  changes
}

// A pack's last day, fee, negated cost, part and branch, so that packs sort most urgent first.
type Pack = (Date, Int, Int, Text, Text)

// Offers one pack at a time to its branch's earnings, and those that are refused to the pool.
fn model_returns(request: Request, bins: [Bin], supplier: Str) -> List<(Text, Text, Date)> {
  var packs = List<Pack>()
  for bin in bins.filter(each => each.part.supplier == supplier) {
    for day in bin.pack_days().first_items(bin.eligible_packs()) {
      packs.push((day, bin.fee, -bin.pack_cents(), bin.part.number, bin.branch))
    }
  }

  var going = List<Pack>(), waiting = List<Pack>()
  for pack in packs.sorted() {
    with_pack = -going.filter(each => each.4 == pack.4).sum(each => each.2) - pack.2
    all_with_pack = -going.sum(each => each.2) - pack.2
    if with_pack <= cents_left(request, supplier, pack.4)
        and all_with_pack <= cents_left(request, supplier, none) {
      going.push(pack)
    } else {
      waiting.push(pack)
    }
  }

  for pack in waiting {
    if -going.sum(each => each.2) - pack.2 <= cents_left(request, supplier, none) {
      going.push(pack)
    }
  }

  going.map(pack => (pack.4, pack.3, pack.0)).sorted()
}

fn check_against_model(request: Request, plan: Plan) {
  var bins = bins_of(request)
  changes = model_transfers(edit bins)
  for i, bin in bins { expect bin.received(plan) - bin.sent(plan) == changes[i] }

  for list in plan.return_lists {
    packs = list.returns.flat_map(
      line => List.filled(line.packs, (line.branch, line.part, line.return_by))
    )
    expect packs.sorted() == model_returns(request, bins, list.supplier)
  }
}

test "a plan keeps every rule" (seed: u64) {
  request = random_request(seed)
  check_rules(request, make_plan(request))
}

test "a plan matches the model" (seed: u64) {
  request = random_request(seed)
  check_against_model(request, make_plan(request))
}

// These requests' fees are 50% at most or else 100%, so rounding never takes a line's credit.
test "no branch gives up stock for no credit" (seed: u64) {
  for list in make_plan(random_request(seed)).return_lists {
    expect list.returns.all(line => line.credit > 0)
  }
}

// Each plan is told what the ones before it returned, and finds the shelves full again.
test "a period's plans together never exceed the allowance" (seed: u64) {
  var request = Request { ..random_request(seed), earlier_returns: [] }
  for _ in 0..4 {
    for list in make_plan(request).return_lists {
      for line in list.returns {
        request.earlier_returns.push(EarlierReturn {
          branch: line.branch,
          supplier: list.supplier,
          amount: line.cost,
        })
      }

      expect earlier_cents(request, list.supplier, none)
        <= allowed_cents(request, list.supplier, none)
    }
  }
}

test "prices, fees and earlier returns make no difference to the transfers" (seed: u64) {
  request = random_request(seed)
  var repriced = Request { ..request, earlier_returns: [] }
  for edit part in repriced.parts {
    part.unit_cost = 1
    part.restocking_fee_percent = 0
  }

  expect make_plan(repriced).transfers == make_plan(request).transfers
}

test "no spare pack is left to expire while a branch with more time sends one" (seed: u64) {
  request = random_request(seed)
  plan = make_plan(request)
  bins = bins_of(request)
  for sender in bins.filter(bin => bin.sent(plan) > max(bin.loose(), 0)) {
    day = sender.pack_days()[(sender.sent(plan) - sender.loose() - 1) / sender.part.pack_size]
    for keeper in bins.filter(bin => bin.part == sender.part and bin.sent(plan) < bin.spare()) {
      expect keeper.sent(plan) >= keeper.loose()
      opened = (keeper.sent(plan) - keeper.loose()) / keeper.part.pack_size
      expect keeper.pack_days()[opened] >= day
    }
  }
}

// Each pack goes back on a random day, up to its line's date.
test "a branch that picks its oldest open units can return every pack in time" (seed: u64) {
  request = random_request(seed)
  plan = make_plan(request)
  var rng = random.new(seed)
  for bin in bins_of(request) {
    going = bin.lines_in(plan)
      .flat_map(line => List.filled(line.packs, line.return_by))
      .map(last_day => max(days_after(last_day, -rng.below(4)), request.today))
    var days = copy bin.days[bin.sent(plan)..]
    for day in going.sorted() {
      closed = days.count(last_day => last_day < day)
      expect days.size - closed >= bin.part.pack_size
      days.remove_range(closed, closed + bin.part.pack_size)
    }

    // The packs that stay behind are as they were.
    expect Bin { ..bin, days }.pack_days()
      == bin.pack_days().last_items(Bin { ..bin, days }.packs())
  }
}

test "no branch's demand is met before another's minimum, or a larger demand" (seed: u64) {
  request = random_request(seed)
  plan = make_plan(request)
  bins = bins_of(request)
  for served in bins.filter(bin => bin.received(plan) > max(bin.minimum - bin.covered(), 0)) {
    for short in bins.filter(bin => bin.part == served.part and bin.received(plan) < -bin.spare()) {
      expect short.covered() + short.received(plan) >= short.minimum
      expect short.unmet_demand() <= served.unmet_demand()
    }
  }
}

test "the order of the rows makes no difference" (seed: u64) {
  request = random_request_with_outlook(seed)
  var shuffled = copy request, rng = random.new(seed)
  rng.shuffle(edit shuffled.branches)
  rng.shuffle(edit shuffled.suppliers)
  rng.shuffle(edit shuffled.parts)
  rng.shuffle(edit shuffled.purchases)
  rng.shuffle(edit shuffled.earlier_returns)
  rng.shuffle(edit shuffled.stock)
  rng.shuffle(edit shuffled.demand)
  expect make_plan(shuffled) == make_plan(request)
}

test "a plan's lists are in the order that plan.stet gives, with no row twice" (seed: u64) {
  plan = make_plan(random_request(seed))
  expect is_rising(plan.transfers.map(move => (move.from, move.to, move.part)))
  expect is_rising(plan.return_lists.map(list => list.supplier))
  for list in plan.return_lists {
    expect is_rising(list.shares.map(share => share.branch))
    expect is_rising(list.returns.map(line => (line.branch, line.return_by, line.part)))
  }
}

fn is_rising<T: Ordered>(keys: [T]) -> Bool {
  List.filled_by(keys.size, i => i).all(i => i == 0 or keys[i - 1] < keys[i])
}

// The allowances nearly fill 64 bits, and about one in eight of the other numbers is huge.
fn with_huge_numbers(seed: u64) -> Request {
  var request = random_request(seed), rng = random.new(seed)
  for edit supplier in request.suppliers {
    supplier.allowance_percent = 100
    supplier.extra_allowance = 0
  }

  for edit row in request.purchases {
    row.amount = Money.units(Int.max_value() / request.purchases.size)
  }

  for edit row in request.stock { row.units = sometimes_huge(edit rng, row.units) }
  for edit row in request.demand { row.minimum = sometimes_huge(edit rng, row.minimum) }
  for edit part in request.parts {
    part.unit_cost = Money.units(sometimes_huge(edit rng, part.unit_cost.units))
    part.pack_size = sometimes_huge(edit rng, part.pack_size)
  }

  for edit row in request.earlier_returns {
    row.amount = Money.units(sometimes_huge(edit rng, row.amount.units))
  }

  // Half of the time, one order takes all the room that's left in the total of the units.
  var room = i128(Int.max_value())
  for row in request.stock { room -= row.units }
  for row in request.demand {
    room -= i128(row.minimum) + row.expected_sales + row.on_order
  }

  if room > 0 and not request.demand.is_empty() and rng.below(2) == 0 {
    at = rng.below(request.demand.size)
    request.demand[at].on_order += Int(room)
  }

  // A third of the time, extra allowances take the place of half of the purchases, or more.
  if rng.below(3) == 0 {
    for edit row in request.purchases { row.amount = Money.units(row.amount.units / 2) }
    for edit supplier in request.suppliers {
      supplier.extra_allowance = Money.units(Int.max_value() >> [1, 2, 2, 2][rng.below(4)])
    }
  }

  request
}

fn sometimes_huge(edit rng: random.Rng, usual: Int) -> Int {
  if rng.below(8) == 0 { Int.max_value() >> [0, 1, 2, 3, 4, 8, 32][rng.below(7)] } else { usual }
}

// The proofs only cover calls that return, so this looks for an overflow.
test "huge numbers are planned or refused, and never crash the library" (seed: u64) {
  plan = make_plan(with_huge_numbers(seed)) catch refusal {
    expect refusal.reason == :too_large
    return
  }

  expect plan.credits.sum(total => total.cost) == plan.return_lists.sum(list => list.used)
}

test "the requests with huge numbers often lead to huge returns" {
  var huge_plans = 0
  for seed in 0..200 {
    plan = make_plan(with_huge_numbers(u64(seed))) catch _ { continue }
    if plan.credits.any(total => total.cost.units > 1 << 50) { huge_plans += 1 }
  }

  expect huge_plans > 20
}

fn has_used_pool(share: Share) -> Bool {
  share.used > 0 and share.earlier + share.used > share.earned
}

test "the random requests often lead to transfers and to pooling" {
  plans = List.filled_by(100, seed => make_plan(random_request(u64(seed))))
  expect plans.count(plan => plan.transfers.size > 1) > 50
  expect plans.count(plan => plan.return_lists.any(list => list.shares.any(has_used_pool))) > 50
}

test "the random requests often have earnings that exceed what's left of the allowance" {
  var lists = 0
  for seed in 0..200 {
    request = random_request(u64(seed))
    for list in make_plan(request).return_lists {
      earnings = list.shares.sum(share => cents_left(request, list.supplier, share.branch))
      if list.used > 0 and earnings > cents_left(request, list.supplier, none) { lists += 1 }
    }
  }

  expect lists > 20
}

test "the random returns often have a window that crosses a month, a year or a leap day" {
  var months = 0, years = 0, leap_days = 0
  for seed in 0..200 {
    request = random_request(u64(seed))
    lines = make_plan(request).return_lists.flat_map(list => list.returns)
    later = lines.flat_map(line => request.today.through(line.return_by))
    if later.any(day => day.month != request.today.month) { months += 1 }
    if later.any(day => day.year != request.today.year) { years += 1 }
    if later.any(day => day.month == 2 and day.day == 29) { leap_days += 1 }
  }

  expect months > 20 and years > 5 and leap_days > 5
}

// The next plan is within a week, so that it's often on, or next to, a pack's last day.
fn with_next_plan(request: Request, seed: u64) -> Request {
  Request { ..request, next_plan: days_after(request.today, 1 + Int(seed % 7)) }
}

fn random_request_with_outlook(seed: u64) -> Request { with_next_plan(random_request(seed), seed) }

fn Plan.asked_outlook(self) -> Outlook { @outlook else panic("the request has a next plan") }

// Carries the plan out one unit at a time. A unit that's sent keeps its last day, and a line has to
// be for its bin's most urgent packs.
fn bins_after(request: Request, plan: Plan) -> List<Bin> {
  var bins = bins_of(request)
  for move in plan.transfers {
    from = find_bin(bins, move.part, move.from)
    to = find_bin(bins, move.part, move.to)
    for _ in 0..move.units {
      unit = bins[from].days.remove(0)
      bins[to].days.push(unit)
    }

    bins[to].days.sort()
  }

  for line in plan.return_lists.flat_map(list => list.returns) {
    edit bin = bins[find_bin(bins, line.part, line.branch)]
    expect bin.pack_days().first_items(line.packs) == List.filled(line.packs, line.return_by)
    for _ in 0..line.units {
      _ = bin.days.remove(bin.days.count(day => day < request.today))
    }
  }

  bins
}

// The same request, with the stock as the plan leaves it.
fn request_after(request: Request, plan: Plan) -> Request {
  var next = Request { ..request, stock: [] }
  for bin in bins_after(request, plan) {
    for day in bin.days {
      received = days_after(day, -bin.window)
      next.stock.push(Stock { branch: bin.branch, part: bin.part.number, units: 1, received })
    }
  }

  next
}

fn find_bin(bins: [Bin], part: Str, branch: Str) -> Int {
  bins.find_where(bin => bin.part.number == part and bin.branch == branch) else panic("it's listed")
}

// Gives each leftover unit its reason, and its pack's last day if it's in a pack.
fn Bin.leftover_units(self, next_plan: Date) -> List<(LeftoverReason, Date?)> {
  newest = @days.last_items(max(@spare(), 0)).reversed()
  if @brings_no_credit() { return newest.map(_ => (:no_credit, none)) }
  var units: List<(LeftoverReason, Date?)> =
    newest.filter(day => day < @today).map(_ => (:expired, none))
  open = newest.filter(day => day >= @today)
  for pack in open.chunks(@part.pack_size) {
    last_day = pack.min() else panic("a pack has units")
    for _ in pack {
      units.push(
        if pack.size < @part.pack_size {
          (:loose, none)
        } else if last_day < next_plan {
          (:lapsing, last_day)
        } else {
          (:waiting, last_day)
        }
      )
    }
  }

  units
}

fn model_leftovers(
  bins: [Bin],
  supplier: Str,
  reason: LeftoverReason,
  next_plan: Date,
) -> List<Leftover> {
  var lines = List<Leftover>()
  for bin in bins.filter(each => each.part.supplier == supplier) {
    units = bin.leftover_units(next_plan).filter(unit => unit.0 == reason)
    if units.is_empty() { continue }
    lines.push(Leftover {
      supplier,
      reason,
      branch: bin.branch,
      part: bin.part.number,
      return_by: units.filter_map(unit => unit.1).min(),
      units: units.size,
      cost: bin.part.unit_cost * units.size,
    })
  }

  lines.sorted_by(line => (line.return_by else date(1, 1, 1), line.branch[..], line.part[..]))
}

fn model_outlook(request: Request, plan: Plan) -> Outlook {
  next_plan = request.next_plan else panic("it has one")
  bins = bins_after(request, plan).sorted_by(bin => (bin.branch[..], bin.part.number[..]))
  reasons: List<LeftoverReason> = [:lapsing, :waiting, :loose, :expired, :no_credit]
  var outlook = Outlook { next_plan, leftovers: [], totals: [], shortages: [] }
  for supplier in request.suppliers.map(each => each.name).sorted() {
    groups = reasons.map(reason => model_leftovers(bins, supplier, reason, next_plan))
    for lines in groups { outlook.leftovers.extend(lines) }
    [lapsing, waiting, loose, expired, no_credit] =
      groups.map(lines => lines.sum(line => line.cost)) else panic("there are five")
    outlook.totals.push(LeftoverTotal { supplier, lapsing, waiting, loose, expired, no_credit })
    for bin in bins.filter(each => each.part.supplier == supplier and each.spare() < 0) {
      outlook.shortages.push(Shortage {
        supplier,
        branch: bin.branch,
        part: bin.part.number,
        units: -bin.spare(),
        below_minimum: max(bin.minimum - bin.covered(), 0),
      })
    }
  }

  outlook
}

test "an outlook matches the model" (seed: u64) {
  request = random_request_with_outlook(seed)
  plan = make_plan(request)
  expect plan.outlook == model_outlook(request, plan)
}

test "every surplus unit is sent, returned or left over, and nothing that's needed is" (seed: u64) {
  request = random_request_with_outlook(seed)
  plan = make_plan(request)
  for bin in bins_of(request) {
    returned = bin.lines_in(plan).sum(line => line.units)
    left = plan.asked_outlook().leftovers
      .filter(line => line.part == bin.part.number and line.branch == bin.branch)
      .sum(line => line.units)
    expect bin.sent(plan) + returned + left == max(bin.spare(), 0)
  }
}

test "a buyer who orders what's still short is told to order nothing more" (seed: u64) {
  request = random_request_with_outlook(seed)
  plan = make_plan(request)
  var next = request_after(request, plan)
  for line in plan.asked_outlook().shortages {
    for edit row in next.demand {
      if row.branch == line.branch and row.part == line.part { row.on_order += line.units }
    }
  }

  again = make_plan(next)
  expect again.transfers == [] and again.asked_outlook().shortages == []
}

test "the random orders often cover a shortfall, free some stock or would free a minimum" {
  bins =
    List.filled_by(100, seed => random_request(u64(seed))).flat_map(request => bins_of(request))
  expect bins.count(bin => bin.days.size < bin.wanted and bin.spare() == 0 and bin.on_order > 0)
    > 20
  expect bins.count(bin => bin.spare() < 0 and bin.on_order > 0) > 20
  expect bins.count(bin => bin.spare() > max(bin.days.size - bin.wanted, 0)) > 20
  expect bins.count(bin => 0 < bin.spare() < bin.covered() - bin.wanted and bin.minimum > 0) > 20
}

// With allowance to spare, a plan returns every pack that's eligible.
fn with_ample_allowance(request: Request) -> Request {
  var ample = copy request
  for edit supplier in ample.suppliers {
    supplier.allowance_percent = 100
    ample.purchases.push(Purchase { branch: "A", supplier: supplier.name, amount: 1_000_000 })
  }

  ample
}

test "the next plan can return just the packs that were called waiting" (seed: u64) {
  request = random_request_with_outlook(seed)
  plan = make_plan(request)
  outlook = plan.asked_outlook()
  next = Request { ..request_after(request, plan), today: outlook.next_plan, next_plan: none }
  returned = make_plan(with_ample_allowance(next)).return_lists
    .flat_map(list => list.returns)
    .flat_map(line => List.filled(line.units, (line.branch, line.part)))
  waiting = outlook.leftovers
    .filter(line => line.reason == :waiting)
    .flat_map(line => List.filled(line.units, (line.branch, line.part)))
  expect returned.sorted() == waiting.sorted()
}

test "a pack has the same last day whether it's returned or left over" (seed: u64) {
  request = random_request_with_outlook(seed)
  outlook = make_plan(request).asked_outlook()
  all_packs = make_plan(with_ample_allowance(request)).return_lists.flat_map(list => list.returns)
  for line in outlook.leftovers.filter(each => each.return_by is not none) {
    days = all_packs
      .filter(each => each.part == line.part and each.branch == line.branch)
      .flat_map(each => List.filled(each.units, each.return_by))
      .filter(day => (day < outlook.next_plan) == (line.reason == :lapsing))
    expect days.last_items(line.units).size == line.units
    expect days.last_items(line.units).min() == line.return_by
  }
}

// The same request, but the units that each branch keeps anyway are on their last day or past it.
fn with_kept_units_aged(request: Request) -> Request {
  var aged = Request { ..request, stock: [] }
  for bin in bins_of(request) {
    for at, day in bin.days {
      last_day = if at < bin.days.size - bin.spare() { min(day, request.today) } else { day }
      received = days_after(last_day, -bin.window)
      aged.stock.push(Stock { branch: bin.branch, part: bin.part.number, units: 1, received })
    }
  }

  aged
}

test "the units that a branch keeps never decide which packs are sent or returned" (seed: u64) {
  request = random_request(seed)
  plan = make_plan(request)
  aged = make_plan(with_kept_units_aged(request))
  expect aged.return_lists == plan.return_lists

  // Their age does decide whose loose units go first.
  for bin in bins_of(request) {
    expect max(bin.sent(aged), bin.loose()) == max(bin.sent(plan), bin.loose())
  }
}

// The totals of the suppliers to which no branch has returned more than it earned.
fn Plan.totals_within_earnings(self) -> List<LeftoverTotal> {
  lists = @return_lists.filter(list => list.shares.all(share => share.earlier <= share.earned))
  @asked_outlook().totals.filter(total => lists.any(list => list.supplier == total.supplier))
}

test "a grant of all that's lapsing leaves nothing lapsing" (seed: u64) {
  request = random_request_with_outlook(seed)
  for total in make_plan(request).totals_within_earnings() {
    var granted = copy request
    for edit supplier in granted.suppliers {
      if supplier.name == total.supplier { supplier.extra_allowance += total.lapsing }
    }

    after =
      make_plan(granted).asked_outlook().totals.filter(each => each.supplier == total.supplier)
    expect after == [LeftoverTotal { ..total, lapsing: 0, waiting: after[0].waiting }]
  }
}

test "the random outlooks often call for a grant while other packs are waiting" {
  plans = List.filled_by(200, n => make_plan(random_request_with_outlook(u64(n))))
  totals = plans.flat_map(plan => plan.totals_within_earnings())
  expect totals.count(total => total.lapsing > 0 and total.waiting > 0) > 20
}

test "a next plan changes no transfer, return or credit" (seed: u64) {
  request = random_request(seed)
  expect Plan { ..make_plan(with_next_plan(request, seed)), outlook: none } == make_plan(request)
}

// Huge stock nearly always costs too much, so most of these requests have theirs cut down to fit.
fn with_huge_stock(seed: u64) -> Request {
  var request = with_next_plan(with_huge_numbers(seed), seed)
  if seed % 4 == 0 { return request }
  for edit row in request.stock {
    cents = request.parts.filter(part => part.number == row.part)[0].unit_cost.units
    row.units = min(row.units, Int.max_value() / max(cents, 1) / 8)
  }

  request
}

test "huge numbers get an outlook or are refused, and never crash the library" (seed: u64) {
  plan = make_plan(with_huge_stock(seed)) catch refusal {
    expect refusal.reason == :too_large
    return
  }

  outlook = plan.asked_outlook()
  expect outlook.leftovers.sum(line => line.cost) == outlook.totals.sum(
    each => each.lapsing + each.waiting + each.loose + each.expired + each.no_credit
  )
}

test "the random outlooks often have each reason, shortages and huge costs" {
  var outlooks = List<Outlook>(), huge_outlooks = 0
  for seed in 0..200 {
    outlooks.push(make_plan(random_request_with_outlook(u64(seed))).asked_outlook())
    huge = make_plan(with_huge_stock(u64(seed))) catch _ { continue }
    if huge.asked_outlook().leftovers.any(line => line.cost.units > 1 << 50) { huge_outlooks += 1 }
  }

  for reason in LeftoverReason.all {
    expect outlooks.count(each => each.leftovers.any(line => line.reason == reason)) > 40
  }

  expect outlooks.count(each => each.shortages.any(line => line.below_minimum > 0)) > 5
  expect huge_outlooks > 10
}

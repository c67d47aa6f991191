// A request's shelves, one unit at a time, and what a plan does to them. This calls none of the
// library's logic.
import time { Date }
import ../plan { Plan, Return }
import ../request { Part, Request, Stock }
import ./calendar { date, days_after }

// One branch's stock of one part, with the last day for returning each unit, oldest first.
pub data Bin {
  today: Date,
  branch: Text,
  part: Part,
  window: Int,
  fee: Int,
  minimum: Int,
  wanted: Int,
  on_order: Int,
  days: List<Date>,
}

pub fn bins_of(request: Request) -> List<Bin> {
  var bins = List<Bin>()
  for part in request.parts {
    supplier =
      request.suppliers.first_where(each => each.name == part.supplier) else panic("it's listed")
    window = part.return_window_days else supplier.return_window_days
    fee = (part.restocking_fee_percent else supplier.restocking_fee_percent).units
    for branch in request.branches {
      demand = request.demand.filter(row => row.branch == branch and row.part == part.number)
      minimum = demand.sum(row => row.minimum)
      days = request.stock
        .filter(row => row.branch == branch and row.part == part.number)
        .flat_map(row => List.filled(row.units, days_after(row.received, window)))
      wanted = minimum + demand.sum(row => row.expected_sales)
      bins.push(Bin {
        today: request.today,
        branch,
        part,
        window,
        fee,
        minimum,
        wanted,
        on_order: demand.sum(row => row.on_order),
        days: days.sorted(),
      })
    }
  }

  bins
}

fn find_bin(bins: [Bin], part: Str, branch: Str) -> Int {
  bins.find_where(bin => bin.part.number == part and bin.branch == branch) else panic("it's listed")
}

// What the branch will have once its orders come.
pub fn Bin.covered(self) -> Int { @days.size + @on_order }

// It's negative if the branch is short. Only units on the shelf above its minimum can be spared.
pub fn Bin.spare(self) -> Int {
  beyond_need = @covered() - @wanted
  if beyond_need <= 0 { beyond_need } else { (@days.size - @minimum).clamp(0, beyond_need) }
}

// The units that it would still lack if it had its minimum.
pub fn Bin.unmet_demand(self) -> Int { @wanted - max(@covered(), @minimum) }

pub fn Bin.pack_cents(self) -> Int { @part.unit_cost.units * @part.pack_size }

pub fn Bin.open_days(self) -> List<Date> { @days.filter(day => day >= @today) }

// When the shelf's next window closes.
pub fn Bin.closing_day(self) -> Date { @open_days().first() else date(1, 1, 1) }

pub fn Bin.packs(self) -> Int { max(min(@spare(), @open_days().size), 0) / @part.pack_size }

// The spare packs' last days, soonest first. The packs are counted off from the newest unit.
pub fn Bin.pack_days(self) -> List<Date> {
  packs = @days.last_items(@packs() * @part.pack_size).chunks(@part.pack_size)
  packs.map(pack => pack.min() else panic("a pack has units"))
}

// The spare units that are too old to go back, or short of a pack.
pub fn Bin.loose(self) -> Int { @spare() - @packs() * @part.pack_size }

pub fn Bin.brings_no_credit(self) -> Bool { @part.unit_cost == 0 or @fee == 1_000_000 }

pub fn Bin.eligible_packs(self) -> Int {
  if @brings_no_credit() { 0 } else { @packs() }
}

pub fn Bin.sent(self, plan: Plan) -> Int {
  plan.transfers
    .filter(move => move.part == @part.number and move.from == @branch)
    .sum(move => move.units)
}

pub fn Bin.received(self, plan: Plan) -> Int {
  plan.transfers
    .filter(move => move.part == @part.number and move.to == @branch)
    .sum(move => move.units)
}

pub fn Bin.lines_in(self, plan: Plan) -> List<Return> {
  plan.return_lists
    .flat_map(list => list.returns)
    .filter(line => line.part == @part.number and line.branch == @branch)
}

// Carries the plan out one unit at a time. A unit that's sent keeps its last day, and a line has to
// be for its bin's most urgent packs.
pub fn bins_after(request: Request, plan: Plan) -> List<Bin> {
  var bins = bins_of(request)
  for move in plan.transfers {
    from = find_bin(bins, move.part, move.from)
    to = find_bin(bins, move.part, move.to)
    for _ in 0..move.units {
      unit = bins[from].days.remove(0)
      bins[to].days.push(unit)
    }

    bins[to].days.sort()
  }

  for line in plan.return_lists.flat_map(list => list.returns) {
    edit bin = bins[find_bin(bins, line.part, line.branch)]
    expect bin.pack_days().first_items(line.packs) == List.filled(line.packs, line.return_by)
    for _ in 0..line.units {
      _ = bin.days.remove(bin.days.count(day => day < request.today))
    }
  }

  bins
}

// The same request, with the stock as the plan leaves it.
pub fn request_after(request: Request, plan: Plan) -> Request {
  var next = Request { ..request, stock: [] }
  for bin in bins_after(request, plan) {
    for day in bin.days {
      received = days_after(day, -bin.window)
      next.stock.push(Stock { branch: bin.branch, part: bin.part.number, units: 1, received })
    }
  }

  next
}

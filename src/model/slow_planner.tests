// A slow model that plans one unit and one pack at a time, which the library has to match. It calls
// none of the library's logic.
import time { Date }
import ../plan { Leftover, LeftoverReason, LeftoverTotal, Outlook, Plan, Shortage }
import ../planner { make_plan }
import ../request { Request }
import ./bins { Bin, bins_after, bins_of }
import ./budgets { cents_left }
import ./calendar { date }
import ./draws { random_request, random_request_with_outlook }

// Moves one unit at a time, and returns the units that each bin gains or loses. It looks at the
// bins afresh for each round of receivers, and for each pack that's opened.
fn model_transfers(edit bins: List<Bin>) -> List<Int> {
  everyone = List.filled_by(bins.size, i => i)
  senders = everyone.sorted_by(i => (bins[i].closing_day(), bins[i].branch[..]))
  var loose = bins.map(bin => bin.loose())
  var changes = List.filled(bins.size, 0)
  for only_minimums in [true, false] {
    receivers = everyone.sorted_by(i => (bins[i].spare(), bins[i].branch[..]))
    for to in receivers {
      goal = if only_minimums { bins[to].minimum } else { bins[to].wanted }
      while bins[to].covered() < goal {
        able = senders.filter(i => bins[i].part == bins[to].part and bins[i].spare() > 0)
        from = able.first_where(i => loose[i] > 0)
          else able.min_by(i => (bins[i].pack_days()[0], bins[i].branch[..]))
          else break
        if loose[from] == 0 { loose[from] = bins[from].part.pack_size }
        unit = bins[from].days.remove(0)
        bins[to].days.push(unit)
        loose[from] -= 1
        changes[from] -= 1
        changes[to] += 1
      }
    }
  }

  changes
}

// A pack's last day, fee, negated cost, part and branch, so that packs sort most urgent first.
type Pack = (Date, Int, Int, Text, Text)

// Offers one pack at a time to its branch's earnings, and those that are refused to the pool.
fn model_returns(request: Request, bins: [Bin], supplier: Str) -> List<(Text, Text, Date)> {
  var packs = List<Pack>()
  for bin in bins.filter(each => each.part.supplier == supplier) {
    for day in bin.pack_days().first_items(bin.eligible_packs()) {
      packs.push((day, bin.fee, -bin.pack_cents(), bin.part.number, bin.branch))
    }
  }

  var going = List<Pack>(), waiting = List<Pack>()
  for pack in packs.sorted() {
    with_pack = -going.filter(each => each.4 == pack.4).sum(each => each.2) - pack.2
    all_with_pack = -going.sum(each => each.2) - pack.2
    if with_pack <= cents_left(request, supplier, pack.4)
        and all_with_pack <= cents_left(request, supplier, none) {
      going.push(pack)
    } else {
      waiting.push(pack)
    }
  }

  for pack in waiting {
    if -going.sum(each => each.2) - pack.2 <= cents_left(request, supplier, none) {
      going.push(pack)
    }
  }

  going.map(pack => (pack.4, pack.3, pack.0)).sorted()
}

fn check_against_model(request: Request, plan: Plan) {
  var bins = bins_of(request)
  changes = model_transfers(edit bins)
  for i, bin in bins { expect bin.received(plan) - bin.sent(plan) == changes[i] }

  for list in plan.return_lists {
    packs = list.returns.flat_map(
      line => List.filled(line.packs, (line.branch, line.part, line.return_by))
    )
    expect packs.sorted() == model_returns(request, bins, list.supplier)
  }
}

test "a plan matches the model" (seed: u64) {
  request = random_request(seed)
  check_against_model(request, make_plan(request))
}

// Gives each leftover unit its reason, and its pack's last day if it's in a pack.
fn Bin.leftover_units(self, next_plan: Date) -> List<(LeftoverReason, Date?)> {
  newest = @days.last_items(max(@spare(), 0)).reversed()
  if @brings_no_credit() { return newest.map(_ => (:no_credit, none)) }
  var units: List<(LeftoverReason, Date?)> =
    newest.filter(day => day < @today).map(_ => (:expired, none))
  open = newest.filter(day => day >= @today)
  for pack in open.chunks(@part.pack_size) {
    last_day = pack.min() else panic("a pack has units")
    for _ in pack {
      units.push(
        if pack.size < @part.pack_size {
          (:loose, none)
        } else if last_day < next_plan {
          (:lapsing, last_day)
        } else {
          (:waiting, last_day)
        }
      )
    }
  }

  units
}

fn model_leftovers(
  bins: [Bin],
  supplier: Str,
  reason: LeftoverReason,
  next_plan: Date,
) -> List<Leftover> {
  var lines = List<Leftover>()
  for bin in bins.filter(each => each.part.supplier == supplier) {
    units = bin.leftover_units(next_plan).filter(unit => unit.0 == reason)
    if units.is_empty() { continue }
    lines.push(Leftover {
      supplier,
      reason,
      branch: bin.branch,
      part: bin.part.number,
      return_by: units.filter_map(unit => unit.1).min(),
      units: units.size,
      cost: bin.part.unit_cost * units.size,
    })
  }

  lines.sorted_by(line => (line.return_by else date(1, 1, 1), line.branch[..], line.part[..]))
}

fn model_outlook(request: Request, plan: Plan) -> Outlook {
  next_plan = request.next_plan else panic("it has one")
  bins = bins_after(request, plan).sorted_by(bin => (bin.branch[..], bin.part.number[..]))
  reasons: List<LeftoverReason> = [:lapsing, :waiting, :loose, :expired, :no_credit]
  var outlook = Outlook { next_plan, leftovers: [], totals: [], shortages: [] }
  for supplier in request.suppliers.map(each => each.name).sorted() {
    groups = reasons.map(reason => model_leftovers(bins, supplier, reason, next_plan))
    for lines in groups { outlook.leftovers.extend(lines) }
    [lapsing, waiting, loose, expired, no_credit] =
      groups.map(lines => lines.sum(line => line.cost)) else panic("there are five")
    outlook.totals.push(LeftoverTotal { supplier, lapsing, waiting, loose, expired, no_credit })
    for bin in bins.filter(each => each.part.supplier == supplier and each.spare() < 0) {
      outlook.shortages.push(Shortage {
        supplier,
        branch: bin.branch,
        part: bin.part.number,
        units: -bin.spare(),
        below_minimum: max(bin.minimum - bin.covered(), 0),
      })
    }
  }

  outlook
}

test "an outlook matches the model" (seed: u64) {
  request = random_request_with_outlook(seed)
  plan = make_plan(request)
  expect plan.outlook == model_outlook(request, plan)
}

// The lemmas that carry what's proved of each shelf's lines over to the request's rows.
part of outlook

// Whether the movements are the totals of these transfers, these lists and a few more lines.
spec fn are_movements_of(
  movements: Movements,
  moves: [Transfer],
  lists: [ReturnList],
  more: [Return],
) -> Bool {
  every part: Text {
    every branch: Text {
      movement_of(movements, part, branch).sent == sent_by(moves, part, branch)
        and movement_of(movements, part, branch).received == received_by(moves, part, branch)
        and movement_of(movements, part, branch).returned
          == all_units_returned(lists, part, branch) + units_returned(more, part, branch)
    }
  }
}

spec fn lacking_at(branch: Str, part: Part, holding: Holding, movements: Movements) -> Int {
  max(-holding.shelf_of(branch).excess() - movement_of(movements, part.number, branch).received, 0)
}

spec fn is_shortage_of(line: Shortage, part: Part, holding: Holding, movements: Movements) -> Bool {
  shelf = holding.shelf_of(line.branch)
  covered = shelf.expired
    + units_in(shelf.lots)
    + shelf.on_order
    + movement_of(movements, part.number, line.branch).received
  line.supplier == part.supplier
    and line.part == part.number
    and line.units > 0
    and line.units == lacking_at(line.branch, part, holding, movements)
    and line.below_minimum == max(shelf.minimum - covered, 0)
}

spec fn are_shortages_of(
  lines: [Shortage],
  part: Part,
  holding: Holding,
  movements: Movements,
) -> Bool {
  (every line in lines { is_shortage_of(line, part, holding, movements) }) and every branch: Text {
    units_short(lines, part.number, branch) == lacking_at(branch, part, holding, movements)
  }
}

// Whether the lines are just the shortages of these parts.
spec fn has_shortages(request: Request, plan: Plan, parts: [Part], lines: [Shortage]) -> Bool {
  (every part in parts {
    every branch: Text {
      units_short(lines, part.number, branch)
        == units_lacking(request, plan.transfers, part.number, branch)
    }
  })
    and every line in lines {
      is_true_shortage(request, plan.transfers, line)
        and parts.any(part => part.number == line.part)
    }
}

proof fn shortages_are_added(
  request: Request,
  plan: Plan,
  at: Int,
  holding: Holding,
  movements: Movements,
  lines: [Shortage],
  more: [Shortage],
) {
  require rules.are_valid_parts(request, request.parts) and 0 <= at < request.parts.size

  spec part = request.parts[at]

  require any supplier in request.suppliers { is_holding_of(holding, request, supplier, part) }
  require are_movements_of(movements, plan.transfers, plan.return_lists, [])
  require has_shortages(request, plan, request.parts[..at], lines)
  require are_shortages_of(more, part, holding, movements)

  claim has_shortages(request, plan, request.parts[..at + 1], lines + more)
}

spec fn remainder_on(shelf: Shelf, terms: Terms, moved: Movement, next_plan: Date) -> Remainder {
  open = units_in(shelf.lots) - max(moved.sent - shelf.expired, 0) - moved.returned
  Remainder {
    spare: max(shelf.excess(), 0) - moved.sent - moved.returned,
    open,
    lasting: min(open, units_lasting(shelf, next_plan)),
    pack_size: terms.pack_size,
    is_credited: terms.brings_credit(),
  }
}

spec fn units_lasting(shelf: Shelf, day: Date) -> Int {
  shelf.lots.sum(lot => if lot.return_by >= day { lot.units } else { 0 })
}

spec fn remainder_at(
  branch: Str,
  part: Part,
  holding: Holding,
  movements: Movements,
  next_plan: Date,
) -> Remainder {
  remainder_on(
    holding.shelf_of(branch),
    holding.terms,
    movement_of(movements, part.number, branch),
    next_plan,
  )
}

spec fn units_piled(piles: [Pile], reason: LeftoverReason) -> Int {
  piles.sum(pile => if pile.reason == reason { pile.units } else { 0 })
}

spec fn is_true_pile(pile: Pile, shelf: Shelf, remainder: Remainder) -> Bool {
  pile.units == remainder.units_for(pile.reason)
    and if pile.units > 0 {
      (pile.return_by is not none) == (pile.reason == :waiting or pile.reason == :lapsing)
        and if pile.return_by is some(last) {
          is_last_day_of(last, shelf, remainder.depth_of(pile.reason))
        }
    }
}

// Whether `last` is the first day after which fewer than `units` are inside their window.
spec fn is_last_day_of(last: Date, shelf: Shelf, units: Int) -> Bool {
  every day: Date { (last <= day) == (units_outlasting(shelf.lots, day) < units) }
}

// The batches from `at` on are the packs that can wait, and each pile begins with its soonest date.
proof fn batches_are_split(
  shelf: Shelf,
  batches: [Batch],
  pack_size: PackSize,
  next_plan: Date,
  at: Int,
) {
  spec packs = packs_in(batches)

  require shelf.has_newest(batches, packs, pack_size) and packs <= units_in(shelf.lots) / pack_size
  require 0 <= at <= batches.size
  require every i, batch in batches { (batch.return_by < next_plan) == (i < at) }

  spec waiting = packs_in(batches[at..])
  claim waiting == min(packs, units_lasting(shelf, next_plan) / pack_size)
  claim if at > 0 {
    is_last_day_of(batches[0].return_by, shelf, packs * pack_size)
  }

  claim if at < batches.size {
    is_last_day_of(batches[at].return_by, shelf, waiting * pack_size)
  }

  if next_plan.plus_days(-1) is some(eve) {
    prove packs_dated_until(batches[at..], eve) == 0
    prove packs_dated_until(batches, eve) == packs_in(batches[..at])
    prove units_lasting(shelf, next_plan) == units_outlasting(shelf.lots, eve)
  } else {
    prove at == 0 and units_lasting(shelf, next_plan) == units_in(shelf.lots)
  }

  if at > 0 { batch_has_last_day(shelf, batches, pack_size, 0) }
  if at < batches.size { batch_has_last_day(shelf, batches, pack_size, at) }
}

// A batch's date is the last on which it and all of the newer ones can go back.
proof fn batch_has_last_day(shelf: Shelf, batches: [Batch], pack_size: PackSize, at: Int) {
  require shelf.has_newest(batches, packs_in(batches), pack_size) and 0 <= at < batches.size
  claim is_last_day_of(batches[at].return_by, shelf, packs_in(batches[at..]) * pack_size)

  prove every day: Date {
    (batches[at].return_by <= day) == (packs_dated_until(batches, day) > packs_in(batches[..at]))
  } by {
    dates_follow_positions(batches, at, day)
  }
}

proof fn dates_follow_positions(batches: [Batch], at: Int, day: Date) {
  require are_soonest_first(batches) and 0 <= at < batches.size
  claim (batches[at].return_by <= day)
    == (packs_dated_until(batches, day) > packs_in(batches[..at]))
}

spec fn is_on_shelf(
  line: Leftover,
  part: Part,
  holding: Holding,
  movements: Movements,
  next_plan: Date,
) -> Bool {
  is_leftover_of(line, part)
    and is_true_pile(
      Pile { reason: line.reason, units: line.units, return_by: line.return_by },
      holding.shelf_of(line.branch),
      remainder_at(line.branch, part, holding, movements, next_plan),
    )
}

// Whether the lines are just the leftovers of these parts.
spec fn has_leftovers(
  request: Request,
  plan: Plan,
  next_plan: Date,
  parts: [Part],
  lines: [Leftover],
) -> Bool {
  (every part in parts { has_all_leftovers(request, part, plan, next_plan, lines) })
    and every line in lines {
      any part in parts { is_true_leftover(request, part, plan, next_plan, line) }
    }
}

proof fn leftovers_are_added(
  request: Request,
  plan: Plan,
  next_plan: Date,
  at: Int,
  lines: [Leftover],
  more: [Leftover],
) {
  require rules.are_valid_parts(request, request.parts) and 0 <= at < request.parts.size
  require has_leftovers(request, plan, next_plan, request.parts[..at], lines)
  require has_leftovers(request, plan, next_plan, [request.parts[at]], more)
  claim has_leftovers(request, plan, next_plan, request.parts[..at + 1], lines + more)
}

proof fn leftovers_are_true(
  request: Request,
  plan: Plan,
  next_plan: Date,
  part: Part,
  holding: Holding,
  movements: Movements,
  lines: [Leftover],
) {
  require every supplier in request.suppliers {
    if supplier.name == part.supplier { is_holding_of(holding, request, supplier, part) }
  }

  require are_movements_of(movements, plan.transfers, plan.return_lists, [])
  require next_plan > request.today
    and takes_only_surplus(request, plan)
    and request.parts.has(part)
  require every _, shelf in holding.shelves { shelf.is_in_order() }
  require leftovers_of(part, holding, movements, next_plan) == lines
  claim has_leftovers(request, plan, next_plan, [part], lines)

  prove every supplier in request.suppliers {
    every branch: Text {
      if supplier.name == part.supplier {
        remainder_of(request, supplier, part, branch, plan, next_plan)
          == remainder_at(branch, part, holding, movements, next_plan)
      }
    }
  } by {
    remainders_agree(request, supplier, part, branch, plan, next_plan, holding, movements)
  }
}

proof fn remainders_agree(
  request: Request,
  supplier: Supplier,
  part: Part,
  branch: Text,
  plan: Plan,
  next_plan: Date,
  holding: Holding,
  movements: Movements,
) {
  require is_holding_of(holding, request, supplier, part) and next_plan > request.today
  require are_movements_of(movements, plan.transfers, plan.return_lists, [])
  claim remainder_of(request, supplier, part, branch, plan, next_plan)
    == remainder_at(branch, part, holding, movements, next_plan)

  // What lasts until the next plan is all that isn't due by the day before it.
  shelf = holding.shelf_of(branch)
  window = rows.window_of(supplier, part)
  eve = next_plan.plus_days(-1) else never
  prove units_lasting(shelf, next_plan) == units_in(shelf.lots) - units_due_until(shelf.lots, eve)
  prove rows.units_in_window(request.stock, part.number, branch, window, next_plan)
    == rows.units_in_window(request.stock, part.number, branch, window, request.today)
      - rows.units_closing_until(request.stock, part.number, branch, window, request.today, eve)
}

proof fn surplus_is_accounted_for(
  request: Request,
  plan: Plan,
  next_plan: Date,
  lines: [Leftover],
) {
  require rules.are_valid_parts(request, request.parts)
  require are_true_leftovers(request, plan, next_plan, lines)
  claim accounts_for_surplus(request, plan, lines)

  prove every part in request.parts {
    every branch: Text {
      units_left_over(lines, part.number, branch)
        == units_left_as(lines, part.number, branch, :lapsing)
          + units_left_as(lines, part.number, branch, :waiting)
          + units_left_as(lines, part.number, branch, :loose)
          + units_left_as(lines, part.number, branch, :expired)
          + units_left_as(lines, part.number, branch, :no_credit)
    }
  }
}

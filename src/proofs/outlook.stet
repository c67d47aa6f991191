// The lemmas that carry what's proved of each shelf's lines over to the request's rows.
part of outlook

// Whether the movements are the totals of these transfers, these lists and a few more lines.
spec fn are_movements_of(
  movements: Movements,
  moves: [Transfer],
  lists: [ReturnList],
  more: [Return],
) -> Bool {
  every part: Text {
    every branch: Text {
      movement_of(movements, part, branch).sent == sent_by(moves, part, branch)
        and movement_of(movements, part, branch).received == received_by(moves, part, branch)
        and movement_of(movements, part, branch).returned
          == all_units_returned(lists, part, branch) + units_returned(more, part, branch)
    }
  }
}

spec fn lacking_at(branch: Str, part: Part, holding: Holding, movements: Movements) -> Int {
  max(-holding.shelf_of(branch).excess() - movement_of(movements, part.number, branch).received, 0)
}

spec fn is_shortage_of(line: Shortage, part: Part, holding: Holding, movements: Movements) -> Bool {
  shelf = holding.shelf_of(line.branch)
  held = shelf.expired
    + shelf.lots.sum(lot => lot.units)
    + movement_of(movements, part.number, line.branch).received
  line.supplier == part.supplier
    and line.part == part.number
    and line.units > 0
    and line.units == lacking_at(line.branch, part, holding, movements)
    and line.below_minimum == max(shelf.minimum - held, 0)
}

spec fn are_shortages_of(
  lines: [Shortage],
  part: Part,
  holding: Holding,
  movements: Movements,
) -> Bool {
  (every line in lines { is_shortage_of(line, part, holding, movements) }) and every branch: Text {
    units_short(lines, part.number, branch) == lacking_at(branch, part, holding, movements)
  }
}

// Whether the lines are just the shortages of these parts.
spec fn has_shortages(request: Request, plan: Plan, parts: [Part], lines: [Shortage]) -> Bool {
  (every part in parts {
    every branch: Text {
      units_short(lines, part.number, branch)
        == units_lacking(request, plan.transfers, part.number, branch)
    }
  })
    and every line in lines {
      is_true_shortage(request, plan.transfers, line)
        and parts.any(part => part.number == line.part)
    }
}

proof fn shortages_are_added(
  request: Request,
  plan: Plan,
  at: Int,
  holding: Holding,
  movements: Movements,
  lines: [Shortage],
  more: [Shortage],
) {
  require rows.are_valid_parts(request, request.parts) and 0 <= at < request.parts.size

  spec part = request.parts[at]

  require any supplier in request.suppliers { is_holding_of(holding, request, supplier, part) }
  require are_movements_of(movements, plan.transfers, plan.return_lists, [])
  require has_shortages(request, plan, request.parts[..at], lines)
  require are_shortages_of(more, part, holding, movements)

  claim has_shortages(request, plan, request.parts[..at + 1], lines + more)
}

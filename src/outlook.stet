// Works out what a plan leaves on the shelves, and what they still lack.
import time { Date }
import ./accounts { Account, Holding, are_accounts_of, is_holding_of }
import ./amounts { Count, PackSize }
import ./plan {
  Leftover, LeftoverReason, LeftoverTotal, Outlook, Plan, Return, ReturnList, Shortage, Transfer,
}
import ./request { Part, Request, Supplier }
import ./rows
import ./rules {
  Remainder, accounts_for_surplus, adds_up, are_true_leftovers, are_true_shortages, are_true_totals,
  has_all_leftovers, is_leftover_of, is_true_leftover, is_true_shortage, remainder_of,
  units_lacking,
}
import ./sharing { Terms }
import ./shelves {
  Batch, Shelf, are_soonest_first, packs_dated_until, packs_in, units_due_until, units_in,
  units_outlasting,
}
import ./tallies {
  all_units_returned, received_by, sent_by, units_left_as, units_left_over, units_returned,
  units_short,
}

part proofs/outlook

// The units of one part that a plan moves at one branch.
data Movement { sent: Count = 0, received: Count = 0, returned: Count = 0 }

type Movements = Map<(Text, Text), Movement>  // by part and branch

// The part of a shelf's leftover that has one reason. It may have no units.
data Pile { reason: LeftoverReason, units: Count, return_by: Date? = none }

// Whether a branch that has no surplus of a part neither sends nor returns any.
pub spec fn takes_only_surplus(request: Request, plan: Plan) -> Bool {
  every part in request.parts {
    every branch: Text {
      if rows.excess_of(request, part.number, branch) <= 0 {
        sent_by(plan.transfers, part.number, branch) == 0
          and all_units_returned(plan.return_lists, part.number, branch) == 0
      }
    }
  }
}

// `accounts` has the shelves as they are before the plan is carried out.
pub fn outlook_of(
  plan: Plan,
  request: Request,
  accounts: Map<Text, Account>,
  next_plan: Date,
) -> Outlook {
  proved require rules.are_valid_parts(request, request.parts)
    and are_accounts_of(accounts, request)
  proved require next_plan > request.today and takes_only_surplus(request, plan)
  claim result.next_plan == next_plan
  claim are_true_leftovers(request, plan, next_plan, result.leftovers)
  claim accounts_for_surplus(request, plan, result.leftovers)
  claim are_true_shortages(request, plan.transfers, result.shortages)
  claim are_true_totals(request, result.leftovers, result.totals)

  movements = movements_of(plan)
  var leftovers = List<Leftover>(), shortages = List<Shortage>()
  for at, part in request.parts {
    invariant has_leftovers(request, plan, next_plan, request.parts[..at], leftovers)
    invariant has_shortages(request, plan, request.parts[..at], shortages)

    holding = accounts[part.supplier].holdings[part.number]
    left = leftovers_of(part, holding, movements, next_plan)
    proof leftovers_are_true(request, plan, next_plan, part, holding, movements, left)
    proof leftovers_are_added(request, plan, next_plan, at, leftovers, left)
    leftovers.append(left)

    short = shortages_of(part, holding, movements)
    proof shortages_are_added(request, plan, at, holding, movements, shortages, short)
    shortages.append(short)
  }

  // A reason's lines either all have a date or all have none, so any day can stand in for none.
  leftovers.sort_by(
    line => (
      line.supplier[..],
      Int(line.reason),
      line.return_by else next_plan,
      line.branch[..],
      line.part[..],
    )
  )
  shortages.sort_by(line => (line.supplier[..], line.branch[..], line.part[..]))
  proof surplus_is_accounted_for(request, plan, next_plan, leftovers)
  totals = totals_of(accounts.keys(), leftovers)
  Outlook { next_plan, leftovers, totals, shortages }
}

fn movements_of(plan: Plan) -> Movements {
  claim are_movements_of(result, plan.transfers, plan.return_lists, [])

  var movements = Movements()
  for at, move in plan.transfers {
    invariant are_movements_of(movements, plan.transfers[..at], [], [])

    movements.get_or_insert((move.part, move.from), Movement {}).sent += move.units
    movements.get_or_insert((move.part, move.to), Movement {}).received += move.units
  }

  for done, list in plan.return_lists {
    invariant are_movements_of(movements, plan.transfers, plan.return_lists[..done], [])

    for at, line in list.returns {
      invariant are_movements_of(
        movements,
        plan.transfers,
        plan.return_lists[..done],
        list.returns[..at],
      )

      movements.get_or_insert((line.part, line.branch), Movement {}).returned += line.units
    }
  }

  movements
}

fn movement_of(movements: Movements, part: Str, branch: Str) -> Movement {
  movements.get((part, branch)) else Movement {}
}

fn leftovers_of(
  part: Part,
  holding: Holding,
  movements: Movements,
  next_plan: Date,
) -> List<Leftover> {
  proved require every _, shelf in holding.shelves { shelf.is_in_order() }
  claim every line in result { is_on_shelf(line, part, holding, movements, next_plan) }
  claim every branch: Text {
    every reason: LeftoverReason {
      units_left_as(result, part.number, branch, reason)
        == if holding.shelves.has(branch) {
          remainder_at(branch, part, holding, movements, next_plan).units_for(reason)
        } else {
          0
        }
    }
  }

  var lines = List<Leftover>()
  for branch, shelf in holding.shelves {
    invariant every line in lines { is_on_shelf(line, part, holding, movements, next_plan) }
    invariant every name: Text {
      every reason: LeftoverReason {
        units_left_as(lines, part.number, name, reason)
          == if holding.shelves.has(name) and not _rest.has(name) {
            remainder_at(name, part, holding, movements, next_plan).units_for(reason)
          } else {
            0
          }
      }
    }

    moved = movement_of(movements, part.number, branch)
    lines.append(lines_of(part, branch, piles_of(shelf, holding.terms, moved, next_plan)))
  }

  lines
}

// Transfers and returns both take older units first, so what's left over inside the window is the
// newest of the shelf as it was. Packs are counted off from that end.
fn piles_of(shelf: Shelf, terms: Terms, moved: Movement, next_plan: Date) -> List<Pile> {
  proved require shelf.is_in_order()

  spec remainder = remainder_on(shelf, terms, moved, next_plan)
  claim every reason: LeftoverReason { units_piled(result, reason) == remainder.units_for(reason) }
  claim every pile in result { is_true_pile(pile, shelf, remainder) }

  left = shelf.surplus() - moved.sent - moved.returned
  if not terms.brings_credit() { return [Pile { reason: :no_credit, units: left }] }

  // A transfer only reaches the lots once no expired units remain, and then `left` is the smaller.
  open: Count = min(left, shelf.in_window() - moved.returned)
  if left == 0 { return [] }
  batches = shelf.newest_packs(open / terms.pack_size, terms.pack_size)
  lapsing = batches.partition_point(batch => batch.return_by < next_plan)
  proof batches_are_split(shelf, batches, terms.pack_size, next_plan, lapsing)
  [
    pile_of(:lapsing, batches[..lapsing], terms.pack_size),
    pile_of(:waiting, batches[lapsing..], terms.pack_size),
    Pile { reason: :loose, units: open % terms.pack_size },
    Pile { reason: :expired, units: left - open },
  ]
}

fn pile_of(reason: LeftoverReason, batches: [Batch], pack_size: PackSize) -> Pile {
  units = batches.sum(batch => batch.packs) * pack_size
  Pile { reason, units, return_by: batches.first()?.return_by }
}

fn lines_of(part: Part, branch: Str, piles: [Pile]) -> List<Leftover> {
  claim every name: Text {
    every reason: LeftoverReason {
      units_left_as(result, part.number, name, reason)
        == if name == branch { units_piled(piles, reason) } else { 0 }
    }
  }

  var lines = List<Leftover>()
  for pile in piles {
    if pile.units == 0 { continue }
    lines.push(Leftover {
      supplier: part.supplier,
      reason: pile.reason,
      branch,
      part: part.number,
      return_by: pile.return_by,
      units: pile.units,
      cost: part.unit_cost * pile.units,
    })
  }

  lines
}

fn totals_of(suppliers: [Text], lines: [Leftover]) -> List<LeftoverTotal> {
  claim every name: Text {
    result.count(total => total.supplier == name) == if suppliers.has(name) { 1 } else { 0 }
  }

  claim every total in result { adds_up(total, lines) }

  var totals = Map.of(suppliers.sorted(), supplier => (supplier, LeftoverTotal { supplier }))
  for at, line in lines {
    invariant every name: Text { totals.has(name) == suppliers.has(name) }
    invariant every name, total in totals { total.supplier == name and adds_up(total, lines[..at]) }

    edit total = totals[line.supplier]
    match line.reason {
      :lapsing => total.lapsing += line.cost
      :waiting => total.waiting += line.cost
      :loose => total.loose += line.cost
      :expired => total.expired += line.cost
      :no_credit => total.no_credit += line.cost
    }
  }

  totals.values()
}

fn shortages_of(part: Part, holding: Holding, movements: Movements) -> List<Shortage> {
  claim are_shortages_of(result, part, holding, movements)

  var lines = List<Shortage>()
  for branch, shelf in holding.shelves {
    invariant every line in lines { is_shortage_of(line, part, holding, movements) }
    invariant every name: Text {
      units_short(lines, part.number, name)
        == if _rest.has(name) { 0 } else { lacking_at(name, part, holding, movements) }
    }

    if shelf.shortfall() == 0 { continue }
    received = movement_of(movements, part.number, branch).received
    if received == shelf.shortfall() { continue }
    lines.push(Shortage {
      supplier: part.supplier,
      branch,
      part: part.number,
      units: shelf.shortfall() - received,
      below_minimum: max(shelf.below_minimum() - received, 0),
    })
  }

  lines
}

// What an outlook says is left over, and what it says is still short.
part of rules

pub spec fn is_true_outlook(request: Request, plan: Plan, outlook: Outlook) -> Bool {
  are_true_leftovers(request, plan, outlook.next_plan, outlook.leftovers)
    and accounts_for_surplus(request, plan, outlook.leftovers)
    and are_true_totals(request, outlook.leftovers, outlook.totals)
    and are_true_shortages(request, plan.transfers, outlook.shortages)
}

// Whether all that each branch has left of each part for each reason is on one line, and there are
// no other lines.
pub spec fn are_true_leftovers(
  request: Request,
  plan: Plan,
  next_plan: Date,
  lines: [Leftover],
) -> Bool {
  (every part in request.parts { has_all_leftovers(request, part, plan, next_plan, lines) })
    and every line in lines {
      any part in request.parts { is_true_leftover(request, part, plan, next_plan, line) }
    }
}

pub spec fn has_all_leftovers(
  request: Request,
  part: Part,
  plan: Plan,
  next_plan: Date,
  lines: [Leftover],
) -> Bool {
  every supplier in request.suppliers {
    every branch: Text {
      every reason: LeftoverReason {
        if supplier.name == part.supplier {
          units_left_as(lines, part.number, branch, reason)
            == remainder_of(request, supplier, part, branch, plan, next_plan).units_for(reason)
        }
      }
    }
  }
}

pub spec fn is_true_leftover(
  request: Request,
  part: Part,
  plan: Plan,
  next_plan: Date,
  line: Leftover,
) -> Bool {
  is_leftover_of(line, part) and every supplier in request.suppliers {
    if supplier.name == part.supplier {
      remainder = remainder_of(request, supplier, part, line.branch, plan, next_plan)
      line.units == remainder.units_for(line.reason)
        and has_true_date(request, window_of(supplier, part), line, remainder.depth_of(line.reason))
    }
  }
}

// Whether a line is for some units of this part at cost, and has a date just if it has packs.
pub spec fn is_leftover_of(line: Leftover, part: Part) -> Bool {
  line.part == part.number
    and line.supplier == part.supplier
    and line.units > 0
    and line.cost.units == line.units * part.unit_cost.units
    and (line.return_by is not none) == (line.reason == :waiting or line.reason == :lapsing)
}

// A line's date is the first day after which fewer than `depth` units are inside their window.
pub spec fn has_true_date(request: Request, window: Int, line: Leftover, depth: Int) -> Bool {
  last = line.return_by else return true
  every day: Date {
    (last <= day)
      == (units_in_window(request.stock, line.part, line.branch, window, request.today)
          - units_closing_until(request.stock, line.part, line.branch, window, request.today, day)
        < depth)
  }
}

// What a plan leaves of one part at one branch, in units.
pub spec data Remainder {
  spare: Int,    // what's left of its surplus
  open: Int,     // inside their window today, whether they're spare or not
  lasting: Int,  // the same, on the day of the next plan
  pack_size: PackSize,
  is_credited: Bool,
}

// A transfer takes the oldest units, and a return the oldest that are then inside their window.
pub spec fn remainder_of(
  request: Request,
  supplier: Supplier,
  part: Part,
  branch: Str,
  plan: Plan,
  next_plan: Date,
) -> Remainder {
  sent = sent_by(plan.transfers, part.number, branch)
  returned = all_units_returned(plan.return_lists, part.number, branch)
  window = window_of(supplier, part)
  in_window = units_in_window(request.stock, part.number, branch, window, request.today)
  too_old = units_held(request.stock, part.number, branch) - in_window
  open = in_window - max(sent - too_old, 0) - returned
  Remainder {
    spare: max(excess_of(request, part.number, branch), 0) - sent - returned,
    open,
    lasting: min(open, units_in_window(request.stock, part.number, branch, window, next_plan)),
    pack_size: part.pack_size,
    is_credited: is_credited(supplier, part),
  }
}

// What's waiting is just what's eligible on the day of the next plan, and what's lapsing is the
// rest of what's eligible today.
pub spec fn Remainder.units_for(self, reason: LeftoverReason) -> Int {
  if not @is_credited {
    return if reason == :no_credit { @spare } else { 0 }
  }

  match reason {
    :waiting => @eligible_units(@lasting)
    :lapsing => @eligible_units(@open) - @eligible_units(@lasting)
    :loose => min(@spare, @open) - @eligible_units(@open)
    :expired => max(@spare - @open, 0)
    :no_credit => 0
  }
}

// The units in the packs that are eligible on a day when `in_window` units are inside their window.
pub spec fn Remainder.eligible_units(self, in_window: Int) -> Int {
  min(@spare, in_window) / @pack_size * @pack_size
}

// How many of the newest units it takes to reach the oldest that has one of the reasons with packs.
pub spec fn Remainder.depth_of(self, reason: LeftoverReason) -> Int {
  @eligible_units(if reason == :waiting { @lasting } else { @open })
}

// Whether every surplus unit is sent, returned or left over just once, and no other unit is.
pub spec fn accounts_for_surplus(request: Request, plan: Plan, lines: [Leftover]) -> Bool {
  every part in request.parts {
    every branch: Text {
      sent_by(plan.transfers, part.number, branch)
          + all_units_returned(plan.return_lists, part.number, branch)
          + units_left_over(lines, part.number, branch)
        == max(excess_of(request, part.number, branch), 0)
    }
  }
}

// Whether there's one true row of totals for each supplier, and none for any other name.
pub spec fn are_true_totals(request: Request, lines: [Leftover], totals: [LeftoverTotal]) -> Bool {
  (every name: Text {
    totals.count(total => total.supplier == name) == if has_supplier(request, name) { 1 } else { 0 }
  }) and every total in totals { adds_up(total, lines) }
}

// Whether a row has the cost of its supplier's lines under each reason.
pub spec fn adds_up(total: LeftoverTotal, lines: [Leftover]) -> Bool {
  total.lapsing.units == cents_left_over(lines, total.supplier, :lapsing)
    and total.waiting.units == cents_left_over(lines, total.supplier, :waiting)
    and total.loose.units == cents_left_over(lines, total.supplier, :loose)
    and total.expired.units == cents_left_over(lines, total.supplier, :expired)
    and total.no_credit.units == cents_left_over(lines, total.supplier, :no_credit)
}

// Whether all that each branch lacks of each part is on one line, and there are no other lines.
pub spec fn are_true_shortages(request: Request, moves: [Transfer], lines: [Shortage]) -> Bool {
  (every part in request.parts {
    every branch: Text {
      units_short(lines, part.number, branch) == units_lacking(request, moves, part.number, branch)
    }
  }) and every line in lines { is_true_shortage(request, moves, line) }
}

pub spec fn is_true_shortage(request: Request, moves: [Transfer], line: Shortage) -> Bool {
  covered = units_held(request.stock, line.part, line.branch)
    + on_order_of(request.demand, line.part, line.branch)
    + received_by(moves, line.part, line.branch)
  line.units > 0
    and line.units == units_lacking(request, moves, line.part, line.branch)
    and line.below_minimum == max(minimum_of(request.demand, line.part, line.branch) - covered, 0)
    and any part in request.parts { part.number == line.part and part.supplier == line.supplier }
}

// What a branch still lacks of its minimum plus its expected sales, after the transfers and its
// orders.
pub spec fn units_lacking(request: Request, moves: [Transfer], part: Str, branch: Str) -> Int {
  max(-excess_of(request, part, branch) - received_by(moves, part, branch), 0)
}

// The rules that a plan keeps, which `make_plan` claims. They're for proofs alone, and never run.
import time { Date }
import ./amounts { PackSize }
import ./plan {
  Credit, Leftover, LeftoverReason, LeftoverTotal, Outlook, Plan, Return, ReturnList, Share,
  Shortage, Transfer,
}
import ./request { Part, Request, Supplier }
import ./rows {
  allowance_left, allowance_of, cents_earlier, cents_earlier_by, earned_by, earnings_left,
  excess_of, fee_rate_of, has_bought, has_branch, has_part, has_returned, has_supplier, is_credited,
  is_overdrawn, minimum_of, on_order_of, sales_of, units_closing_until, units_held, units_in_window,
  window_of,
}
import ./tallies {
  all_units_returned, cents_credited, cents_left_over, cents_less_urgent, cents_returned,
  cents_returned_until, cents_within_earnings, cents_within_earnings_until, fees_charged,
  packs_returned, packs_returned_from, packs_returned_until, received_by, sent_by, units_left_as,
  units_left_over, units_returned, units_short,
}

pub spec fn all_keep_rules(request: Request, moves: [Transfer], lists: [ReturnList]) -> Bool {
  every list in lists {
    every supplier in request.suppliers {
      if supplier.name == list.supplier { keeps_rules(request, supplier, moves, list) }
    }
  }
}

// The rules for a supplier's return list, and for those of the transfers that are of its parts.
pub spec fn keeps_rules(
  request: Request,
  supplier: Supplier,
  moves: [Transfer],
  list: ReturnList,
) -> Bool {
  keeps_allowance(request, supplier, list)
    and has_true_shares(request, supplier, list)
    and has_true_lines(request, supplier, list.returns)
    and every part in request.parts {
      if part.supplier == supplier.name {
        matches_surplus(request, part.number, moves) and every branch: Text {
          outcome_of(request, supplier, part, branch, moves, list).keeps_rules()
        }
      }
    }
}

// Returns never cost more than what's left of the allowance, and if that's nothing, there are none.
// The list's heading gives the amounts.
pub spec fn keeps_allowance(request: Request, supplier: Supplier, list: ReturnList) -> Bool {
  list.allowance.units == allowance_of(request, supplier)
    and list.earlier.units == cents_earlier(request.earlier_returns, supplier.name)
    and list.used.units == list.returns.sum(line => line.cost.units)
    and list.used.units <= allowance_left(request, supplier)
    and (list.returns.is_empty() or list.earlier < list.allowance)
}

// Each branch with purchases, earlier returns or a line has one share, with the right amounts.
pub spec fn has_true_shares(request: Request, supplier: Supplier, list: ReturnList) -> Bool {
  (every branch: Text {
    list.shares.count(share => share.branch == branch)
      == if has_bought(request.purchases, supplier.name, branch)
          or has_returned(request.earlier_returns, supplier.name, branch)
          or list.returns.any(line => line.branch == branch) {
            1
          } else {
            0
          }
  })
    and every share in list.shares {
      share.earned.units == earned_by(request, supplier, share.branch)
        and share.earlier.units
          == cents_earlier_by(request.earlier_returns, supplier.name, share.branch)
        and share.used.units == cents_returned(list.returns, share.branch)
    }
}

// Each line is for whole packs of one of the supplier's parts, credited at cost less the fee.
// That part never costs nothing, or has a fee of 100%.
pub spec fn has_true_lines(request: Request, supplier: Supplier, lines: [Return]) -> Bool {
  every line in lines {
    any part in request.parts { is_line_for(line, supplier, part) }
  }
}

pub spec fn is_line_for(line: Return, supplier: Supplier, part: Part) -> Bool {
  part.number == line.part
    and part.supplier == supplier.name
    and is_credited(supplier, part)
    and line.packs > 0
    and line.units == line.packs * part.pack_size
    and line.cost.units == line.units * part.unit_cost.units
    and line.fee.units == (line.cost.units * fee_rate_of(supplier, part) + 500_000) / 1_000_000
    and line.credit.units == line.cost.units - line.fee.units
}

// A branch sends only its surplus, and is sent only what it's short of. None is left short while
// another is left with a surplus.
pub spec fn matches_surplus(request: Request, part: Str, moves: [Transfer]) -> Bool {
  (every branch: Text {
    sent_by(moves, part, branch) <= max(excess_of(request, part, branch), 0)
      and received_by(moves, part, branch) <= max(-excess_of(request, part, branch), 0)
  })
    and ((every branch: Text {
      received_by(moves, part, branch) == max(-excess_of(request, part, branch), 0)
    })
      or (every branch: Text {
        sent_by(moves, part, branch) == max(excess_of(request, part, branch), 0)
      }))
}

pub spec fn are_real_transfers(request: Request, moves: [Transfer]) -> Bool {
  every move in moves { is_real_transfer(request, move) }
}

// Whether a transfer moves some of a listed part from one listed branch to another.
pub spec fn is_real_transfer(request: Request, move: Transfer) -> Bool {
  move.units > 0
    and has_part(request, move.part)
    and has_branch(request, move.from)
    and has_branch(request, move.to)
    and move.from != move.to
}

pub spec fn are_harmless_returns(request: Request, moves: [Transfer], lists: [ReturnList]) -> Bool {
  every list in lists {
    every line in list.returns { is_harmless_return(request, moves, line) }
  }
}

// Whether a line is from a listed branch, can still go back today, and is of a part that no branch
// is short of after the transfers.
pub spec fn is_harmless_return(request: Request, moves: [Transfer], line: Return) -> Bool {
  has_branch(request, line.branch) and line.return_by >= request.today and every branch: Text {
    excess_of(request, line.part, branch) + received_by(moves, line.part, branch) >= 0
  }
}

// What becomes of one part at one branch. It has `sent` some units to other branches, and `lines`
// and `shares` are the whole of the supplier's return list.
pub spec data Outcome {
  request: Request,
  supplier: Supplier,
  part: Part,
  branch: Text,
  sent: Int,
  lines: List<Return>,
  shares: List<Share>,
}

pub spec fn outcome_of(
  request: Request,
  supplier: Supplier,
  part: Part,
  branch: Text,
  moves: [Transfer],
  list: ReturnList,
) -> Outcome {
  sent = sent_by(moves, part.number, branch)
  Outcome { request, supplier, part, branch, sent, lines: list.returns, shares: list.shares }
}

pub spec fn Outcome.keeps_rules(self) -> Bool {
  @keeps_minimum()
    and @keeps_window()
    and @has_true_dates()
    and @uses_allowance()
    and @favors_urgent()
    and @spends_earnings_in_order()
}

// A branch that gives up any units is left with its minimum, and with the expected sales that its
// orders don't cover.
pub spec fn Outcome.keeps_minimum(self) -> Bool {
  given_up = @sent + units_returned(@lines, @part.number, @branch)
  given_up == 0 or given_up <= excess_of(@request, @part.number, @branch)
}

// It returns only units that are inside their window, and that it hasn't sent to another branch.
pub spec fn Outcome.keeps_window(self) -> Bool {
  units_returned(@lines, @part.number, @branch) <= @in_window() - @sent_in_window()
}

// It returns its most urgent packs, and each is listed under its last day.
pub spec fn Outcome.has_true_dates(self) -> Bool {
  every day: Date {
    packs_returned_until(@lines, @part.number, @branch, day)
      == min(packs_returned(@lines, @part.number, @branch), @packs_due_until(day))
  }
}

// An eligible pack stays behind only if it doesn't fit in what's left of the allowance. Nor does it
// fit in what its branch has left of its earnings, unless branches' own returns crowded it out.
pub spec fn Outcome.uses_allowance(self) -> Bool {
  packs_returned(@lines, @part.number, @branch) >= @eligible_packs()
    or (@lines.sum(line => line.cost.units) + @pack_cents() > allowance_left(@request, @supplier)
      and (cents_returned(@lines, @branch) + @pack_cents()
          > earnings_left(@request, @supplier, @branch)
        or @is_crowded_out_after(cents_within_earnings(@shares))))
}

// Whether a branch has used others' earnings, so that these returns leave no room for a pack.
pub spec fn Outcome.is_crowded_out_after(self, cents: Int) -> Bool {
  is_overdrawn(@request, @supplier) and cents + @pack_cents() > allowance_left(@request, @supplier)
}

// If an eligible pack stays behind, a less urgent one that's no cheaper goes back only from another
// branch, and within what's left of that branch's own earnings.
pub spec fn Outcome.favors_urgent(self) -> Bool {
  every day: Date {
    if packs_returned_until(@lines, @part.number, @branch, day) < @packs_due_until(day) {
      every other: Text {
        cents_less_urgent(@lines, other, day, @pack_cents())
          <= if other == @branch { 0 } else { earnings_left(@request, @supplier, other) }
      }
    }
  }
}

// Nor would it have fitted in its branch's earnings in place of less urgent packs, even cheap ones.
// Only packs that are at least as urgent can crowd it out.
pub spec fn Outcome.spends_earnings_in_order(self) -> Bool {
  every day: Date {
    if packs_returned_until(@lines, @part.number, @branch, day) < @packs_due_until(day) {
      cents_returned_until(@lines, @branch, day) + @pack_cents()
          > earnings_left(@request, @supplier, @branch)
        or @is_crowded_out_after(cents_within_earnings_until(@shares, @lines, day))
    }
  }
}

pub spec fn Outcome.pack_cents(self) -> Int { @part.unit_cost.units * @part.pack_size }

pub spec fn Outcome.in_window(self) -> Int {
  units_in_window(
    @request.stock,
    @part.number,
    @branch,
    window_of(@supplier, @part),
    @request.today,
  )
}

// A transfer takes the oldest units, so those that are too old to return go first.
spec fn Outcome.sent_in_window(self) -> Int {
  too_old = units_held(@request.stock, @part.number, @branch) - @in_window()
  max(@sent - too_old, 0)
}

// The whole packs that are both spare and inside their window, after the transfers. A part
// that brings no credit has none.
pub spec fn Outcome.eligible_packs(self) -> Int {
  spare = max(excess_of(@request, @part.number, @branch), 0) - @sent
  if is_credited(@supplier, @part) { min(spare, @in_window()) / @part.pack_size } else { 0 }
}

// How many of those have a unit whose window closes by `day`, if they're counted off from the
// newest.
pub spec fn Outcome.packs_due_until(self, day: Date) -> Int {
  window = window_of(@supplier, @part)
  closing = units_closing_until(@request.stock, @part.number, @branch, window, @request.today, day)
  max(@eligible_packs() - (@in_window() - closing) / @part.pack_size, 0)
}

// Whether there's one list for each supplier, and none for any other name.
pub spec fn lists_each_supplier(lists: [ReturnList], request: Request) -> Bool {
  every name: Text {
    lists.count(list => list.supplier == name) == if has_supplier(request, name) { 1 } else { 0 }
  }
}

// Whether there's one true credit for each branch, and none for any other name.
pub spec fn are_true_credits(branches: [Text], lists: [ReturnList], credits: [Credit]) -> Bool {
  (every branch: Text {
    credits.count(total => total.branch == branch) == if branches.has(branch) { 1 } else { 0 }
  }) and every total in credits { is_total_of(total, lists) }
}

// Whether a credit is the total of its branch's lines on all of the return lists.
pub spec fn is_total_of(total: Credit, lists: [ReturnList]) -> Bool {
  total.cost.units == lists.sum(list => cents_returned(list.returns, total.branch))
    and total.fee.units == lists.sum(list => fees_charged(list.returns, total.branch))
    and total.credit.units == lists.sum(list => cents_credited(list.returns, total.branch))
}

pub spec fn is_true_outlook(request: Request, plan: Plan, outlook: Outlook) -> Bool {
  are_true_leftovers(request, plan, outlook.next_plan, outlook.leftovers)
    and accounts_for_surplus(request, plan, outlook.leftovers)
    and are_true_totals(request, outlook.leftovers, outlook.totals)
    and are_true_shortages(request, plan.transfers, outlook.shortages)
}

// What a branch still lacks of its minimum plus its expected sales, after the transfers and its
// orders.
pub spec fn units_lacking(request: Request, moves: [Transfer], part: Str, branch: Str) -> Int {
  max(-excess_of(request, part, branch) - received_by(moves, part, branch), 0)
}

// Whether all that each branch lacks of each part is on one line, and there are no other lines.
pub spec fn are_true_shortages(request: Request, moves: [Transfer], lines: [Shortage]) -> Bool {
  (every part in request.parts {
    every branch: Text {
      units_short(lines, part.number, branch) == units_lacking(request, moves, part.number, branch)
    }
  }) and every line in lines { is_true_shortage(request, moves, line) }
}

pub spec fn is_true_shortage(request: Request, moves: [Transfer], line: Shortage) -> Bool {
  covered = units_held(request.stock, line.part, line.branch)
    + on_order_of(request.demand, line.part, line.branch)
    + received_by(moves, line.part, line.branch)
  line.units > 0
    and line.units == units_lacking(request, moves, line.part, line.branch)
    and line.below_minimum == max(minimum_of(request.demand, line.part, line.branch) - covered, 0)
    and any part in request.parts { part.number == line.part and part.supplier == line.supplier }
}

// Whether a row has the cost of its supplier's lines under each reason.
pub spec fn adds_up(total: LeftoverTotal, lines: [Leftover]) -> Bool {
  total.lapsing.units == cents_left_over(lines, total.supplier, :lapsing)
    and total.waiting.units == cents_left_over(lines, total.supplier, :waiting)
    and total.loose.units == cents_left_over(lines, total.supplier, :loose)
    and total.expired.units == cents_left_over(lines, total.supplier, :expired)
    and total.no_credit.units == cents_left_over(lines, total.supplier, :no_credit)
}

// Whether there's one true row of totals for each supplier, and none for any other name.
pub spec fn are_true_totals(request: Request, lines: [Leftover], totals: [LeftoverTotal]) -> Bool {
  (every name: Text {
    totals.count(total => total.supplier == name) == if has_supplier(request, name) { 1 } else { 0 }
  }) and every total in totals { adds_up(total, lines) }
}

// What a plan leaves of one part at one branch, in units.
pub spec data Remainder {
  spare: Int,    // what's left of its surplus
  open: Int,     // inside their window today, whether they're spare or not
  lasting: Int,  // the same, on the day of the next plan
  pack_size: PackSize,
  is_credited: Bool,
}

// A transfer takes the oldest units, and a return the oldest that are then inside their window.
pub spec fn remainder_of(
  request: Request,
  supplier: Supplier,
  part: Part,
  branch: Str,
  plan: Plan,
  next_plan: Date,
) -> Remainder {
  sent = sent_by(plan.transfers, part.number, branch)
  returned = all_units_returned(plan.return_lists, part.number, branch)
  window = window_of(supplier, part)
  in_window = units_in_window(request.stock, part.number, branch, window, request.today)
  too_old = units_held(request.stock, part.number, branch) - in_window
  open = in_window - max(sent - too_old, 0) - returned
  Remainder {
    spare: max(excess_of(request, part.number, branch), 0) - sent - returned,
    open,
    lasting: min(open, units_in_window(request.stock, part.number, branch, window, next_plan)),
    pack_size: part.pack_size,
    is_credited: is_credited(supplier, part),
  }
}

// The units in the packs that are eligible on a day when `in_window` units are inside their window.
pub spec fn Remainder.eligible_units(self, in_window: Int) -> Int {
  min(@spare, in_window) / @pack_size * @pack_size
}

// What's waiting is just what's eligible on the day of the next plan, and what's lapsing is the
// rest of what's eligible today.
pub spec fn Remainder.units_for(self, reason: LeftoverReason) -> Int {
  if not @is_credited {
    return if reason == :no_credit { @spare } else { 0 }
  }

  match reason {
    :waiting => @eligible_units(@lasting)
    :lapsing => @eligible_units(@open) - @eligible_units(@lasting)
    :loose => min(@spare, @open) - @eligible_units(@open)
    :expired => max(@spare - @open, 0)
    :no_credit => 0
  }
}

// How many of the newest units it takes to reach the oldest that has one of the reasons with packs.
pub spec fn Remainder.depth_of(self, reason: LeftoverReason) -> Int {
  @eligible_units(if reason == :waiting { @lasting } else { @open })
}

// Whether all that each branch has left of each part for each reason is on one line, and there are
// no other lines.
pub spec fn are_true_leftovers(
  request: Request,
  plan: Plan,
  next_plan: Date,
  lines: [Leftover],
) -> Bool {
  (every part in request.parts { has_all_leftovers(request, part, plan, next_plan, lines) })
    and every line in lines {
      any part in request.parts { is_true_leftover(request, part, plan, next_plan, line) }
    }
}

pub spec fn has_all_leftovers(
  request: Request,
  part: Part,
  plan: Plan,
  next_plan: Date,
  lines: [Leftover],
) -> Bool {
  every supplier in request.suppliers {
    every branch: Text {
      every reason: LeftoverReason {
        if supplier.name == part.supplier {
          units_left_as(lines, part.number, branch, reason)
            == remainder_of(request, supplier, part, branch, plan, next_plan).units_for(reason)
        }
      }
    }
  }
}

pub spec fn is_true_leftover(
  request: Request,
  part: Part,
  plan: Plan,
  next_plan: Date,
  line: Leftover,
) -> Bool {
  is_leftover_of(line, part) and every supplier in request.suppliers {
    if supplier.name == part.supplier {
      remainder = remainder_of(request, supplier, part, line.branch, plan, next_plan)
      line.units == remainder.units_for(line.reason)
        and has_true_date(request, window_of(supplier, part), line, remainder.depth_of(line.reason))
    }
  }
}

// Whether a line is for some units of this part at cost, and has a date just if it has packs.
pub spec fn is_leftover_of(line: Leftover, part: Part) -> Bool {
  line.part == part.number
    and line.supplier == part.supplier
    and line.units > 0
    and line.cost.units == line.units * part.unit_cost.units
    and (line.return_by is not none) == (line.reason == :waiting or line.reason == :lapsing)
}

// A line's date is the first day after which fewer than `depth` units are inside their window.
pub spec fn has_true_date(request: Request, window: Int, line: Leftover, depth: Int) -> Bool {
  last = line.return_by else return true
  every day: Date {
    (last <= day)
      == (units_in_window(request.stock, line.part, line.branch, window, request.today)
          - units_closing_until(request.stock, line.part, line.branch, window, request.today, day)
        < depth)
  }
}

// Whether every surplus unit is sent, returned or left over just once, and no other unit is.
pub spec fn accounts_for_surplus(request: Request, plan: Plan, lines: [Leftover]) -> Bool {
  every part in request.parts {
    every branch: Text {
      sent_by(plan.transfers, part.number, branch)
          + all_units_returned(plan.return_lists, part.number, branch)
          + units_left_over(lines, part.number, branch)
        == max(excess_of(request, part.number, branch), 0)
    }
  }
}

// The rules below are about harm. They're put straight in terms of the rows, so that they'd catch a
// mistake in what counts as a surplus or a shortfall.

// No branch is sent or told to order what its orders cover. Nor does it give up, or have left over,
// units that are only on order or that it needs on the shelf for its minimum.
pub spec fn heeds_orders(request: Request, plan: Plan) -> Bool {
  every part in request.parts {
    every branch: Text {
      never_orders_twice(request, plan, part.number, branch)
        and spares_only_stock(request, plan, part.number, branch)
    }
  }
}

// Whether all that a branch is sent or told to order is needed on top of its stock and its orders.
pub spec fn never_orders_twice(request: Request, plan: Plan, part: Str, branch: Str) -> Bool {
  to_order = if plan.outlook is some(outlook) {
    units_short(outlook.shortages, part, branch)
  } else {
    0
  }

  more = received_by(plan.transfers, part, branch) + to_order
  more == 0
    or units_held(request.stock, part, branch) + on_order_of(request.demand, part, branch) + more
      <= minimum_of(request.demand, part, branch) + sales_of(request.demand, part, branch)
}

// Whether all that a branch sends, returns or is told is left over is on its shelf, with its
// minimum still there besides. What it has on order plays no part.
pub spec fn spares_only_stock(request: Request, plan: Plan, part: Str, branch: Str) -> Bool {
  left_over = if plan.outlook is some(outlook) {
    units_left_over(outlook.leftovers, part, branch)
  } else {
    0
  }

  spared = sent_by(plan.transfers, part, branch)
    + all_units_returned(plan.return_lists, part, branch)
    + left_over
  spared == 0
    or units_held(request.stock, part, branch) - spared >= minimum_of(request.demand, part, branch)
}

// A pack that brings credit has the same last day whether it's returned or left over.
pub spec fn has_one_last_day(request: Request, plan: Plan) -> Bool {
  outlook = plan.outlook else return true
  every supplier in request.suppliers {
    every part in request.parts {
      every branch: Text {
        if part.supplier == supplier.name and is_credited(supplier, part) {
          dates_packs_alike(request, plan, outlook, supplier, part, branch)
        }
      }
    }
  }
}

// Whether the packs that a branch returns with a date on or after the next plan, and those that
// it's told are waiting, are just the spare packs that could wait until then if it returned none.
// So a pack that can wait is never dated as urgent, and one that can't is never dated as safe.
pub spec fn dates_packs_alike(
  request: Request,
  plan: Plan,
  outlook: Outlook,
  supplier: Supplier,
  part: Part,
  branch: Str,
) -> Bool {
  every list in plan.return_lists {
    if list.supplier == supplier.name {
      packs_returned_from(list.returns, part.number, branch, outlook.next_plan) * part.pack_size
          + units_left_as(outlook.leftovers, part.number, branch, :waiting)
        == units_that_could_wait(request, supplier, part, branch, plan, outlook.next_plan)
    }
  }
}

// The units in the whole packs that are spare after the transfers, and still inside their window on
// the day of the next plan.
pub spec fn units_that_could_wait(
  request: Request,
  supplier: Supplier,
  part: Part,
  branch: Str,
  plan: Plan,
  next_plan: Date,
) -> Int {
  sent = sent_by(plan.transfers, part.number, branch)
  spare = max(excess_of(request, part.number, branch), 0) - sent
  window = window_of(supplier, part)
  lasting = units_in_window(request.stock, part.number, branch, window, next_plan)
  min(spare, lasting) / part.pack_size * part.pack_size
}

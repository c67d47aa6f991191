// What must never happen to a branch. These rules follow from the others, and are worded apart from
// them so that they'd catch a mistake there.
part of rules

pub spec fn are_harmless_returns(request: Request, moves: [Transfer], lists: [ReturnList]) -> Bool {
  every list in lists {
    every line in list.returns { is_harmless_return(request, moves, line) }
  }
}

// Whether a line is from a listed branch, can still go back today, and is of a part that no branch
// is short of after the transfers.
pub spec fn is_harmless_return(request: Request, moves: [Transfer], line: Return) -> Bool {
  has_branch(request, line.branch) and line.return_by >= request.today and every branch: Text {
    excess_of(request, line.part, branch) + received_by(moves, line.part, branch) >= 0
  }
}

// No branch is sent or told to order what its orders cover. Nor does it give up, or have left over,
// units that are only on order or that it needs on the shelf for its minimum. This is put straight
// in terms of the rows, in case of a mistake in what counts as a surplus or a shortfall.
pub spec fn heeds_orders(request: Request, plan: Plan) -> Bool {
  every part in request.parts {
    every branch: Text {
      never_orders_twice(request, plan, part.number, branch)
        and spares_only_stock(request, plan, part.number, branch)
    }
  }
}

// Whether all that a branch is sent or told to order is needed on top of its stock and its orders.
pub spec fn never_orders_twice(request: Request, plan: Plan, part: Str, branch: Str) -> Bool {
  to_order = if plan.outlook is some(outlook) {
    units_short(outlook.shortages, part, branch)
  } else {
    0
  }

  more = received_by(plan.transfers, part, branch) + to_order
  more == 0
    or units_held(request.stock, part, branch) + on_order_of(request.demand, part, branch) + more
      <= minimum_of(request.demand, part, branch) + sales_of(request.demand, part, branch)
}

// Whether all that a branch sends, returns or is told is left over is on its shelf, with its
// minimum still there besides. What it has on order plays no part.
pub spec fn spares_only_stock(request: Request, plan: Plan, part: Str, branch: Str) -> Bool {
  left_over = if plan.outlook is some(outlook) {
    units_left_over(outlook.leftovers, part, branch)
  } else {
    0
  }

  spared = sent_by(plan.transfers, part, branch)
    + all_units_returned(plan.return_lists, part, branch)
    + left_over
  spared == 0
    or units_held(request.stock, part, branch) - spared >= minimum_of(request.demand, part, branch)
}

// A pack that brings credit has the same last day whether it's returned or left over.
pub spec fn has_one_last_day(request: Request, plan: Plan) -> Bool {
  outlook = plan.outlook else return true
  every supplier in request.suppliers {
    every part in request.parts {
      every branch: Text {
        if part.supplier == supplier.name and is_credited(supplier, part) {
          dates_packs_alike(request, plan, outlook, supplier, part, branch)
        }
      }
    }
  }
}

// Whether the packs that a branch returns with a date on or after the next plan, and those that
// it's told are waiting, are just the spare packs that could wait until then if it returned none.
// So a pack that can wait is never dated as urgent, and one that can't is never dated as safe.
pub spec fn dates_packs_alike(
  request: Request,
  plan: Plan,
  outlook: Outlook,
  supplier: Supplier,
  part: Part,
  branch: Str,
) -> Bool {
  every list in plan.return_lists {
    if list.supplier == supplier.name {
      packs_returned_from(list.returns, part.number, branch, outlook.next_plan) * part.pack_size
          + units_left_as(outlook.leftovers, part.number, branch, :waiting)
        == units_that_could_wait(request, supplier, part, branch, plan, outlook.next_plan)
    }
  }
}

// The units in the whole packs that are spare after the transfers, and still inside their window on
// the day of the next plan.
pub spec fn units_that_could_wait(
  request: Request,
  supplier: Supplier,
  part: Part,
  branch: Str,
  plan: Plan,
  next_plan: Date,
) -> Int {
  sent = sent_by(plan.transfers, part.number, branch)
  spare = max(excess_of(request, part.number, branch), 0) - sent
  window = window_of(supplier, part)
  lasting = units_in_window(request.stock, part.number, branch, window, next_plan)
  min(spare, lasting) / part.pack_size * part.pack_size
}

// The rules that a plan keeps, which `make_plan` claims. They're for proofs alone, and never run.
import ./plan { Credit, Return, ReturnList, Transfer }
import ./request { Part, Request, Supplier }
import ./rows {
  cents_bought, cents_bought_by, fee_rate_of, has_bought, has_branch, has_part, has_supplier,
  minimum_of, sales_of, units_held,
}
import ./settling { cents_returned }
import ./transfers { received_by, sent_by }

pub spec fn all_keep_rules(request: Request, moves: [Transfer], lists: [ReturnList]) -> Bool {
  every list in lists {
    every supplier in request.suppliers {
      if supplier.name == list.supplier { keeps_rules(request, supplier, moves, list) }
    }
  }
}

// The rules for a supplier's return list, and for those of the transfers that are of its parts.
pub spec fn keeps_rules(
  request: Request,
  supplier: Supplier,
  moves: [Transfer],
  list: ReturnList,
) -> Bool {
  keeps_allowance(request, supplier, list)
    and has_true_shares(request, supplier, list)
    and has_true_lines(request, supplier, list.returns)
    and every part in request.parts {
      if part.supplier == supplier.name { matches_surplus(request, part.number, moves) }
    }
}

// The supplier's percentage of all that was bought from it, in cents.
spec fn allowance_of(request: Request, supplier: Supplier) -> Int {
  cents_bought(request.purchases, supplier.name) * supplier.allowance_percent.units / 1_000_000
}

// The supplier's percentage of what one branch bought from it, in cents.
spec fn earned_by(request: Request, supplier: Supplier, branch: Str) -> Int {
  cents_bought_by(request.purchases, supplier.name, branch) * supplier.allowance_percent.units
    / 1_000_000
}

// Returns never cost more than the allowance, and the list's heading gives both amounts.
pub spec fn keeps_allowance(request: Request, supplier: Supplier, list: ReturnList) -> Bool {
  list.allowance.units == allowance_of(request, supplier)
    and list.used.units == list.returns.sum(line => line.cost.units)
    and list.used <= list.allowance
}

// Each branch that bought or returns anything has one share, with what it earned and what it used.
pub spec fn has_true_shares(request: Request, supplier: Supplier, list: ReturnList) -> Bool {
  (every branch: Text {
    list.shares.count(share => share.branch == branch)
      == if has_bought(request.purchases, supplier.name, branch)
          or list.returns.any(line => line.branch == branch) {
            1
          } else {
            0
          }
  })
    and every share in list.shares {
      share.earned.units == earned_by(request, supplier, share.branch)
        and share.used.units == cents_returned(list.returns, share.branch)
    }
}

// Each line is for whole packs of one of the supplier's parts, credited at cost less the fee.
pub spec fn has_true_lines(request: Request, supplier: Supplier, lines: [Return]) -> Bool {
  every line in lines {
    any part in request.parts { is_line_for(line, supplier, part) }
  }
}

pub spec fn is_line_for(line: Return, supplier: Supplier, part: Part) -> Bool {
  part.number == line.part
    and part.supplier == supplier.name
    and line.packs > 0
    and line.units == line.packs * part.pack_size
    and line.cost.units == line.units * part.unit_cost.units
    and line.fee.units == (line.cost.units * fee_rate_of(supplier, part) + 500_000) / 1_000_000
    and line.credit.units == line.cost.units - line.fee.units
}

// The units that a branch has beyond its minimum and its expected sales. It's negative if the
// branch is short.
pub spec fn excess_of(request: Request, part: Str, branch: Str) -> Int {
  units_held(request.stock, part, branch)
    - minimum_of(request.demand, part, branch)
    - sales_of(request.demand, part, branch)
}

// A branch sends only its surplus, and is sent only what it's short of. None is left short while
// another is left with a surplus.
pub spec fn matches_surplus(request: Request, part: Str, moves: [Transfer]) -> Bool {
  (every branch: Text {
    sent_by(moves, part, branch) <= max(excess_of(request, part, branch), 0)
      and received_by(moves, part, branch) <= max(-excess_of(request, part, branch), 0)
  })
    and ((every branch: Text {
      received_by(moves, part, branch) == max(-excess_of(request, part, branch), 0)
    })
      or (every branch: Text {
        sent_by(moves, part, branch) == max(excess_of(request, part, branch), 0)
      }))
}

// Whether a transfer moves some of a listed part from one listed branch to another.
pub spec fn is_real_transfer(request: Request, move: Transfer) -> Bool {
  move.units > 0
    and has_part(request, move.part)
    and has_branch(request, move.from)
    and has_branch(request, move.to)
    and move.from != move.to
}

// Whether there's one list for each supplier, and none for any other name.
pub spec fn lists_each_supplier(lists: [ReturnList], request: Request) -> Bool {
  every name: Text {
    lists.count(list => list.supplier == name) == if has_supplier(request, name) { 1 } else { 0 }
  }
}

// Whether there's one credit for each branch, and none for any other name.
pub spec fn lists_each_branch(credits: [Credit], branches: [Text]) -> Bool {
  every branch: Text {
    credits.count(total => total.branch == branch) == if branches.has(branch) { 1 } else { 0 }
  }
}

// Whether a credit is the total of its branch's lines on all of the return lists.
pub spec fn is_total_of(total: Credit, lists: [ReturnList]) -> Bool {
  total.cost.units == lists.sum(list => cents_returned(list.returns, total.branch))
    and total.fee.units == lists.sum(list => fees_charged(list.returns, total.branch))
    and total.credit.units == lists.sum(list => cents_credited(list.returns, total.branch))
}

pub spec fn fees_charged(lines: [Return], branch: Str) -> Int {
  lines.sum(line => if line.branch == branch { line.fee.units } else { 0 })
}

pub spec fn cents_credited(lines: [Return], branch: Str) -> Int {
  lines.sum(line => if line.branch == branch { line.credit.units } else { 0 })
}

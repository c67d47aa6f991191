// What a supplier's return list holds, and what the branches are credited for it.
part of rules

// Whether there's one list for each supplier, and none for any other name.
pub spec fn lists_each_supplier(lists: [ReturnList], request: Request) -> Bool {
  every name: Text {
    lists.count(list => list.supplier == name) == if has_supplier(request, name) { 1 } else { 0 }
  }
}

// Returns never cost more than what's left of the allowance, and if that's nothing, there are none.
// The list's heading gives the amounts.
pub spec fn keeps_allowance(request: Request, supplier: Supplier, list: ReturnList) -> Bool {
  list.allowance.units == allowance_of(request, supplier)
    and list.earlier.units == cents_earlier(request.earlier_returns, supplier.name)
    and list.used.units == list.returns.sum(line => line.cost.units)
    and list.used.units <= allowance_left(request, supplier)
    and (list.returns.is_empty() or list.earlier < list.allowance)
}

// Each branch with purchases, earlier returns or a line has one share, with the right amounts.
pub spec fn has_true_shares(request: Request, supplier: Supplier, list: ReturnList) -> Bool {
  (every branch: Text {
    list.shares.count(share => share.branch == branch)
      == if has_bought(request.purchases, supplier.name, branch)
          or has_returned(request.earlier_returns, supplier.name, branch)
          or list.returns.any(line => line.branch == branch) {
            1
          } else {
            0
          }
  })
    and every share in list.shares {
      share.earned.units == earned_by(request, supplier, share.branch)
        and share.earlier.units
          == cents_earlier_by(request.earlier_returns, supplier.name, share.branch)
        and share.used.units == cents_returned(list.returns, share.branch)
    }
}

// Each line is for whole packs of one of the supplier's parts, credited at cost less the fee.
// That part never costs nothing, or has a fee of 100%.
pub spec fn has_true_lines(request: Request, supplier: Supplier, lines: [Return]) -> Bool {
  every line in lines {
    any part in request.parts { is_line_for(line, supplier, part) }
  }
}

pub spec fn is_line_for(line: Return, supplier: Supplier, part: Part) -> Bool {
  part.number == line.part
    and part.supplier == supplier.name
    and is_credited(supplier, part)
    and line.packs > 0
    and line.units == line.packs * part.pack_size
    and line.cost.units == line.units * part.unit_cost.units
    and line.fee.units == (line.cost.units * fee_rate_of(supplier, part) + 500_000) / 1_000_000
    and line.credit.units == line.cost.units - line.fee.units
}

// Whether there's one true credit for each branch, and none for any other name.
pub spec fn are_true_credits(branches: [Text], lists: [ReturnList], credits: [Credit]) -> Bool {
  (every branch: Text {
    credits.count(total => total.branch == branch) == if branches.has(branch) { 1 } else { 0 }
  }) and every total in credits { is_total_of(total, lists) }
}

// Whether a credit is the total of its branch's lines on all of the return lists.
pub spec fn is_total_of(total: Credit, lists: [ReturnList]) -> Bool {
  total.cost.units == lists.sum(list => cents_returned(list.returns, total.branch))
    and total.fee.units == lists.sum(list => fees_charged(list.returns, total.branch))
    and total.credit.units == lists.sum(list => cents_credited(list.returns, total.branch))
}

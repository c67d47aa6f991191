// What a request's rows allow, in cents. This calls none of the library's logic.
import ../plan { LeftoverTotal, Plan }
import ../request { Request }
import ../samples { outlook_in }

// What one branch earned from a supplier, or with none, the supplier's whole allowance.
pub fn allowed_cents(request: Request, supplier: Str, branch: Str?) -> Int {
  terms = request.suppliers.filter(each => each.name == supplier)[0]
  rows = request.purchases.filter(
    row => row.supplier == supplier and row.branch == (branch else row.branch)
  )
  earned = rows.sum(row => row.amount.units) * terms.allowance_percent.units / 1_000_000
  if branch is none { earned + terms.extra_allowance.units } else { earned }
}

// What one branch has already returned to a supplier, or with none, what they all have.
pub fn earlier_cents(request: Request, supplier: Str, branch: Str?) -> Int {
  request.earlier_returns
    .filter(row => row.supplier == supplier and row.branch == (branch else row.branch))
    .sum(row => row.amount.units)
}

pub fn cents_left(request: Request, supplier: Str, branch: Str?) -> Int {
  max(allowed_cents(request, supplier, branch) - earlier_cents(request, supplier, branch), 0)
}

// The totals of the suppliers to which no branch has returned more than it earned.
pub fn totals_within_earnings(plan: Plan) -> List<LeftoverTotal> {
  lists = plan.return_lists.filter(list => list.shares.all(share => share.earlier <= share.earned))
  outlook_in(plan).totals.filter(total => lists.any(list => list.supplier == total.supplier))
}

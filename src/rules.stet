// The rules that a plan keeps, which `make_plan` claims. They're for proofs alone, and never run.
import ./plan { Credit, Return, ReturnList }
import ./settling { cents_returned }

// Whether there's one credit for each branch, and none for any other name.
pub spec fn lists_each_branch(credits: [Credit], branches: [Text]) -> Bool {
  every branch: Text {
    credits.count(total => total.branch == branch) == if branches.has(branch) { 1 } else { 0 }
  }
}

// Whether a credit is the total of its branch's lines on all of the return lists.
pub spec fn is_total_of(total: Credit, lists: [ReturnList]) -> Bool {
  total.cost.units == lists.sum(list => cents_returned(list.returns, total.branch))
    and total.fee.units == lists.sum(list => fees_charged(list.returns, total.branch))
    and total.credit.units == lists.sum(list => cents_credited(list.returns, total.branch))
}

pub spec fn fees_charged(lines: [Return], branch: Str) -> Int {
  lines.sum(line => if line.branch == branch { line.fee.units } else { 0 })
}

pub spec fn cents_credited(lines: [Return], branch: Str) -> Int {
  lines.sum(line => if line.branch == branch { line.credit.units } else { 0 })
}

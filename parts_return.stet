// Shares suppliers' allowances for returning unsold parts among a distributor's branches.
// This is all that a caller can use.

pub module

import ./src/amounts
import ./src/plan as answer
import ./src/planner
import ./src/refusals
import ./src/request as given

// What a caller supplies.
pub type Request = given.Request
pub type Supplier = given.Supplier
pub type Part = given.Part
pub type Purchase = given.Purchase
pub type EarlierReturn = given.EarlierReturn
pub type Stock = given.Stock
pub type Demand = given.Demand
pub type Name = given.Name

// What it gets back.
pub type Plan = answer.Plan
pub type Transfer = answer.Transfer
pub type ReturnList = answer.ReturnList
pub type Share = answer.Share
pub type Return = answer.Return
pub type Credit = answer.Credit
pub type Outlook = answer.Outlook
pub type Leftover = answer.Leftover
pub type LeftoverReason = answer.LeftoverReason
pub type LeftoverTotal = answer.LeftoverTotal
pub type Shortage = answer.Shortage
pub type Refusal = refusals.Refusal
pub type Reason = refusals.Reason

// The numbers in both.
pub type Count = amounts.Count
pub type PackSize = amounts.PackSize
pub type Money = amounts.Money
pub type Hundredths = amounts.Hundredths
pub type Percent = amounts.Percent
pub type TenThousandths = amounts.TenThousandths

// Returns the transfers, each supplier's return list and each branch's credit, or fails with the
// row that's at fault. If the request has a `next_plan`, the plan has an outlook too. It uses
// no files and no clock.
pub fn make_plan(request: Request) -> Plan fails Refusal uses nothing {
  // What's claimed of the planner holds for callers too.
  claim same as planner.make_plan

  planner.make_plan(request)
}

// What a caller supplies to get a plan. The lists may be in any order.
import json { Json }
import time { Date }
import ./amounts { Count, Money, PackSize, Percent }

// Names are compared exactly, including their case and spaces.
pub type Name = Text where not it.is_blank(), "can't be blank"

pub data Request {
  today: Date,
  branches: List<Name>,
  suppliers: List<Supplier>,
  parts: List<Part>,
  purchases: List<Purchase>,
  earlier_returns: List<EarlierReturn> = [],
  stock: List<Stock>,
  demand: List<Demand>,
  next_plan: Date? = none,  // the day when we'll next plan, which asks for an outlook
}

pub Request is Json

pub data Supplier {
  name: Name,
  allowance_percent: Percent,  // of what was bought from it
  return_window_days: Count,   // counted from the day that it delivered a part
  restocking_fee_percent: Percent = 0,
  extra_allowance: Money = 0,  // granted for the period, and earned by no branch
}

// A window or a fee that's given here replaces the supplier's.
pub data Part {
  number: Name,
  supplier: Name,
  unit_cost: Money,
  pack_size: PackSize,
  return_window_days: Count? = none,
  restocking_fee_percent: Percent? = none,
}

// What a branch spent with a supplier in the period that the allowance covers. Rows are added up.
pub data Purchase { branch: Name, supplier: Name, amount: Money }

// The cost, before any fee, of what a branch has already sent back to a supplier in that period.
// Rows are added up.
pub data EarlierReturn { branch: Name, supplier: Name, amount: Money }

// Units on a branch's shelf that the supplier delivered on one day, even if that was to another
// branch. Rows are added up.
pub data Stock { branch: Name, part: Name, units: Count, received: Date }

// A branch with no row for a part has no minimum for it, expects to sell none and has ordered none.
pub data Demand {
  branch: Name,
  part: Name,
  expected_sales: Count = 0,
  minimum: Count = 0,
  on_order: Count = 0,  // ordered or on the road from another branch, so in nobody's `stock`
}

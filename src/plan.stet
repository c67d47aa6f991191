// What the library answers with: the stock to move, the packs to return and the credit for them.
import json { Json }
import time { Date }
import ./amounts { Count, Money }

pub data Plan {
  today: Date,
  transfers: List<Transfer>,       // by sender, then receiver, then part
  return_lists: List<ReturnList>,  // for every supplier, by name
  credits: List<Credit>,           // for every branch, by name
  outlook: Outlook? = none,        // if the request has a `next_plan`
}

pub Plan is Json

// The sending branch picks its oldest units.
pub data Transfer { part: Text, from: Text, to: Text, units: Count }

// The `allowance` is the whole period's, with any extra. Of that, `earlier` went back before this
// plan, and `used` goes back in it.
pub data ReturnList {
  supplier: Text,
  allowance: Money,
  earlier: Money = 0,
  used: Money,
  shares: List<Share>,    // for each branch with purchases, earlier returns or a line, by name
  returns: List<Return>,  // by branch, then date, then part
}

// A branch that `used` more than what it `earned` less its `earlier` returns got the rest from the
// pool.
pub data Share { branch: Text, earned: Money = 0, earlier: Money = 0, used: Money = 0 }

// After its transfers, the branch picks the oldest units that will be inside their window on the
// day that they go back. `return_by` is the packs' last day, as it would be in an outlook.
pub data Return {
  branch: Text,
  part: Text,
  return_by: Date,
  packs: Count,
  units: Count,
  cost: Money,  // what counts against the allowance
  fee: Money,
  credit: Money,
}

// The totals of a branch's returns to all suppliers.
pub data Credit { branch: Text, cost: Money = 0, fee: Money = 0, credit: Money = 0 }

// How the shelves will stand once the plan is carried out.
pub data Outlook {
  next_plan: Date,
  leftovers: List<Leftover>,    // by supplier, then reason, date, branch and part
  totals: List<LeftoverTotal>,  // for every supplier, by name
  shortages: List<Shortage>,    // by supplier, then branch, then part
}

// Surplus that's neither sent nor returned. A branch keeps its oldest units, so this is its newest.
pub data Leftover {
  supplier: Text,
  reason: LeftoverReason,
  branch: Text,
  part: Text,
  return_by: Date? = none,  // the earliest last day of the line's packs, if it has any
  units: Count,
  cost: Money,  // before any fee
}

// An outlook lists them in this order.
pub type LeftoverReason =
  | lapsing    // in a pack whose last day is before the next plan
  | waiting    // in a pack that can still go back on the day of the next plan
  | loose      // inside its window, but in no pack
  | expired    // its window has closed
  | no_credit  // the part costs nothing or has a 100% fee, whatever its age

// The cost of a supplier's leftovers, for each reason.
pub data LeftoverTotal {
  supplier: Text,
  lapsing: Money = 0,
  waiting: Money = 0,
  loose: Money = 0,
  expired: Money = 0,
  no_credit: Money = 0,
}

// What a branch still lacks of its minimum plus its expected sales, after the transfers and what it
// has on order.
pub data Shortage {
  supplier: Text,
  branch: Text,
  part: Text,
  units: Count,
  below_minimum: Count,  // those of the units that it needs just to reach its minimum
}

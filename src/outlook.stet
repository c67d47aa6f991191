// Works out what a plan leaves on the shelves, and what they still lack.
import time { Date }
import ./accounts { Account }
import ./amounts { Count }
import ./plan { Outlook, Plan, Shortage }
import ./request { Part }
import ./shelves { Shelf }

// The units of one part that a plan moves at one branch.
data Movement { received: Count = 0 }

// `accounts` has the shelves as they are before the plan is carried out.
pub fn outlook_of(
  plan: Plan,
  parts: [Part],
  accounts: Map<Text, Account>,
  next_plan: Date,
) -> Outlook {
  movements = movements_of(plan)
  var shortages = List<Shortage>()
  for part in parts {
    for branch, shelf in accounts[part.supplier].holdings[part.number].shelves {
      moved = movements.get((part.number, branch)) else Movement {}
      if shortage_of(part, branch, shelf, moved) is some(line) { shortages.push(line) }
    }
  }

  shortages.sort_by(line => (line.supplier[..], line.branch[..], line.part[..]))
  Outlook { next_plan, shortages }
}

// Returns the movements by part and branch.
fn movements_of(plan: Plan) -> Map<(Text, Text), Movement> {
  var movements = Map<(Text, Text), Movement>()
  for move in plan.transfers {
    movements.get_or_insert((move.part, move.to), Movement {}).received += move.units
  }

  movements
}

fn shortage_of(part: Part, branch: Str, shelf: Shelf, moved: Movement) -> Shortage? {
  units = shelf.shortfall() - moved.received
  if units == 0 { return none }
  below_minimum = max(shelf.below_minimum() - moved.received, 0)
  Shortage { supplier: part.supplier, branch, part: part.number, units, below_minimum }
}

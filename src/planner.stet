// The library's entry point, which turns a request into a plan. It uses no files and no clock.
import ./accounts { Refusal, gather }
import ./plan { Credit, Plan, ReturnList, Transfer }
import ./request { Request }
import ./settling { settle }

// The order of a request's rows makes no difference to its plan.
pub fn make_plan(request: Request) -> Plan fails Refusal uses nothing {
  var transfers = List<Transfer>(), return_lists = List<ReturnList>()
  for supplier, account in gather(request) {
    settlement = settle(supplier, account)
    transfers.append(settlement.transfers)
    return_lists.push(settlement.list)
  }

  transfers.sort_by(transfer => (transfer.from[..], transfer.to[..], transfer.part[..]))
  return_lists.sort_by(list => list.supplier[..])
  credits = credits_of(request.branches, return_lists)
  Plan { today: request.today, transfers, return_lists, credits }
}

fn credits_of(branches: [Text], lists: [ReturnList]) -> List<Credit> {
  var credits = Map.of(branches.sorted(), branch => (branch, Credit { branch }))
  for list in lists {
    for line in list.returns {
      edit total = credits[line.branch]
      total.cost += line.cost
      total.fee += line.fee
      total.credit += line.credit
    }
  }

  credits.values()
}

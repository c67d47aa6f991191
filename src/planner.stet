// The library's entry point, which turns a request into a plan. It uses no files and no clock.
import ./accounts { Refusal, gather }
import ./plan { Credit, Plan, ReturnList, Transfer }
import ./request { Request }
import ./rules { cents_credited, fees_charged, is_total_of, lists_each_branch }
import ./settling { cents_returned, settle }

// The order of a request's rows makes no difference to its plan.
pub fn make_plan(request: Request) -> Plan fails Refusal uses nothing {
  // Each branch has one credit, which is the total of its lines.
  claim if succeeds { lists_each_branch(result.credits, request.branches) }
  claim if succeeds {
    every total in result.credits { is_total_of(total, result.return_lists) }
  }

  var transfers = List<Transfer>(), return_lists = List<ReturnList>()
  for supplier, account in gather(request) {
    settlement = settle(supplier, account)
    transfers.append(settlement.transfers)
    return_lists.push(settlement.list)
  }

  transfers.sort_by(transfer => (transfer.from[..], transfer.to[..], transfer.part[..]))
  return_lists.sort_by(list => list.supplier[..])
  credits = credits_of(request.branches, return_lists)
  Plan { today: request.today, transfers, return_lists, credits }
}

fn credits_of(branches: [Text], lists: [ReturnList]) -> List<Credit> {
  claim lists_each_branch(result, branches)
  claim every total in result { is_total_of(total, lists) }

  var credits = Map.of(branches.sorted(), branch => (branch, Credit { branch }))
  for done, list in lists {
    invariant every branch: Text { credits.has(branch) == branches.has(branch) }
    invariant every branch, total in credits {
      total.branch == branch and is_total_of(total, lists[..done])
    }

    spec before = credits
    for at, line in list.returns {
      invariant every branch: Text { credits.has(branch) == branches.has(branch) }
      invariant every branch, total in credits {
        before.get(branch) is some(earlier)
          and total.branch == branch
          and total.cost.units == earlier.cost.units + cents_returned(list.returns[..at], branch)
          and total.fee.units == earlier.fee.units + fees_charged(list.returns[..at], branch)
          and total.credit.units
            == earlier.credit.units + cents_credited(list.returns[..at], branch)
      }

      edit total = credits[line.branch]
      total.cost += line.cost
      total.fee += line.fee
      total.credit += line.credit
    }
  }

  credits.values()
}

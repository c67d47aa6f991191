// Turns a request into a plan. It uses no files and no clock.
import time { Date }
import ./accounts {
  Account, Holding, are_accounts_of, are_earlier_returns_of, are_purchases_of, is_account_of,
  is_holding_of,
}
import ./gathering { gather }
import ./offering { is_matched }
import ./outlook { outlook_of, takes_only_surplus }
import ./plan { Credit, Outlook, Plan, Return, ReturnList, Transfer }
import ./refusals { Refusal }
import ./request { Part, Request, Supplier }
import ./rows
import ./rules {
  all_keep_rules, are_harmless_returns, are_real_transfers, are_true_credits, has_one_last_day,
  heeds_orders, is_harmless_return, is_real_transfer, is_total_of, is_true_outlook, keeps_rules,
  lists_each_supplier,
}
import ./settling {
  SettledShelf, Settlement, is_priced, settle, settled_shelf, units_are_whole_packs,
}
import ./shelves { units_in }
import ./tallies {
  all_units_returned, cents_credited, cents_returned, fees_charged, packs_returned,
  packs_returned_from, packs_returned_until, received_by, sent_by, units_returned,
}
import ./transfers { is_between }

part proofs/planner

// The order of a request's rows makes no difference to its plan.
pub fn make_plan(request: Request) -> Plan fails Refusal uses nothing {
  // A request is refused just when it has one of the faults that NOTES.md lists.
  claim succeeds == rules.is_acceptable(request)
  claim if succeeds { result.today == request.today }

  // Each supplier has one return list, which keeps the rules for the request's own rows.
  claim if succeeds { lists_each_supplier(result.return_lists, request) }
  claim if succeeds {
    all_keep_rules(request, result.transfers, result.return_lists)
  }

  // Transfers are between listed branches, and nothing goes back too late or while it's needed.
  claim if succeeds { are_real_transfers(request, result.transfers) }
  claim if succeeds {
    are_harmless_returns(request, result.transfers, result.return_lists)
  }

  // Each branch has one credit, which is the total of its lines.
  claim if succeeds {
    are_true_credits(request.branches, result.return_lists, result.credits)
  }

  // There's an outlook just when there's a next plan, and it's true of the request and this plan.
  claim if succeeds { result.outlook?.next_plan == request.next_plan }
  claim if succeeds and result.outlook is some(outlook) {
    is_true_outlook(request, result, outlook)
  }

  // Nothing that's on order is ordered again, or given up in place of a branch's minimum.
  claim if succeeds { heeds_orders(request, result) }

  // A pack has the same last day whether it's returned or left over.
  claim if succeeds { has_one_last_day(request, result) }

  accounts = gather(request)
  (transfers, return_lists) = settle_all(request, accounts)
  credits = credits_of(request.branches, return_lists)
  var plan = Plan { today: request.today, transfers, return_lists, credits }
  if request.next_plan is some(day) {
    proof only_surplus_is_taken(request, plan)
    plan.outlook = outlook_of(plan, request, accounts, day)
  }

  proof plan_does_no_harm(request, plan)
  plan
}

// Returns all suppliers' transfers and return lists, in the order that a plan gives them.
fn settle_all(
  request: Request,
  accounts: Map<Text, Account>,
) -> (List<Transfer>, List<ReturnList>) {
  proved require rules.is_acceptable(request) and are_accounts_of(accounts, request)
  claim lists_each_supplier(result.1, request) and all_keep_rules(request, result.0, result.1)
  claim are_real_transfers(request, result.0)

  var transfers = List<Transfer>(), return_lists = List<ReturnList>()
  for supplier, account in accounts {
    invariant every name: Text {
      return_lists.count(list => list.supplier == name)
        == if accounts.has(name) and not _rest.has(name) { 1 } else { 0 }
    }

    // The suppliers that are done keep their rules, whatever transfers are added for the others.
    invariant all_keep_rules(request, transfers, return_lists)

    settlement = settle(supplier, account)
    proof account_is_settled(request, accounts, supplier, settlement)
    proof one_more_supplier(request, transfers, return_lists, settlement)
    transfers.append(settlement.transfers)
    return_lists.push(settlement.list)
  }

  proof transfers_are_real(request, transfers, return_lists)
  spec unsorted = transfers
  transfers.sort_by(transfer => (transfer.from[..], transfer.to[..], transfer.part[..]))
  proof order_is_ignored(request, unsorted, transfers, return_lists)
  return_lists.sort_by(list => list.supplier[..])
  (transfers, return_lists)
}

fn credits_of(branches: [Text], lists: [ReturnList]) -> List<Credit> {
  claim are_true_credits(branches, lists, result)

  var credits = Map.of(branches.sorted(), branch => (branch, Credit { branch }))
  for done, list in lists {
    invariant every branch: Text { credits.has(branch) == branches.has(branch) }
    invariant every branch, total in credits {
      total.branch == branch and is_total_of(total, lists[..done])
    }

    spec before = credits
    for at, line in list.returns {
      invariant every branch: Text { credits.has(branch) == branches.has(branch) }
      invariant every branch, total in credits {
        before.get(branch) is some(earlier)
          and total.branch == branch
          and total.cost.units == earlier.cost.units + cents_returned(list.returns[..at], branch)
          and total.fee.units == earlier.fee.units + fees_charged(list.returns[..at], branch)
          and total.credit.units
            == earlier.credit.units + cents_credited(list.returns[..at], branch)
      }

      edit total = credits[line.branch]
      total.cost += line.cost
      total.fee += line.fee
      total.credit += line.credit
    }
  }

  credits.values()
}

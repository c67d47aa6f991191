// Turns a request into a plan. It uses no files and no clock.
import time { Date }
import ./accounts {
  Account, Holding, Refusal, are_earlier_returns_of, are_purchases_of, gather, is_account_of,
  is_holding_of,
}
import ./offering { is_matched }
import ./outlook { outlook_of }
import ./plan { Credit, Outlook, Plan, Return, ReturnList, Transfer }
import ./request { Part, Request, Supplier }
import ./rows
import ./rules {
  all_keep_rules, cents_credited, fees_charged, is_harmless_return, is_real_transfer, is_total_of,
  keeps_rules, lists_each_branch, lists_each_supplier,
}
import ./settling {
  SettledShelf, Settlement, cents_returned, is_priced, packs_returned, packs_returned_by, settle,
  settled_shelf, units_are_whole_packs, units_returned,
}
import ./transfers { is_between, received_by, sent_by }

part proofs/planner

// The order of a request's rows makes no difference to its plan.
pub fn make_plan(request: Request) -> Plan fails Refusal uses nothing {
  // A request is refused just when it has one of the faults that NOTES.md lists.
  claim succeeds == rows.is_acceptable(request)
  claim if succeeds { result.today == request.today }

  // Each supplier has one return list, which keeps the rules for the request's own rows.
  claim if succeeds { lists_each_supplier(result.return_lists, request) }
  claim if succeeds {
    all_keep_rules(request, result.transfers, result.return_lists)
  }

  // Every transfer moves some of a listed part from one listed branch to another.
  claim if succeeds {
    every move in result.transfers { is_real_transfer(request, move) }
  }

  // Nothing goes back too late, or while a branch is short of it.
  claim if succeeds {
    every list in result.return_lists {
      every line in list.returns { is_harmless_return(request, result.transfers, line) }
    }
  }

  // Each branch has one credit, which is the total of its lines.
  claim if succeeds { lists_each_branch(result.credits, request.branches) }
  claim if succeeds {
    every total in result.credits { is_total_of(total, result.return_lists) }
  }

  // There's an outlook just when there's a next plan, and it's true of the request and this plan.
  claim if succeeds { result.outlook?.next_plan == request.next_plan }
  claim if succeeds and result.outlook is some(outlook) {
    rules.are_true_leftovers(request, result, outlook.next_plan, outlook.leftovers)
      and rules.are_true_shortages(request, result.transfers, outlook.shortages)
      and rules.are_true_totals(request, outlook.leftovers, outlook.totals)
  }

  // Every surplus unit is sent, returned or left over, and nothing that a branch needs is.
  claim if succeeds and result.outlook is some(outlook) {
    rules.accounts_for_surplus(request, result, outlook.leftovers)
  }

  // No branch is sent or told to order what its orders cover. Nor does it give up, or have left
  // over, units that are only on order or that it needs on the shelf for its minimum.
  claim if succeeds {
    every part in request.parts {
      every branch: Text {
        rules.never_orders_twice(request, result, part.number, branch)
          and rules.spares_only_stock(request, result, part.number, branch)
      }
    }
  }

  // A pack has the same last day whether it's returned or left over.
  claim if succeeds and result.outlook is some(outlook) {
    every supplier in request.suppliers {
      every part in request.parts {
        every branch: Text {
          if part.supplier == supplier.name and rows.is_credited(supplier, part) {
            rules.dates_packs_alike(request, result, outlook, supplier, part, branch)
          }
        }
      }
    }
  }

  var transfers = List<Transfer>(), return_lists = List<ReturnList>()
  accounts = gather(request)
  for supplier, account in accounts {
    invariant every name: Text {
      return_lists.count(list => list.supplier == name)
        == if accounts.has(name) and not _rest.has(name) { 1 } else { 0 }
    }

    // The suppliers that are done keep their rules, whatever transfers are added for the others.
    invariant all_keep_rules(request, transfers, return_lists)

    settlement = settle(supplier, account)
    prove every each in request.suppliers {
      if each.name == supplier {
        keeps_rules(request, each, settlement.transfers, settlement.list)
          and are_for_lists(request, settlement.transfers, [settlement.list])
      }
    } by {
      settlement_keeps_rules(request, each, account, settlement)
    }

    proof one_more_supplier(request, transfers, return_lists, settlement)
    transfers.append(settlement.transfers)
    return_lists.push(settlement.list)
  }

  prove every move in transfers { is_real_transfer(request, move) } by {
    transfer_is_real(request, transfers, return_lists, move)
  }

  spec unsorted = transfers
  transfers.sort_by(transfer => (transfer.from[..], transfer.to[..], transfer.part[..]))
  proof order_is_ignored(request, unsorted, transfers, return_lists)
  prove every list in return_lists {
    every line in list.returns { is_harmless_return(request, transfers, line) }
  } by {
    return_is_harmless(request, transfers, return_lists, list, line)
  }

  return_lists.sort_by(list => list.supplier[..])
  credits = credits_of(request.branches, return_lists)
  var plan = Plan { today: request.today, transfers, return_lists, credits }
  if request.next_plan is some(day) {
    proof only_surplus_is_taken(request, plan)
    outlook = outlook_of(plan, request, accounts, day)
    prove every supplier in request.suppliers {
      every part in request.parts {
        every branch: Text {
          if part.supplier == supplier.name and rows.is_credited(supplier, part) {
            rules.dates_packs_alike(request, plan, outlook, supplier, part, branch)
          }
        }
      }
    } by {
      packs_are_dated_alike(request, plan, outlook, supplier, part, branch)
    }

    plan.outlook = outlook
  }

  prove every part in request.parts {
    every branch: Text {
      rules.never_orders_twice(request, plan, part.number, branch)
        and rules.spares_only_stock(request, plan, part.number, branch)
    }
  } by {
    orders_do_no_harm(request, plan, part, branch)
  }

  plan
}

fn credits_of(branches: [Text], lists: [ReturnList]) -> List<Credit> {
  claim lists_each_branch(result, branches)
  claim every total in result { is_total_of(total, lists) }

  var credits = Map.of(branches.sorted(), branch => (branch, Credit { branch }))
  for done, list in lists {
    invariant every branch: Text { credits.has(branch) == branches.has(branch) }
    invariant every branch, total in credits {
      total.branch == branch and is_total_of(total, lists[..done])
    }

    spec before = credits
    for at, line in list.returns {
      invariant every branch: Text { credits.has(branch) == branches.has(branch) }
      invariant every branch, total in credits {
        before.get(branch) is some(earlier)
          and total.branch == branch
          and total.cost.units == earlier.cost.units + cents_returned(list.returns[..at], branch)
          and total.fee.units == earlier.fee.units + fees_charged(list.returns[..at], branch)
          and total.credit.units
            == earlier.credit.units + cents_credited(list.returns[..at], branch)
      }

      edit total = credits[line.branch]
      total.cost += line.cost
      total.fee += line.fee
      total.credit += line.credit
    }
  }

  credits.values()
}

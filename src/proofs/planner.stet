// The lemmas that carry what's proved of each account over to the request and the whole plan.
part of planner

// Whether each transfer moves some of a part whose supplier has one of these lists.
spec fn are_for_lists(request: Request, moves: [Transfer], lists: [ReturnList]) -> Bool {
  every move in moves {
    move.units > 0 and any part in request.parts {
      part.number == move.part and lists.any(list => list.supplier == part.supplier)
    }
  }
}

// Whether two lists of transfers move the same units of a supplier's parts.
spec fn move_the_same(request: Request, supplier: Str, a: [Transfer], b: [Transfer]) -> Bool {
  every part in request.parts {
    every branch: Text {
      if part.supplier == supplier {
        sent_by(a, part.number, branch) == sent_by(b, part.number, branch)
          and received_by(a, part.number, branch) == received_by(b, part.number, branch)
      }
    }
  }
}

proof fn rules_go_by_totals(
  request: Request,
  supplier: Supplier,
  a: [Transfer],
  b: [Transfer],
  list: ReturnList,
) {
  require move_the_same(request, supplier.name, a, b)
  claim if keeps_rules(request, supplier, a, list) { keeps_rules(request, supplier, b, list) }
}

// A part has one supplier, so one supplier's transfers don't disturb another's rules.
proof fn one_more_supplier(
  request: Request,
  moves: [Transfer],
  lists: [ReturnList],
  settled: Settlement,
) {
  require rules.are_valid_parts(request, request.parts)
  require not lists.any(list => list.supplier == settled.list.supplier)
  require are_for_lists(request, moves, lists) and all_keep_rules(request, moves, lists)
  require are_for_lists(request, settled.transfers, [settled.list])
  require all_keep_rules(request, settled.transfers, [settled.list])
  claim are_for_lists(request, moves + settled.transfers, lists + [settled.list])
  claim all_keep_rules(request, moves + settled.transfers, lists + [settled.list])

  all = moves + settled.transfers
  prove every list in lists { move_the_same(request, list.supplier, moves, all) }
  prove move_the_same(request, settled.list.supplier, settled.transfers, all)
  prove every list in lists + [settled.list] {
    every supplier in request.suppliers {
      if supplier.name == list.supplier { keeps_rules(request, supplier, all, list) }
    }
  } by {
    rules_go_by_totals(
      request,
      supplier,
      if list.supplier == settled.list.supplier { settled.transfers } else { moves },
      all,
      list,
    )
  }
}

proof fn order_is_ignored(request: Request, a: [Transfer], b: [Transfer], lists: [ReturnList]) {
  require is_permutation(a, b) and all_keep_rules(request, a, lists)
  claim all_keep_rules(request, b, lists)

  prove every list in lists {
    every supplier in request.suppliers {
      if supplier.name == list.supplier { keeps_rules(request, supplier, b, list) }
    }
  }
}

proof fn account_is_settled(
  request: Request,
  accounts: Map<Text, Account>,
  name: Text,
  settled: Settlement,
) {
  require are_accounts_of(accounts, request) and accounts.has(name)
  require settle(name, accounts[name]) == settled
  claim all_keep_rules(request, settled.transfers, [settled.list])
  claim are_for_lists(request, settled.transfers, [settled.list])

  prove every supplier in request.suppliers {
    if supplier.name == name {
      keeps_rules(request, supplier, settled.transfers, settled.list)
        and are_for_lists(request, settled.transfers, [settled.list])
    }
  } by {
    settlement_keeps_rules(request, supplier, accounts[name], settled)
  }
}

proof fn settlement_keeps_rules(
  request: Request,
  supplier: Supplier,
  account: Account,
  settled: Settlement,
) {
  require is_account_of(account, request, supplier) and settle(supplier.name, account) == settled
  claim keeps_rules(request, supplier, settled.transfers, settled.list)
  claim are_for_lists(request, settled.transfers, [settled.list])

  prove every line in settled.list.returns {
    any part in request.parts { rules.is_line_for(line, supplier, part) }
  } by {
    line_is_true(request, supplier, account, line)
  }

  prove every part in request.parts {
    if part.supplier == supplier.name {
      rules.matches_surplus(request, part.number, settled.transfers)
    }
  } by {
    surplus_is_matched(request, supplier, part, account.holdings[part.number], settled.transfers)
  }

  prove every part in request.parts {
    every branch: Text {
      if part.supplier == supplier.name {
        rules.outcome_of(request, supplier, part, branch, settled.transfers, settled.list)
          .keeps_rules()
      }
    }
  } by {
    shelf_keeps_rules(
      request,
      supplier,
      part,
      branch,
      account,
      account.holdings[part.number],
      settled,
    )
  }
}

proof fn shelf_keeps_rules(
  request: Request,
  supplier: Supplier,
  part: Part,
  branch: Text,
  account: Account,
  holding: Holding,
  settled: Settlement,
) {
  require account.allowance_percent == supplier.allowance_percent
  require account.extra_allowance == supplier.extra_allowance
  require are_purchases_of(account.purchases, request.purchases, supplier.name)
  require are_earlier_returns_of(account.earlier, request.earlier_returns, supplier.name)
  require identical(account.holdings.get(part.number), some(holding))
  require is_holding_of(holding, request, supplier, part)
  require settle(supplier.name, account) == settled

  spec outcome = rules.outcome_of(request, supplier, part, branch, settled.transfers, settled.list)
  claim outcome.keeps_rules()

  shelf = holding.shelf_of(branch)
  prove rows.excess_of(request, part.number, branch) == shelf.excess()
  prove holding.terms.brings_credit() == rows.is_credited(supplier, part)
  if not holding.shelves.has(branch) {
    prove outcome.sent == 0 and outcome.eligible_packs() == 0
  } else if not holding.terms.brings_credit() {
    prove packs_returned(settled.list.returns, part.number, branch) == 0
  } else {
    budgets_agree(request, supplier, account)
    on_shelf = settled_shelf(account, part.number, holding.terms, branch, shelf, settled)
    prove on_shelf.keeps_rules()
    prove outcome.eligible_packs() == shelf.packs_after(part.pack_size, outcome.sent)
    prove every day: Date {
      outcome.packs_due_until(day) == on_shelf.packs_due_until(day)
    }

    outcome_keeps_rules(outcome, on_shelf)
  }
}

// Whether an account leaves as much of the allowance and the earnings as the request's rows do.
spec fn has_budgets_of(account: Account, request: Request, supplier: Supplier) -> Bool {
  settling.allowance_left_cents(account) == rows.allowance_left(request, supplier)
    and (every branch: Text {
      settling.earnings_left_cents(account, branch) == rows.earnings_left(request, supplier, branch)
    })
    and if settling.is_overdrawn(account) { rows.is_overdrawn(request, supplier) }
}

proof fn budgets_agree(request: Request, supplier: Supplier, account: Account) {
  require account.allowance_percent == supplier.allowance_percent
  require account.extra_allowance == supplier.extra_allowance
  require are_purchases_of(account.purchases, request.purchases, supplier.name)
  require are_earlier_returns_of(account.earlier, request.earlier_returns, supplier.name)
  claim has_budgets_of(account, request, supplier)
}

// Once their terms are known to agree, each of a request's rules is one of `settle`'s.
proof fn outcome_keeps_rules(outcome: rules.Outcome, settled: SettledShelf) {
  spec shelf = settled.shelf

  require settled.keeps_rules() and settled.terms.brings_credit() and shelf.is_in_order()
  require has_budgets_of(settled.account, outcome.request, outcome.supplier)
  require outcome.part.number == settled.part and outcome.branch == settled.branch
  require outcome.lines == settled.list.returns and outcome.shares == settled.list.shares
  require outcome.sent == settled.sent and settled.sent >= 0
  require outcome.pack_cents() == settled.terms.pack_cost.units
  require rows.excess_of(outcome.request, settled.part, settled.branch) == shelf.excess()
  require outcome.in_window() == units_in(shelf.lots)
  require rows.units_held(outcome.request.stock, settled.part, settled.branch)
    == shelf.expired + outcome.in_window()
  require outcome.eligible_packs() == shelf.packs_after(settled.terms.pack_size, settled.sent)
  require every day: Date { outcome.packs_due_until(day) == settled.packs_due_until(day) }

  claim outcome.keeps_rules()

  prove outcome.keeps_minimum()
  prove outcome.keeps_window()
  prove outcome.has_true_dates()
  prove outcome.uses_allowance()
  prove outcome.favors_urgent()
  prove outcome.spends_earnings_in_order()
}

proof fn line_is_true(request: Request, supplier: Supplier, account: Account, line: Return) {
  require is_account_of(account, request, supplier) and line.packs > 0
  require account.holdings.get(line.part) is some(holding)
    and holding.terms.brings_credit()
    and is_priced(line, holding.terms)
  claim any part in request.parts { rules.is_line_for(line, supplier, part) }

  if request.parts.first_where(part => part.number == line.part and part.supplier == supplier.name)
      is some(part) {
    prove rules.is_line_for(line, supplier, part)
  }
}

proof fn surplus_is_matched(
  request: Request,
  supplier: Supplier,
  part: Part,
  holding: Holding,
  moves: [Transfer],
) {
  require is_holding_of(holding, request, supplier, part)
    and is_matched(moves, part.number, holding)
  require every move in moves {
    move.part != part.number or is_between(move, holding.shelves)
  }

  claim rules.matches_surplus(request, part.number, moves)

  prove every branch: Text {
    rows.excess_of(request, part.number, branch) == holding.shelf_of(branch).excess()
  }

  prove every branch: Text {
    holding.shelves.has(branch)
      or (sent_by(moves, part.number, branch) == 0 and received_by(moves, part.number, branch) == 0)
  }
}

proof fn transfers_are_real(request: Request, moves: [Transfer], lists: [ReturnList]) {
  require rules.is_acceptable(request)
  require are_for_lists(request, moves, lists) and all_keep_rules(request, moves, lists)
  claim are_real_transfers(request, moves)

  prove every move in moves { is_real_transfer(request, move) } by {
    transfer_is_real(request, moves, lists, move)
  }
}

// A branch with a surplus has a row of stock, and one that's short has a row of demand.
proof fn transfer_is_real(
  request: Request,
  moves: [Transfer],
  lists: [ReturnList],
  move: Transfer,
) {
  require rules.is_acceptable(request) and moves.has(move)
  require are_for_lists(request, moves, lists) and all_keep_rules(request, moves, lists)
  claim is_real_transfer(request, move)

  prove rules.matches_surplus(request, move.part, moves)
  prove sent_by(moves, move.part, move.from) > 0 and received_by(moves, move.part, move.to) > 0
  prove rows.excess_of(request, move.part, move.from) > 0
    and rows.excess_of(request, move.part, move.to) < 0
}

// The rules about harm follow from those for the return lists and the outlook.
proof fn plan_does_no_harm(request: Request, plan: Plan) {
  require rules.is_acceptable(request) and lists_each_supplier(plan.return_lists, request)
  require all_keep_rules(request, plan.transfers, plan.return_lists)
  require if plan.outlook is some(outlook) {
    outlook.next_plan > request.today and is_true_outlook(request, plan, outlook)
  }

  claim are_harmless_returns(request, plan.transfers, plan.return_lists)
  claim heeds_orders(request, plan) and has_one_last_day(request, plan)

  prove every list in plan.return_lists {
    every line in list.returns { is_harmless_return(request, plan.transfers, line) }
  } by {
    return_is_harmless(request, plan.transfers, plan.return_lists, list, line)
  }

  prove every part in request.parts {
    every branch: Text {
      rules.never_orders_twice(request, plan, part.number, branch)
        and rules.spares_only_stock(request, plan, part.number, branch)
    }
  } by {
    orders_do_no_harm(request, plan, part, branch)
  }

  if plan.outlook is some(outlook) {
    prove every supplier in request.suppliers {
      every part in request.parts {
        every branch: Text {
          if part.supplier == supplier.name and rows.is_credited(supplier, part) {
            rules.dates_packs_alike(request, plan, outlook, supplier, part, branch)
          }
        }
      }
    } by {
      packs_are_dated_alike(request, plan, outlook, supplier, part, branch)
    }
  }
}

proof fn return_is_harmless(
  request: Request,
  moves: [Transfer],
  lists: [ReturnList],
  list: ReturnList,
  line: Return,
) {
  require rules.is_acceptable(request) and all_keep_rules(request, moves, lists)
  require lists.has(list) and list.returns.has(line) and rows.has_supplier(request, list.supplier)
  claim is_harmless_return(request, moves, line)

  if request.suppliers.first_where(each => each.name == list.supplier) is some(supplier) {
    prove keeps_rules(request, supplier, moves, list)
    if request.parts.first_where(each => rules.is_line_for(line, supplier, each)) is some(part) {
      outcome = rules.outcome_of(request, supplier, part, line.branch, moves, list)
      prove outcome.keeps_minimum() and outcome.has_true_dates()
      prove units_returned(list.returns, line.part, line.branch) > 0
      prove rows.excess_of(request, line.part, line.branch) > outcome.sent

      // A branch with a surplus has a row of stock, and that row names a listed branch.
      prove any row in request.stock { row.branch == line.branch }
      prove packs_returned_until(list.returns, line.part, line.branch, line.return_by) > 0
      prove outcome.packs_due_until(line.return_by) > 0
      prove line.return_by.day_number() >= request.today.day_number()
    }
  }
}

// A part has one supplier, so all that goes back of it is on that supplier's list.
proof fn only_its_supplier_lists_it(
  request: Request,
  plan: Plan,
  part: Part,
  branch: Text,
  own: ReturnList,
) {
  spec lists = plan.return_lists

  require rules.are_valid_parts(request, request.parts) and request.parts.has(part)
  require lists_each_supplier(lists, request) and all_keep_rules(request, plan.transfers, lists)
  require lists.has(own) and own.supplier == part.supplier

  claim all_units_returned(lists, part.number, branch)
    == units_returned(own.returns, part.number, branch)

  prove every list in lists { rows.has_supplier(request, list.supplier) }
  prove every list in lists {
    every line in list.returns { line.part != part.number or list.supplier == part.supplier }
  }

  if lists.find(own) is some(at) {
    prove every i, list in lists { i == at or list.supplier != part.supplier }
  }
}

// All that a branch sends and returns of a part comes out of its surplus.
proof fn surplus_covers_it(request: Request, plan: Plan, part: Part, branch: Text) {
  require rules.are_valid_parts(request, request.parts) and request.parts.has(part)
  require lists_each_supplier(plan.return_lists, request)
  require all_keep_rules(request, plan.transfers, plan.return_lists)
  claim sent_by(plan.transfers, part.number, branch)
      + all_units_returned(plan.return_lists, part.number, branch)
    <= max(rows.excess_of(request, part.number, branch), 0)

  if request.suppliers.first_where(each => each.name == part.supplier) is some(supplier)
      and plan.return_lists.first_where(each => each.supplier == part.supplier) is some(list) {
    only_its_supplier_lists_it(request, plan, part, branch, list)
    prove rules.outcome_of(request, supplier, part, branch, plan.transfers, list).keeps_minimum()
  }
}

proof fn only_surplus_is_taken(request: Request, plan: Plan) {
  require rules.are_valid_parts(request, request.parts)
  require lists_each_supplier(plan.return_lists, request)
  require all_keep_rules(request, plan.transfers, plan.return_lists)
  claim takes_only_surplus(request, plan)

  prove every part in request.parts {
    every branch: Text {
      sent_by(plan.transfers, part.number, branch)
          + all_units_returned(plan.return_lists, part.number, branch)
        <= max(rows.excess_of(request, part.number, branch), 0)
    }
  } by {
    surplus_covers_it(request, plan, part, branch)
  }
}

proof fn orders_do_no_harm(request: Request, plan: Plan, part: Part, branch: Text) {
  require rules.are_valid_parts(request, request.parts) and request.parts.has(part)
  require lists_each_supplier(plan.return_lists, request)
  require all_keep_rules(request, plan.transfers, plan.return_lists)
  require if plan.outlook is some(outlook) {
    rules.are_true_shortages(request, plan.transfers, outlook.shortages)
      and rules.accounts_for_surplus(request, plan, outlook.leftovers)
  }

  claim rules.never_orders_twice(request, plan, part.number, branch)
  claim rules.spares_only_stock(request, plan, part.number, branch)

  prove rules.matches_surplus(request, part.number, plan.transfers)

  surplus_covers_it(request, plan, part, branch)
}

proof fn packs_are_dated_alike(
  request: Request,
  plan: Plan,
  outlook: Outlook,
  supplier: Supplier,
  part: Part,
  branch: Text,
) {
  require rules.are_valid_parts(request, request.parts) and request.parts.has(part)
  require request.suppliers.has(supplier) and outlook.next_plan > request.today
  require lists_each_supplier(plan.return_lists, request)
  require all_keep_rules(request, plan.transfers, plan.return_lists)
  require rules.are_true_leftovers(request, plan, outlook.next_plan, outlook.leftovers)
  claim if part.supplier == supplier.name and rows.is_credited(supplier, part) {
    rules.dates_packs_alike(request, plan, outlook, supplier, part, branch)
  }

  if part.supplier == supplier.name and rows.is_credited(supplier, part) {
    remainder = rules.remainder_of(request, supplier, part, branch, plan, outlook.next_plan)
    prove rules.has_all_leftovers(request, part, plan, outlook.next_plan, outlook.leftovers)
    prove every list in plan.return_lists {
      if list.supplier == supplier.name {
        packs_returned_from(list.returns, part.number, branch, outlook.next_plan) * part.pack_size
            + remainder.units_for(:waiting)
          == rules.units_that_could_wait(request, supplier, part, branch, plan, outlook.next_plan)
      }
    } by {
      only_its_supplier_lists_it(request, plan, part, branch, list)
      waiting_packs_add_up(request, supplier, part, branch, plan, list, outlook.next_plan)
    }
  }
}

// A return list's dates and an outlook's reasons both come down to the units that are inside their
// window on the day of the next plan, and the rest is arithmetic.
proof fn waiting_packs_add_up(
  request: Request,
  supplier: Supplier,
  part: Part,
  branch: Text,
  plan: Plan,
  list: ReturnList,
  next_plan: Date,
) {
  require rules.are_valid_parts(request, request.parts) and request.parts.has(part)
  require part.supplier == supplier.name and rows.is_credited(supplier, part)
  require keeps_rules(request, supplier, plan.transfers, list) and next_plan > request.today
  require all_units_returned(plan.return_lists, part.number, branch)
    == units_returned(list.returns, part.number, branch)

  spec remainder = rules.remainder_of(request, supplier, part, branch, plan, next_plan)
  spec later = packs_returned_from(list.returns, part.number, branch, next_plan)
  claim later * part.pack_size + remainder.units_for(:waiting)
    == rules.units_that_could_wait(request, supplier, part, branch, plan, next_plan)

  outcome = rules.outcome_of(request, supplier, part, branch, plan.transfers, list)
  window = rows.window_of(supplier, part)
  eve = next_plan.plus_days(-1) else never
  lasting = rows.units_in_window(request.stock, part.number, branch, window, next_plan)
  returned = packs_returned(list.returns, part.number, branch)
  spare = max(rows.excess_of(request, part.number, branch), 0) - outcome.sent
  usable = min(spare, outcome.in_window())
  prove outcome.keeps_minimum() and outcome.keeps_window() and outcome.has_true_dates()
  prove every line in list.returns {
    line.part != part.number or line.units == line.packs * part.pack_size
  }

  units_are_whole_packs(list.returns, part.number, branch, part.pack_size)
  prove lasting
    == outcome.in_window()
      - rows.units_closing_until(request.stock, part.number, branch, window, request.today, eve)
  prove later == returned - packs_returned_until(list.returns, part.number, branch, eve)
  prove outcome.packs_due_until(eve) == max(usable / part.pack_size - lasting / part.pack_size, 0)
  prove later == returned - min(returned, outcome.packs_due_until(eve))
  prove outcome.in_window() <= rows.units_held(request.stock, part.number, branch)
  prove spare <= rows.units_held(request.stock, part.number, branch) - outcome.sent
  prove min(remainder.spare, remainder.lasting) == min(usable - returned * part.pack_size, lasting)
  prove min(spare, lasting) == min(usable, lasting)
  prove returned * part.pack_size <= usable
  returns_leave_the_newest_packs(usable, lasting, returned, part.pack_size)
}

// Of the packs in `units`, the most urgent are returned, and the newest `lasting` units can wait.
proof fn returns_leave_the_newest_packs(units: Int, lasting: Int, returned: Int, size: Int) {
  require size >= 1 and lasting >= 0 and returned >= 0 and returned * size <= units

  spec later = returned - min(returned, max(units / size - lasting / size, 0))
  claim later * size + min(units - returned * size, lasting) / size * size
    == min(units, lasting) / size * size

  prove (units - returned * size) / size == units / size - returned
}

// The rules that a plan keeps, which `make_plan` claims. They're for proofs alone, and never run.
// Each part in rules/ has one subject, and takes its terms from the request's rows (src/rows.stet)
// and the plan's lines (src/tallies.stet).
import time { Date }
import ./amounts { PackSize }
import ./plan {
  Credit, Leftover, LeftoverReason, LeftoverTotal, Outlook, Plan, Return, ReturnList, Share,
  Shortage, Transfer,
}
import ./request { Demand, EarlierReturn, Part, Purchase, Request, Stock, Supplier }
import ./rows {
  allowance_left, allowance_of, cents_earlier, cents_earlier_by, cents_in_stock, days_left,
  earned_by, earnings_left, excess_of, fee_rate_of, has_bought, has_branch, has_part, has_returned,
  has_supplier, is_credited, is_overdrawn, minimum_of, on_order_of, sales_of, units_closing_until,
  units_held, units_in_demand, units_in_window, window_of,
}
import ./tallies {
  all_units_returned, cents_credited, cents_left_over, cents_less_urgent, cents_returned,
  cents_returned_until, cents_within_earnings, cents_within_earnings_until, fees_charged,
  packs_returned, packs_returned_from, packs_returned_until, received_by, sent_by, units_left_as,
  units_left_over, units_returned, units_short,
}

part rules/requests, rules/transfers, rules/returns, rules/shelves, rules/outlook, rules/harms

// Whether each list keeps its supplier's rules.
pub spec fn all_keep_rules(request: Request, moves: [Transfer], lists: [ReturnList]) -> Bool {
  every list in lists {
    every supplier in request.suppliers {
      if supplier.name == list.supplier { keeps_rules(request, supplier, moves, list) }
    }
  }
}

// The rules for a supplier's return list, and for those of the transfers that are of its parts.
pub spec fn keeps_rules(
  request: Request,
  supplier: Supplier,
  moves: [Transfer],
  list: ReturnList,
) -> Bool {
  keeps_allowance(request, supplier, list)
    and has_true_shares(request, supplier, list)
    and has_true_lines(request, supplier, list.returns)
    and every part in request.parts {
      if part.supplier == supplier.name {
        matches_surplus(request, part.number, moves) and every branch: Text {
          outcome_of(request, supplier, part, branch, moves, list).keeps_rules()
        }
      }
    }
}

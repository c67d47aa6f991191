// What a plan's lines add up to. These terms are for proofs alone, as those in src/rows.stet are.
// Here and in the other terms, `_by` names a branch, and `_until` a day that's included.
import time { Date }
import ./plan { Leftover, LeftoverReason, Return, ReturnList, Share, Shortage, Transfer }

pub spec fn sent_by(transfers: [Transfer], part: Str, branch: Str) -> Int {
  transfers.sum(transfer => if transfer.part == part and transfer.from == branch {
    transfer.units
  } else {
    0
  })
}

pub spec fn received_by(transfers: [Transfer], part: Str, branch: Str) -> Int {
  transfers.sum(transfer => if transfer.part == part and transfer.to == branch {
    transfer.units
  } else {
    0
  })
}

pub spec fn packs_returned(returns: [Return], part: Str, branch: Str) -> Int {
  returns.sum(line => if line.part == part and line.branch == branch { line.packs } else { 0 })
}

pub spec fn packs_returned_until(lines: [Return], part: Str, branch: Str, day: Date) -> Int {
  lines.sum(line => if line.part == part and line.branch == branch and line.return_by <= day {
    line.packs
  } else {
    0
  })
}

pub spec fn packs_returned_from(lines: [Return], part: Str, branch: Str, day: Date) -> Int {
  lines.sum(line => if line.part == part and line.branch == branch and line.return_by >= day {
    line.packs
  } else {
    0
  })
}

pub spec fn units_returned(returns: [Return], part: Str, branch: Str) -> Int {
  returns.sum(line => if line.part == part and line.branch == branch { line.units } else { 0 })
}

// What a branch returns of a part, on all of the lists.
pub spec fn all_units_returned(lists: [ReturnList], part: Str, branch: Str) -> Int {
  lists.sum(list => units_returned(list.returns, part, branch))
}

pub spec fn cents_returned(returns: [Return], branch: Str) -> Int {
  returns.sum(line => if line.branch == branch { line.cost.units } else { 0 })
}

pub spec fn cents_returned_until(lines: [Return], branch: Str, day: Date) -> Int {
  lines.sum(line => if line.branch == branch and line.return_by <= day {
    line.cost.units
  } else {
    0
  })
}

pub spec fn fees_charged(lines: [Return], branch: Str) -> Int {
  lines.sum(line => if line.branch == branch { line.fee.units } else { 0 })
}

pub spec fn cents_credited(lines: [Return], branch: Str) -> Int {
  lines.sum(line => if line.branch == branch { line.credit.units } else { 0 })
}

// What the branches return, counting each only up to what its earlier returns left of its earnings.
pub spec fn cents_within_earnings(shares: [Share]) -> Int {
  shares.sum(each => min(each.used.units, max(each.earned.units - each.earlier.units, 0)))
}

// The same, of just the lines that are due by `day`.
pub spec fn cents_within_earnings_until(shares: [Share], lines: [Return], day: Date) -> Int {
  shares.sum(
    each => min(
      cents_returned_until(lines, each.branch, day),
      max(each.earned.units - each.earlier.units, 0),
    )
  )
}

// The cost of a branch's lines that aren't due by `day`, and whose packs cost `pack_cents` or more.
pub spec fn cents_less_urgent(lines: [Return], branch: Str, day: Date, pack_cents: Int) -> Int {
  lines.sum(
    line => if line.branch == branch
        and line.return_by > day
        and line.cost.units >= line.packs * pack_cents {
      line.cost.units
    } else {
      0
    }
  )
}

pub spec fn units_left_over(lines: [Leftover], part: Str, branch: Str) -> Int {
  lines.sum(line => if line.part == part and line.branch == branch { line.units } else { 0 })
}

pub spec fn units_left_as(
  lines: [Leftover],
  part: Str,
  branch: Str,
  reason: LeftoverReason,
) -> Int {
  lines.sum(line => if line.part == part and line.branch == branch and line.reason == reason {
    line.units
  } else {
    0
  })
}

pub spec fn cents_left_over(lines: [Leftover], supplier: Str, reason: LeftoverReason) -> Int {
  lines.sum(line => if line.supplier == supplier and line.reason == reason {
    line.cost.units
  } else {
    0
  })
}

pub spec fn units_short(lines: [Shortage], part: Str, branch: Str) -> Int {
  lines.sum(line => if line.part == part and line.branch == branch { line.units } else { 0 })
}

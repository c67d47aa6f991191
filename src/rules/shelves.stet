// What each branch gives up of each part, and when one of its packs may stay behind.
part of rules

// What becomes of one part at one branch. It has `sent` some units to other branches, and `lines`
// and `shares` are the whole of the supplier's return list.
pub spec data Outcome {
  request: Request,
  supplier: Supplier,
  part: Part,
  branch: Text,
  sent: Int,
  lines: List<Return>,
  shares: List<Share>,
}

pub spec fn outcome_of(
  request: Request,
  supplier: Supplier,
  part: Part,
  branch: Text,
  moves: [Transfer],
  list: ReturnList,
) -> Outcome {
  sent = sent_by(moves, part.number, branch)
  Outcome { request, supplier, part, branch, sent, lines: list.returns, shares: list.shares }
}

pub spec fn Outcome.keeps_rules(self) -> Bool {
  @keeps_minimum()
    and @keeps_window()
    and @has_true_dates()
    and @uses_allowance()
    and @favors_urgent()
    and @spends_earnings_in_order()
}

// A branch that gives up any units is left with its minimum, and with the expected sales that its
// orders don't cover.
pub spec fn Outcome.keeps_minimum(self) -> Bool {
  given_up = @sent + units_returned(@lines, @part.number, @branch)
  given_up == 0 or given_up <= excess_of(@request, @part.number, @branch)
}

// It returns only units that are inside their window, and that it hasn't sent to another branch.
pub spec fn Outcome.keeps_window(self) -> Bool {
  units_returned(@lines, @part.number, @branch) <= @in_window() - @sent_in_window()
}

// It returns its most urgent packs, and each is listed under its last day.
pub spec fn Outcome.has_true_dates(self) -> Bool {
  every day: Date {
    packs_returned_until(@lines, @part.number, @branch, day)
      == min(packs_returned(@lines, @part.number, @branch), @packs_due_until(day))
  }
}

// An eligible pack stays behind only if it doesn't fit in what's left of the allowance. Nor does it
// fit in what its branch has left of its earnings, unless branches' own returns crowded it out.
pub spec fn Outcome.uses_allowance(self) -> Bool {
  packs_returned(@lines, @part.number, @branch) >= @eligible_packs()
    or (@lines.sum(line => line.cost.units) + @pack_cents() > allowance_left(@request, @supplier)
      and (cents_returned(@lines, @branch) + @pack_cents()
          > earnings_left(@request, @supplier, @branch)
        or @is_crowded_out_after(cents_within_earnings(@shares))))
}

// If an eligible pack stays behind, a less urgent one that's no cheaper goes back only from another
// branch, and within what's left of that branch's own earnings.
pub spec fn Outcome.favors_urgent(self) -> Bool {
  every day: Date {
    if packs_returned_until(@lines, @part.number, @branch, day) < @packs_due_until(day) {
      every other: Text {
        cents_less_urgent(@lines, other, day, @pack_cents())
          <= if other == @branch { 0 } else { earnings_left(@request, @supplier, other) }
      }
    }
  }
}

// Nor would it have fitted in its branch's earnings in place of less urgent packs, even cheap ones.
// Only packs that are at least as urgent can crowd it out.
pub spec fn Outcome.spends_earnings_in_order(self) -> Bool {
  every day: Date {
    if packs_returned_until(@lines, @part.number, @branch, day) < @packs_due_until(day) {
      cents_returned_until(@lines, @branch, day) + @pack_cents()
          > earnings_left(@request, @supplier, @branch)
        or @is_crowded_out_after(cents_within_earnings_until(@shares, @lines, day))
    }
  }
}

// Whether a branch has used others' earnings, so that these returns leave no room for a pack.
pub spec fn Outcome.is_crowded_out_after(self, cents: Int) -> Bool {
  is_overdrawn(@request, @supplier) and cents + @pack_cents() > allowance_left(@request, @supplier)
}

// The whole packs that are both spare and inside their window, after the transfers. A part
// that brings no credit has none.
pub spec fn Outcome.eligible_packs(self) -> Int {
  spare = max(excess_of(@request, @part.number, @branch), 0) - @sent
  if is_credited(@supplier, @part) { min(spare, @in_window()) / @part.pack_size } else { 0 }
}

// How many of those have a unit whose window closes by `day`, if they're counted off from the
// newest.
pub spec fn Outcome.packs_due_until(self, day: Date) -> Int {
  window = window_of(@supplier, @part)
  closing = units_closing_until(@request.stock, @part.number, @branch, window, @request.today, day)
  max(@eligible_packs() - (@in_window() - closing) / @part.pack_size, 0)
}

pub spec fn Outcome.pack_cents(self) -> Int { @part.unit_cost.units * @part.pack_size }

pub spec fn Outcome.in_window(self) -> Int {
  units_in_window(
    @request.stock,
    @part.number,
    @branch,
    window_of(@supplier, @part),
    @request.today,
  )
}

// A transfer takes the oldest units, so those that are too old to return go first.
spec fn Outcome.sent_in_window(self) -> Int {
  too_old = units_held(@request.stock, @part.number, @branch) - @in_window()
  max(@sent - too_old, 0)
}

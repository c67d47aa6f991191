// What `settle` promises, in terms of an account. src/rules.stet says it of a request's rows.
part of settling

// The supplier's percentage of all that was bought, in cents.
spec fn all_earned_cents(account: Account) -> Int {
  account.purchases.values().sum(bought => bought.units) * account.allowance_percent.units
    / 1_000_000
}

spec fn allowance_cents(account: Account) -> Int {
  all_earned_cents(account) + account.extra_allowance.units
}

// The supplier's percentage of what one branch bought, in cents.
spec fn earned_cents(account: Account, branch: Str) -> Int {
  cents_of(account.purchases, branch) * account.allowance_percent.units / 1_000_000
}

pub spec fn allowance_left_cents(account: Account) -> Int {
  max(allowance_cents(account) - cents_in(account.earlier), 0)
}

pub spec fn earnings_left_cents(account: Account, branch: Str) -> Int {
  max(earned_cents(account, branch) - cents_of(account.earlier, branch), 0)
}

// Whether some branch has already returned more than it earned.
pub spec fn is_overdrawn(account: Account) -> Bool {
  any branch: Text {
    cents_of(account.earlier, branch) > earned_cents(account, branch)
  }
}

// Every transfer is of one of the account's parts, between two branches that have a shelf of it.
// No branch is sent more than it's short of, and none is left short while another has a surplus.
spec fn matches_surplus(account: Account, moves: [Transfer]) -> Bool {
  (every move in moves {
    account.holdings.get(move.part) is some(holding) and is_between(move, holding.shelves)
  }) and every part, holding in account.holdings { is_matched(moves, part, holding) }
}

// Returns never cost more than what's left of the allowance, and if that's nothing, there are none.
// The list's heading gives the amounts.
spec fn keeps_allowance(account: Account, list: ReturnList) -> Bool {
  list.allowance.units == allowance_cents(account)
    and list.earlier.units == cents_in(account.earlier)
    and list.used.units == list.returns.sum(line => line.cost.units)
    and list.used.units <= allowance_left_cents(account)
    and (list.returns.is_empty() or allowance_left_cents(account) > 0)
}

// Each branch with purchases, earlier returns or a line has one share, with the right amounts.
spec fn has_true_shares(account: Account, list: ReturnList) -> Bool {
  has_shares(list.shares, account.purchases, account.earlier, list.returns)
    and every each in list.shares {
      each.earned.units == earned_cents(account, each.branch)
        and each.earlier.units == cents_of(account.earlier, each.branch)
        and each.used.units == cents_returned(list.returns, each.branch)
    }
}

// Whether there's one share for each branch that has an amount or a line, and none for any other.
spec fn has_shares(
  shares: [Share],
  earned: Map<Text, Money>,
  earlier: Map<Text, Money>,
  lines: [Return],
) -> Bool {
  every branch: Text {
    shares.count(each => each.branch == branch)
      == if earned.has(branch) or earlier.has(branch) or lines.any(line => line.branch == branch) {
        1
      } else {
        0
      }
  }
}

// Each line comes from a real shelf, is for whole packs, and is credited at cost less the fee.
spec fn has_true_lines(account: Account, lines: [Return]) -> Bool {
  every line in lines {
    line.packs > 0
      and account.holdings.get(line.part) is some(holding)
      and holding.shelves.has(line.branch)
      and holding.terms.brings_credit()
      and is_priced(line, holding.terms)
  }
}

// Whether a line is for whole packs, and has the right cost, fee and credit.
pub spec fn is_priced(line: Return, terms: Terms) -> Bool {
  line.units == line.packs * terms.pack_size
    and line.cost.units == line.packs * terms.pack_cost.units
    and line.fee.units == (line.cost.units * terms.restocking_fee.units + 500_000) / 1_000_000
    and line.credit.units == line.cost.units - line.fee.units
}

// Nothing goes back while any branch is still short of it.
spec fn returns_nothing_needed(account: Account, settled: Settlement) -> Bool {
  every part, holding in account.holdings {
    if any branch, shelf in holding.shelves {
      shelf.excess() + received_by(settled.transfers, part, branch) < 0
    } {
      every branch, _ in holding.shelves { packs_returned(settled.list.returns, part, branch) == 0 }
    }
  }
}

// Each shelf gives up only what it can spare, and its packs have their turn at the allowance.
spec fn treats_shelves_fairly(account: Account, settled: Settlement) -> Bool {
  every part, holding in account.holdings {
    every branch, shelf in holding.shelves {
      settled_shelf(account, part, holding.terms, branch, shelf, settled).keeps_rules()
    }
  }
}

// What becomes of one shelf. It has `sent` some units to other branches, and `list` is the whole of
// the supplier's return list.
pub spec data SettledShelf {
  account: Account,
  part: Text,
  terms: Terms,
  branch: Text,
  shelf: Shelf,
  sent: Int,
  list: ReturnList,
}

pub spec fn settled_shelf(
  account: Account,
  part: Text,
  terms: Terms,
  branch: Text,
  shelf: Shelf,
  settled: Settlement,
) -> SettledShelf {
  sent = sent_by(settled.transfers, part, branch)
  SettledShelf { account, part, terms, branch, shelf, sent, list: settled.list }
}

pub spec fn SettledShelf.keeps_rules(self) -> Bool {
  @gives_up_only_spare_units()
    and if @terms.brings_credit() {
      @uses_allowance()
        and if @shelf.is_in_order() {
          @has_true_dates() and @favors_urgent() and @spends_earnings_in_order()
        }
    }
}

// A branch gives up only its surplus, and returns no more than it has inside the window.
spec fn SettledShelf.gives_up_only_spare_units(self) -> Bool {
  returned = units_returned(@list.returns, @part, @branch)
  @sent + returned <= max(@shelf.excess(), 0) and returned <= units_in(@shelf.lots)
}

// It returns its most urgent packs, and each is listed under its last day.
spec fn SettledShelf.has_true_dates(self) -> Bool {
  every day: Date {
    packs_returned_until(@list.returns, @part, @branch, day)
      == min(packs_returned(@list.returns, @part, @branch), @packs_due_until(day))
  }
}

// An eligible pack stays behind only if it doesn't fit in what's left of the allowance. Nor does it
// fit in what its branch has left of its earnings, unless branches' own packs crowded it out.
spec fn SettledShelf.uses_allowance(self) -> Bool {
  if packs_returned(@list.returns, @part, @branch) < @shelf.packs_after(@terms.pack_size, @sent) {
    @exceeds_allowance_after(@list.returns.sum(line => line.cost.units))
      and (@exceeds_earnings_after(cents_returned(@list.returns, @branch))
        or @is_crowded_out_after(cents_within_earnings(@list.shares)))
  }
}

// If an eligible pack stays behind, a less urgent one that's no cheaper goes back only from another
// branch, and on that branch's own earnings.
spec fn SettledShelf.favors_urgent(self) -> Bool {
  every day: Date {
    if @leaves_pack_due(day) {
      every other: Text {
        cents_less_urgent(@list.returns, other, day, @terms.pack_cost.units)
          <= if other == @branch { 0 } else { earnings_left_cents(@account, other) }
      }
    }
  }
}

// Nor would it have fitted in its branch's earnings in place of less urgent ones.
spec fn SettledShelf.spends_earnings_in_order(self) -> Bool {
  every day: Date {
    if @leaves_pack_due(day) {
      @exceeds_earnings_after(cents_returned_until(@list.returns, @branch, day))
        or @is_crowded_out_after(cents_within_earnings_until(@list.shares, @list.returns, day))
    }
  }
}

pub spec fn SettledShelf.packs_due_until(self, day: Date) -> Int {
  @shelf.packs_due_until(@terms.pack_size, @sent, day)
}

// Whether a pack stays behind whose last day is `day` or sooner.
spec fn SettledShelf.leaves_pack_due(self, day: Date) -> Bool {
  packs_returned_until(@list.returns, @part, @branch, day) < @packs_due_until(day)
}

// Whether one more pack is too dear for the allowance, once `cents` have been spent.
spec fn SettledShelf.exceeds_allowance_after(self, cents: Int) -> Bool {
  cents + @terms.pack_cost.units > allowance_left_cents(@account)
}

// The same, for the branch's earnings.
spec fn SettledShelf.exceeds_earnings_after(self, cents: Int) -> Bool {
  cents + @terms.pack_cost.units > earnings_left_cents(@account, @branch)
}

// Whether a branch has used others' earnings, so that returns of `cents` leave no room for a pack.
spec fn SettledShelf.is_crowded_out_after(self, cents: Int) -> Bool {
  is_overdrawn(@account) and @exceeds_allowance_after(cents)
}

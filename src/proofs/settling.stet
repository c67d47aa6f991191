// The lemmas that join the sharing of an allowance to the return list.
part of settling

// Whether the sharing step was given what's left of the allowance and of each branch's earnings.
spec fn are_budgets_of(
  account: Account,
  allowance_left: Money,
  earnings_left: Map<Text, Money>,
) -> Bool {
  allowance_left.units == allowance_left_cents(account)
    and (every branch: Text {
      cents_of(earnings_left, branch) == earnings_left_cents(account, branch)
    })
    and (is_overdrawn(account) or cents_in(earnings_left) <= allowance_left.units)
}

proof fn awards_keep_rules(
  account: Account,
  offers: List<Offer>,
  allowance_left: Money,
  earnings_left: Map<Text, Money>,
  awards: List<Award>,
  settled: Settlement,
) {
  require move_stock(account.holdings) == (settled.transfers, offers)
  require are_budgets_of(account, allowance_left, earnings_left)
  require share(allowance_left, earnings_left, offers) == awards
  require returns_of(awards) == settled.list.returns and has_true_shares(account, settled.list)
  claim has_true_lines(account, settled.list.returns)
  claim returns_nothing_needed(account, settled)
  claim treats_shelves_fairly(account, settled)

  lines = settled.list.returns
  shares = settled.list.shares
  prove every award in awards {
    account.holdings.get(award.offer.part) is some(holding)
      and award.offer.terms == holding.terms
      and holding.shelves.has(award.offer.branch)
  }

  prove every part, holding in account.holdings {
    every branch, _ in holding.shelves { is_drawn_from(awards, offers, part, branch) }
  } by {
    awards_are_drawn_from_offers(awards, offers, part, branch)
  }

  prove every branch: Text {
    cents_of(earnings_left, branch) == 0 or shares.any(each => each.branch == branch)
  }

  prove every day: Date {
    all_own_spent_until(awards, day) <= cents_within_earnings_until(shares, lines, day)
      and all_own_spent_until(awards, day) <= cents_within_earnings(shares)
  } by {
    own_packs_are_within_earnings(awards, earnings_left, shares, lines, day)
  }

  prove every part, holding in account.holdings {
    every branch, shelf in holding.shelves {
      settled_shelf(account, part, holding.terms, branch, shelf, settled).keeps_rules()
    }
  } by {
    shelf_is_treated_fairly(
      settled_shelf(account, part, holding.terms, branch, shelf, settled),
      offers,
      allowance_left,
      earnings_left,
      awards,
    )
  }
}

// Whether the offers of a shelf are just its eligible packs, each under its last day.
spec fn SettledShelf.is_offered_in(self, offers: [Offer]) -> Bool {
  @sent <= max(@shelf.excess(), 0)
    and packs_offered(offers, @part, @branch)
      == (if @terms.brings_credit() { @shelf.packs_after(@terms.pack_size, @sent) } else { 0 })
    and every day: Date {
      if @terms.brings_credit() and @shelf.is_in_order() {
        packs_offered_until(offers, @part, @branch, day) == @packs_due_until(day)
      }
    }
}

proof fn shelf_is_treated_fairly(
  settled: SettledShelf,
  offers: List<Offer>,
  allowance_left: Money,
  earnings_left: Map<Text, Money>,
  awards: List<Award>,
) {
  spec part = settled.part
  spec branch = settled.branch
  spec terms = settled.terms
  spec lines = settled.list.returns

  require settled.is_offered_in(offers)
    and are_budgets_of(settled.account, allowance_left, earnings_left)
  require share(allowance_left, earnings_left, offers) == awards and returns_of(awards) == lines
  require every award in awards { award.offer.part != part or award.offer.terms == terms }
  require every day: Date {
    all_own_spent_until(awards, day) <= cents_within_earnings_until(settled.list.shares, lines, day)
      and all_own_spent_until(awards, day) <= cents_within_earnings(settled.list.shares)
  }

  claim settled.keeps_rules()

  awards_are_drawn_from_offers(awards, offers, part, branch)
  units_are_whole_packs(lines, part, branch, terms.pack_size)
  prove settled.gives_up_only_spare_units()
  if terms.brings_credit() {
    prove every day: Date {
      own_spent_until(awards, branch, day) <= cents_returned(lines, branch)
    }

    prove settled.uses_allowance()
    if settled.shelf.is_in_order() {
      prove every day: Date {
        packs_awarded_until(awards, part, branch, day) == min(
          packs_awarded(awards, part, branch),
          packs_offered_until(offers, part, branch, day),
        )
      } by {
        oldest_packs_are_awarded(awards, offers, part, branch, day, terms)
      }

      prove settled.has_true_dates()
      prove every day: Date { is_not_overtaken(awards, offers, part, branch, day, terms) } by {
        urgent_packs_come_first(awards, offers, part, branch, day, terms)
      }

      prove settled.favors_urgent()
      prove every day: Date {
        had_its_turn(awards, offers, part, branch, day, terms, allowance_left, earnings_left)
      } by {
        earnings_go_to_urgent_packs(
          awards, offers, part, branch, day, terms, allowance_left, earnings_left,
        )
      }

      prove settled.spends_earnings_in_order()
    }
  }
}

spec fn packs_awarded(awards: [Award], part: Str, branch: Str) -> Int {
  awards.sum(award => if award.offer.part == part and award.offer.branch == branch {
    award.own + award.pooled
  } else {
    0
  })
}

spec fn packs_awarded_until(awards: [Award], part: Str, branch: Str, day: Date) -> Int {
  awards.sum(award => if is_offered_until(award.offer, part, branch, day) {
    award.own + award.pooled
  } else {
    0
  })
}

spec fn is_offered_until(offer: Offer, part: Str, branch: Str, day: Date) -> Bool {
  offer.part == part and offer.branch == branch and offer.return_by <= day
}

spec fn spent_until(awards: [Award], branch: Str, day: Date) -> Int {
  awards.sum(award => if award.offer.branch == branch and award.offer.return_by <= day {
    award.cents()
  } else {
    0
  })
}

spec fn spent_less_urgently(awards: [Award], branch: Str, day: Date, pack_cents: Int) -> Int {
  awards.sum(
    award => if award.offer.branch == branch
        and award.offer.return_by > day
        and award.offer.terms.pack_cost.units >= pack_cents {
      award.cents()
    } else {
      0
    }
  )
}

// Whether a shelf's awards are within its offers, and fall short only where one leaves packs
// behind.
spec fn is_drawn_from(awards: [Award], offers: [Offer], part: Str, branch: Str) -> Bool {
  packs_awarded(awards, part, branch) <= packs_offered(offers, part, branch)
    and (packs_awarded(awards, part, branch) == packs_offered(offers, part, branch)
      or any award in awards {
        award.offer.part == part and award.offer.branch == branch and award.leaves_packs()
      })
}

proof fn awards_are_drawn_from_offers(awards: [Award], offers: [Offer], part: Str, branch: Str) {
  require is_permutation(awards.map(award => award.offer), offers)
  claim is_drawn_from(awards, offers, part, branch)

  prove packs_offered(offers, part, branch)
    == packs_offered(awards.map(award => award.offer), part, branch)
}

pub proof fn units_are_whole_packs(lines: [Return], part: Str, branch: Str, pack_size: Int) {
  require every line in lines { line.part != part or line.units == line.packs * pack_size }
  claim units_returned(lines, part, branch) == packs_returned(lines, part, branch) * pack_size
}

// A shelf's packs all cost the same, so none overtakes an older one.
proof fn oldest_packs_are_awarded(
  awards: [Award],
  offers: [Offer],
  part: Str,
  branch: Str,
  day: Date,
  terms: Terms,
) {
  require is_permutation(awards.map(award => award.offer), offers) and favors_urgent(awards)
  require every award in awards { award.offer.part != part or award.offer.terms == terms }
  claim packs_awarded_until(awards, part, branch, day)
    == min(packs_awarded(awards, part, branch), packs_offered_until(offers, part, branch, day))

  prove packs_offered_until(offers, part, branch, day)
    == packs_offered_until(awards.map(award => award.offer), part, branch, day)

  if awards.first_where(
    award => is_offered_until(award.offer, part, branch, day) and award.leaves_packs()
  ) is not none {
    prove packs_awarded_until(awards, part, branch, day) == packs_awarded(awards, part, branch)
  }
}

// Whether the packs that a shelf has due by `day` either all go back, or lose no money that they
// could have had to a later pack that's no cheaper.
spec fn is_not_overtaken(
  awards: [Award],
  offers: [Offer],
  part: Str,
  branch: Str,
  day: Date,
  terms: Terms,
) -> Bool {
  packs_awarded_until(awards, part, branch, day) == packs_offered_until(offers, part, branch, day)
    or every other: Text {
      spent_less_urgently(awards, other, day, terms.pack_cost.units)
        <= if other == branch { 0 } else { own_spent_by(awards, other) }
    }
}

proof fn urgent_packs_come_first(
  awards: [Award],
  offers: [Offer],
  part: Str,
  branch: Str,
  day: Date,
  terms: Terms,
) {
  require is_permutation(awards.map(award => award.offer), offers) and favors_urgent(awards)
  require every award in awards { award.offer.part != part or award.offer.terms == terms }
  claim is_not_overtaken(awards, offers, part, branch, day, terms)

  prove packs_offered_until(offers, part, branch, day)
    == packs_offered_until(awards.map(award => award.offer), part, branch, day)

  if awards.first_where(
    award => is_offered_until(award.offer, part, branch, day) and award.leaves_packs()
  ) is not none {
    prove every other: Text {
      spent_less_urgently(awards, other, day, terms.pack_cost.units)
        <= if other == branch { 0 } else { own_spent_by(awards, other) }
    }
  } else {
    prove packs_awarded_until(awards, part, branch, day)
      == packs_offered_until(offers, part, branch, day)
  }
}

// Whether the packs that a shelf has due by `day` either all go back, or don't fit in what's left
// of the branch's earnings after its other packs that are due by then, or of the allowance after
// all branches' own.
spec fn had_its_turn(
  awards: [Award],
  offers: [Offer],
  part: Str,
  branch: Str,
  day: Date,
  terms: Terms,
  allowance_left: Money,
  earnings_left: Map<Text, Money>,
) -> Bool {
  packs_awarded_until(awards, part, branch, day) == packs_offered_until(offers, part, branch, day)
    or spent_until(awards, branch, day) + terms.pack_cost.units > cents_of(earnings_left, branch)
    or (cents_in(earnings_left) > allowance_left.units
      and all_own_spent_until(awards, day) + terms.pack_cost.units > allowance_left.units)
}

proof fn earnings_go_to_urgent_packs(
  awards: [Award],
  offers: [Offer],
  part: Str,
  branch: Str,
  day: Date,
  terms: Terms,
  allowance_left: Money,
  earnings_left: Map<Text, Money>,
) {
  require is_permutation(awards.map(award => award.offer), offers)
  require had_turn_at_earnings(awards, allowance_left, earnings_left)
  require every award in awards { award.offer.part != part or award.offer.terms == terms }
  claim had_its_turn(awards, offers, part, branch, day, terms, allowance_left, earnings_left)

  prove packs_offered_until(offers, part, branch, day)
    == packs_offered_until(awards.map(award => award.offer), part, branch, day)

  if awards.first_where(
    award => is_offered_until(award.offer, part, branch, day) and award.leaves_packs()
  ) is some(left) {
    prove own_spent_until(awards, branch, left.offer.return_by) <= spent_until(awards, branch, day)
    prove all_own_spent_until(awards, left.offer.return_by) <= all_own_spent_until(awards, day)
  }
}

// A plan doesn't show which packs went on their branch's earnings, but its shares put a limit on
// it.
proof fn own_packs_are_within_earnings(
  awards: [Award],
  earnings_left: Map<Text, Money>,
  shares: [Share],
  lines: [Return],
  day: Date,
) {
  require every branch: Text {
    own_spent_by(awards, branch) <= cents_of(earnings_left, branch)
  }

  require every branch: Text {
    spent_until(awards, branch, day) == cents_returned_until(lines, branch, day)
  }

  require every branch: Text {
    cents_of(earnings_left, branch) == 0 or shares.any(each => each.branch == branch)
  }

  require every each in shares {
    cents_of(earnings_left, each.branch) == max(each.earned.units - each.earlier.units, 0)
      and each.used.units == cents_returned(lines, each.branch)
  }

  claim all_own_spent_until(awards, day) <= cents_within_earnings_until(shares, lines, day)
  claim all_own_spent_until(awards, day) <= cents_within_earnings(shares)

  prove every award in awards {
    award.own == 0 or own_spent_by(awards, award.offer.branch) > 0
  }

  own_spending_adds_up(awards, shares, day)
  prove every each in shares {
    own_spent_until(awards, each.branch, day)
      <= min(own_spent_by(awards, each.branch), spent_until(awards, each.branch, day))
  }
}

proof fn own_spending_adds_up(awards: [Award], shares: [Share], day: Date) {
  require every award in awards {
    award.own == 0 or shares.any(each => each.branch == award.offer.branch)
  }

  claim all_own_spent_until(awards, day)
    <= shares.sum(each => own_spent_until(awards, each.branch, day))

  if awards.last() is some(last) {
    rest = awards[..awards.size - 1]
    own_spending_adds_up(rest, shares, day)
    prove shares.sum(each => own_spent_until(awards, each.branch, day))
      == shares.sum(each => own_spent_until(rest, each.branch, day))
        + shares.sum(each => own_spent_until([last], each.branch, day))
    prove all_own_spent_until([last], day)
      <= shares.sum(each => own_spent_until([last], each.branch, day))
  }
}

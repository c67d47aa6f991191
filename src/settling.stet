// Plans the transfers and the returns of one supplier's parts.
import time { Date }
import ./accounts { Account }
import ./amounts { Money, allowance_on, fee_on, left_after }
import ./offering { is_matched, move_stock, packs_offered, packs_offered_by }
import ./plan { Return, ReturnList, Share, Transfer }
import ./sharing {
  Award, Offer, Terms, all_own_spent_until, cents_in, cents_of, favors_urgent, had_turn_at_earnings,
  own_spent_by, own_spent_until, share, spent, spent_by,
}
import ./transfers { is_between, received_by, sent_by }

part proofs/settling

pub data Settlement { transfers: List<Transfer>, list: ReturnList }

// The supplier's percentage of all that was bought, in cents.
spec fn all_earned_cents(account: Account) -> Int {
  account.purchases.values().sum(bought => bought.units) * account.allowance_percent.units
    / 1_000_000
}

spec fn allowance_cents(account: Account) -> Int {
  all_earned_cents(account) + account.extra_allowance.units
}

// The supplier's percentage of what one branch bought, in cents.
spec fn earned_cents(account: Account, branch: Str) -> Int {
  cents_of(account.purchases, branch) * account.allowance_percent.units / 1_000_000
}

spec fn allowance_left_cents(account: Account) -> Int {
  max(allowance_cents(account) - cents_in(account.earlier), 0)
}

spec fn earnings_left_cents(account: Account, branch: Str) -> Int {
  max(earned_cents(account, branch) - cents_of(account.earlier, branch), 0)
}

// Whether some branch has already returned more than it earned.
spec fn is_overdrawn(account: Account) -> Bool {
  any branch: Text {
    cents_of(account.earlier, branch) > earned_cents(account, branch)
  }
}

pub spec fn packs_returned(returns: [Return], part: Str, branch: Str) -> Int {
  returns.sum(line => if line.part == part and line.branch == branch { line.packs } else { 0 })
}

pub spec fn packs_returned_by(lines: [Return], part: Str, branch: Str, day: Date) -> Int {
  lines.sum(line => if line.part == part and line.branch == branch and line.return_by <= day {
    line.packs
  } else {
    0
  })
}

pub spec fn units_returned(returns: [Return], part: Str, branch: Str) -> Int {
  returns.sum(line => if line.part == part and line.branch == branch { line.units } else { 0 })
}

pub spec fn cents_returned(returns: [Return], branch: Str) -> Int {
  returns.sum(line => if line.branch == branch { line.cost.units } else { 0 })
}

pub spec fn cents_due_by(lines: [Return], branch: Str, day: Date) -> Int {
  lines.sum(line => if line.branch == branch and line.return_by <= day {
    line.cost.units
  } else {
    0
  })
}

// What the branches return, counting each only up to what its earlier returns left of its earnings.
pub spec fn cents_within_earnings(shares: [Share]) -> Int {
  shares.sum(each => min(each.used.units, max(each.earned.units - each.earlier.units, 0)))
}

// The same, of just the lines that are due by `day`.
pub spec fn cents_within_earnings_by(shares: [Share], lines: [Return], day: Date) -> Int {
  shares.sum(
    each => min(
      cents_due_by(lines, each.branch, day),
      max(each.earned.units - each.earlier.units, 0),
    )
  )
}

// The cost of a branch's lines that aren't due by `day`, and whose packs cost `pack_cents` or more.
pub spec fn cents_less_urgent(lines: [Return], branch: Str, day: Date, pack_cents: Int) -> Int {
  lines.sum(
    line => if line.branch == branch
        and line.return_by > day
        and line.cost.units >= line.packs * pack_cents {
      line.cost.units
    } else {
      0
    }
  )
}

// Whether a line is for whole packs, and has the right cost, fee and credit.
pub spec fn is_priced(line: Return, terms: Terms) -> Bool {
  line.units == line.packs * terms.pack_size
    and line.cost.units == line.packs * terms.pack_cost.units
    and line.fee.units == (line.cost.units * terms.restocking_fee.units + 500_000) / 1_000_000
    and line.credit.units == line.cost.units - line.fee.units
}

// Whether there's one share for each branch that has an amount or a line, and none for any other.
spec fn has_shares(
  shares: [Share],
  earned: Map<Text, Money>,
  earlier: Map<Text, Money>,
  lines: [Return],
) -> Bool {
  every branch: Text {
    shares.count(each => each.branch == branch)
      == if earned.has(branch) or earlier.has(branch) or lines.any(line => line.branch == branch) {
        1
      } else {
        0
      }
  }
}

// Moves surplus between branches, and then spends what's left of the allowance on spare packs.
pub fn settle(supplier: Str, account: Account) -> Settlement {
  spec moves = result.transfers
  spec lines = result.list.returns
  spec left = allowance_left_cents(account)

  // Every transfer is of one of the account's parts, between two branches that have a shelf of it.
  claim every move in moves {
    account.holdings.get(move.part) is some(holding) and is_between(move, holding.shelves)
  }

  // No branch is sent more than it's short of, and none is left short while another has a surplus.
  claim every part, holding in account.holdings { is_matched(moves, part, holding) }

  // Returns never exceed what's left of the allowance.
  claim lines.sum(line => line.cost.units) <= left
  claim lines.is_empty() or left > 0

  // The list's heading and its shares agree with the account and with its lines.
  claim result.list.supplier == supplier and result.list.allowance.units == allowance_cents(account)
  claim result.list.earlier.units == cents_in(account.earlier)
  claim result.list.used.units == lines.sum(line => line.cost.units)
  claim every each in result.list.shares {
    each.earned.units == earned_cents(account, each.branch)
      and each.earlier.units == cents_of(account.earlier, each.branch)
      and each.used.units == cents_returned(lines, each.branch)
  }

  claim has_shares(result.list.shares, account.purchases, account.earlier, lines)

  // They come from a real shelf, go in whole packs, and are credited at cost less the fee.
  claim every line in lines {
    account.holdings.get(line.part) is some(holding)
      and holding.shelves.has(line.branch)
      and holding.terms.brings_credit()
      and is_priced(line, holding.terms)
  }

  claim every line in lines { line.packs > 0 }

  // A branch only gives up its surplus.
  claim every part, holding in account.holdings {
    every branch, shelf in holding.shelves {
      sent_by(moves, part, branch) + units_returned(lines, part, branch) <= max(shelf.excess(), 0)
    }
  }

  // It returns no more than it has inside the window.
  claim every part, holding in account.holdings {
    every branch, shelf in holding.shelves {
      units_returned(lines, part, branch) <= shelf.lots.sum(lot => lot.units)
    }
  }

  // A branch returns its most urgent packs, and each is listed under its last day.
  claim every part, holding in account.holdings {
    every branch, shelf in holding.shelves {
      every day: Date {
        if holding.terms.brings_credit() and shelf.is_in_order() {
          packs_returned_by(lines, part, branch, day) == min(
            packs_returned(lines, part, branch),
            shelf.packs_due_by(holding.terms.pack_size, sent_by(moves, part, branch), day),
          )
        }
      }
    }
  }

  // Nothing goes back while any branch is still short of it.
  claim every part, holding in account.holdings {
    if any branch, shelf in holding.shelves {
      shelf.excess() + received_by(moves, part, branch) < 0
    } {
      every branch, _ in holding.shelves { packs_returned(lines, part, branch) == 0 }
    }
  }

  // An eligible pack stays behind only if it doesn't fit in what's left of the allowance. Nor does
  // it fit in what its branch has left of its earnings, unless branches' own packs crowded it out.
  claim every part, holding in account.holdings {
    every branch, shelf in holding.shelves {
      if holding.terms.brings_credit()
          and packs_returned(lines, part, branch)
            < shelf.packs_after(holding.terms.pack_size, sent_by(moves, part, branch)) {
        lines.sum(line => line.cost.units) + holding.terms.pack_cost.units > left
          and (cents_returned(lines, branch) + holding.terms.pack_cost.units
              > earnings_left_cents(account, branch)
            or (is_overdrawn(account)
              and cents_within_earnings(result.list.shares) + holding.terms.pack_cost.units > left))
      }
    }
  }

  // If an eligible pack stays behind, a less urgent one that's no cheaper goes back only from
  // another branch, and on that branch's own earnings.
  claim every part, holding in account.holdings {
    every branch, shelf in holding.shelves {
      every day: Date {
        if holding.terms.brings_credit()
            and shelf.is_in_order()
            and packs_returned_by(lines, part, branch, day)
              < shelf.packs_due_by(holding.terms.pack_size, sent_by(moves, part, branch), day) {
          every other: Text {
            cents_less_urgent(lines, other, day, holding.terms.pack_cost.units)
              <= if other == branch { 0 } else { earnings_left_cents(account, other) }
          }
        }
      }
    }
  }

  // Nor would it have fitted in its branch's earnings in place of less urgent ones.
  claim every part, holding in account.holdings {
    every branch, shelf in holding.shelves {
      every day: Date {
        if holding.terms.brings_credit()
            and shelf.is_in_order()
            and packs_returned_by(lines, part, branch, day)
              < shelf.packs_due_by(holding.terms.pack_size, sent_by(moves, part, branch), day) {
          cents_due_by(lines, branch, day) + holding.terms.pack_cost.units
              > earnings_left_cents(account, branch)
            or (is_overdrawn(account)
              and cents_within_earnings_by(result.list.shares, lines, day)
                  + holding.terms.pack_cost.units
                > left)
        }
      }
    }
  }

  (transfers, offers) = move_stock(account.holdings)
  allowance = account.allowance_on_purchases() + account.extra_allowance
  earned = earnings(account)
  earlier = account.earlier.values().sum()
  unspent = earnings_left(earned, account.earlier)
  available = left_after(allowance, earlier)
  awards = share(available, unspent, offers)
  going = returns_of(awards)
  prove allowance.units == allowance_cents(account)
  prove available.units == allowance_left_cents(account)
  prove is_overdrawn(account) or cents_in(unspent) <= available.units
  prove every award in awards {
    account.holdings.get(award.offer.part) is some(holding)
      and award.offer.terms == holding.terms
      and holding.shelves.has(award.offer.branch)
  }

  prove every line in going {
    account.holdings.get(line.part) is some(holding)
      and holding.shelves.has(line.branch)
      and holding.terms.brings_credit()
      and is_priced(line, holding.terms)
  }

  prove every part, holding in account.holdings {
    every branch, _ in holding.shelves { is_drawn_from(awards, offers, part, branch) }
  } by {
    awards_are_drawn_from_offers(awards, offers, part, branch)
  }

  prove every part, holding in account.holdings {
    every branch, _ in holding.shelves {
      units_returned(going, part, branch)
        == packs_returned(going, part, branch) * holding.terms.pack_size
    }
  } by {
    units_are_whole_packs(going, part, branch, holding.terms.pack_size)
  }

  prove every part, holding in account.holdings {
    every branch, _ in holding.shelves {
      every day: Date {
        packs_awarded_by(awards, part, branch, day)
          == min(packs_awarded(awards, part, branch), packs_offered_by(offers, part, branch, day))
      }
    }
  } by {
    oldest_packs_are_awarded(awards, offers, part, branch, day, holding.terms)
  }

  prove every part, holding in account.holdings {
    every branch, _ in holding.shelves {
      every day: Date {
        is_not_overtaken(awards, offers, part, branch, day, holding.terms)
          and had_its_turn(awards, offers, part, branch, day, holding.terms, available, unspent)
      }
    }
  } by {
    urgent_packs_come_first(awards, offers, part, branch, day, holding.terms)
    earnings_go_to_urgent_packs(
      awards, offers, part, branch, day, holding.terms, available, unspent,
    )
  }

  used = going.sum(line => line.cost)
  shares = shares_of(earned, account.earlier, going)
  prove every branch: Text {
    cents_of(unspent, branch) == 0 or shares.any(each => each.branch == branch)
  }

  prove every day: Date {
    all_own_spent_until(awards, day) <= cents_within_earnings_by(shares, going, day)
      and all_own_spent_until(awards, day) <= cents_within_earnings(shares)
  } by {
    own_packs_are_within_earnings(awards, unspent, shares, going, day)
  }

  prove every branch: Text {
    every day: Date {
      own_spent_until(awards, branch, day) <= cents_returned(going, branch)
    }
  }

  prove every branch: Text {
    cents_of(unspent, branch) == earnings_left_cents(account, branch)
  }

  list = ReturnList { supplier, allowance, earlier, used, shares, returns: going }
  Settlement { transfers, list }
}

// Each branch's earnings are rounded down, so the odd cents of the allowance end up in the pool.
fn earnings(account: Account) -> Map<Text, Money> {
  claim every branch: Text { cents_of(result, branch) == earned_cents(account, branch) }
  claim every branch: Text { result.has(branch) == account.purchases.has(branch) }
  claim result.values().sum(amount => amount.units) <= all_earned_cents(account)

  var earned = Map<Text, Money>()
  for branch, bought in account.purchases {
    invariant every name: Text {
      if _rest.has(name) {
        not earned.has(name)
      } else {
        cents_of(earned, name) == earned_cents(account, name)
      }
    }

    invariant earned.values().sum(amount => amount.units) * 1_000_000
      <= (
        account.purchases.values().sum(each => each.units)
          - _rest.entry_list().sum(each => each.value.units)
      ) * account.allowance_percent.units

    earned[branch] = allowance_on(bought, account.allowance_percent)
  }

  earned
}

fn earnings_left(earned: Map<Text, Money>, earlier: Map<Text, Money>) -> Map<Text, Money> {
  spec is_covered = every branch: Text { cents_of(earlier, branch) <= cents_of(earned, branch) }
  claim every branch: Text {
    cents_of(result, branch) == max(cents_of(earned, branch) - cents_of(earlier, branch), 0)
  }

  claim if is_covered { cents_in(result) == cents_in(earned) - cents_in(earlier) }

  var left = copy earned
  for branch, amount in earlier {
    invariant every name: Text {
      cents_of(left, name) == max(
        cents_of(earned, name) - if _rest.has(name) { 0 } else { cents_of(earlier, name) },
        0,
      )
    }

    invariant if is_covered {
      cents_in(left)
        == cents_in(earned) - cents_in(earlier) + _rest.entry_list().sum(each => each.value.units)
    }

    left[branch] = left_after(left.get(branch) else 0, amount)
  }

  left
}

fn returns_of(awards: [Award]) -> List<Return> {
  claim result.sum(line => line.cost.units) == spent(awards)
  claim every branch: Text { cents_returned(result, branch) == spent_by(awards, branch) }
  claim every part: Text {
    every branch: Text {
      packs_returned(result, part, branch) == packs_awarded(awards, part, branch)
    }
  }

  claim every part: Text {
    every branch: Text {
      every day: Date {
        packs_returned_by(result, part, branch, day) == packs_awarded_by(awards, part, branch, day)
      }
    }
  }

  claim every branch: Text {
    every day: Date {
      every cents: Int {
        cents_less_urgent(result, branch, day, cents)
          == spent_less_urgently(awards, branch, day, cents)
      }
    }
  }

  claim every branch: Text {
    every day: Date {
      cents_due_by(result, branch, day) == spent_until(awards, branch, day)
    }
  }

  claim every line in result { line.packs > 0 }
  claim every line in result {
    any award in awards {
      line.part == award.offer.part
        and line.branch == award.offer.branch
        and is_priced(line, award.offer.terms)
    }
  }

  var lines = List<Return>()
  for at, award in awards {
    invariant lines.sum(line => line.cost.units) == spent(awards[..at])
    invariant every branch: Text {
      cents_returned(lines, branch) == spent_by(awards[..at], branch)
    }

    invariant every part: Text {
      every branch: Text {
        packs_returned(lines, part, branch) == packs_awarded(awards[..at], part, branch)
      }
    }

    invariant every part: Text {
      every branch: Text {
        every day: Date {
          packs_returned_by(lines, part, branch, day)
            == packs_awarded_by(awards[..at], part, branch, day)
        }
      }
    }

    invariant every branch: Text {
      every day: Date {
        every cents: Int {
          cents_less_urgent(lines, branch, day, cents)
            == spent_less_urgently(awards[..at], branch, day, cents)
        }
      }
    }

    invariant every branch: Text {
      every day: Date {
        cents_due_by(lines, branch, day) == spent_until(awards[..at], branch, day)
      }
    }

    if award.packs() > 0 { lines.push(return_of(award)) }
  }

  lines.sort_by(line => (line.branch[..], line.return_by, line.part[..]))
  lines
}

fn return_of(award: Award) -> Return {
  claim result.branch == award.offer.branch and result.part == award.offer.part
  claim result.return_by == award.offer.return_by
  claim result.packs == award.own + award.pooled and is_priced(result, award.offer.terms)

  Offer { branch, part, terms, return_by, .. } = award.offer
  packs = award.packs()
  cost = terms.pack_cost * packs
  fee = fee_on(cost, terms.restocking_fee)
  Return {
    branch,
    part,
    return_by,
    packs,
    units: packs * terms.pack_size,
    cost,
    fee,
    credit: cost - fee,
  }
}

fn shares_of(earned: Map<Text, Money>, earlier: Map<Text, Money>, lines: [Return]) -> List<Share> {
  claim has_shares(result, earned, earlier, lines)
  claim every each in result {
    each.earned.units == cents_of(earned, each.branch)
      and each.earlier.units == cents_of(earlier, each.branch)
      and each.used.units == cents_returned(lines, each.branch)
  }

  var shares = Map<Text, Share>()
  for branch, amount in earned { shares[branch] = Share { branch, earned: amount } }
  for branch, amount in earlier {
    invariant every name: Text {
      shares.has(name) == (earned.has(name) or (earlier.has(name) and not _rest.has(name)))
    }

    invariant every name, each in shares {
      each.branch == name
        and each.earned.units == cents_of(earned, name)
        and each.earlier.units == (if _rest.has(name) { 0 } else { cents_of(earlier, name) })
        and each.used == 0
    }

    shares.get_or_insert(branch, Share { branch }).earlier = amount
  }

  for at, line in lines {
    invariant every branch: Text {
      shares.has(branch)
        == (earned.has(branch)
          or earlier.has(branch)
          or lines[..at].any(each => each.branch == branch))
    }

    invariant every branch, each in shares {
      each.branch == branch
        and each.earned.units == cents_of(earned, branch)
        and each.earlier.units == cents_of(earlier, branch)
        and each.used.units == cents_returned(lines[..at], branch)
    }

    edit entry = shares.get_or_insert(line.branch, Share { branch: line.branch })
    entry.used += line.cost
  }

  shares.values().sorted_by(each => each.branch[..])
}

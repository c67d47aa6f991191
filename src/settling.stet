// Plans the transfers and the returns of one supplier's parts.
import time { Date }
import ./accounts { Account }
import ./amounts { Money, allowance_on, fee_on, left_after }
import ./offering { is_matched, move_stock, packs_offered, packs_offered_until }
import ./plan { Return, ReturnList, Share, Transfer }
import ./sharing {
  Award, Offer, Terms, all_own_spent_until, cents_in, cents_of, favors_urgent, had_turn_at_earnings,
  own_spent_by, own_spent_until, share, spent, spent_by,
}
import ./shelves { Shelf, units_in }
import ./tallies {
  cents_less_urgent, cents_returned, cents_returned_until, cents_within_earnings,
  cents_within_earnings_until, packs_returned, packs_returned_until, received_by, sent_by,
  units_returned,
}
import ./transfers { is_between }

part specs/settling, proofs/settling

pub data Settlement { transfers: List<Transfer>, list: ReturnList }

// Moves surplus between branches, and then spends what's left of the allowance on spare packs.
pub fn settle(supplier: Str, account: Account) -> Settlement {
  claim result.list.supplier == supplier
  claim matches_surplus(account, result.transfers)
  claim keeps_allowance(account, result.list)
  claim has_true_shares(account, result.list)
  claim has_true_lines(account, result.list.returns)
  claim returns_nothing_needed(account, result)
  claim treats_shelves_fairly(account, result)

  (transfers, offers) = move_stock(account.holdings)

  allowance = account.allowance_on_purchases() + account.extra_allowance
  earlier = account.earlier.values().sum()
  earned = earnings(account)
  allowance_left = left_after(allowance, earlier)
  earnings_left = earnings_after(earned, account.earlier)
  awards = share(allowance_left, earnings_left, offers)

  returns = returns_of(awards)
  used = returns.sum(line => line.cost)
  shares = shares_of(earned, account.earlier, returns)
  list = ReturnList { supplier, allowance, earlier, used, shares, returns }
  settled = Settlement { transfers, list }
  proof awards_keep_rules(account, offers, allowance_left, earnings_left, awards, settled)
  settled
}

// Each branch's earnings are rounded down, so the odd cents of the allowance end up in the pool.
fn earnings(account: Account) -> Map<Text, Money> {
  claim every branch: Text { cents_of(result, branch) == earned_cents(account, branch) }
  claim every branch: Text { result.has(branch) == account.purchases.has(branch) }
  claim result.values().sum(amount => amount.units) <= all_earned_cents(account)

  var earned = Map<Text, Money>()
  for branch, bought in account.purchases {
    invariant every name: Text {
      if _rest.has(name) {
        not earned.has(name)
      } else {
        cents_of(earned, name) == earned_cents(account, name)
      }
    }

    invariant earned.values().sum(amount => amount.units) * 1_000_000
      <= (
        account.purchases.values().sum(each => each.units)
          - _rest.entry_list().sum(each => each.value.units)
      ) * account.allowance_percent.units

    earned[branch] = allowance_on(bought, account.allowance_percent)
  }

  earned
}

fn earnings_after(earned: Map<Text, Money>, earlier: Map<Text, Money>) -> Map<Text, Money> {
  spec is_covered = every branch: Text { cents_of(earlier, branch) <= cents_of(earned, branch) }
  claim every branch: Text {
    cents_of(result, branch) == max(cents_of(earned, branch) - cents_of(earlier, branch), 0)
  }

  claim if is_covered { cents_in(result) == cents_in(earned) - cents_in(earlier) }

  var left = copy earned
  for branch, amount in earlier {
    invariant every name: Text {
      cents_of(left, name) == max(
        cents_of(earned, name) - if _rest.has(name) { 0 } else { cents_of(earlier, name) },
        0,
      )
    }

    invariant if is_covered {
      cents_in(left)
        == cents_in(earned) - cents_in(earlier) + _rest.entry_list().sum(each => each.value.units)
    }

    left[branch] = left_after(left.get(branch) else 0, amount)
  }

  left
}

fn returns_of(awards: [Award]) -> List<Return> {
  claim result.sum(line => line.cost.units) == spent(awards)
  claim every branch: Text { cents_returned(result, branch) == spent_by(awards, branch) }
  claim every part: Text {
    every branch: Text {
      packs_returned(result, part, branch) == packs_awarded(awards, part, branch)
    }
  }

  claim every part: Text {
    every branch: Text {
      every day: Date {
        packs_returned_until(result, part, branch, day)
          == packs_awarded_until(awards, part, branch, day)
      }
    }
  }

  claim every branch: Text {
    every day: Date {
      every cents: Int {
        cents_less_urgent(result, branch, day, cents)
          == spent_less_urgently(awards, branch, day, cents)
      }
    }
  }

  claim every branch: Text {
    every day: Date {
      cents_returned_until(result, branch, day) == spent_until(awards, branch, day)
    }
  }

  claim every line in result { line.packs > 0 }
  claim every line in result {
    any award in awards {
      line.part == award.offer.part
        and line.branch == award.offer.branch
        and is_priced(line, award.offer.terms)
    }
  }

  var lines = List<Return>()
  for at, award in awards {
    invariant lines.sum(line => line.cost.units) == spent(awards[..at])
    invariant every branch: Text {
      cents_returned(lines, branch) == spent_by(awards[..at], branch)
    }

    invariant every part: Text {
      every branch: Text {
        packs_returned(lines, part, branch) == packs_awarded(awards[..at], part, branch)
      }
    }

    invariant every part: Text {
      every branch: Text {
        every day: Date {
          packs_returned_until(lines, part, branch, day)
            == packs_awarded_until(awards[..at], part, branch, day)
        }
      }
    }

    invariant every branch: Text {
      every day: Date {
        every cents: Int {
          cents_less_urgent(lines, branch, day, cents)
            == spent_less_urgently(awards[..at], branch, day, cents)
        }
      }
    }

    invariant every branch: Text {
      every day: Date {
        cents_returned_until(lines, branch, day) == spent_until(awards[..at], branch, day)
      }
    }

    if award.packs() > 0 { lines.push(return_of(award)) }
  }

  lines.sort_by(line => (line.branch[..], line.return_by, line.part[..]))
  lines
}

fn return_of(award: Award) -> Return {
  claim result.branch == award.offer.branch and result.part == award.offer.part
  claim result.return_by == award.offer.return_by
  claim result.packs == award.own + award.pooled and is_priced(result, award.offer.terms)

  Offer { branch, part, terms, return_by, .. } = award.offer
  packs = award.packs()
  cost = terms.pack_cost * packs
  fee = fee_on(cost, terms.restocking_fee)
  Return {
    branch,
    part,
    return_by,
    packs,
    units: packs * terms.pack_size,
    cost,
    fee,
    credit: cost - fee,
  }
}

fn shares_of(earned: Map<Text, Money>, earlier: Map<Text, Money>, lines: [Return]) -> List<Share> {
  claim has_shares(result, earned, earlier, lines)
  claim every each in result {
    each.earned.units == cents_of(earned, each.branch)
      and each.earlier.units == cents_of(earlier, each.branch)
      and each.used.units == cents_returned(lines, each.branch)
  }

  var shares = Map<Text, Share>()
  for branch, amount in earned { shares[branch] = Share { branch, earned: amount } }
  for branch, amount in earlier {
    invariant every name: Text {
      shares.has(name) == (earned.has(name) or (earlier.has(name) and not _rest.has(name)))
    }

    invariant every name, each in shares {
      each.branch == name
        and each.earned.units == cents_of(earned, name)
        and each.earlier.units == (if _rest.has(name) { 0 } else { cents_of(earlier, name) })
        and each.used == 0
    }

    shares.get_or_insert(branch, Share { branch }).earlier = amount
  }

  for at, line in lines {
    invariant every branch: Text {
      shares.has(branch)
        == (earned.has(branch)
          or earlier.has(branch)
          or lines[..at].any(each => each.branch == branch))
    }

    invariant every branch, each in shares {
      each.branch == branch
        and each.earned.units == cents_of(earned, branch)
        and each.earlier.units == cents_of(earlier, branch)
        and each.used.units == cents_returned(lines[..at], branch)
    }

    edit entry = shares.get_or_insert(line.branch, Share { branch: line.branch })
    entry.used += line.cost
  }

  shares.values().sorted_by(each => each.branch[..])
}

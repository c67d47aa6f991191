// Plans the transfers and the returns of one supplier's parts.
import ./accounts { Account }
import ./amounts { Money, allowance_on, fee_on }
import ./offering { move_stock }
import ./plan { Return, ReturnList, Share, Transfer }
import ./sharing { Award, Offer, cents_of, share }

pub data Settlement { transfers: List<Transfer>, list: ReturnList }

// The supplier's percentage of all that was bought, in cents.
spec fn allowance_cents(account: Account) -> Int {
  account.purchases.values().sum(bought => bought.units) * account.allowance_percent.units
    / 1_000_000
}

// The supplier's percentage of what one branch bought, in cents.
spec fn earned_cents(account: Account, branch: Str) -> Int {
  cents_of(account.purchases, branch) * account.allowance_percent.units / 1_000_000
}

pub fn settle(supplier: Str, account: Account) -> Settlement {
  (transfers, offers) = move_stock(account.holdings)
  allowance = allowance_on(account.purchases.values().sum(), account.allowance_percent)
  earned = earnings(account)
  returns = returns_of(share(allowance, earned, offers))
  used = returns.sum(line => line.cost)
  list = ReturnList { supplier, allowance, used, shares: shares_of(earned, returns), returns }
  Settlement { transfers, list }
}

// Each branch's earnings are rounded down, so the odd cents of the allowance end up in the pool.
fn earnings(account: Account) -> Map<Text, Money> {
  claim every branch: Text { cents_of(result, branch) == earned_cents(account, branch) }
  claim result.values().sum(amount => amount.units) <= allowance_cents(account)

  var earned = Map<Text, Money>()
  for branch, bought in account.purchases {
    invariant every name: Text {
      if _rest.has(name) {
        not earned.has(name)
      } else {
        cents_of(earned, name) == earned_cents(account, name)
      }
    }

    invariant earned.values().sum(amount => amount.units) * 1_000_000
      <= (
        account.purchases.values().sum(each => each.units)
          - _rest.entry_list().sum(each => each.value.units)
      ) * account.allowance_percent.units

    earned[branch] = allowance_on(bought, account.allowance_percent)
  }

  earned
}

fn returns_of(awards: [Award]) -> List<Return> {
  awards
    .filter(award => award.packs() > 0)
    .map(return_of)
    .sorted_by(line => (line.branch[..], line.return_by, line.part[..]))
}

fn return_of(award: Award) -> Return {
  Offer { branch, part, terms, return_by, .. } = award.offer
  packs = award.packs()
  cost = terms.pack_cost * packs
  fee = fee_on(cost, terms.restocking_fee)
  Return {
    branch,
    part,
    return_by,
    packs,
    units: packs * terms.pack_size,
    cost,
    fee,
    credit: cost - fee,
  }
}

fn shares_of(earned: Map<Text, Money>, returns: [Return]) -> List<Share> {
  var shares = Map<Text, Share>()
  for branch, amount in earned { shares[branch] = Share { branch, earned: amount, used: 0 } }
  for line in returns {
    shares.get_or_insert(line.branch, Share {
      branch: line.branch,
      earned: 0,
      used: 0,
    }).used += line.cost
  }

  shares.values().sorted_by(each => each.branch[..])
}

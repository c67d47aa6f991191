// Shares one supplier's allowance among the packs that branches could send back.
import time { Date }
import ./amounts { Count, Money, PackSize, Percent }

// The terms on which a supplier takes a part back.
pub data Terms { pack_size: PackSize, pack_cost: Money, restocking_fee: Percent }

// A part that has no price, or whose fee takes all of it, isn't worth sending back.
pub fn Terms.brings_credit(self) -> Bool { @pack_cost > 0 and @restocking_fee < 100 }

// Eligible packs of one part at one branch, which have to go back by one date.
pub data Offer { branch: Text, part: Text, terms: Terms, packs: Count, return_by: Date }
  where terms.brings_credit()

// The packs of an offer that go back, on the branch's `own` earnings or on what was `pooled`.
pub data Award { offer: Offer, own: Count, pooled: Count = 0 } where own + pooled <= offer.packs

pub fn Award.packs(self) -> Count { @own + @pooled }

pub spec fn Award.cents(self) -> Int { (@own + @pooled) * @offer.terms.pack_cost.units }

spec fn Award.pack_cents(self) -> Int { @offer.terms.pack_cost.units }

pub spec fn Award.leaves_packs(self) -> Bool { @own + @pooled < @offer.packs }

pub spec fn spent(awards: [Award]) -> Int { awards.sum(award => award.cents()) }

pub spec fn spent_by(awards: [Award], branch: Str) -> Int {
  awards.sum(award => if award.offer.branch == branch { award.cents() } else { 0 })
}

pub spec fn own_spent_by(awards: [Award], branch: Str) -> Int {
  awards.sum(award => if award.offer.branch == branch { award.own * award.pack_cents() } else { 0 })
}

// What a branch spent of its own earnings on the packs that are due by `day`.
pub spec fn own_spent_until(awards: [Award], branch: Str, day: Date) -> Int {
  awards.sum(award => if award.offer.branch == branch and award.offer.return_by <= day {
    award.own * award.pack_cents()
  } else {
    0
  })
}

// What all of the branches spent of their own earnings on the packs that are due by `day`.
pub spec fn all_own_spent_until(awards: [Award], day: Date) -> Int {
  awards.sum(award => if award.offer.return_by <= day { award.own * award.pack_cents() } else { 0 })
}

// What the pool paid for the packs that are due after `day`.
pub spec fn pooled_after(awards: [Award], day: Date) -> Int {
  awards.sum(award => if award.offer.return_by > day {
    award.pooled * award.pack_cents()
  } else {
    0
  })
}

// A branch that bought nothing has earned nothing.
pub spec fn cents_of(amounts: Map<Text, Money>, branch: Str) -> Int {
  if amounts.get(branch) is some(amount) { amount.units } else { 0 }
}

pub spec fn cents_in(amounts: Map<Text, Money>) -> Int {
  amounts.values().sum(amount => amount.units)
}

// Returns an award for each offer, most urgent first. It's given what the period's earlier returns
// have left of the allowance, and of each branch's earnings. Each branch first spends those on its
// own packs, while the allowance lasts, since the earnings may add up to more than it. All that
// remains of the allowance is then pooled, for any branch's packs.
pub fn share(
  allowance_left: Money,
  earnings_left: Map<Text, Money>,
  offers: [Offer],
) -> List<Award> {
  claim is_permutation(result.map(award => award.offer), offers)
  claim spent(result) <= allowance_left.units
  claim every branch: Text {
    own_spent_by(result, branch) <= cents_of(earnings_left, branch)
  }

  // A pack stays behind only if it doesn't fit in what's left of the whole allowance.
  claim every award in result {
    if award.leaves_packs() { spent(result) + award.pack_cents() > allowance_left.units }
  }

  // Nor did it fit both in its branch's earnings and in the allowance, before anything was pooled.
  claim had_turn_at_earnings(result, allowance_left, earnings_left)

  // A pack overtakes a more urgent one that wanted the same money only by being cheaper.
  claim favors_urgent(result)

  // And then only if the more urgent one didn't fit when its turn came.
  claim had_turn_at_pool(result)

  var awards = spend_earned(allowance_left, earnings_left, in_order_of_urgency(offers))
  pool = allowance_left - awards.sum(award => award.offer.terms.pack_cost * award.own)
  spend_pool(edit awards, pool)
  awards
}

pub spec fn favors_urgent(awards: [Award]) -> Bool {
  every urgent in awards {
    every later in awards {
      if urgent.offer.return_by < later.offer.return_by and overtakes(later, urgent) {
        later.pack_cents() < urgent.pack_cents()
      }
    }
  }
}

// The allowance can run out before a branch's earnings only if the earnings come to more than it.
pub spec fn had_turn_at_earnings(
  awards: [Award],
  allowance_left: Money,
  earnings_left: Map<Text, Money>,
) -> Bool {
  every award in awards {
    if award.leaves_packs() {
      own_spent_until(awards, award.offer.branch, award.offer.return_by) + award.pack_cents()
          > cents_of(earnings_left, award.offer.branch)
        or (cents_in(earnings_left) > allowance_left.units
          and all_own_spent_until(awards, award.offer.return_by) + award.pack_cents()
            > allowance_left.units)
    }
  }
}

pub spec fn had_turn_at_pool(awards: [Award]) -> Bool {
  every award in awards {
    if award.leaves_packs() {
      pooled_after(awards, award.offer.return_by) < award.pack_cents()
    }
  }
}

spec fn is_in_date_order(offers: [Offer]) -> Bool {
  every j, later in offers {
    every i in 0..j { offers[i].return_by <= later.return_by }
  }
}

// Whether `later` got money that `urgent` could have had, from the pool or from their one branch.
spec fn overtakes(later: Award, urgent: Award) -> Bool {
  urgent.leaves_packs()
    and (later.pooled > 0 or (later.own > 0 and later.offer.branch == urgent.offer.branch))
}

// Among packs that are due on one day, a lower fee brings more credit for the same allowance, and
// dearer packs go first because cheap ones are better at filling what's left.
fn in_order_of_urgency(offers: [Offer]) -> List<Offer> {
  offers.sorted_by(
    offer => (
      offer.return_by,
      offer.terms.restocking_fee,
      -offer.terms.pack_cost.units,
      offer.part[..],
      offer.branch[..],
    )
  )
}

fn spend_earned(
  allowance_left: Money,
  earnings_left: Map<Text, Money>,
  offers: [Offer],
) -> List<Award> {
  proved require is_in_date_order(offers)
  claim result.map(award => award.offer) == offers
  claim had_turn_at_earnings(result, allowance_left, earnings_left)
  claim every award in result { award.pooled == 0 }
  claim spent(result) <= allowance_left.units
  claim every branch: Text {
    own_spent_by(result, branch) <= cents_of(earnings_left, branch)
  }

  claim is_in_turn(result)

  var awards = List<Award>(), unspent = copy earnings_left, left: Money = allowance_left
  for at, offer in offers {
    invariant awards.map(award => award.offer) == offers[..at]
    invariant every award in awards { award.pooled == 0 }
    invariant spent(awards) + left.units == allowance_left.units
    invariant spent(awards) + cents_in(unspent) == cents_in(earnings_left)
    invariant every branch: Text {
      spent_by(awards, branch) + cents_of(unspent, branch) == cents_of(earnings_left, branch)
    }

    invariant every award in awards {
      if award.leaves_packs() {
        award.pack_cents() > min(cents_of(unspent, award.offer.branch), left.units)
      }
    }

    // Budgets only shrink, so only a cheaper pack can fit where an earlier one didn't.
    invariant is_in_turn(awards)
    invariant had_turn_at_earnings(awards, allowance_left, earnings_left)

    edit budget = unspent.get_or_insert(offer.branch, 0)
    own = packs_within(min(budget, left), offer.packs, offer.terms.pack_cost)
    budget -= offer.terms.pack_cost * own
    left -= offer.terms.pack_cost * own
    awards.push(Award { offer, own })
    prove own_spent_until(awards, offer.branch, offer.return_by) == spent_by(awards, offer.branch)
    prove all_own_spent_until(awards, offer.return_by) == spent(awards)
    prove cents_of(unspent, offer.branch) <= cents_in(unspent)
  }

  awards
}

// Whether each award overtakes only dearer ones among those before it.
spec fn is_in_turn(awards: [Award]) -> Bool {
  every j, later in awards {
    every i in 0..j {
      if overtakes(later, awards[i]) { later.pack_cents() < awards[i].pack_cents() }
    }
  }
}

fn spend_pool(edit awards: List<Award>, pool: Money) {
  proved require is_in_turn(awards) and every award in awards { award.pooled == 0 }
  proved require is_in_date_order(awards.map(award => award.offer))
  claim awards.size == (old awards).size
  claim every i, award in awards {
    award.offer == (old awards)[i].offer and award.own == (old awards)[i].own
  }

  claim every branch: Text { spent_by(awards, branch) >= spent_by(old awards, branch) }
  claim spent(awards) <= spent(old awards) + pool.units
  claim every award in awards {
    if award.leaves_packs() {
      spent(awards) + award.pack_cents() > spent(old awards) + pool.units
    }
  }

  claim is_in_turn(awards) and had_turn_at_pool(awards)
  claim every branch: Text {
    every day: Date {
      own_spent_until(awards, branch, day) == own_spent_until(old awards, branch, day)
    }
  }

  claim every day: Date {
    all_own_spent_until(awards, day) == all_own_spent_until(old awards, day)
  }

  var unspent: Money = pool
  for at in 0..awards.size {
    invariant spent(awards) + unspent.units == spent(old awards) + pool.units
    invariant every i in at..awards.size { awards[i].pooled == 0 }
    invariant every i in 0..at {
      if awards[i].leaves_packs() {
        pooled_after(awards, awards[i].offer.return_by) + unspent.units < awards[i].pack_cents()
      }
    }

    prove pooled_after(awards, awards[at].offer.return_by) == 0
    edit award = awards[at]
    award.pooled = packs_within(unspent, award.offer.packs - award.own, award.offer.terms.pack_cost)
    unspent -= award.offer.terms.pack_cost * award.pooled
  }
}

// Returns how many of the packs fit in the budget.
fn packs_within(budget: Money, packs: Count, pack_cost: Money) -> Count {
  proved require pack_cost > 0
  claim result <= packs and result * pack_cost.units <= budget.units
  claim result == packs or budget.units - result * pack_cost.units < pack_cost.units
  claim result == 0 or pack_cost <= budget

  min(packs, budget.units / pack_cost.units)
}

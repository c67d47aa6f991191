import ./samples { march }

// An offer of packs that have to go back by a day in March.
fn offer(branch: Str, part: Str, packs: Count, cost: Money, day: Int, fee: Percent = 0) -> Offer {
  terms = Terms { pack_size: 1, pack_cost: cost, restocking_fee: fee }
  Offer { branch, part, terms, packs, return_by: march(day) }
}

// Shares what branches A and B earned, and lists the packs that go back as own + pooled. The
// allowance is the total of their earnings, unless it's given.
fn shared(a: Money, b: Money, offers: [Offer], allowance: Money? = none) -> List<Text> {
  share(allowance else (a + b), Map.of_pairs([("A", a), ("B", b)]), offers)
    .filter(award => award.packs() > 0)
    .map(award => "{award.offer.branch} {award.offer.part} {award.own}+{award.pooled}")
}

test "a branch spends its earnings on its most urgent packs" {
  offers = [offer("A", "belt", 5, 10, 20), offer("A", "hose", 2, 10, 11)]
  expect shared(30, 0, offers) == ["A hose 2+0", "A belt 1+0"]
}

test "another branch's urgent packs can't take earnings that their owner can use" {
  offers = [offer("A", "belt", 3, 10, 30), offer("B", "hose", 9, 10, 11)]
  expect shared(30, 10, offers) == ["B hose 1+0", "A belt 3+0"]
}

test "a pack that doesn't fit is passed over for a cheaper one, before anything is pooled" {
  offers = [
    offer("A", "pump", 1, 50, 11),
    offer("A", "belt", 1, 30, 30),
    offer("B", "hose", 1, 30, 12),
  ]
  expect shared(30, 0, offers) == ["A belt 1+0"]
}

test "remainders are pooled, and go to the most urgent pack that fits" {
  offers = [
    offer("A", "pump", 1, 90, 11),
    offer("A", "belt", 1, 50, 20),
    offer("B", "hose", 1, 50, 12),
  ]
  expect shared(30, 30, offers) == ["B hose 0+1"]
}

test "a branch that bought nothing can use the pool" {
  expect shared(25, 0, [offer("C", "belt", 9, 10, 11)]) == ["C belt 0+2"]
}

test "on one day, the lower fee goes first, and then the dearer pack" {
  expect shared(10, 0, [offer("A", "belt", 1, 10, 11, fee: 15), offer("A", "hose", 1, 5, 11)])
    == ["A hose 1+0"]
  expect shared(10, 0, [offer("A", "belt", 2, 5, 11), offer("A", "hose", 1, 10, 11)])
    == ["A hose 1+0"]
}

test "if the earnings come to more than the allowance, the most urgent packs get it" {
  offers = [offer("A", "belt", 3, 10, 30), offer("B", "hose", 9, 10, 11)]
  expect shared(30, 30, offers, allowance: 50) == ["B hose 3+0", "A belt 2+0"]
  expect shared(30, 30, offers, allowance: 29.99) == ["B hose 2+0"]
  expect shared(30, 30, offers, allowance: 0) == []
}

test "a pack that fits its earnings but not the allowance is passed over for a cheaper one" {
  offers = [
    offer("A", "pump", 1, 30, 12),
    offer("A", "belt", 1, 20, 30),
    offer("C", "hose", 9, 5, 11),
  ]
  expect shared(30, 30, offers, allowance: 25) == ["C hose 0+1", "A belt 1+0"]
}

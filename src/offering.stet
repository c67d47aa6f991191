// Makes the transfers of a supplier's parts, and finds the packs that could go back after them.
import time { Date }
import ./accounts { Holding }
import ./amounts { Count }
import ./plan { Transfer }
import ./sharing { Offer }
import ./shelves { packs_dated_until }
import ./tallies { received_by, sent_by }
import ./transfers { is_between, match_surplus }

pub spec fn packs_offered(offers: [Offer], part: Str, branch: Str) -> Int {
  offers.sum(offer => if offer.part == part and offer.branch == branch { offer.packs } else { 0 })
}

pub spec fn packs_offered_until(offers: [Offer], part: Str, branch: Str, day: Date) -> Int {
  offers.sum(offer => if offer.part == part and offer.branch == branch and offer.return_by <= day {
    offer.packs
  } else {
    0
  })
}

// Whether a part's transfers take only surplus, give only what's needed, and either fill every
// shortfall or use all the surplus.
pub spec fn is_matched(transfers: [Transfer], part: Str, holding: Holding) -> Bool {
  (every branch, shelf in holding.shelves {
    sent_by(transfers, part, branch) <= max(shelf.excess(), 0)
      and received_by(transfers, part, branch) <= max(-shelf.excess(), 0)
  })
    and ((every branch, shelf in holding.shelves {
      received_by(transfers, part, branch) == max(-shelf.excess(), 0)
    })
      or (every branch, shelf in holding.shelves {
        sent_by(transfers, part, branch) == max(shelf.excess(), 0)
      }))
}

// Whether the offers of a part are just the packs that are eligible after its transfers.
pub spec fn is_offered(
  offers: [Offer],
  transfers: [Transfer],
  part: Str,
  holding: Holding,
) -> Bool {
  every branch, shelf in holding.shelves {
    packs_offered(offers, part, branch)
      == if holding.terms.brings_credit() {
        shelf.packs_after(holding.terms.pack_size, sent_by(transfers, part, branch))
      } else {
        0
      }
  }
}

// Whether each pack that's offered of a part is listed under its last day.
pub spec fn is_dated(offers: [Offer], transfers: [Transfer], part: Str, holding: Holding) -> Bool {
  every branch, shelf in holding.shelves {
    every day: Date {
      if holding.terms.brings_credit() and shelf.is_in_order() {
        packs_offered_until(offers, part, branch, day)
          == shelf.packs_due_until(holding.terms.pack_size, sent_by(transfers, part, branch), day)
      }
    }
  }
}

// Returns every part's transfers, and the packs that are still eligible after them.
pub fn move_stock(holdings: Map<Text, Holding>) -> (List<Transfer>, List<Offer>) {
  claim every transfer in result.0 {
    holdings.get(transfer.part) is some(holding) and is_between(transfer, holding.shelves)
  }

  claim every part, holding in holdings { is_matched(result.0, part, holding) }
  claim every part, holding in holdings { is_offered(result.1, result.0, part, holding) }
  claim every part, holding in holdings { is_dated(result.1, result.0, part, holding) }
  claim every offer in result.1 {
    holdings.get(offer.part) is some(holding)
      and offer.terms == holding.terms
      and holding.shelves.has(offer.branch)
  }

  var transfers = List<Transfer>(), offers = List<Offer>()
  for part, holding in holdings {
    invariant every transfer in transfers { not _rest.has(transfer.part) }
    invariant every offer in offers { not _rest.has(offer.part) }

    moved = match_surplus(part, holding.shelves, holding.terms.pack_size)
    offered = offers_of(part, holding, moved)
    prove every name: Text {
      every branch: Text {
        sent_by(transfers + moved, name, branch)
          == sent_by(if name == part { moved } else { transfers }, name, branch)
      }
    }

    prove every name: Text {
      every branch: Text {
        received_by(transfers + moved, name, branch)
          == received_by(if name == part { moved } else { transfers }, name, branch)
      }
    }

    prove every name: Text {
      every branch: Text {
        packs_offered(offers + offered, name, branch)
          == packs_offered(if name == part { offered } else { offers }, name, branch)
      }
    }

    prove every name: Text {
      every branch: Text {
        every day: Date {
          packs_offered_until(offers + offered, name, branch, day)
            == packs_offered_until(if name == part { offered } else { offers }, name, branch, day)
        }
      }
    }

    offers.append(offered)
    transfers.append(moved)
  }

  (transfers, offers)
}

fn offers_of(part: Str, holding: Holding, moved: [Transfer]) -> List<Offer> {
  claim every offer in result {
    offer.part == part and offer.terms == holding.terms and holding.shelves.has(offer.branch)
  }

  claim is_offered(result, moved, part, holding)
  claim is_dated(result, moved, part, holding)

  if not holding.terms.brings_credit() { return [] }
  sent = units_sent(part, moved)
  var offers = List<Offer>()
  for branch, shelf in holding.shelves {
    invariant every name, each in holding.shelves {
      packs_offered(offers, part, name)
        == if _rest.has(name) {
          0
        } else {
          each.packs_after(holding.terms.pack_size, sent_by(moved, part, name))
        }
    }

    invariant every offer in offers { not _rest.has(offer.branch) }
    invariant every name, each in holding.shelves {
      every day: Date {
        if each.is_in_order() and not _rest.has(name) {
          packs_offered_until(offers, part, name, day)
            == each.packs_due_until(holding.terms.pack_size, sent_by(moved, part, name), day)
        }
      }
    }

    batches = shelf.batches(holding.terms.pack_size, sent.get(branch) else 0)
    more = batches.map(batch => Offer {
      branch,
      part,
      terms: holding.terms,
      packs: batch.packs,
      return_by: batch.return_by,
    })

    prove every name: Text {
      packs_offered(more, part, name)
        == if name == branch { batches.sum(batch => batch.packs) } else { 0 }
    }

    prove every name: Text {
      every day: Date {
        packs_offered_until(offers + more, part, name, day)
          == if name == branch {
            packs_dated_until(batches, day)
          } else {
            packs_offered_until(offers, part, name, day)
          }
      }
    }

    offers.append(more)
  }

  offers
}

fn units_sent(part: Str, moved: [Transfer]) -> Map<Text, Count> {
  claim every branch: Text { (result.get(branch) else 0) == sent_by(moved, part, branch) }

  var sent = Map<Text, Count>()
  for at, transfer in moved {
    invariant every branch: Text {
      (sent.get(branch) else 0) == sent_by(moved[..at], part, branch)
    }

    if transfer.part == part { sent.get_or_insert(transfer.from, 0) += transfer.units }
  }

  sent
}

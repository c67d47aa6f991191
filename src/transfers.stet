// Moves one part's surplus to the branches that are short of it.
import ./amounts { Count, PackSize }
import ./plan { Transfer }
import ./shelves { Shelf }

// How many units a branch may send, or may receive. Its `first` come before any branch's others.
data Quota { branch: Text, first: Count, most: Count } where first <= most

data Portion { branch: Text, units: Count }

pub spec fn sent_by(transfers: [Transfer], part: Str, branch: Str) -> Int {
  transfers.sum(transfer => if transfer.part == part and transfer.from == branch {
    transfer.units
  } else {
    0
  })
}

pub spec fn received_by(transfers: [Transfer], part: Str, branch: Str) -> Int {
  transfers.sum(transfer => if transfer.part == part and transfer.to == branch {
    transfer.units
  } else {
    0
  })
}

// Whether a transfer moves something, from one of these shelves to another.
pub spec fn is_between(transfer: Transfer, shelves: Map<Text, Shelf>) -> Bool {
  transfer.units > 0 and shelves.has(transfer.from) and shelves.has(transfer.to)
}

spec fn units_for(portions: [Portion], branch: Str) -> Int {
  portions.sum(portion => if portion.branch == branch { portion.units } else { 0 })
}

spec fn most_for(quotas: [Quota], branch: Str) -> Int {
  quotas.sum(quota => if quota.branch == branch { quota.most } else { 0 })
}

// Moves as many units as can be both spared and used. `shelves` has each branch's shelf, by name.
pub fn match_surplus(part: Str, shelves: Map<Text, Shelf>, pack_size: PackSize) -> List<Transfer> {
  claim every transfer in result { transfer.part == part and is_between(transfer, shelves) }

  // No branch gives up what it needs, or is sent what it can't use.
  claim every branch, shelf in shelves { sent_by(result, part, branch) <= max(shelf.excess(), 0) }
  claim every branch, shelf in shelves {
    received_by(result, part, branch) <= max(-shelf.excess(), 0)
  }

  // If one branch is left short, no branch is left with a surplus.
  claim (every branch, shelf in shelves {
    received_by(result, part, branch) == max(-shelf.excess(), 0)
  }) or (every branch, shelf in shelves { sent_by(result, part, branch) == max(shelf.excess(), 0) })

  senders = sending_quotas(shelves, pack_size)
  receivers = receiving_quotas(shelves)
  moved = min(senders.sum(quota => quota.most), receivers.sum(quota => quota.most))
  pair_up(part, ration(moved, senders), ration(moved, receivers))
}

// Units that can't go back to the supplier are sent first, and then the packs of the branch whose
// window closes soonest.
fn sending_quotas(shelves: Map<Text, Shelf>, pack_size: PackSize) -> List<Quota> {
  claim every branch, shelf in shelves { most_for(result, branch) == max(shelf.excess(), 0) }
  claim every quota in result { shelves.has(quota.branch) }

  shelves.entry_list()
    .sorted_by(entry => (closing_day(entry.value), entry.key[..]))
    .map(entry => Quota {
      branch: entry.key,
      first: entry.value.unreturnable(pack_size),
      most: entry.value.surplus(),
    })
}

// A shelf with nothing inside its window can never be returned, so it comes before any date.
fn closing_day(shelf: Shelf) -> Int {
  if shelf.lots.first() is some(lot) { lot.return_by.day_number() } else { Int.min_value() }
}

// Every branch is brought up to its minimum first, and the largest shortfall comes before others.
fn receiving_quotas(shelves: Map<Text, Shelf>) -> List<Quota> {
  claim every branch, shelf in shelves { most_for(result, branch) == max(-shelf.excess(), 0) }
  claim every quota in result { shelves.has(quota.branch) }

  queue = shelves.entry_list().sorted_by(entry => (-entry.value.shortfall(), entry.key[..]))
  quotas = queue.map(entry => Quota {
    branch: entry.key,
    first: entry.value.below_minimum(),
    most: entry.value.shortfall(),
  })

  prove every branch: Text {
    most_for(quotas, branch)
      == queue.sum(entry => if entry.key == branch { max(-entry.value.excess(), 0) } else { 0 })
  }

  prove every branch, shelf in shelves {
    shelves.entry_list()
        .sum(entry => if entry.key == branch { max(-entry.value.excess(), 0) } else { 0 })
      == max(-shelf.excess(), 0)
  }

  quotas
}

// Divides `units` among the quotas in order, filling every `first` before any of the rest.
fn ration(units: Count, quotas: [Quota]) -> List<Portion> {
  proved require units <= quotas.sum(quota => quota.most)
  claim result.sum(portion => portion.units) == units
  claim every portion in result {
    any quota in quotas { quota.branch == portion.branch }
  }

  claim every branch: Text { units_for(result, branch) <= most_for(quotas, branch) }
  claim if units == quotas.sum(quota => quota.most) {
    every branch: Text { units_for(result, branch) == most_for(quotas, branch) }
  }

  var for_first = min(units, quotas.sum(quota => quota.first))
  var for_rest = units - for_first
  var portions = List<Portion>()
  for at, quota in quotas {
    invariant 0 <= for_first <= quotas[at..].sum(each => each.first)
    invariant 0 <= for_rest <= quotas[at..].sum(each => each.most - each.first)
    invariant portions.sum(portion => portion.units) + for_first + for_rest == units

    invariant if units == quotas.sum(each => each.most) {
      for_first + for_rest == quotas[at..].sum(each => each.most)
    }

    invariant if units == quotas.sum(each => each.most) {
      every branch: Text {
        units_for(portions, branch) == most_for(quotas[..at], branch)
      }
    }

    first = min(for_first, quota.first)
    rest = min(for_rest, quota.most - quota.first)
    for_first -= first
    for_rest -= rest
    portions.push(Portion { branch: quota.branch, units: first + rest })
  }

  portions
}

// Fills each receiver in turn from the senders in turn, so no two branches are paired twice.
fn pair_up(part: Str, senders: [Portion], receivers: [Portion]) -> List<Transfer> {
  proved require senders.sum(sender => sender.units) == receivers.sum(receiver => receiver.units)
  claim every transfer in result { transfer.part == part and transfer.units > 0 }
  claim every transfer in result {
    any sender in senders { sender.branch == transfer.from }
  }

  claim every transfer in result {
    any receiver in receivers { receiver.branch == transfer.to }
  }

  claim every branch: Text { sent_by(result, part, branch) == units_for(senders, branch) }
  claim every branch: Text {
    received_by(result, part, branch) == units_for(receivers, branch)
  }

  var transfers = List<Transfer>(), unsent = copy senders, unfilled = copy receivers
  var from = 0, to = 0
  while from < unsent.size and to < unfilled.size {
    invariant every sender in unsent[..from] { sender.units == 0 }
    invariant every receiver in unfilled[..to] { receiver.units == 0 }
    invariant unsent.sum(sender => sender.units) == unfilled.sum(receiver => receiver.units)
    invariant every branch: Text {
      sent_by(transfers, part, branch) + units_for(unsent, branch) == units_for(senders, branch)
    }

    invariant every branch: Text {
      received_by(transfers, part, branch) + units_for(unfilled, branch)
        == units_for(receivers, branch)
    }

    units = min(unsent[from].units, unfilled[to].units)
    if units > 0 {
      transfers.push(Transfer { part, from: unsent[from].branch, to: unfilled[to].branch, units })
    }

    unsent[from].units -= units
    unfilled[to].units -= units
    if unsent[from].units == 0 { from += 1 } else { to += 1 }
  }

  transfers
}

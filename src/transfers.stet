// Moves one part's surplus to the branches that are short of it.
import ./amounts { Count, PackSize }
import ./plan { Transfer }
import ./shelves { Shelf }
import ./tallies { received_by, sent_by }

// Units that a branch may send, or may receive. Within a round, the lowest `rank` goes first.
data Turn { branch: Text, units: Count, rank: Int }

// All that a branch does send, or does receive.
data Portion { branch: Text, units: Count }

// Whether a transfer moves something, from one of these shelves to another.
pub spec fn is_between(transfer: Transfer, shelves: Map<Text, Shelf>) -> Bool {
  transfer.units > 0 and shelves.has(transfer.from) and shelves.has(transfer.to)
}

spec fn units_for(portions: [Portion], branch: Str) -> Int {
  portions.sum(portion => if portion.branch == branch { portion.units } else { 0 })
}

spec fn units_queued(queue: [Turn], branch: Str) -> Int {
  queue.sum(turn => if turn.branch == branch { turn.units } else { 0 })
}

// Moves as many units as can be both spared and used. `shelves` has each branch's shelf, by name.
pub fn match_surplus(part: Str, shelves: Map<Text, Shelf>, pack_size: PackSize) -> List<Transfer> {
  claim every transfer in result { transfer.part == part and is_between(transfer, shelves) }

  // No branch gives up what it needs, or is sent what it can't use.
  claim every branch, shelf in shelves { sent_by(result, part, branch) <= max(shelf.excess(), 0) }
  claim every branch, shelf in shelves {
    received_by(result, part, branch) <= max(-shelf.excess(), 0)
  }

  // If one branch is left short, no branch is left with a surplus.
  claim (every branch, shelf in shelves {
    received_by(result, part, branch) == max(-shelf.excess(), 0)
  }) or (every branch, shelf in shelves { sent_by(result, part, branch) == max(shelf.excess(), 0) })

  senders = sending_queue(shelves, pack_size)
  receivers = receiving_queue(shelves)
  moved = min(senders.sum(turn => turn.units), receivers.sum(turn => turn.units))
  pair_up(part, ration(moved, senders), ration(moved, receivers))
}

// Units that can't go back to the supplier are sent first. Then the packs go in order of their last
// days, so a branch may have several turns.
fn sending_queue(shelves: Map<Text, Shelf>, pack_size: PackSize) -> List<Turn> {
  claim every branch, shelf in shelves { units_queued(result, branch) == max(shelf.excess(), 0) }
  claim every turn in result { shelves.has(turn.branch) }

  var loose = List<Turn>(), packs = List<Turn>()
  for branch, shelf in shelves {
    invariant every turn in loose { shelves.has(turn.branch) }
    invariant every turn in packs { shelves.has(turn.branch) }
    invariant every name, each in shelves {
      units_queued(loose, name) + units_queued(packs, name)
        == if _rest.has(name) { 0 } else { max(each.excess(), 0) }
    }

    loose.push(Turn { branch, units: shelf.unreturnable(pack_size), rank: closing_day(shelf) })
    packs.append(pack_turns(branch, shelf, pack_size))
  }

  in_order(loose) + in_order(packs)
}

fn pack_turns(branch: Str, shelf: Shelf, pack_size: PackSize) -> List<Turn> {
  claim every turn in result { turn.branch == branch }
  claim every name: Text {
    units_queued(result, name)
      == if name == branch { shelf.packs_after(pack_size, 0) * pack_size } else { 0 }
  }

  batches = shelf.batches(pack_size, sent: 0)
  var turns = List<Turn>()
  for at, batch in batches {
    invariant every name: Text {
      units_queued(turns, name)
        == if name == branch { batches[..at].sum(each => each.packs) * pack_size } else { 0 }
    }

    turns.push(Turn { branch, units: batch.packs * pack_size, rank: batch.return_by.day_number() })
  }

  turns
}

// A shelf with nothing inside its window can never be returned, so it comes before any date.
fn closing_day(shelf: Shelf) -> Int {
  if shelf.lots.first() is some(lot) { lot.return_by.day_number() } else { Int.min_value() }
}

// Every branch is brought up to its minimum, and then gets its expected sales. Each round begins
// with the branch that has the largest shortfall at that point.
fn receiving_queue(shelves: Map<Text, Shelf>) -> List<Turn> {
  claim every branch, shelf in shelves { units_queued(result, branch) == max(-shelf.excess(), 0) }
  claim every turn in result { shelves.has(turn.branch) }

  var minimums = List<Turn>(), sales = List<Turn>()
  for branch, shelf in shelves {
    invariant every name, each in shelves {
      units_queued(minimums, name) + units_queued(sales, name)
        == if _rest.has(name) { 0 } else { max(-each.excess(), 0) }
    }

    rest = shelf.shortfall() - shelf.below_minimum()
    minimums.push(Turn { branch, units: shelf.below_minimum(), rank: -shelf.shortfall() })
    sales.push(Turn { branch, units: rest, rank: -rest })
  }

  in_order(minimums) + in_order(sales)
}

fn in_order(round: [Turn]) -> List<Turn> { round.sorted_by(turn => (turn.rank, turn.branch[..])) }

// Takes `units` from the front of the queue, and returns one portion for each branch.
fn ration(units: Count, queue: [Turn]) -> List<Portion> {
  proved require units <= queue.sum(turn => turn.units)
  claim result.sum(portion => portion.units) == units
  claim every portion in result {
    any turn in queue { turn.branch == portion.branch }
  }

  claim every branch: Text { units_for(result, branch) <= units_queued(queue, branch) }
  claim if units == queue.sum(turn => turn.units) {
    every branch: Text { units_for(result, branch) == units_queued(queue, branch) }
  }

  var taken = Map<Text, Count>(), left: Count = units
  for at, turn in queue {
    invariant left == max(units - queue[..at].sum(each => each.units), 0)
    invariant taken.values().sum() + left == units
    invariant every branch, _ in taken {
      any each in queue { each.branch == branch }
    }

    invariant every branch: Text {
      (taken.get(branch) else 0) <= units_queued(queue[..at], branch)
    }

    invariant if units == queue.sum(each => each.units) {
      every branch: Text {
        (taken.get(branch) else 0) == units_queued(queue[..at], branch)
      }
    }

    more = min(left, turn.units)
    left -= more
    taken.get_or_insert(turn.branch, 0) += more
  }

  portions_of(taken)
}

fn portions_of(taken: Map<Text, Count>) -> List<Portion> {
  claim result.sum(portion => portion.units) == taken.values().sum()
  claim every portion in result { taken.has(portion.branch) }
  claim every branch: Text { units_for(result, branch) == (taken.get(branch) else 0) }

  taken.entry_list().map(entry => Portion { branch: entry.key, units: entry.value })
}

// Fills each receiver in turn from the senders in turn, so no two branches are paired twice.
fn pair_up(part: Str, senders: [Portion], receivers: [Portion]) -> List<Transfer> {
  proved require senders.sum(sender => sender.units) == receivers.sum(receiver => receiver.units)
  claim every transfer in result { transfer.part == part and transfer.units > 0 }
  claim every transfer in result {
    any sender in senders { sender.branch == transfer.from }
  }

  claim every transfer in result {
    any receiver in receivers { receiver.branch == transfer.to }
  }

  claim every branch: Text { sent_by(result, part, branch) == units_for(senders, branch) }
  claim every branch: Text {
    received_by(result, part, branch) == units_for(receivers, branch)
  }

  var transfers = List<Transfer>(), unsent = copy senders, unfilled = copy receivers
  var from = 0, to = 0
  while from < unsent.size and to < unfilled.size {
    invariant every sender in unsent[..from] { sender.units == 0 }
    invariant every receiver in unfilled[..to] { receiver.units == 0 }
    invariant unsent.sum(sender => sender.units) == unfilled.sum(receiver => receiver.units)
    invariant every branch: Text {
      sent_by(transfers, part, branch) + units_for(unsent, branch) == units_for(senders, branch)
    }

    invariant every branch: Text {
      received_by(transfers, part, branch) + units_for(unfilled, branch)
        == units_for(receivers, branch)
    }

    units = min(unsent[from].units, unfilled[to].units)
    if units > 0 {
      transfers.push(Transfer { part, from: unsent[from].branch, to: unfilled[to].branch, units })
    }

    unsent[from].units -= units
    unfilled[to].units -= units
    if unsent[from].units == 0 { from += 1 } else { to += 1 }
  }

  transfers
}

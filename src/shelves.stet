// What one branch holds of one part, and how much of that it can spare.
import time { Date }
import ./amounts { Count, PackSize }

// Units that the supplier will take back up to and including `return_by`.
pub data Lot { units: Count, return_by: Date }

// Whole packs that the supplier will take back up to and including `return_by`.
pub data Batch { packs: Count, return_by: Date }

pub data Shelf {
  minimum: Count = 0,
  expected_sales: Count = 0,
  on_order: Count = 0,   // the units that it has ordered and not yet received
  expired: Count = 0,    // the units whose return window has closed
  lots: List<Lot> = [],  // the other units, with one lot for each date, soonest first
}

pub spec fn units_in(lots: [Lot]) -> Int { lots.sum(lot => lot.units) }

// The units that a branch has beyond its minimum and its expected sales once its orders come, but
// no more than it holds above its minimum now. It's negative if the branch is short.
pub spec fn Shelf.excess(self) -> Int {
  above_minimum = @expired + units_in(@lots) - @minimum
  min(above_minimum + @on_order - @expected_sales, max(above_minimum, 0))
}

// The whole packs that are both spare and inside their window, once `sent` units have left.
pub spec fn Shelf.packs_after(self, pack_size: PackSize, sent: Int) -> Int {
  min(max(@excess(), 0) - sent, units_in(@lots)) / pack_size
}

// Whether the lots are soonest first, with no date twice.
pub spec fn Shelf.is_in_order(self) -> Bool {
  every j, later in @lots {
    every i in 0..j { @lots[i].return_by < later.return_by }
  }
}

pub spec fn units_due_until(lots: [Lot], day: Date) -> Int {
  lots.sum(lot => if lot.return_by <= day { lot.units } else { 0 })
}

// The units that are still inside their window once `day` is over.
pub spec fn units_outlasting(lots: [Lot], day: Date) -> Int {
  units_in(lots) - units_due_until(lots, day)
}

// How many of the newest `packs` have to go back by `day`. That's as many as the units that last
// longer can't make up.
pub spec fn Shelf.newest_due_until(self, packs: Int, pack_size: PackSize, day: Date) -> Int {
  max(packs - units_outlasting(@lots, day) / pack_size, 0)
}

// The same, of the packs that are spare once `sent` units have left.
pub spec fn Shelf.packs_due_until(self, pack_size: PackSize, sent: Int, day: Date) -> Int {
  @newest_due_until(@packs_after(pack_size, sent), pack_size, day)
}

// Whether the batches are the newest `packs`, soonest first and each under its last day.
pub spec fn Shelf.has_newest(self, batches: [Batch], packs: Int, pack_size: PackSize) -> Bool {
  are_soonest_first(batches) and every day: Date {
    packs_dated_until(batches, day) == @newest_due_until(packs, pack_size, day)
  }
}

pub spec fn are_soonest_first(batches: [Batch]) -> Bool {
  every j, later in batches {
    later.packs > 0 and every i in 0..j { batches[i].return_by < later.return_by }
  }
}

pub spec fn packs_in(batches: [Batch]) -> Int { batches.sum(batch => batch.packs) }

pub spec fn packs_dated_until(batches: [Batch], day: Date) -> Int {
  batches.sum(batch => if batch.return_by <= day { batch.packs } else { 0 })
}

// Adds units to the shelf. They can still go back on the day of `return_by` itself.
pub fn Shelf.add(edit self, units: Count, return_by: Date, today: Date) {
  claim @minimum == old @minimum
    and @expected_sales == old @expected_sales
    and @on_order == old @on_order
  claim @expired == old @expired + if return_by < today { units } else { 0 }
  claim units_in(@lots) == units_in(old @lots) + if return_by < today { 0 } else { units }
  claim every day: Date {
    units_due_until(@lots, day)
      == units_due_until(old @lots, day) + if today <= return_by <= day { units } else { 0 }
  }

  claim if (old self).is_in_order() { @is_in_order() }

  if units == 0 { return }
  if return_by < today {
    @expired += units
    return
  }

  at = @lots.partition_point(lot => lot.return_by < return_by)
  if at < @lots.size and @lots[at].return_by == return_by {
    @lots[at].units += units
  } else {
    @lots.insert(at, Lot { units, return_by })
  }
}

pub fn Shelf.in_window(self) -> Count { @lots.sum(lot => lot.units) }

fn Shelf.on_hand(self) -> Count { @expired + @in_window() }

// The stock that lets the branch make its expected sales and still have its minimum.
fn Shelf.target(self) -> Count { @minimum + @expected_sales }

// An order frees the stock that was kept for sales. It never frees the minimum, which has to stay
// on the shelf until the delivery comes.
pub fn Shelf.surplus(self) -> Count {
  max(@on_hand() - @minimum - max(@expected_sales - @on_order, 0), 0)
}

pub fn Shelf.shortfall(self) -> Count { max(@target() - @on_hand() - @on_order, 0) }

// The part of the shortfall that's needed just to reach the minimum. Orders count toward that
// first.
pub fn Shelf.below_minimum(self) -> Count { max(@minimum - @on_hand() - @on_order, 0) }

// The part of the surplus that can't go back, as it's too old or doesn't make up a pack.
pub fn Shelf.unreturnable(self, pack_size: PackSize) -> Count {
  @surplus() - @spare_packs(pack_size, 0) * pack_size
}

// The whole packs of surplus that are inside their window once `sent` units have gone to other
// branches. Those are the oldest units, and the branch may keep expired ones for itself, so neither
// uses up a lot needlessly. A spare pack is only eligible if its part brings credit.
fn Shelf.spare_packs(self, pack_size: PackSize, sent: Count) -> Count {
  require sent <= @surplus()

  min(@surplus() - sent, @in_window()) / pack_size
}

// Dates the packs that are spare once `sent` units have gone to other branches.
pub fn Shelf.batches(self, pack_size: PackSize, sent: Count) -> List<Batch> {
  require sent <= @surplus()
  claim packs_in(result) == @packs_after(pack_size, sent)
  claim every batch in result { @lots.any(lot => lot.return_by == batch.return_by) }
  claim if @is_in_order() {
    every day: Date {
      packs_dated_until(result, day) == @packs_due_until(pack_size, sent, day)
    }
  }

  @newest_packs(@spare_packs(pack_size, sent), pack_size)
}

// Counts `packs` off from the newest unit, and dates them, soonest first. A pack's last day is its
// oldest unit's, so the units that the branch keeps never make one more urgent. Transfers, returns
// and the outlook all get their last days from here.
pub fn Shelf.newest_packs(self, packs: Count, pack_size: PackSize) -> List<Batch> {
  proved require packs <= units_in(@lots) / pack_size
  claim packs_in(result) == packs
  claim every batch in result { @lots.any(lot => lot.return_by == batch.return_by) }
  claim if @is_in_order() { @has_newest(result, packs, pack_size) }

  var batches = List<Batch>(), undated: Count = packs, newer = @in_window()
  for at, lot in @lots {
    invariant newer == units_in(@lots[at..])
    invariant undated == min(packs, newer / pack_size)
    invariant packs_in(batches) + undated == packs
    invariant every batch in batches { @lots[..at].any(each => each.return_by == batch.return_by) }
    invariant if @is_in_order() { are_soonest_first(batches) }
    invariant if @is_in_order() {
      every day: Date {
        packs_dated_until(batches, day)
          == max(packs - (units_in(@lots) - units_due_until(@lots[..at], day)) / pack_size, 0)
      }
    }

    // The packs that the newer lots can't make up have to go back with this one.
    newer -= lot.units
    due = undated - newer / pack_size
    if due > 0 {
      batches.push(Batch { packs: due, return_by: lot.return_by })
      undated -= due
    }
  }

  batches
}

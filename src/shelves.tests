import ./samples { march }

// Returns a shelf as of March 10. Each lot is its units, and the day that they have to go back by.
fn shelf_of(lots: [(Count, Int)], minimum: Count = 0, expected_sales: Count = 0) -> Shelf {
  var shelf = Shelf { minimum, expected_sales }
  for (units, day) in lots { shelf.add(units, march(day), today: march(10)) }
  shelf
}

fn batch(packs: Count, day: Int) -> Batch { Batch { packs, return_by: march(day) } }

test "a branch keeps its minimum and its expected sales" {
  full = shelf_of([(10, 20)], minimum: 2, expected_sales: 5)
  expect (full.surplus(), full.shortfall(), full.below_minimum()) == (3, 0, 0)
  low = shelf_of([(1, 20)], minimum: 3, expected_sales: 5)
  expect (low.surplus(), low.shortfall(), low.below_minimum()) == (0, 7, 2)
}

test "units can go back on the last day of their window, and not after it" {
  expect shelf_of([(4, 9), (3, 10)]).batches(1, sent: 0) == [batch(3, 10)]
}

test "lots are put in order of date, and those of one date are joined" {
  shelf = shelf_of([(1, 20), (2, 12), (0, 11), (3, 20)])
  expect shelf.batches(1, sent: 0) == [batch(2, 12), batch(4, 20)]
}

test "a pack that spans lots goes back by its oldest unit's date" {
  shelf = shelf_of([(5, 11), (1, 12), (7, 13)])
  expect shelf.batches(4, sent: 0) == [batch(1, 11), batch(1, 12), batch(1, 13)]
  expect shelf.unreturnable(4) == 1
}

test "expired units cover the minimum, which frees the newer ones" {
  expect shelf_of([(4, 1), (4, 20)], minimum: 4).batches(4, sent: 0) == [batch(1, 20)]
  expect shelf_of([(3, 1), (4, 20)], minimum: 4).batches(4, sent: 0) == []
}

test "transfers take the oldest units" {
  shelf = shelf_of([(2, 1), (4, 11), (4, 20)])
  expect shelf.batches(2, sent: 2) == [batch(2, 11), batch(2, 20)]
  expect shelf.batches(2, sent: 6) == [batch(2, 20)]
  expect shelf.batches(2, sent: 10) == []
}

test "a pack isn't dated by units that are loose, expired or kept" {
  expect shelf_of([(1, 11), (4, 20)]).batches(4, sent: 0) == [batch(1, 20)]
  lots: List<(Count, Int)> = [(4, 1), (4, 11), (4, 20)]
  expect shelf_of(lots, minimum: each(0, 4)).batches(4, sent: 0) == [batch(1, 11), batch(1, 20)]
  expect shelf_of(lots, minimum: 8).batches(4, sent: 0) == [batch(1, 20)]
}

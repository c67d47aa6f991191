import ./samples { march }
import ./shelves { Lot }

fn due(units: Count, day: Int) -> Lot { Lot { units, return_by: march(day) } }

fn matched(shelves: [(Str, Shelf)], pack_size: PackSize = 1) -> List<Text> {
  by_branch = Map.of(shelves, ((branch, shelf)) => ("{branch}", shelf))
  match_surplus("belt", by_branch, pack_size).map(each => "{each.from} to {each.to}: {each.units}")
}

test "nothing moves unless one branch has a surplus and another is short" {
  expect matched([]) == []
  expect matched([("A", Shelf { expired: 5 }), ("B", Shelf { expired: 1, expected_sales: 1 })])
    == []
  expect matched([("A", Shelf { expired: 5, minimum: 5 }), ("B", Shelf { expected_sales: 1 })])
    == []
}

test "a sender keeps its minimum and its expected sales" {
  sender = Shelf { expired: 10, minimum: 2, expected_sales: 5 }
  expect matched([("A", sender), ("B", Shelf { expected_sales: 9 })]) == ["A to B: 3"]
}

test "units that can't be returned move before a pack is broken" {
  shelves = [
    ("A", Shelf { lots: [due(4, 11)] }),
    ("B", Shelf { lots: [due(5, 20)] }),
    ("C", Shelf { expired: 2 }),
    ("D", Shelf { expected_sales: 3 }),
  ]
  expect matched(shelves, pack_size: 4) == ["C to D: 2", "B to D: 1"]
}

test "packs move from the branch whose window closes soonest" {
  shelves = [
    ("A", Shelf { lots: [due(4, 20)] }),
    ("B", Shelf { lots: [due(4, 11)] }),
    ("C", Shelf { expected_sales: 5 }),
  ]
  expect matched(shelves) == ["B to C: 4", "A to C: 1"]
}

test "scarce units restore minimums, and then go to the largest shortfall" {
  shelves = [
    ("A", Shelf { expected_sales: 3 }),
    ("B", Shelf { minimum: 2 }),
    ("C", Shelf { expected_sales: 9 }),
    ("D", Shelf { expired: 6 }),
  ]
  expect matched(shelves) == ["D to C: 4", "D to B: 2"]
}

test "a branch that has sent its oldest units waits behind one whose window now closes sooner" {
  after_a_loose_unit = [
    ("A", Shelf { lots: [due(1, 11), due(4, 30)] }),
    ("B", Shelf { lots: [due(4, 12)] }),
    ("C", Shelf { expected_sales: 5 }),
  ]
  expect matched(after_a_loose_unit, pack_size: 4) == ["A to C: 1", "B to C: 4"]

  after_a_pack = [
    ("A", Shelf { lots: [due(1, 11), due(100, 30)] }),
    ("B", Shelf { lots: [due(50, 12)] }),
    ("C", Shelf { expected_sales: 51 }),
  ]
  expect matched(after_a_pack) == ["A to C: 1", "B to C: 50"]
}

test "a branch whose minimum was restored waits behind one that now lacks more" {
  shelves = [
    ("A", Shelf { minimum: 10, expected_sales: 1 }),
    ("B", Shelf { expected_sales: 5 }),
    ("C", Shelf { expired: 12 }),
  ]
  expect matched(shelves) == ["C to A: 10", "C to B: 2"]
}

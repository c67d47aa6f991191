import time { Date }
import ./shelves { Lot }

fn due(units: Count, day: Int) -> Lot {
  Lot { units, return_by: Date.of(2027, 3, day) else panic("March has that day") }
}

fn matched(shelves: [(Str, Shelf)], pack_size: PackSize = 1) -> List<Text> {
  by_branch = Map.of(shelves, ((branch, shelf)) => ("{branch}", shelf))
  match_surplus("belt", by_branch, pack_size).map(each => "{each.from} to {each.to}: {each.units}")
}

test "nothing moves unless one branch has a surplus and another is short" {
  expect matched([]) == []
  expect matched([("A", Shelf { expired: 5 }), ("B", Shelf { expired: 1, demand: 1 })]) == []
  expect matched([("A", Shelf { expired: 5, minimum: 5 }), ("B", Shelf { demand: 1 })]) == []
}

test "a sender keeps its minimum and its demand" {
  sender = Shelf { expired: 10, minimum: 2, demand: 5 }
  expect matched([("A", sender), ("B", Shelf { demand: 9 })]) == ["A to B: 3"]
}

test "units that can't be returned move before a pack is broken" {
  shelves = [
    ("A", Shelf { lots: [due(4, 11)] }),
    ("B", Shelf { lots: [due(5, 20)] }),
    ("C", Shelf { expired: 2 }),
    ("D", Shelf { demand: 3 }),
  ]
  expect matched(shelves, pack_size: 4) == ["C to D: 2", "B to D: 1"]
}

test "packs move from the branch whose window closes soonest" {
  shelves = [
    ("A", Shelf { lots: [due(4, 20)] }),
    ("B", Shelf { lots: [due(4, 11)] }),
    ("C", Shelf { demand: 5 }),
  ]
  expect matched(shelves) == ["B to C: 4", "A to C: 1"]
}

test "scarce units restore minimums, and then go to the largest shortfall" {
  shelves = [
    ("A", Shelf { demand: 3 }),
    ("B", Shelf { minimum: 2 }),
    ("C", Shelf { demand: 9 }),
    ("D", Shelf { expired: 6 }),
  ]
  expect matched(shelves) == ["D to C: 4", "D to B: 2"]
}

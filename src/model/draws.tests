// Draws a request from a seed. variety.tests checks that the draws reach the cases that matter.
import random
import ../amounts { Money, Percent }
import ../request { Demand, EarlierReturn, Part, Purchase, Request, Stock, Supplier }
import ./calendar { date, days_after }

// A request's `today` is within a few days of one of these.
const landmarks = [
  (2027, 3, 20),  // the middle of a month
  (2027, 5, 1),   // the end of a month
  (2027, 1, 1),   // the end of a year
  (2027, 3, 1),   // the end of a short February
  (2028, 2, 29),  // a leap day
  (2029, 3, 1),   // a year after one
  (2100, 3, 1),   // a century with no leap day
  (2000, 2, 29),  // a century with one
  (1970, 1, 1),   // where day numbers turn negative
]

// The numbers are small and few, so that ties, exact fits and pooling are all common. The windows
// and the stock's ages are all within a week of one length, so that many close around today.
pub fn random_request(seed: u64) -> Request {
  var rng = random.new(seed)
  (year, month, day) = landmarks[rng.below(landmarks.size)]
  usual_days = [0, 0, 28, 362][rng.below(4)]
  var request = Request {
    today: days_after(date(year, month, day), rng.below(7) - 4),
    branches: ["A", "B", "C", "D"],
    suppliers: [],
    parts: [],
    purchases: [],
    stock: [],
    demand: [],
  }

  for name in ["Acme", "Bolt"] {
    request.suppliers.push(Supplier {
      name,
      allowance_percent: Percent.units(rng.below(5) * 25_000),
      return_window_days: usual_days + rng.below(8),
      restocking_fee_percent: Percent.units(rng.below(3) * 125_000),
    })

    for _ in 0..rng.below(8) {
      branch = request.branches[rng.below(4)]
      request.purchases.push(Purchase {
        branch,
        supplier: name,
        amount: Money.units(rng.below(900)),
      })
    }
  }

  for number in ["belt", "clip", "hose", "pump"] {
    request.parts.push(Part {
      number,
      supplier: request.suppliers[rng.below(2)].name,
      unit_cost: Money.units(rng.below(6) * 3),
      pack_size: 1 + rng.below(4),
      return_window_days: if rng.below(4) == 0 { usual_days + rng.below(8) } else { none },
      restocking_fee_percent: if rng.below(4) == 0 {
        Percent.units(rng.below(3) * 500_000)
      } else {
        none
      },
    })

    for branch in request.branches {
      for _ in 0..rng.below(4) {
        request.stock.push(Stock {
          branch,
          part: number,
          units: rng.below(9),
          received: days_after(request.today, -usual_days - rng.below(7)),
        })
      }

      if rng.below(2) == 0 {
        request.demand.push(Demand {
          branch,
          part: number,
          expected_sales: rng.below(8),
          minimum: rng.below(5),
        })
      }
    }
  }

  for supplier in request.suppliers {
    for _ in 0..[0, 0, 1, 3][rng.below(4)] {
      request.earlier_returns.push(EarlierReturn {
        branch: request.branches[rng.below(4)],
        supplier: supplier.name,
        amount: Money.units(rng.below(20) * 3),
      })
    }
  }

  // A third of the requests have nothing on order.
  if rng.below(3) > 0 {
    for edit row in request.demand { row.on_order = rng.below(2) * rng.below(12) }
  }

  for edit supplier in request.suppliers {
    if rng.below(3) == 0 { supplier.extra_allowance = Money.units(rng.below(60)) }
  }

  request
}

pub fn random_request_with_outlook(seed: u64) -> Request {
  with_next_plan(random_request(seed), seed)
}

// The next plan is within a week, so that it's often on, or next to, a pack's last day.
pub fn with_next_plan(request: Request, seed: u64) -> Request {
  Request { ..request, next_plan: days_after(request.today, 1 + Int(seed % 7)) }
}

// The allowances nearly fill 64 bits, and about one in eight of the other numbers is huge.
pub fn with_huge_numbers(seed: u64) -> Request {
  var request = random_request(seed), rng = random.new(seed)
  for edit supplier in request.suppliers {
    supplier.allowance_percent = 100
    supplier.extra_allowance = 0
  }

  for edit row in request.purchases {
    row.amount = Money.units(Int.max_value() / request.purchases.size)
  }

  for edit row in request.stock { row.units = sometimes_huge(edit rng, row.units) }
  for edit row in request.demand { row.minimum = sometimes_huge(edit rng, row.minimum) }
  for edit part in request.parts {
    part.unit_cost = Money.units(sometimes_huge(edit rng, part.unit_cost.units))
    part.pack_size = sometimes_huge(edit rng, part.pack_size)
  }

  for edit row in request.earlier_returns {
    row.amount = Money.units(sometimes_huge(edit rng, row.amount.units))
  }

  // Half of the time, one order takes all the room that's left in the total of the units.
  var room = i128(Int.max_value())
  for row in request.stock { room -= row.units }
  for row in request.demand {
    room -= i128(row.minimum) + row.expected_sales + row.on_order
  }

  if room > 0 and not request.demand.is_empty() and rng.below(2) == 0 {
    at = rng.below(request.demand.size)
    request.demand[at].on_order += Int(room)
  }

  // A third of the time, extra allowances take the place of half of the purchases, or more.
  if rng.below(3) == 0 {
    for edit row in request.purchases { row.amount = Money.units(row.amount.units / 2) }
    for edit supplier in request.suppliers {
      supplier.extra_allowance = Money.units(Int.max_value() >> [1, 2, 2, 2][rng.below(4)])
    }
  }

  request
}

fn sometimes_huge(edit rng: random.Rng, usual: Int) -> Int {
  if rng.below(8) == 0 { Int.max_value() >> [0, 1, 2, 3, 4, 8, 32][rng.below(7)] } else { usual }
}

// Huge stock nearly always costs too much, so most of these requests have theirs cut down to fit.
pub fn with_huge_stock(seed: u64) -> Request {
  var request = with_next_plan(with_huge_numbers(seed), seed)
  if seed % 4 == 0 { return request }
  for edit row in request.stock {
    cents = request.parts.filter(part => part.number == row.part)[0].unit_cost.units
    row.units = min(row.units, Int.max_value() / max(cents, 1) / 8)
  }

  request
}

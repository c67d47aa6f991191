// Calls the library directly, with no JSON.
import parts_return { Demand, Part, Purchase, Request, Stock, Supplier, make_plan }
import time { Date }

fn main() {
  today = Date.of(2027, 3, 20) else panic("that's a date")
  plan = make_plan(Request {
    today,
    branches: ["Leeds"],
    suppliers: [Supplier { name: "Acme", allowance_percent: 5, return_window_days: 365 }],
    parts: [Part { number: "belt", supplier: "Acme", unit_cost: 2.50, pack_size: 4 }],
    purchases: [Purchase { branch: "Leeds", supplier: "Acme", amount: 1000 }],
    stock: [Stock { branch: "Leeds", part: "belt", units: 15, received: today }],
    demand: [Demand { branch: "Leeds", part: "belt", minimum: 2 }],
  })

  for each in plan.credits { Console.print("{each.branch} is credited {each.credit}") }
}

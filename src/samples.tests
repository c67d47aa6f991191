// Helpers for writing requests, and reading plans, in tests.
import time { Date }
import ./plan { Outlook, Plan }
import ./request { Part, Request, Supplier }

pub fn march(day: Int) -> Date { Date.of(2027, 3, day) else panic("March has that day") }

// Two branches with nothing on their shelves on March 20, and one part that they could have.
pub fn empty_shelves() -> Request {
  Request {
    today: march(20),
    branches: ["Leeds", "York"],
    suppliers: [
      Supplier {
        name: "Acme",
        allowance_percent: 5,
        return_window_days: 10,
        restocking_fee_percent: 15,
      },
    ],
    parts: [Part { number: "belt", supplier: "Acme", unit_cost: 2.50, pack_size: 4 }],
    purchases: [],
    stock: [],
    demand: [],
  }
}

pub fn outlook_in(plan: Plan) -> Outlook { plan.outlook else panic("the request has a next plan") }

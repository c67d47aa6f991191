// Helpers for writing requests, and reading plans, in tests.
import time { Date }
import ./amounts { Count, Money, PackSize, Percent }
import ./plan { Outlook, Plan }
import ./request { Demand, EarlierReturn, Part, Purchase, Request, Stock, Supplier }

pub fn date(text: Str) -> Date { Date.parse(text) else panic("that's a date") }

pub fn march(day: Int) -> Date { Date.of(2027, 3, day) else panic("March has that day") }

// Two branches with nothing on their shelves on March 20, and one part that they could have.
pub fn empty_shelves() -> Request {
  Request {
    today: march(20),
    branches: ["Leeds", "York"],
    suppliers: [
      Supplier {
        name: "Acme",
        allowance_percent: 5,
        return_window_days: 10,
        restocking_fee_percent: 15,
      },
    ],
    parts: [Part { number: "belt", supplier: "Acme", unit_cost: 2.50, pack_size: 4 }],
    purchases: [],
    stock: [],
    demand: [],
  }
}

// Three branches with no purchases, stock or demand on March 20, 2027. Acme's window is 365 days,
// so a unit's last day is the same date in the year after it was received.
pub fn three_branches() -> Request {
  Request {
    today: march(20),
    next_plan: date("2027-04-20"),
    branches: ["Hull", "Leeds", "York"],
    suppliers: [Supplier { name: "Acme", allowance_percent: 5, return_window_days: 365 }],
    parts: [
      Part { number: "belt", supplier: "Acme", unit_cost: 100, pack_size: 1 },
      Part { number: "pump", supplier: "Acme", unit_cost: 100, pack_size: 1 },
      Part { number: "filter", supplier: "Acme", unit_cost: 10, pack_size: 1 },
    ],
    purchases: [],
    stock: [],
    demand: [],
  }
}

// Lists one of Acme's parts, in place of any that has its number.
pub fn price(
  edit request: Request,
  number: Str,
  unit_cost: Money,
  pack_size: PackSize = 1,
  fee: Percent? = none,
) {
  request.parts.retain(part => part.number != number)
  request.parts.push(Part {
    number,
    supplier: "Acme",
    unit_cost,
    pack_size,
    restocking_fee_percent: fee,
  })
}

pub fn buy(edit request: Request, branch: Str, amount: Money) {
  request.purchases.push(Purchase { branch, supplier: "Acme", amount })
}

pub fn add_earlier(edit request: Request, branch: Str, amount: Money, supplier: Str = "Acme") {
  request.earlier_returns.push(EarlierReturn { branch, supplier, amount })
}

pub fn receive(edit request: Request, branch: Str, units: Count, part: Str, received: Str) {
  request.stock.push(Stock { branch, part, units, received: date(received) })
}

pub fn want(
  edit request: Request,
  branch: Str,
  part: Str,
  minimum: Count = 0,
  expected_sales: Count = 0,
  on_order: Count = 0,
) {
  request.demand.push(Demand { branch, part, minimum, expected_sales, on_order })
}

pub fn sent(plan: Plan) -> List<Text> {
  plan.transfers.map(move => "{move.from} to {move.to}: {move.units}")
}

// Each line of the first return list, with its number of packs.
pub fn returned(plan: Plan) -> List<Text> {
  plan.return_lists[0].returns.map(
    line => "{line.branch} {line.packs} {line.part} by {line.return_by}"
  )
}

// Each line of the leftovers, with its number of units.
pub fn left_over(plan: Plan) -> List<Text> {
  outlook_in(plan).leftovers.map(line => {
    until = line.return_by.map(last => " until {last}") else ""
    "{line.branch} {line.units} {line.part} {line.reason.name}{until}"
  })
}

pub fn outlook_in(plan: Plan) -> Outlook { plan.outlook else panic("the request has a next plan") }

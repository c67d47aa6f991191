#!/bin/sh
# Adds the library to a new project, as its users would, and calls it from there.
set -eu

library=$(cd "$(dirname "$0")/.." && pwd)
scratch=$(mktemp -d)
trap 'rm -rf "$scratch"' EXIT
cd "$scratch"

stet new caller tool empty
cd caller
stet add "$library" acme/parts_return
cat > src/main.stet <<'END'
import acme/parts_return {
  Demand, EarlierReturn, Leftover, Part, Purchase, Request, Stock, Supplier, make_plan,
}
import time { Date }

fn request_of(buyer: Str) -> Request {
  today = Date { year: 2027, month: 3, day: 20 }
  Request {
    today,
    branches: ["Leeds"],
    suppliers: [Supplier { name: "Acme", allowance_percent: 5, return_window_days: 365 }],
    parts: [Part { number: "belt", supplier: "Acme", unit_cost: 2.50, pack_size: 4 }],
    purchases: [Purchase { branch: buyer, supplier: "Acme", amount: 1000 }],
    stock: [Stock { branch: "Leeds", part: "belt", units: 15, received: today }],
    demand: [],
  }
}

fn print_credit(request: Request) {
  plan = make_plan(request) catch refusal {
    Console.print("{refusal}")
    return
  }

  Console.print("{plan.credits[0].credit}")
  if plan.outlook is some(outlook) {
    for line in outlook.leftovers { Console.print(describe(line)) }
  }
}

fn describe(line: Leftover) -> Text { "{line.units} {line.reason.name}" }

fn main() {
  print_credit(request_of("Leeds"))
  print_credit(request_of("York"))
  earlier = EarlierReturn { branch: "Leeds", supplier: "Acme", amount: 30 }
  print_credit(Request { ..request_of("Leeds"), earlier_returns: [earlier] })
  print_credit(Request { ..request_of("Leeds"), next_plan: Date.of(2027, 4, 20) })
  print_credit(Request { ..request_of("Leeds"), next_plan: Date.of(2027, 3, 20) })
  demand = Demand { branch: "Leeds", part: "belt", expected_sales: 10, minimum: 2 }
  print_credit(Request { ..request_of("Leeds"), demand: [demand] })
  print_credit(Request { ..request_of("Leeds"), demand: [Demand { ..demand, on_order: 5 }] })
  var granted = Request { ..request_of("Leeds"), purchases: [] }
  granted.suppliers[0].extra_allowance = 15
  print_credit(granted)
}
END

stet run > printed
diff - printed <<'END'
30.00
purchases[0]: there's no branch named "York"
20.00
30.00
3 loose
next_plan: it must be after today
0.00
20.00
10.00
END

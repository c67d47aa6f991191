// These tests run the real main on a simulated machine.
import parts_return { Plan }
import tasks
import server/scenarios { CommandResult, run_command, start_command }

const example: Str = embed "../../examples/march.json"
const example_report: Str = embed "../../examples/march.txt"
const april: Str = embed "../../examples/april.json"

fn with_tool(scene: fn()) {
  scenarios.run(main, autostart: false, files: [("march.json", example)], scene)
}

fn refused(message: Str) -> CommandResult {
  CommandResult { exit_code: 1, stderr: "parts-return: {message}\n" }
}

// Runs the tool on the example, with one piece of its text replaced.
fn run_with(from: Str, to: Str) -> CommandResult {
  run_command("", input: example.replace(from, to))
}

// Returns the example, with a row of earlier returns to Acme for each branch and amount.
fn after_returns(returns: [(Str, Str)]) -> Text {
  rows = returns.map(((branch, amount)) => {
    "\{\"branch\": \"{branch}\", \"supplier\": \"Acme\", \"amount\": {amount}}"
  })

  example.replace(`"stock":`, "\"earlier_returns\": [{rows.join(", ")}], \"stock\":")
}

fn with_next_plan(day: Str) -> Text {
  example.replace(`"branches":`, "\"next_plan\": \"{day}\", \"branches\":")
}

// Returns the example with a next plan, and with brake discs on order at Hull.
fn with_order(units: Str) -> Text {
  with_next_plan("2027-04-20").replace(`"minimum": 1`, "\"minimum\": 1, \"on_order\": {units}")
}

test "a request is read from a file or from standard input" with scenarios {
  with_tool(() => {
    expect run_command("march.json") == CommandResult { stdout: example_report }
    expect run_command("", input: example) == CommandResult { stdout: example_report }
  })
}

test "an amount may be in quotes" with scenarios {
  expect example.count("2000.00") == 1
  with_tool(() => {
    expect run_with("2000.00", `"2000.00"`) == CommandResult { stdout: example_report }
  })
}

test "--json prints the library's plan" with scenarios {
  with_tool(() => {
    ran = run_command("--json march.json")
    plan = json.decode_strict<Plan>(ran.stdout)
    expect ran.exit_code == 0 and plan == make_plan(json.decode<Request>(example))
    expect plan.credits.map(each => each.credit) == [0, 127.50, 122]
  })
}

test "the JSON always gives earlier returns, after the allowance and after what was earned" {
  printed = plan_text(example, true).words().list().join(" ")
  expect printed.contains(`"allowance": 330.00, "earlier": 0.00, "used": 290.00`)
  expect printed.contains(`"earned": 100.00, "earlier": 0.00, "used": 0.00`)
  expect printed.count(`"earlier": 0.00`) == 4
}

test "a second plan shows the earlier returns" with scenarios {
  printed = """
    Plan for 2027-03-20

    Transfers
      From   To    Part        Units
      Leeds  Hull  brake-disc      3

    Returns to Acme: 20.00 of the 330.00 allowed, after 290.00 earlier
      Branch  Part        Return by   Packs  Units   Cost   Fee  Credit
      York    spark-plug  2027-12-01      2      8  20.00  0.00   20.00

      Branch  Earned  Earlier   Used
      Hull    100.00     0.00   0.00
      Leeds   150.00   150.00   0.00
      York     80.00   140.00  20.00

    Credits
      Branch   Cost   Fee  Credit
      Hull     0.00  0.00    0.00
      Leeds    0.00  0.00    0.00
      York    20.00  0.00   20.00

    """
  with_tool(() => {
    expect run_command("", input: after_returns([("Leeds", "150.00"), ("York", "140.00")]))
      == CommandResult { stdout: printed }
  })
}

test "earlier returns of nothing leave the tables as they were" {
  expect plan_text(after_returns([]), false) == example_report
  expect plan_text(after_returns([("York", "0.00")]), false) == example_report
}

test "earlier returns above the allowance leave just the transfers" with scenarios {
  with_tool(() => {
    ran = run_command("--json", input: after_returns([("York", "400.00")]))
    plan = json.decode_strict<Plan>(ran.stdout)
    list = plan.return_lists[0]
    expect ran.exit_code == 0
    expect plan.transfers == make_plan(json.decode<Request>(example)).transfers
    expect (list.allowance, list.earlier, list.used) == (330, 400, 0) and list.returns == []
  })
}

test "with a next plan, the tables end with the outlook" with scenarios {
  outlook = """
    Left over, with the next plan on 2027-04-20
      Supplier  Reason   Branch  Part        Return by   Units    Cost
      Acme      lapsing  York    alternator  2027-03-25      1  120.00
      Acme      waiting  Leeds   brake-disc  2027-09-01      2   50.00
      Acme      loose    York    spark-plug                  1    2.50

      Supplier  Lapsing  Waiting  Loose  Expired  No credit
      Acme       120.00    50.00   2.50     0.00       0.00

    Still short
      None

    """
  with_tool(() => {
    expect run_command("", input: with_next_plan("2027-04-20"))
      == CommandResult { stdout: "{example_report}\n{outlook}" }
  })
}

test "a pack is waiting if the next plan is on its last day, and lapsing if it's a day later" {
  expect plan_text(with_next_plan("2027-03-26"), false).contains("lapsing  York    alternator")
  expect plan_text(with_next_plan("2027-03-25"), false).contains("""
      Acme      waiting  York    alternator  2027-03-25      1  120.00
      Acme      waiting  Leeds   brake-disc  2027-09-01      2   50.00
      Acme      loose    York    spark-plug                  1    2.50

      Supplier  Lapsing  Waiting  Loose  Expired  No credit
      Acme         0.00   170.00   2.50     0.00       0.00
    """)
}

test "the tables show what's still short" {
  request = """
    \{
      "today": "2027-03-20",
      "next_plan": "2027-04-20",
      "branches": ["Hull", "Leeds", "York"],
      "suppliers": [\{"name": "Acme", "allowance_percent": 5, "return_window_days": 365}],
      "parts": [\{"number": "filter", "supplier": "Acme", "unit_cost": 10.00, "pack_size": 1}],
      "purchases": [],
      "stock": [\{"branch": "York", "part": "filter", "units": 3, "received": "2026-09-01"}],
      "demand": [
        \{"branch": "Hull", "part": "filter", "minimum": 4, "expected_sales": 2},
        \{"branch": "Leeds", "part": "filter", "minimum": 1, "expected_sales": 1}
      ]
    }
    """
  printed = plan_text(request, false)
  expect printed.contains("York  Hull  filter      3")
  expect printed.ends_with("""
    Left over, with the next plan on 2027-04-20
      None

      Supplier  Lapsing  Waiting  Loose  Expired  No credit
      Acme         0.00     0.00   0.00     0.00       0.00

    Still short
      Supplier  Branch  Part    Units  Below minimum
      Acme      Hull    filter      3              1
      Acme      Leeds   filter      2              1

    """)
}

test "the JSON ends with the outlook, and has none without a next plan" {
  printed = plan_text(with_next_plan("2027-04-20"), true).words().list().join(" ")
  outlook = """
    "outlook": \{ "next_plan": "2027-04-20", "leftovers": [
      \{ "supplier": "Acme", "reason": "lapsing", "branch": "York", "part": "alternator",
        "return_by": "2027-03-25", "units": 1, "cost": 120.00 },
      \{ "supplier": "Acme", "reason": "waiting", "branch": "Leeds", "part": "brake-disc",
        "return_by": "2027-09-01", "units": 2, "cost": 50.00 },
      \{ "supplier": "Acme", "reason": "loose", "branch": "York", "part": "spark-plug",
        "units": 1, "cost": 2.50 }
    ], "totals": [
      \{ "supplier": "Acme", "lapsing": 120.00, "waiting": 50.00, "loose": 2.50, "expired": 0.00,
        "no_credit": 0.00 }
    ], "shortages": [] } }
    """
  expect printed.ends_with(outlook.words().list().join(" "))
  expect not plan_text(example, true).contains("outlook")
}

fn plan_of(request: Str) -> Plan { make_plan(json.decode_strict<Request>(request)) }

test "a branch is sent that much less of what it has on order" {
  plan = plan_of(with_order("2"))
  before = plan_of(example)
  expect plan.transfers.map(move => (move.from, move.to, move.units)) == [("Leeds", "Hull", 1)]
  expect plan.return_lists == before.return_lists and plan.credits == before.credits
  expect plan_text(with_order("2"), false).ends_with("""
      Acme      lapsing  York    alternator  2027-03-25      1  120.00
      Acme      waiting  Leeds   brake-disc  2027-09-01      4  100.00
      Acme      loose    York    spark-plug                  1    2.50

      Supplier  Lapsing  Waiting  Loose  Expired  No credit
      Acme       120.00   100.00   2.50     0.00       0.00

    Still short
      None

    """)
}

test "a branch whose order covers its need is sent nothing, and has nothing left over" {
  plan = plan_of(with_order("3"))
  before = plan_of(example)
  expect plan.transfers == []
  expect plan.return_lists == before.return_lists and plan.credits == before.credits
  expect plan_text(with_order("3"), false).ends_with("""
      Acme      lapsing  York    alternator  2027-03-25      1  120.00
      Acme      waiting  Leeds   brake-disc  2027-09-01      4  100.00
      Acme      loose    York    spark-plug                  1    2.50
      Acme      expired  Leeds   brake-disc                  1   25.00

      Supplier  Lapsing  Waiting  Loose  Expired  No credit
      Acme       120.00   100.00   2.50    25.00       0.00

    Still short
      None

    """)

  as_json = each(false, true)
  expect plan_text(with_order("50"), as_json) == plan_text(with_order("3"), as_json)
}

test "an order of 0 is the same as none" {
  as_json = each(false, true)
  expect plan_text(with_order("0"), as_json) == plan_text(with_next_plan("2027-04-20"), as_json)
}

// Returns a request with Acme's extra allowance in it.
fn with_extra(request: Str, amount: Str) -> Text {
  request.replace(`"allowance_percent"`, "\"extra_allowance\": {amount}, \"allowance_percent\"")
}

test "allowance that's granted for a lapsing pack sends it back" with scenarios {
  printed = """
    Plan for 2027-03-20

    Transfers
      From   To    Part        Units
      Leeds  Hull  brake-disc      3

    Returns to Acme: 410.00 of the 450.00 allowed
      Branch  Part        Return by   Packs  Units    Cost    Fee  Credit
      Leeds   brake-disc  2027-09-01      3      6  150.00  22.50  127.50
      York    alternator  2027-03-25      2      2  240.00  36.00  204.00
      York    spark-plug  2027-12-01      2      8   20.00   0.00   20.00

      Branch  Earned    Used
      Hull    100.00    0.00
      Leeds   150.00  150.00
      York     80.00  260.00

    Credits
      Branch    Cost    Fee  Credit
      Hull      0.00   0.00    0.00
      Leeds   150.00  22.50  127.50
      York    260.00  36.00  224.00

    Left over, with the next plan on 2027-04-20
      Supplier  Reason   Branch  Part        Return by   Units   Cost
      Acme      waiting  Leeds   brake-disc  2027-09-01      2  50.00
      Acme      loose    York    spark-plug                  1   2.50

      Supplier  Lapsing  Waiting  Loose  Expired  No credit
      Acme         0.00    50.00   2.50     0.00       0.00

    Still short
      None

    """
  with_tool(() => {
    expect run_command("", input: with_extra(with_next_plan("2027-04-20"), "120.00"))
      == CommandResult { stdout: printed }
  })
}

test "an extra allowance of 0 is the same as none" {
  request = each(example, april)
  as_json = each(false, true)
  expect plan_text(with_extra(request, "0"), as_json) == plan_text(request, as_json)
}

test "a mistake in an extra allowance is named" with scenarios {
  with_tool(() => {
    expect run_command("", input: with_extra(example, "-1"))
      == refused(`"suppliers[0].extra_allowance": must be at least 0`)
    expect run_command("", input: with_extra(example, "0.001"))
      == refused(`"suppliers[0].extra_allowance": must have at most 2 digits after the point`)
    expect run_command("", input: with_extra(example, "92233720368547758.07"))
      == refused("suppliers[0]: this makes a total too large to count")
  })
}

test "a mistake in the request is named, and no plan is printed" with scenarios {
  with_tool(() => {
    expect run_with(`"minimum": 2`, `"minimun": 2`)
      == refused(`"demand[1]": line 25: minimun isn't allowed here. Did you mean minimum?`)
    expect run_with(`"units": 3`, `"units": -3`) == refused(`"stock[0].units": must be at least 0`)
    expect run_with(`"pack_size": 2`, `"pack_size": 0`)
      == refused(`"parts[1].pack_size": must be at least 1`)
    expect run_with("2.50", "2.505")
      == refused(`"parts[2].unit_cost": must have at most 2 digits after the point`)
    expect run_with("3000.00", "-3000.00") == refused(`"purchases[1].amount": must be at least 0`)
    expect run_with(`"allowance_percent": 5`, `"allowance_percent": 101`)
      == refused(`"suppliers[0].allowance_percent": must be 0 to 100`)
    expect run_with("2026-01-10", "2026-02-30")
      == refused(`"stock[0].received": must be a date, such as 2026-01-02`)
    expect run_with(`["Hull"`, `[" "`) == refused(`"branches[0]": can't be blank`)
    expect run_with(`["Hull"`, `["hull"`) == refused(`purchases[0]: there's no branch named "Hull"`)
  })
}

test "a mistake in an earlier return is named" with scenarios {
  with_tool(() => {
    expect run_command("", input: after_returns([("Bath", "150.00")]))
      == refused(`earlier_returns[0]: there's no branch named "Bath"`)
    expect run_command("", input: after_returns([("York", "1"), ("York", "-1")]))
      == refused(`"earlier_returns[1].amount": must be at least 0`)
    expect run_command("", input: after_returns([(" ", "1")]))
      == refused(`"earlier_returns[0].branch": can't be blank`)
  })
}

test "a mistake in an order is named" with scenarios {
  with_tool(() => {
    expect run_command("", input: with_order("-1"))
      == refused(`"demand[0].on_order": must be at least 0`)
    expect run_command("", input: with_order("1.5"))
      == refused(`"demand[0].on_order": must be a whole number`)
  })
}

test "a next plan that isn't after today is named" with scenarios {
  with_tool(() => {
    expect run_command("", input: with_next_plan("2027-03-20"))
      == refused("next_plan: it must be after today")
  })
}

test "a file that's missing ends the tool with 2" with scenarios {
  with_tool(() => {
    expect run_command("x")
      == CommandResult { exit_code: 2, stderr: "parts-return: \"x\": no such file or folder\n" }
  })
}

// Changes one byte of a valid input, or truncates the input there.
test "damaged input doesn't crash or hang the program" (position: u16, new_byte: u8?) {
  var input = copy example.bytes
  index = Int(position) % input.size
  if new_byte is some(byte) { input[index] = byte } else { input.truncate(index) }
  _ = tasks.isolated(limits: tasks.Limits { cpu: :total(1s), memory: 1 << 28 }, () => {
    _ = plan_text(input, false) catch _ {}
  })
}

test "a reader that goes away ends the tool with 141" with scenarios {
  with_tool(() => {
    process = start_command("march.json")
    process.close_output()
    expect process.wait_for_exit(1m) == 141
  })
}

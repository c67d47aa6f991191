# Parts Return Allowance

Shares suppliers' limited allowances for returning unsold car parts among a distributor's branches. It's a library, with a small command that drives it.

1. **Transfers.** Each branch needs its minimum stock plus what it expects to sell, and what it has on order counts toward that. Its surplus goes first to branches that are short.
2. **Earned allowance.** A branch earns the supplier's percentage of what it bought. It spends that, less what it has already returned in the period, on whole packs of its remaining surplus, starting with those whose last day is soonest. All branches' packs are taken together, and each has to fit in what's left of the allowance too. A part that costs 0.00 or has a 100% fee never goes back.
3. **The pool.** What then remains of the allowance, with any extra that the supplier granted, is pooled, and spent on any branch's packs in the same order.
4. **Credit.** A branch is credited with the cost of its returns, less the restocking fee.
5. **Outlook.** If the request says when the next plan will be, the plan also says what it leaves behind, why, and what's still short.

NOTES.md has the finer rules.

## The command
    stet build src/parts-return/main.stet -o tmp/parts-return
    tmp/parts-return examples/march.json
    tmp/parts-return --json < examples/march.json

The first prints the plan below, and the second prints it as JSON. Hull has nothing to return, so its allowance helps York to return an alternator that has five days left.

    Plan for 2027-03-20

    Transfers
      From   To    Part        Units
      Leeds  Hull  brake-disc      3

    Returns to Acme: 290.00 of the 330.00 allowed
      Branch  Part        Return by   Packs  Units    Cost    Fee  Credit
      Leeds   brake-disc  2027-09-01      3      6  150.00  22.50  127.50
      York    alternator  2027-03-25      1      1  120.00  18.00  102.00
      York    spark-plug  2027-12-01      2      8   20.00   0.00   20.00

      Branch  Earned    Used
      Hull    100.00    0.00
      Leeds   150.00  150.00
      York     80.00  140.00

    Credits
      Branch    Cost    Fee  Credit
      Hull      0.00   0.00    0.00
      Leeds   150.00  22.50  127.50
      York    140.00  18.00  122.00

For a transfer, pick the oldest units on the shelf. Then for a return, pick the oldest units that will be inside their window on the day that they go back.

`Return by` is a pack's *last day*. A branch's spare packs are counted off from its newest unit, and a pack's last day is its oldest unit's, so the units that a branch keeps anyway never make a pack urgent. The same day decides which branch sends a pack and which packs get the allowance, and is the one in the outlook.

It exits with 1 if the request is wrong, 2 if the command line is wrong or the file can't be read, and 3 if the output was lost.

## A second plan in a period
A plan knows only what its request says, so tell it what has already gone back. Otherwise it spends the allowance again.

1. Keep all of the period's `purchases` and `extra_allowance`, and add any that's new.
2. Bring `today`, `stock` and `demand` up to date, including what's on order or on the road between branches.
3. Add a row to `earlier_returns` for what each branch has sent back to each supplier. The amount is the cost before the fee, which is the branch's `Used` in the earlier plan, and not its credit. Keep these rows for every later plan in the period.

examples/april.json follows the plan above. Leeds has since bought 800.00 more, and the request has:

    "earlier_returns": [
      {"branch": "Leeds", "supplier": "Acme", "amount": 150.00},
      {"branch": "York", "supplier": "Acme", "amount": 140.00}
    ]

Its plan's section for Acme is below. The allowance and `Earned` are the whole period's, while `Used` and the credits count this plan alone. With `--json`, every list and share has `earlier`, which is 0.00 if there's none.

    Returns to Acme: 50.00 of the 370.00 allowed, after 290.00 earlier
      Branch  Part        Return by   Packs  Units   Cost   Fee  Credit
      Leeds   brake-disc  2027-09-01      1      2  50.00  7.50   42.50

      Branch  Earned  Earlier   Used
      Hull    100.00     0.00   0.00
      Leeds   190.00   150.00  50.00
      York     80.00   140.00   0.00

## Entering an order
When a branch orders a part, put the units in `on_order` on its row of `demand`, and not in `stock`. Otherwise the next plan will send them from another branch, or say to order them again. A branch has one row for a part, so add up its open orders. If Hull orders 2 brake discs, its row in examples/march.json becomes:

    {"branch": "Hull", "part": "brake-disc", "expected_sales": 2, "minimum": 1, "on_order": 2}

Leeds then sends Hull 1 disc, where it sent 3.

**When units arrive, add them to `stock` and take them out of `on_order`,** or they'll be counted twice. Take them out if the order is canceled, too. An order has no date, and earns no allowance until it's listed in `purchases`.

An order counts toward the branch's minimum first, and then its expected sales, so the branch is short of that much less. If it has stock as well, it can spare more of that, but its minimum always stays on the shelf. Say that it holds 10, with a minimum of 2 and expected sales of 5. It can spare 3 with nothing on order, 7 with 4 on order, and 8 with 5 or more.

## Entering a transfer
**`received` is always the day of the supplier's delivery,** even for units that came from another branch. A transfer doesn't restart the return window, so send each unit's delivery date along with it. If the receiver enters the day that the transfer came, a plan may return units that have expired.

**A transfer that's on the road goes in the receiver's `on_order`, and in nobody's `stock`.** Otherwise the next plan will send the units again, or say to order them. When they arrive, move them from `on_order` to the receiver's `stock`, under their delivery date.

A request can't show either mistake, so neither is refused.

## Reading the outlook
Add `"next_plan": "2027-04-20"` to examples/march.json. The plan is the same, and then goes on:

    Left over, with the next plan on 2027-04-20
      Supplier  Reason   Branch  Part        Return by   Units    Cost
      Acme      lapsing  York    alternator  2027-03-25      1  120.00
      Acme      waiting  Leeds   brake-disc  2027-09-01      2   50.00
      Acme      loose    York    spark-plug                  1    2.50

      Supplier  Lapsing  Waiting  Loose  Expired  No credit
      Acme       120.00    50.00   2.50     0.00       0.00

    Still short
      None

A leftover is what a branch holds after the transfers and returns, above its minimum plus the expected sales that its orders don't cover. A branch keeps its oldest units, so these are its newest. Those inside their window are counted off into packs from the newest, and a pack's last day is its oldest unit's.

| Reason | What the units are | What to do |
|-|-|-|
| `lapsing` | In a pack whose last day is before the next plan | Ask the supplier for more allowance, in time for `Return by`, and enter the grant as below |
| `waiting` | In a pack whose last day is the next plan's or later | Nothing yet. They'll be eligible then, but will still need allowance |
| `loose` | Inside their window, but too few for a pack | Sell them, or write them off |
| `expired` | Past their window | The same |
| `no_credit` | Of a part that costs 0.00 or has a 100% fee, whatever their age | The same, unless the price or the fee is a mistake |

`Return by` is the earliest last day of the line's packs. Costs are before any fee, as an allowance is. Here York's second alternator will lapse on March 25, as it costs 120.00 and only 40.00 of the allowance is left.

`Still short` is what to order. Its `Units` are what a branch lacks of its minimum plus its expected sales after the transfers and what's already on order, and `Below minimum` is how many of those it needs just to reach its minimum.

With `--json`, the plan ends with `outlook`, which has `next_plan`, `leftovers`, `totals` and `shortages`. A line with no packs has no `return_by`. src/plan.stet gives the fields, and the order of the lines.

## Entering a grant
When a supplier grants more allowance, add the amount to its `extra_allowance` and plan again. Leave `allowance_percent` as it is, since branches would spend a higher percentage on their own packs, even those that can wait. The outlook above has 120.00 lapsing. If Acme grants that, its row in examples/march.json becomes:

    {"name": "Acme", "allowance_percent": 5, "return_window_days": 365, "restocking_fee_percent": 15,
     "extra_allowance": 120.00}

The plan then returns 410.00 of the 450.00 allowed, with both of York's alternators, and the credits come to 351.50. No branch earns any of the extra, so it goes to the most urgent packs through the pool.

**Keep the extra in every later request of the period,** and add any further grant to it. Earlier returns count against the whole allowance, so without it they'd use up what the branches earned. If the first plan has already been carried out, follow the steps for a second plan too.

A grant of a supplier's whole `lapsing` total leaves nothing of theirs lapsing, provided that no branch's earlier returns are more than it earned. If one's are, as after it has used the pool or an earlier grant, other branches may have earnings that the allowance no longer covers. Their packs then get the new grant first, so check the new plan's outlook.

## The request
A request is a JSON object, as in examples/march.json. Fields in brackets may be left out.

| Field | What it holds |
|-|-|
| `today` | The day of the plan, such as `"2027-03-20"` |
| [`next_plan`] | The day of the next plan, which has to be after `today`. It asks for an outlook |
| `branches` | Every branch's name |
| `suppliers` | `name`, `allowance_percent`, `return_window_days`, [`restocking_fee_percent`, or 0], and the money granted for the period on top of the percentage, [`extra_allowance`, or 0.00] |
| `parts` | `number`, `supplier`, `unit_cost`, `pack_size`, and to replace the supplier's, [`return_window_days`] and [`restocking_fee_percent`] |
| `purchases` | `branch`, `supplier`, and the `amount` bought in the period that the allowance covers |
| [`earlier_returns`, or none] | `branch`, `supplier`, and the `amount` already returned in that period, at cost before any fee |
| `stock` | `branch`, `part`, `units`, and the day that they were `received` from the supplier, at whichever branch |
| `demand` | `branch`, `part`, [`expected_sales`, or 0], [`minimum`, or 0], and the units that are ordered or on the road from another branch, [`on_order`, or 0] |

Money has up to two decimal places, and a percentage up to four. Three million rows of stock take about 5 seconds and 1.5 GB, or with an outlook, 11 seconds and 2 GB.

## The library
Add it to your project with `stet add DIR scope/parts_return`, where DIR is this folder and the scope is a name of your choice. Then write `import scope/parts_return`.

`make_plan(request)` in parts_return.stet takes a `Request` (src/request.stet) and returns a `Plan` (src/plan.stet), or fails with a `Refusal` that names the row at fault. For a `next_plan` that isn't after today, its `list` is `next_plan` and its reason is `not_after_today`. It uses no files and no clock. A request's types rule out blank names and numbers out of range, so building a row from one panics: check outside data first, or read it with `json.decode_strict<Request>`. examples/library.stet is a whole program that calls it.

## What's proved, and what's tested
These are proved of `make_plan`, for every request, in terms of the request's own rows. src/rules.stet states the rules, and src/rows.stet says what the rows mean.

A branch's *surplus* is its stock beyond its minimum and the expected sales that its orders don't cover. It's *short* of whatever its stock and its orders together lack of its minimum plus its expected sales. Its *eligible* packs are the whole packs of surplus that are inside their window after the transfers. A part that costs 0.00 or has a 100% fee has none.

- **Refusals.** A `Request` is refused just when it has an unknown or repeated name, a repeated row of demand, a date that NOTES.md rules out, or a total that's too large.
- **Allowances.** Each supplier has one return list, which never costs more than what the request's earlier returns have left of its percentage of the purchases plus its extra allowance. If they've left nothing, the list has no lines. The list's `allowance`, `earlier` and `used` are right, and so is what each branch earned, returned earlier and used. No branch earns any of the extra.
- **Packs.** A line is for whole packs of one of that supplier's parts, from a listed branch. Its credit is its cost less the fee, to the cent. No line is for a part that costs 0.00 or has a 100% fee.
- **Minimums.** Transfers and returns together never take a branch's shelf below its minimum, whatever it has on order. They also leave it the expected sales that its orders don't cover.
- **Orders.** A branch is never sent, or told to order, more in all than it's short of. All that it sends, returns and has left over is on its shelf, and above its minimum.
- **Transfers.** A transfer moves a listed part from one listed branch to another. No branch is sent more than it's short of, and none is left short while another has a surplus. No part goes back while a branch is still short of it.
- **Windows.** A branch returns only units that are inside their window, and that it hasn't sent away. Of each part, it returns its most urgent packs, each under its last day, and that day is never before today.
- **One last day.** For each part that brings credit, the packs that a branch returns with a date on or after the next plan, and those that are `waiting`, are just as many as could wait until then if it returned none.
- **Earned allowance.** An eligible pack stays behind only if it doesn't fit in what the plan leaves of the allowance. Nor does it fit in what the plan leaves of its branch's earnings, unless it was crowded out (see below).
- **Urgency.** A branch's earnings go to its most urgent packs first: an eligible pack stays behind only if it doesn't fit in them after the branch's returns that are at least as urgent, or if it was crowded out by returns that are at least as urgent. A less urgent pack goes back in its place only if that's cheaper, or is another branch's and within that branch's remaining earnings.
- **Credits.** Each branch has one credit, which is the total of its lines on all of the lists.
- **Surplus.** A plan has an outlook just when its request has a `next_plan`. What a branch sends, returns and has left over of a part then adds up to exactly its surplus, so nothing that it needs is called left over.
- **Leftovers.** Each branch, part and reason with any units has one line, with the right supplier, units, cost and date, and there are no other lines. As many packs are waiting as will be eligible on the day of the next plan, if stock and demand stay as the plan leaves them. Each supplier has one row of totals, which adds up its lines.
- **Shortages.** Each branch and part that's still short after the transfers has one line, with the right supplier and amounts, and there are no other lines.

A pack is *crowded out* when the returns that branches make within their own earnings leave no room for it in the allowance. That can only happen if some branch had already returned more than it earned.

Urgency goes by a pack's last day. That doesn't mean that as little as possible lapses: a pack that could wait still goes ahead of one that's `lapsing` if it's another branch's and fits in that branch's earnings, or if it fits where the other doesn't.

A plan doesn't show which packs the pool paid for. So two more rules about a pack that stays behind are proved only of the sharing step (src/sharing.stet), and the whole plan is only tested against a model:
- Before anything was pooled, it was too dear for what was left of its branch's earnings, or of the allowance.
- All that the pool spent on less urgent packs comes to less than its cost.

**Where the proofs stop.** They begin at a `Request` and end at a `Plan`, and cover only calls that return. That the library never crashes isn't proved: arithmetic is checked for overflow as it runs, and a request whose totals could overflow is refused.

**Only tested:**
- which branches send and receive first, including that packs are sent in order of their last days, that minimums are restored before demand is met, and how orders change a branch's turn
- that a branch that picks its units as above can return every pack on any day up to its `Return by`
- that a grant of a supplier's whole `lapsing` total leaves nothing lapsing, if no branch has returned more than it earned
- that prices, fees and earlier returns make no difference to the transfers
- that giving `next_plan` changes no transfer, return or credit
- that a plan that's really made on the day of the next plan, with allowance to spare, returns as many packs as were waiting
- the order among packs that have the same date
- the order of a plan's lists, including the outlook's, and that the order of a request's rows makes no difference
- which row and reason a refusal names
- the command: reading JSON, which is where unknown fields, blank names and numbers out of range are refused, and all that's printed

src/model.tests checks random requests against the rules, and against a model that moves one unit at a time and has its own calendar. It checks the outlook and which branches send and receive first, too, and that several plans in a period stay within one allowance. Most of the requests have orders, and it checks that ordering what's still short leaves nothing to send or order. The requests' windows cross the ends of months and years, and leap days. It also looks for crashes with numbers that nearly fill 64 bits. test/large.py carries out the built program's plan for 200,000 rows of stock, and checks its transfers, dates, fees, shares, credits and outlook, and then grants what's lapsing. test/caller.sh adds the library to another project, and calls it from there.

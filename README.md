# Parts Return Allowance

A distributor of car parts may send unsold stock back to a supplier, but only up to a small percentage of what it bought, and every branch wants to clear its own shelves. This program shares that limit among the branches. It first moves stock to the branches that could still sell it. Then it chooses what to send back, starting with the parts that will soon be too old to return, and works out each branch's credit.

It's a library, with a small command that drives it. You give it a *request*, which describes your purchases, stock and demand, and it answers with a *plan*.

## Make a plan
Build the command, and run it on the request in examples/march.json:

    stet build src/parts-return/main.stet -o tmp/parts-return
    tmp/parts-return examples/march.json

It prints this plan:

    Plan for 2027-03-20

    Transfers
      From   To    Part        Units
      Leeds  Hull  brake-disc      3

    Returns to Acme: 290.00 of the 330.00 allowed
      Branch  Part        Return by   Packs  Units    Cost    Fee  Credit
      Leeds   brake-disc  2027-09-01      3      6  150.00  22.50  127.50
      York    alternator  2027-03-25      1      1  120.00  18.00  102.00
      York    spark-plug  2027-12-01      2      8   20.00   0.00   20.00

      Branch  Earned    Used
      Hull    100.00    0.00
      Leeds   150.00  150.00
      York     80.00  140.00

    Credits
      Branch    Cost    Fee  Credit
      Hull      0.00   0.00    0.00
      Leeds   150.00  22.50  127.50
      York    140.00  18.00  122.00

Leeds sends Hull the three brake discs that Hull needs, and returns six more to the supplier, Acme. Hull has nothing to return, so its part of the limit helps York to return an alternator that has five days left.

The option `--json` prints the plan as JSON. If you name no file, the command reads the request from standard input. It exits with 1 if the request is wrong, with 2 if the command line is wrong or the file can't be read, and with 3 if the output was lost.

## Write a request
A request is a JSON object with these fields, as in examples/march.json. Those in brackets may be left out.

| Field | What it holds |
|-|-|
| `today` | The day of the plan, such as `"2027-03-20"` |
| [`next_plan`] | The day when you'll next plan, which has to be after `today` |
| `branches` | Every branch's name |
| `suppliers` | Each supplier's `name`, `allowance_percent`, `return_window_days`, [`restocking_fee_percent`, or 0], and any money that it has granted on top of the percentage, [`extra_allowance`, or 0.00] |
| `parts` | Each part's `number`, `supplier`, `unit_cost` and `pack_size`, and to replace the supplier's, [`return_window_days`] and [`restocking_fee_percent`] |
| `purchases` | The `branch`, the `supplier`, and the `amount` bought in the period that the percentage covers |
| [`earlier_returns`, or none] | The `branch`, the `supplier`, and the `amount` already returned in that period, at cost before any fee |
| `stock` | The `branch`, the `part`, the `units`, and the day that they were `received` from the supplier |
| `demand` | The `branch`, the `part`, [`expected_sales`, or 0], the stock that it must keep, [`minimum`, or 0], and the units that are on their way to it, [`on_order`, or 0] |

Money has up to two decimal places, and a percentage has up to four. An amount may be in quotes, so `"2000.00"` is the same as `2000.00`. If a request has a mistake, such as a misspelled name or field, the command says where it is and prints no plan. NOTES.md lists those mistakes, and the finer rules, such as how ties are broken.

Three million rows of stock take about 5 seconds and 1.5 GB, or with a `next_plan`, 11 seconds and 2 GB.

## How a plan is made
**First, stock is moved between branches.** A branch *needs* its minimum of a part plus what it expects to sell. It's *short* of whatever its stock and its orders together lack of that. Its *surplus* is the stock that it holds beyond its minimum, and beyond the expected sales that its orders don't cover. Surplus goes to the branches that are short before any of it goes back.

**Next, the remaining surplus is made up into packs.** A unit can go back until the end of its *window*, which is the day that it was received plus `return_window_days`, including that day. A branch's *eligible* packs are the whole packs of its remaining surplus that are inside their window. A part that costs 0.00 or has a 100% fee would bring no credit, so it has no eligible packs.

A branch keeps its oldest units, so its packs are counted off from its newest. A pack's *last day* is the end of its oldest unit's window, and the tables show it as `Return by`. The sooner that day is, the more *urgent* the pack. The same day decides which branch sends a pack to another.

**Then each supplier's allowance is shared.** The *allowance* is the supplier's percentage of all that was bought in the period, plus any extra that it granted. It's measured at cost, before any fee. A branch's *earnings* are the same percentage of its own purchases. Earlier returns use up both the allowance and their own branch's earnings.

1. All branches' eligible packs are taken in order of urgency. A pack goes back on its branch's earnings if it fits both in what's left of them and in what's left of the allowance.
2. What then remains of the allowance is the *pool*. It's spent on any branch's packs, in the same order.

This doesn't always save as many packs as possible. A pack that could wait goes ahead of a more urgent one if it's another branch's and fits in that branch's earnings, or if it fits where the other doesn't.

**Last, each branch is credited** with the cost of its returns, less the restocking fee.

## Pick the units
For a transfer, pick the oldest units on the shelf. Then for a return, pick the oldest units that will be inside their window on the day that they go back.

## See what's left over
If a request has a `next_plan`, the plan ends with an *outlook*, which says what the plan leaves behind and why. Add `"next_plan": "2027-04-20"` to examples/march.json. The plan is the same, and then goes on:

    Left over, with the next plan on 2027-04-20
      Supplier  Reason   Branch  Part        Return by   Units    Cost
      Acme      lapsing  York    alternator  2027-03-25      1  120.00
      Acme      waiting  Leeds   brake-disc  2027-09-01      2   50.00
      Acme      loose    York    spark-plug                  1    2.50

      Supplier  Lapsing  Waiting  Loose  Expired  No credit
      Acme       120.00    50.00   2.50     0.00       0.00

    Still short
      None

A *leftover* is surplus that's neither sent nor returned. Each has one of these reasons.

| Reason | What the units are | What to do |
|-|-|-|
| `lapsing` | They're in a pack whose last day is before the next plan. | Ask the supplier for more allowance in time for `Return by`, and enter the grant as below. |
| `waiting` | They're in a pack whose last day is the next plan's or later. | Do nothing yet. They'll be eligible then, but will still need allowance. |
| `loose` | They're inside their window, but too few for a pack. | Sell them, or write them off. |
| `expired` | They're past their window. | Sell them, or write them off. |
| `no_credit` | Their part would bring no credit, whatever their age. | Do the same, unless the price or the fee is a mistake. |

Here `Return by` is the earliest last day of the line's packs, and costs are before any fee. York's second alternator will lapse on March 25, as it costs 120.00 and only 40.00 of the allowance is left.

`Still short` is what to order. Its `Units` are what a branch is short of after the transfers, and `Below minimum` is how many of those it needs just to reach its minimum.

With `--json`, the plan ends with `outlook`, which has `next_plan`, `leftovers`, `totals` and `shortages`. A line with no packs has no `return_by`. src/plan.stet gives the fields, and the order of the lines.

## Keep the request up to date
### A second plan in a period
A plan knows only what its request says, so tell it what has already gone back. Otherwise it spends the allowance again.

1. Keep all of the period's `purchases` and `extra_allowance`, and add any that's new.
2. Bring `today`, `stock` and `demand` up to date, including what's on order or on the road between branches.
3. Add a row to `earlier_returns` for what each branch has sent back to each supplier. The amount is the cost before the fee, which is the branch's `Used` in the earlier plan, and not its credit. Keep these rows for every later plan in the period.

examples/april.json follows the plan above. Leeds has since bought 800.00 more, and the request has:

    "earlier_returns": [
      {"branch": "Leeds", "supplier": "Acme", "amount": 150.00},
      {"branch": "York", "supplier": "Acme", "amount": 140.00}
    ]

Its plan's section for Acme is below. The allowance and `Earned` are the whole period's, while `Used` and the credits count this plan alone. With `--json`, every list and share has `earlier`, which is 0.00 if there's none.

    Returns to Acme: 50.00 of the 370.00 allowed, after 290.00 earlier
      Branch  Part        Return by   Packs  Units   Cost   Fee  Credit
      Leeds   brake-disc  2027-09-01      1      2  50.00  7.50   42.50

      Branch  Earned  Earlier   Used
      Hull    100.00     0.00   0.00
      Leeds   190.00   150.00  50.00
      York     80.00   140.00   0.00

### An order
When a branch orders a part, put the units in `on_order` on its row of `demand`, and not in `stock`. Otherwise the next plan will send them from another branch, or say to order them again. A branch has one row for a part, so add up its open orders. If Hull orders 2 brake discs, its row in examples/march.json becomes:

    {"branch": "Hull", "part": "brake-disc", "expected_sales": 2, "minimum": 1, "on_order": 2}

Leeds then sends Hull 1 disc, where it sent 3.

**When units arrive, add them to `stock` and take them out of `on_order`,** or they'll be counted twice. Take them out if the order is canceled, too. An order has no date, and earns no allowance until it's listed in `purchases`.

An order counts toward the branch's minimum first, and then its expected sales. A branch whose orders cover its need is sent nothing, even if its shelf is empty, and other branches may then return that part. A plan doesn't show where it relies on an order.

If the branch has stock as well, it can spare more of that, but its minimum always stays on the shelf. Say that it holds 10, with a minimum of 2 and expected sales of 5. It can spare 3 with nothing on order, 7 with 4 on order, and 8 with 5 or more.

### A transfer
**`received` is always the day of the supplier's delivery,** even for units that came from another branch. A transfer doesn't restart the window, so send each unit's delivery date along with it. If the receiver enters the day that the transfer came, a plan may return units that have expired.

**A transfer that's on the road goes in the receiver's `on_order`, and in nobody's `stock`.** Otherwise the next plan will send the units again, or say to order them. When they arrive, move them from `on_order` to the receiver's `stock`, under their delivery date.

A request can't show either mistake, so neither is refused.

### A grant
When a supplier grants more allowance, add the amount to its `extra_allowance` and plan again. Leave `allowance_percent` as it is, since branches would spend a higher percentage on their own packs, even those that can wait. The outlook above has 120.00 lapsing. If Acme grants that, its row in examples/march.json becomes:

    {"name": "Acme", "allowance_percent": 5, "return_window_days": 365, "restocking_fee_percent": 15,
     "extra_allowance": 120.00}

The plan then returns 410.00 of the 450.00 allowed, with both of York's alternators, and the credits come to 351.50. No branch earns any of the extra, so it goes to the most urgent packs through the pool.

**Keep the extra in every later request of the period,** and add any further grant to it. Earlier returns count against the whole allowance, so without it they'd use up what the branches earned. If the first plan has already been carried out, follow the steps for a second plan too.

A grant of a supplier's whole `lapsing` total leaves nothing of theirs lapsing, provided that no branch's earlier returns are more than it earned. If one's are, as after it has used the pool or an earlier grant, other branches may have earnings that the allowance no longer covers. Their packs then get the new grant first, so check the new plan's outlook.

## Call the library
Add it to your project with `stet add DIR scope/parts_return`, where DIR is this folder and the scope is a name of your choice. Then write `import scope/parts_return`. examples/library.stet is a whole program that calls it.

`make_plan(request)` in parts_return.stet takes a `Request` (src/request.stet) and returns a `Plan` (src/plan.stet). It uses no files and no clock. If the request is wrong, it fails with a `Refusal` (src/refusals.stet) that names the row at fault. For a `next_plan` that isn't after today, the refusal's `list` is `next_plan` and its reason is `not_after_today`.

A request's types rule out blank names and numbers out of range, so building a row from one panics. Check outside data first, or read it with `json.decode_strict<Request>`.

## What's proved
These are proved of `make_plan`, for every request. src/rules.stet and the files in src/rules/ state them exactly.

### Nothing that a branch needs is given up
- Transfers and returns together never take a branch's shelf below its minimum, whatever it has on order. They also leave it the expected sales that its orders don't cover.
- A transfer moves a listed part between two listed branches. No branch is left short while another has a surplus, and no part goes back while a branch is still short of it.
- A branch is never sent, or told to order, more in all than it's short of.

### Every return is one that the supplier allows
- Each supplier has one return list, which never costs more than earlier returns have left of the allowance. If they've left nothing, the list has no lines.
- A line is from a listed branch. It's for whole packs of one of that supplier's parts, and never of a part that would bring no credit.
- A branch returns only units that are inside their window, and that it hasn't sent away. Of each part, it returns its most urgent packs, each under its last day, and that day is never before today.
- The amounts on each list are right to the cent, and so are what each branch earned and used. Each branch has one credit, which is the total of its lines.

### Urgent packs come first
- An eligible pack stays behind only if it doesn't fit in what the plan leaves of the allowance.
- Nor does it fit in its branch's earnings, after that branch's earlier returns and its packs in this plan that are at least as urgent. There's one exception. If some branch had already returned more than it earned, packs that are at least as urgent, and within their own branches' earnings, may leave no room for it in the allowance.
- A less urgent pack goes back in its place only if that's cheaper, or is another branch's and within that branch's remaining earnings.

### The outlook is true
- A plan has an outlook just when its request has a `next_plan`. What a branch sends, returns and has left over of a part then adds up to exactly its surplus.
- A branch has one line for each part and reason that it has leftovers of, and one for each part that it's still short of. Those lines are right, and there are no others. Each supplier's totals add up its leftovers.
- As many packs are `waiting` as will be eligible on the day of the next plan, if stock and demand stay as the plan leaves them.
- For each part that brings credit, a branch's `waiting` packs and those that it returns with a date on or after the next plan are together just as many as could wait until then if it returned none.

### Where the proofs stop
A `Request` is proved to be refused just when it has an unknown or repeated name, a repeated row of demand, a date that NOTES.md rules out, or a total that's too large. The proofs begin at a `Request` and end at a `Plan`, and they cover only calls that return. That the library never crashes isn't proved, though its arithmetic is checked for overflow as it runs.

A plan doesn't show which packs the pool paid for, so two more rules about a pack that stays behind are proved only of the sharing step (src/sharing.stet). Before anything was pooled, the pack was too dear for what was left of its branch's earnings, or of the allowance. And all that the pool spent on less urgent packs comes to less than its cost.

## What's only tested
- Branches send and receive in the order that NOTES.md gives, and packs with the same last day go back in the order that it gives.
- A whole plan keeps those last two rules about the pool.
- A branch that picks its units as above can return every pack on any day up to its `Return by`.
- A grant of a supplier's whole `lapsing` total leaves nothing lapsing, if no branch has returned more than it earned.
- Prices, fees and earlier returns make no difference to the transfers, and giving `next_plan` changes no transfer, return or credit.
- A plan that's really made on the day of the next plan, with allowance to spare, returns as many packs as were waiting.
- A plan's lists are in the order that src/plan.stet gives, and the order of a request's rows makes no difference.
- A refusal names the right row and reason.
- The command reads JSON and prints plans as this page says. That includes refusing unknown fields, blank names and numbers out of range.

The tests in src/model/ compare the plans for random requests with a slow model that moves one unit at a time and has its own calendar. They also look for crashes with numbers that nearly fill 64 bits. test/large.py carries out and checks the built command's plan for 200,000 rows of stock, and test/caller.sh calls the library from another project. To run the proofs and all of the tests:

    stet prove --thorough
    stet test --thorough --scripts

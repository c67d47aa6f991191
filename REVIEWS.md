# Reviews

## 2027-01-09, at 4458029
**No bug found.** Four cases that the rules allow could still hurt a user, and are listed for the owner.

### What was tried
- 20,000 random requests through the built command, with orders, earlier returns, ties and dates at the edges of windows, against a new model that moves one unit at a time. What each branch sends and receives, the returns, the credits, the leftovers and the shortages all matched, and the tables agreed with the JSON. Shuffling the rows and dropping `next_plan` changed none of the transfers, returns or credits.
- Each of those plans was carried out, and then made again: on the same day (nothing moves), after ordering what was short (nothing is short), and on the day of the next plan with allowance to spare (as many packs go back as were waiting).
- The same requests with numbers near 64 bits. Each was planned or refused as too large, and none crashed.
- Odd numbers, dates and names, nulls, repeated and misspelled fields, other encodings, a file cut short or doubled, the command's own output as input, and a full disk. Each was read rightly, or failed with an error. The library was also called from another project.
- 200,000 branches, 100,000 suppliers or 500,000 parts took under 5 s each. Three million rows of stock and a million of demand, with an outlook, took 11 to 20 s and up to 2.4 GB. One shelf with 200,000 delivery dates, newest first, took 25 s, but that's five centuries of deliveries.

### For the owner to decide
In each case, today is 2027-03-20 and `next_plan` is 2027-04-20. Acme allows 5%, with a window of 365 days and no fee. Belts and pumps cost 100.00, in packs of one.

1. **Allowance that's obtained for a lapsing pack can go to a waiting one.** York has a pump received on 2026-03-26. It has two belts, received on 2026-03-25 and 2026-09-01, and a minimum of 1 belt. With no purchases, the outlook calls the pump `lapsing` and a belt `waiting` until 2027-09-01, so the buyer asks for 100.00 of allowance. With that (purchases of 2,000.00), the plan returns a belt, dated 2027-03-25, and the pump still lapses. Returning the pump now and a belt on April's allowance would have saved 100.00. README.md says that a return list dates packs by the oldest units and an outlook by the newest, but not that this can cost a return. *Should stock that a branch keeps anyway make its spare packs urgent?*
2. **Nothing says how to enter transferred stock in the next plan.** York sends Hull 2 belts received on 2025-01-10, long past their window. On 2027-04-20 Hull no longer expects to sell them, and has bought 4,000.00. If its row says that they were `received` on 2027-03-22, when they came from York, the plan returns both for 200.00, by 2028-03-21. With the first date they're `expired`. And while they're on the road, in neither branch's `stock`, a plan tells Hull to order 2. *Should README.md say to keep the supplier's delivery date, and how to enter a transfer that hasn't arrived?*
3. **An order that's late, or that's been left in by mistake, empties shelves with no sign of it.** Hull has no belts, a minimum of 2, and 2 on order. York holds 3 and bought 6,000.00. York returns all 3, Hull is sent none, and `Still short` says `None`. Or York holds 5 that came yesterday, expects to sell 5, bought 10,000.00, and still has those 5 in `on_order`: it returns all 5, and nothing is short. The ticket asks for this, and README.md warns of the second case. *Should a plan show where it relies on an order?*
4. **An order never frees a branch's minimum,** which is the open question in NOTES.md. York holds 10 belts, with a minimum of 2 and expected sales of 5, and bought 40,000.00. With 5, 6 or 50 on order it returns 8, and the other 2 are on no leftover line, even though the delivery will replace them. This keeps SPEC.md's guarantee. *Is it what the ticket meant?*

## 2027-01-09, a second review, at e88f441
**No bug found.** This looked where the review above didn't. Three more cases that the rules allow are listed for the owner.

### What was tried
- A year of monthly plans for each of 3,000 random distributors, made as README.md says, with every unit tracked through transfers, returns, orders and sales. No year went over its allowance, no plan took a shelf below its minimum, and every pack that was picked had its line's date.
- Their first requests with one thing changed: all dates moved (to around the years 4, 1900, 1970, 2038, 2100 and 9997), rows split into single units and rows of 0, and an unrelated distributor added. The plans were the same.
- 60,000 requests with a changed byte, a respelled number, escaped names or shuffled fields, against a separate reader. None crashed or was misread. An amount in quotes, such as `"2000.00"`, is accepted, which README.md doesn't mention.
- The command with links, named and non-blocking pipes, a slow writer and reader, closed streams, odd file names and options, and another locale and time zone. Each gave the same plan, or an error with the right exit code.
- 300,000 rows of stock with one thing changed: all ties, a million times the units, long or non-Latin names, ten years of dates, or a fault in the last row. Each took 2.2 s or less.
- From another project: eight plans at once, and requests and plans written as JSON and read back. All agreed.

### For the owner to decide
Today is 2027-03-20 and `next_plan` is 2027-04-20. In cases 6 and 7, Acme and its belts are as above.

5. **Extra allowance can't be entered for the packs that it was granted for, and more of it can bring less credit.** For examples/march.json, the outlook says to ask for allowance for York's lapsing alternator, at 120.00. A request has no field for a grant, so the buyer raises `allowance_percent` to 6.8182, which makes 450.00. Leeds's share of that goes to brake discs that could wait until September, 110.00 is unused, and the alternator still lapses. The credits come to 292.00, where a smaller grant (6.2122, or 410.00) returns the alternator and brings 351.50. Unlike case 1, this comes from a branch's own packs going before the pool. Of 2,409 random requests that were given their whole `lapsing` total in this way, 2,053 still had something lapsing, and 26 had more than before. *Should a request be able to add an amount straight to a supplier's pool?*
6. **When packs tie, the branch whose name comes first takes the whole pool.** Hull and York each hold 10 belts received on 2026-03-26. Hull bought nothing, York 2,000.00 and Leeds 18,000.00. Hull is credited 900.00 and York 100.00, and York's other 9 lapse. The total is the best possible, and NOTES.md gives the rule. But branches that got one shipment on one day will tie every time, and the same one always wins. *Should tied branches share the pool?*
7. **Scarce stock tops up a well-stocked branch while another has none.** York can spare 5 belts. Hull holds 15, with a minimum of 20 and no expected sales. Leeds holds none, with a minimum of 2 and expected sales of 1. Hull gets all 5, as its shortfall is the largest, so the only branch that expects a sale has nothing to sell. The outlook does list Leeds as short. *Should an empty shelf come first?*

## The owner's answers
All seven cases are settled. For 1, a pack now has one last day. For 2, README.md says how to enter a transfer. For 5, a supplier may have `extra_allowance`. Cases 3, 4, 6 and 7 stay as built.

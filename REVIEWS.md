# Reviews

## 2027-01-09, at 4458029
**No bug found.** Four cases that the rules allow could still hurt a user, and are listed for the owner.

### What was tried
- 20,000 random requests through the built command, with orders, earlier returns, ties and dates at the edges of windows, against a new model that moves one unit at a time. What each branch sends and receives, the returns, the credits, the leftovers and the shortages all matched, and the tables agreed with the JSON. Shuffling the rows and dropping `next_plan` changed none of the transfers, returns or credits.
- Each of those plans was carried out, and then made again: on the same day (nothing moves), after ordering what was short (nothing is short), and on the day of the next plan with allowance to spare (as many packs go back as were waiting).
- The same requests with numbers near 64 bits. Each was planned or refused as too large, and none crashed.
- Odd numbers, dates and names, nulls, repeated and misspelled fields, other encodings, a file cut short or doubled, the command's own output as input, and a full disk. Each was read rightly, or failed with an error. The library was also called from another project.
- 200,000 branches, 100,000 suppliers or 500,000 parts took under 5 s each. Three million rows of stock and a million of demand, with an outlook, took 11 to 20 s and up to 2.4 GB. One shelf with 200,000 delivery dates, newest first, took 25 s, but that's five centuries of deliveries.

### For the owner to decide
In each case, today is 2027-03-20 and `next_plan` is 2027-04-20. Acme allows 5%, with a window of 365 days and no fee. Belts and pumps cost 100.00, in packs of one.

1. **Allowance that's obtained for a lapsing pack can go to a waiting one.** York has a pump received on 2026-03-26. It has two belts, received on 2026-03-25 and 2026-09-01, and a minimum of 1 belt. With no purchases, the outlook calls the pump `lapsing` and a belt `waiting` until 2027-09-01, so the buyer asks for 100.00 of allowance. With that (purchases of 2,000.00), the plan returns a belt, dated 2027-03-25, and the pump still lapses. Returning the pump now and a belt on April's allowance would have saved 100.00. README.md says that a return list dates packs by the oldest units and an outlook by the newest, but not that this can cost a return. *Should stock that a branch keeps anyway make its spare packs urgent?*
2. **Nothing says how to enter transferred stock in the next plan.** York sends Hull 2 belts received on 2025-01-10, long past their window. On 2027-04-20 Hull no longer expects to sell them, and has bought 4,000.00. If its row says that they were `received` on 2027-03-22, when they came from York, the plan returns both for 200.00, by 2028-03-21. With the first date they're `expired`. And while they're on the road, in neither branch's `stock`, a plan tells Hull to order 2. *Should README.md say to keep the supplier's delivery date, and how to enter a transfer that hasn't arrived?*
3. **An order that's late, or that's been left in by mistake, empties shelves with no sign of it.** Hull has no belts, a minimum of 2, and 2 on order. York holds 3 and bought 6,000.00. York returns all 3, Hull is sent none, and `Still short` says `None`. Or York holds 5 that came yesterday, expects to sell 5, bought 10,000.00, and still has those 5 in `on_order`: it returns all 5, and nothing is short. The ticket asks for this, and README.md warns of the second case. *Should a plan show where it relies on an order?*
4. **An order never frees a branch's minimum,** which is the open question in NOTES.md. York holds 10 belts, with a minimum of 2 and expected sales of 5, and bought 40,000.00. With 5, 6 or 50 on order it returns 8, and the other 2 are on no leftover line, even though the delivery will replace them. This keeps SPEC.md's guarantee. *Is it what the ticket meant?*

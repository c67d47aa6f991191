# Notes
README.md defines the terms that are used here.

## Rules that must always hold
1. A plan never takes the period's returns to a supplier above its allowance. If they're already there or above, nothing goes back.
2. Parts only go back in whole packs, and only inside their return window. Nothing that costs 0.00 or has a 100% fee goes back.
3. No transfer or return takes a branch's shelf below its minimum, whatever it has on order. Units on order are never themselves sent, returned or called left over, and a branch is never sent, or told to order, what its orders already cover.
4. Nothing goes back to a supplier while another branch is short of it.
5. The pool gets a branch's remaining earnings only when none of its remaining eligible packs fits both in them and in what's left of the allowance. This is what SPEC.md's last guarantee means once there are earlier returns.
6. A pack has one last day, whether it's sent, returned or left over, and the units that its branch keeps anyway never make that day sooner. The packs whose last day is soonest get their branch's earnings first, and then the pool.
7. A branch is credited with what its returns cost, less the restocking fee, to the cent.
8. In an outlook, every surplus unit is accounted for just once: it's sent, returned or on one leftover line. Nothing that a branch needs is called left over, and asking for an outlook never changes a transfer, a return or a credit.
9. If stock and demand stay as a plan leaves them, the packs that are eligible on the day of the next plan are as many as were called waiting, for each branch and part.
10. If no branch has returned more than it earned, adding a supplier's whole `lapsing` total to its `extra_allowance` leaves none of its packs lapsing.

## Other rules
### Stock and transfers
- A pack may mix deliveries: any units of one part at one branch make one up, if they're all inside their window.
- A branch's minimum and expected sales may be covered by units that are too old to return, which frees its newer ones.
- Any branch can send any part to any other, even a part that brings no credit. A transfer costs nothing and pays nothing, and it may break a pack, even a branch's only one.
- If there's more surplus than is needed, units that can't be returned (too old, or short of a pack) are sent first, starting with the branches whose windows have all closed or close soonest. After that, the pack with the earliest last day is sent first. Ties go by the branch's name.
- If there's too little surplus, every branch is first brought up to its minimum, and then to its whole need, with its orders counted as stock in both rounds. Each round fills the largest shortfall first, which is all that a branch is short of when the round begins, so an empty shelf doesn't come first. Ties go by the branch's name.

### Returns and credits
- Earlier returns above an allowance, or above a branch's earnings, aren't refused. They leave nothing of it, and never less than nothing.
- Among packs with the same last day, the lower fee goes first, then the dearer pack, then the part number, then the branch's name. Branches that tie don't share the pool.
- A pack that doesn't fit is passed over, and cheaper ones after it are still tried. Urgency comes before filling the allowance to the last cent.
- Any branch may use the pool, even one that bought nothing from that supplier. Nobody is paid for earnings that go to the pool.
- An allowance and each branch's earnings are rounded down to the cent, and the difference is pooled.
- A fee is rounded to the nearest cent on each line of a return list, and a half goes up. A line has one branch's packs of one part that have the same last day. It goes back even if rounding leaves it no credit.
- A branch with a row of earlier returns has a share on that supplier's list, even if the row is for 0.00. The tables show earlier returns only for a supplier whose total is above zero.

### Requests
- A part has one supplier and one unit cost, whenever it was bought.
- Rows of purchases, of earlier returns and of stock are added up, and the order of rows never changes a plan. Names are compared exactly.
- A whole request is refused for an unknown field or name, a blank name, a repeated branch, supplier, part or row of demand, a negative number, a pack size of 0, a percentage over 100, stock that's received after `today`, a window that ends after the year 9999, or a `next_plan` that isn't after `today`.
- It's also refused if a pack's cost in cents, or any of these totals over the whole request, doesn't fit in 64 bits:
  - the units of stock, minimums, expected sales and orders together
  - the purchases
  - the earlier returns
  - all suppliers' allowances, with their extras
  - if there's a `next_plan`, all of the stock at cost, including what's needed, expired or brings no credit, but not what's on order
- Any other fault is named before a `next_plan` that's too early, and that before stock that costs too much.

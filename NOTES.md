# Notes

## Rules that must always hold
1. A plan never takes the period's returns to a supplier above its allowance. If they're already there or above, nothing goes back.
2. Parts only go back in whole packs, and only inside their return window.
3. No transfer or return takes my branch below its minimum stock. Only what's on the shelf counts for this, whatever is on order.
4. The pool gets my branch's remaining earnings only when none of my remaining eligible packs fits both in them and in what's left of the allowance. This is what SPEC.md's last guarantee means once there are earlier returns.
5. Nothing goes back to a supplier while another branch is short of it.
6. The packs that are closest to becoming unreturnable get my branch's earnings first, and then the pool.
7. My branch is credited with what its returns cost, less the restocking fee, to the cent.
8. Nothing that costs 0.00 or has a 100% fee goes back.
9. In an outlook, every surplus unit is accounted for just once: it's sent, returned or on one leftover line. Nothing that my branch needs is called left over.
10. If stock and demand stay as a plan leaves them, the packs that are eligible on the day of the next plan are as many as were called waiting, for each branch and part.
11. Giving `next_plan` never changes a transfer, a return or a credit.
12. My branch is never sent, or told to order, what its orders already cover.
13. Units on order are never themselves sent, returned or called left over.
14. Units that my branch keeps anyway never make its spare packs more urgent: a pack has the same last day whether it's returned or left over.
15. If no branch has returned more than it earned, adding a supplier's whole `lapsing` total to its `extra_allowance` leaves none of its packs lapsing.

## Other rules
- Demand comes on top of the minimum: a branch needs its minimum plus what it expects to sell.
- A branch is short of what its stock and its orders together leave of that need. They count toward its minimum first, both for its turn when there's too little surplus and for `below_minimum`. So a branch whose orders cover its need is sent nothing, even if its shelf is empty, and doesn't stop others from returning the part.
- A branch's surplus is the stock that it holds beyond its minimum, and beyond the expected sales that its orders don't cover. What it keeps for its minimum is never called left over, however much is on order.
- A plan doesn't mark where it relies on an order.
- An allowance is measured at cost, before the fee. So are earlier returns.
- The allowance and each branch's earnings come from the whole period's purchases. A supplier's `extra_allowance` is added to the allowance, and no branch earns any of it. What's left of the allowance is that less all earlier returns to the supplier, and what's left of a branch's earnings is those less its own. Neither goes below zero, and earlier returns above either aren't refused.
- All branches' packs are taken together, in order of urgency. A pack goes on its branch's earnings if it fits both in what's left of them and in what's left of the allowance. What then remains of the allowance is the pool.
- A branch's own pack that fits its earnings goes before an urgent one that needs the pool.
- If some branch has already returned more than it earned, an extra allowance may go to packs that fit in other branches' earnings before any of it is pooled.
- The branch that returns a pack gets its credit. Nobody is paid for unused allowance, or for a transfer.
- A pack may mix deliveries: any units of one part at one branch make one up, if they're all inside the return window.
- A part can go back up to and including the day that it was received plus its window.
- A branch's spare packs are counted off from its newest unit, and a pack's last day is its oldest unit's. That one day decides which branch sends a pack, which packs get earnings and the pool, and `Return by` on a return list and in an outlook.
- A branch's minimum and demand may be covered by units that are too old to return, which frees its newer ones.
- If there's more surplus than is needed, units that can't be returned (too old, or short of a pack) are sent first, starting with the branches whose windows have all closed or close soonest. After that, the pack with the earliest last day is sent first, and ties go by the branch's name. A transfer takes the branch's oldest units, and may break a pack, even a branch's only one.
- If there's too little surplus, every branch is first brought up to its minimum, and then to its demand. Each round fills the largest shortfall first, which is all that a branch lacks of its minimum plus its demand when the round begins, counting what's on order. Ties between branches go by name.
- Transfers cost nothing, and any branch can send to any other.
- Among packs with the same date, the lower fee goes first, then the dearer pack, then the part number, then the branch's name.
- A pack that doesn't fit is passed over, and cheaper ones after it are still tried. Urgency comes before filling the allowance to the last cent.
- Any branch may use the pool, even one that bought nothing from that supplier.
- An allowance and each branch's share of it are rounded down to the cent, and the difference is pooled. A fee is rounded to the nearest cent on each line of a return list, and a half goes up.
- A part whose unit cost is 0.00, or whose fee is 100%, has no eligible packs, so it uses no allowance and holds back no earnings from the pool. It's transferred like any other part. A part isn't kept just because rounding leaves a line no credit.
- A part has one supplier and one unit cost, whenever it was bought.
- A branch with a row of earlier returns has a share on that supplier's list, even if the row is for 0.00. The tables show earlier returns only for a supplier whose total is above zero.
- Rows of purchases, of earlier returns and of stock are added up, and the order of rows never changes a plan. Names are compared exactly.
- A whole request is refused for an unknown field or name, a blank name, a repeated branch, supplier, part or row of demand, a negative number, a pack size of 0, a percentage over 100, stock that's received after `today`, a window that ends after the year 9999, or a total of units or cents that doesn't fit in 64 bits. Purchases, earlier returns and allowances with their extras each have a total of their own, over all suppliers. Units on order are added to the same total as minimums, expected sales and stock.
- A request with a `next_plan` is also refused if that isn't after `today`, or if all of its stock at cost doesn't fit in 64 bits of cents. That counts stock that's needed, expired or brings no credit, but not what's on order. Any other fault is named before these two.
- A branch keeps its oldest units, so its leftover is its newest.
- The tables spell a leftover's reason as the JSON does, as in `no_credit`.

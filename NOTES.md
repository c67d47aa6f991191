# Notes

## Open questions
The spec is a short brief. These are the choices that the owner is most likely to want changed.

- **Does demand come on top of the minimum?** We take it that it does. A branch keeps its minimum plus what it expects to sell, so that it never returns a part only to buy it again.
- **Is an allowance measured before or after the restocking fee?** We measure it at cost, before the fee. That reading can't exceed the allowance under either rule.
- **Who is credited for a return made on another branch's allowance?** The branch that sent the parts back. Nobody is paid for unused allowance, or for a transfer.
- **Can an allowance be spent over several plans?** A plan spends the whole allowance on the purchases that it's given, and knows nothing of earlier plans. The caller has to leave out purchases whose allowance was already used, and gets no warning otherwise: two plans on the same purchases can return 610.00 against 330.00 allowed. The alternative is a field for what each branch has already returned.
- **Must a pack be one that arrived sealed?** We take it that it needn't. Any units of one part at one branch make up a pack, if they're all inside the return window.
- **Should an urgent pack come before a branch's own, less urgent ones?** It doesn't, if it needs the pool. Say that two branches each earn 50.00, and one has a pack of 100.00 that's due today and one of 10.00 that has months left. The cheap one fits its earnings and goes back, so the urgent one no longer fits, and 90.00 goes unused. The alternative is to let a branch put its earnings toward a pack that they don't cover.
- **Should a pack go back for no credit?** It does. One whose fee is 100% can take the allowance from a pack that's due a day later and would be credited in full. One that costs 0.00 goes back even with no allowance, so a missing price sends all of the spare packs away. The alternative is to keep both kinds.
- **May a small transfer spoil a return?** It may. Sending 1 unit out of a branch's only pack of 10 leaves 9 that can't go back, and passes that branch's allowance to others. The alternative is to break a pack that the allowance wouldn't have covered, where there is one.

## Rules that must always hold
1. We never send a supplier more than its allowance.
2. Parts only go back in whole packs, and only inside their return window.
3. No transfer or return takes my branch below its minimum stock.
4. The allowance that my branch earned goes to others only when none of my remaining eligible packs fits in what's left of it.
5. Nothing goes back to a supplier while another branch is short of it.
6. The packs that are closest to becoming unreturnable get my branch's earnings first, and then the pool.
7. My branch is credited with what its returns cost, less the restocking fee, to the cent.

## Other rules
- A part can go back up to and including the day that it was received plus its window. A pack's date is its oldest unit's.
- A branch's minimum and demand may be covered by units that are too old to return, which frees its newer ones.
- If there's more surplus than is needed, units that can't be returned (too old, or short of a pack) are sent first, starting with the branches whose windows have all closed or close soonest. After that, each pack is sent from the branch whose window closes soonest among the units that it still has. A transfer may break a pack.
- If there's too little surplus, every branch is first brought up to its minimum, and then to its demand. Each round fills the largest shortfall first, which is all that a branch lacks of its minimum plus its demand when the round begins. Ties between branches go by name.
- Transfers cost nothing, and any branch can send to any other.
- Among packs with the same date, the lower fee goes first, then the dearer pack, then the part number, then the branch's name.
- A pack that doesn't fit is passed over, and cheaper ones after it are still tried. Urgency comes before filling the allowance to the last cent.
- Any branch may use the pool, even one that bought nothing from that supplier.
- An allowance and each branch's share of it are rounded down to the cent, and the difference is pooled. A fee is rounded to the nearest cent on each line of a return list, and a half goes up.
- A pack that costs nothing always goes back. One whose fee is 100% is still eligible, and uses allowance.
- A part has one supplier and one unit cost, whenever it was bought.
- Rows of purchases and of stock are added up, and the order of rows never changes a plan. Names are compared exactly.
- A whole request is refused for an unknown field or name, a blank name, a repeated branch, supplier, part or row of demand, a negative number, a pack size of 0, a percentage over 100, stock that's received after `today`, a window that ends after the year 9999, or a total of units or cents that doesn't fit in 64 bits.

# Notes

## Open questions
The spec is a short brief. These are the choices that the owner is most likely to want changed.

- **Does demand come on top of the minimum?** We take it that it does. A branch keeps its minimum plus what it expects to sell, so that it never returns a part only to buy it again.
- **Is an allowance measured before or after the restocking fee?** We measure it at cost, before the fee. That reading can't exceed the allowance under either rule.
- **Who is credited for a return made on another branch's allowance?** The branch that sent the parts back. Nobody is paid for unused allowance, or for a transfer.
- **Can an allowance be spent over several plans?** A plan spends the whole allowance on the purchases that it's given, and knows nothing of earlier plans. The caller has to leave out purchases whose allowance was already used.
- **Must a pack be one that arrived sealed?** We take it that it needn't. Any units of one part at one branch make up a pack, if they're all inside the return window.

## Rules that must always hold
1. We never send a supplier more than its allowance.
2. Parts only go back in whole packs, and only inside their return window.
3. No transfer or return takes my branch below its minimum stock.
4. The allowance that my branch earned goes to others only when none of my remaining eligible packs fits in what's left of it.
5. Nothing goes back to a supplier while another branch is short of it.
6. The packs that are closest to becoming unreturnable get the allowance first.
7. My branch is credited with what its returns cost, less the restocking fee, to the cent.

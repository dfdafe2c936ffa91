# Notes

## Open questions about the spec
- **How do the guest apartment's nights count?** As nights without a home. A household agrees to one total, and says how many of those it can arrange by itself. The rest have to be in the apartment.
- **May a household report bad news once someone depends on it?** Not if it would leave a household that has already sold without a home for longer than it agreed. The change is refused until that household agrees to more nights, or the planned date has been missed.
- **Can one purchase be paid for by two sales?** Taken as no. A household sells at most one home and buys one, so a chain is a line.
- **What's a move, and when is it freed?** Each purchase is a move, including the resident's move into the village. A loan frees it if it gets a date that it didn't have, or an earlier one.

## Rules that must always hold
1. No purchase closes before the sale that pays for it.
2. Nobody is left without a home for more nights than they agreed to.
3. The guest apartment holds one household at a time.
4. A household never sees another link's names or prices, and only it or its agent speaks for it.
5. Nobody waits longer than they have to: the dates that we're given are the earliest that work, and we're only told that none work when none do.

# Notes

## Rules that must always hold
1. No purchase closes before the sale that pays for it, even one that's recorded as having happened.
2. Nobody is left without a home for more nights than they agreed to. Only a missed date, a closing that has happened or is taken back, a late record, a late unit, or a household that's no longer ready can strand anyone. The chain then always says so, whatever its agreement.
3. The guest apartment holds one household at a time.
4. A household never sees another link's names or prices, even in an agreement, and only it or its agent speaks for it.
5. Nobody waits longer than they have to: the dates that we're given are the earliest that work, and we're only told that none work when none do. The one exception is that a chain shows its agreed dates while its agreement is `agreed`.
6. A night that a household has spent in the apartment never counts as one of its own, however its stay is later replaced, shortened or released.
7. While an agreement reads `agreed`, its dates work, and every household that has yet to buy has accepted exactly those dates.
8. Releasing the unused stays lists exactly those that it released, and leaves every other as it was. It never changes a chain's `status`, a sale's `earliest_on` or an agreement's `state`. It never takes a stranded household's stay, or one that has begun while its household has yet to buy.
9. A request that loses a race is refused just as it would be if it were sent afterwards.

## Other rules

### Households and dates
- A household sells at most one home and buys one. A new one isn't ready, has no dates, and agrees to no nights. Staff can't set its terms, or be made to speak for it.
- The village can hand over a unit on any day from `unit_ready_on`. Weekends and holidays aren't special.
- A change of terms is refused if it would strand a household that has already sold. But one that sets `is_ready` to false is always accepted, if it leaves out the other terms or repeats them as they are.
- Once a chain is stranded, changes of terms aren't refused for that household's sake. So others may give their real dates, though that lengthens its wait. The others in its chain don't count as stranded themselves.
- A withdrawal also deletes the stays of the households that it deletes, and is refused if one of them is in the guest apartment. While a household is between homes, only it can be withdrawn, and only once it's stranded.

### The hold-up
- When a chain has dates, the wait runs from the first day that any of its sales could close, or from today if that's the day of the move in. Each day of it is charged to the sale that rules out the longest run of days from there. The sale with the most is the hold-up, and a tie goes to the one that closes first.
- When it has none, the hold-up is the first sale that can't close on any day, or else the first that can't follow those before it.
- Either rule is overruled if the sale that it picks has days, and neither of its sides could get the resident a date, or a sooner one, by being free on every day, while one other household or the village could. The one that could help most is charged with the days that it would save, or is named if there are no dates. That goes on its sale, or on its purchase if only that needs a new day.

### Closings
- A closing is judged as of its own date. A stranded household's purchase may still close, though that's past its nights.
- A closing with `has_happened` is only refused for `already_closed`, `paying_sale_not_closed`, `date_in_future` and `no_buyer`, in that order. It then counts like any other closing.
- Only a chain's latest closing can be taken back. That's allowed even if it strands its buyer.

### Stays
- A stay covers the nights from check-in up to check-out, so one household can arrive on the day that another leaves.
- A household has one present stay, and `guest_stay` and the list of stays show only that. It blocks the apartment until staff change or release it, even if the plan no longer uses it or the household now agrees to fewer nights.
- Each night of a stay that's before today counts as spent in the apartment. It counts toward `max_nights` in plans, closings and offers, but `more_nights_than_agreed` only counts the stay that's being booked. So a stranded household can still be given a bed, for up to `max_nights` at a time.
- A stranded household's stay can't be released, shortened or moved if it would then be without a bed any sooner, counting the nights that it can arrange by itself, unless that gives the chain a plan. If it leaves the apartment early, it says so by raising `own_nights`.
- Whether a stay is unused goes by the chain's `closed_on` and `earliest_on`, and by the days of an agreement that isn't broken, but not by one day from each. A sale that closed before the agreement was proposed has its `closed_on` in both. So a stay that only a stranded chain's `overdue` agreement relies on is kept. An unused stay is released whole.

### Offers
- Each purchase is a move, including the resident's move into the village. A loan frees a move if it gets a date that it didn't have, or an earlier one.
- An offer is for one more loan, or for moving a household's stay. It asks for the fewest nights from today on that give its dates, and of those the earliest. One that goes on from a stay under way, even one that checks out today, includes that stay's nights since the sale.
- Among offers that free as many moves, a chain with no dates comes first, and then the resident who gains the most days, the earlier move in, and the shorter stay.

### Agreements
- A proposal replaces the chain's last agreement, with a new `id`. It's refused for `dates_agreed` if that one is `agreed`, even in a complete chain, or else for `no_dates`, and the last one then stays as it was.
- An acceptance may be repeated, but not taken back. It's refused for `not_current` if the agreement is broken or isn't the chain's, or else for `already_closed` if the household has bought. It outlasts any change that leaves the dates working.
- A change or a closing only gets `dates_agreed` if nothing else refuses it.
- While a chain is stranded, changes are judged and offers are made as if it had no agreement. That goes by the chain as it was before the change. If the agreed dates still work afterward, the agreement stays `overdue`, and holds them again once the chain isn't stranded.
- Whether an agreement's dates work is only asked of its open sales, and leaves aside that days have passed. So a household that has bought may change its terms freely, and one that's overdue has to keep listing the day that has passed while the dates are held.
- An agreement is broken for good when staff call it off, a change is accepted after which its dates don't work, a sale closes on another day, a closing is taken back, or a sale or a buyer is added or removed. A `proposed` one is also broken when any sale closes, or its first day passes. That last goes by the clock until the chain is next changed, so putting the clock or the time zone back before then undoes it.

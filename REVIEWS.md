# Reviews

## 2027-01-09, at b47aad0
One small bug was found. No wrong date, double booking, lost write, leak or panic was.

### What was tried
All of it went through the built server, on Postgres. Days were made to pass by moving every stored date back.
- About 12,000 random steps on two chains of 2 to 6 sales: terms, stays, closings, agreements, releases and days passing. A separate model checked each status, each date, which stays were released, and that no offer was missing or beaten.
- Odd text and JSON, the years 1 and 9999, paging, strangers, repeated keys, and the README's example.
- 3,000 requests from 16 callers on two copies of the server, pairs of bookings at once, and killing a copy while it wrote, then retrying.
- 20 chains of 30 sales with 366 dates each, and the apartment booked every other night for a year. Offers took 7.5 s, and the list of chains and the release under 0.3 s each.

### Bugs
1. **A booking that loses a race can get the wrong refusal.** Minor, since only one stay is saved.
   - Input: two households that each sell first and agree to 7 nights. At the same moment, staff send `PUT /households/:id/guest-stay` for 10 to 14 January for one, and 11 to 15 January for the other.
   - Right answer: one 204, and one 409 with the code `apartment_taken`, as when they're sent in turn. README.md says that a 409's code names the rule.
   - What it did: in 88 of 200 tries the loser got 409 `{"error":"it already exists","code":"conflict"}`, which reads as if its own stay were already booked. With the same nights for both, all 200 tries were right.

### For the owner to decide
These follow the ticket or NOTES.md, but could hurt someone. Each was seen. The first four use the chain in TICKET.md's cases, where Bo has the apartment from 10 to 14 June.
1. **Should a stay that has begun be released before its guest's purchase is recorded?** Bo's stay runs to 17 June, and his house closes on 10 June. On the morning of 14 June his purchase is due but hasn't closed, and `release-unused` releases his stay. Eve is lent 14 to 17 June. The purchase slips, so on 15 June Bo is `stranded`, and lending to him gets `apartment_taken`.
2. **The same happens if a sale is recorded late.** Bo sells and moves in on 10 June, with no agreement, and staff haven't recorded it by 12 June. The chain shows 20 July, so his stay is released while he's living there, and Eve can be lent his nights. Once the sale is recorded he's `stranded`, and lending to him gets `apartment_taken`.
3. **A stranded household can lose a stay that starts after a night with no bed.** Bo's sale happens on 10 June, when Eve has the apartment, so he's lent 11 to 17 June. Ann then isn't ready. `release-unused` on 10 June releases all six nights, though he has none of his own, since he's no sooner without a bed. `DELETE` of such a stay is allowed too.
4. **It can also be moved out onto its own nights.** Bo agrees to 7 nights, 3 of them his own, has sold, and is in the apartment until 17 June. Ann isn't ready. On 14 June his stay is released, since his own nights would last until the 17th.
5. **A resident can't withdraw without deleting a completed purchase.** Once Cy has bought Bo's house, `DELETE /chains/:id` gets `would_strand`, even when Ann isn't ready. Staff first have to withdraw Bo, which also deletes Cy, and that sale's price and closing date.
6. **The hold-up can be a sale whose sides can't help.** In one chain of six, the move in was named, with 6 days, though neither the resident nor the village could have saved a day. The only household that could, by one day, wasn't named.
7. **Staff can accept dates for a household,** by issuing a token for its member and using it. README.md says that staff are trusted.

## 2027-01-09, at db61f4b
This looked where the review above didn't. It found one more small bug, and no wrong date, lost write, leak or panic. The code hasn't changed since that review, so its bug and its questions still stand.

### What was tried
All of it went through the built server, on Postgres.
- About 2,100 races between pairs of 22 kinds of write, on chains that were unsold, proposed, or agreed and under way. The replies, their codes and the chain afterwards were compared with sending the pair in either order.
- A real midnight, with `TIME_ZONE=America/Anchorage`, while proposals, acceptances, moves of a stay and releases were being sent.
- About 26,000 random chains, against a separate model of `progress`, `days_added`, the hold-up, the shared date and each household's view. It found only item 6 above again, in 135 chains.
- Starting on a database that was written by the build at 19efb74.
- Database connections cut during 7,400 writes that were retried with keys, and a table locked for longer than a request may take.
- 1,000 chains of 3 to 10 sales, with 300 stays released while members wrote. The release took at most 1.3 s, and offers 0.8 s.
- Misspelled and null fields, the year 0, and keys reused by another account, on another route or after losing access.
- The gaps that README.md and NOTES.md name. For these, days were made to pass by moving every stored date back.

### Bugs
1. **Adding a household's sale twice at once gets the wrong refusal.** Minor, since only one sale is saved.
   - Input: a buyer who was recorded with `"home_to_sell":null`. Staff send two of `POST /households/:id/sale` for it at the same moment, each with a `home_to_sell` and no `idempotency-key`.
   - Right answer: one 201, and one 409 with the code `already_has_sale`, as when they're sent in turn. README.md says that a 409's code names the rule.
   - What it did: in 100 of 100 tries the loser got 409 with the code `conflict`.

### For the owner to decide
These follow NOTES.md, but could hurt someone. Each was seen. All but the second use the chain in TICKET.md's cases, where Bo's house has closed on 10 June and he has the apartment until 14 June.
1. **Should staff always be able to record that the unit will be late?** It slips to 30 June, and `PATCH /chains/:id` gets `would_strand`. The chain stays `scheduled`, with Ann moving in on 14 June. Her house is then allowed to close on that day, though she has nowhere to go, and the new date is still refused. A household can always say that it isn't ready, but the village can't.
2. **Should a stranded household be lent a bed if it agreed to no nights?** That's the default. All three sales are due on 10 June, and only Bo's house closes. On 11 June he's `stranded`, and lending him one night gets `more_nights_than_agreed`. Staff can't help until he or his agent raises `max_nights`. NOTES.md says that "a stranded household can still be given a bed", without this exception.
3. **Should an overdue agreement be held while someone is stranded?** The dates are agreed, Bo's stay runs to 15 June, he also lists 16 June, and his purchase is missed on the 14th. On the 15th Ann sends her real dates, 16 June and 20 July, and gets `dates_agreed` unless she also lists the day that has passed. Once she does, one more night would get everyone home, but there's no offer until staff call the agreement off. Bo has no bed that night.
4. **Should two requests get around `would_strand`?** Ann is refused when she lists only 20 July. She says that she isn't ready, and then that she's ready with only 20 July, and both are accepted. Bo is `stranded`, and faces 40 nights where he agreed to 7.
5. **Should withdrawing a stranded household take its bed?** Here Bo can arrange 2 nights himself, and his stay is 12 to 14 June. On 10 June Ann isn't ready. Releasing his stay gets `would_strand`, but `DELETE /sales/:id/buyer` on his purchase is accepted and deletes it, since he hasn't checked in yet.

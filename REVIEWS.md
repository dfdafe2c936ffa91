# Reviews

## 2027-01-09, at b47aad0
One small bug was found. No wrong date, double booking, lost write, leak or panic was.

### What was tried
All of it went through the built server, on Postgres. Days were made to pass by moving every stored date back.
- About 12,000 random steps on two chains of 2 to 6 sales: terms, stays, closings, agreements, releases and days passing. A separate model checked each status, each date, which stays were released, and that no offer was missing or beaten.
- Odd text and JSON, the years 1 and 9999, paging, strangers, repeated keys, and the README's example.
- 3,000 requests from 16 callers on two copies of the server, pairs of bookings at once, and killing a copy while it wrote, then retrying.
- 20 chains of 30 sales with 366 dates each, and the apartment booked every other night for a year. Offers took 7.5 s, and the list of chains and the release under 0.3 s each.

### Bugs
1. **A booking that loses a race can get the wrong refusal.** Minor, since only one stay is saved.
   - Input: two households that each sell first and agree to 7 nights. At the same moment, staff send `PUT /households/:id/guest-stay` for 10 to 14 January for one, and 11 to 15 January for the other.
   - Right answer: one 204, and one 409 with the code `apartment_taken`, as when they're sent in turn. README.md says that a 409's code names the rule.
   - What it did: in 88 of 200 tries the loser got 409 `{"error":"it already exists","code":"conflict"}`, which reads as if its own stay were already booked. With the same nights for both, all 200 tries were right.

### For the owner to decide
These follow the ticket or NOTES.md, but could hurt someone. Each was seen. The first four use the chain in TICKET.md's cases, where Bo has the apartment from 10 to 14 June.
1. **Should a stay that has begun be released before its guest's purchase is recorded?** Bo's stay runs to 17 June, and his house closes on 10 June. On the morning of 14 June his purchase is due but hasn't closed, and `release-unused` releases his stay. Eve is lent 14 to 17 June. The purchase slips, so on 15 June Bo is `stranded`, and lending to him gets `apartment_taken`.
2. **The same happens if a sale is recorded late.** Bo sells and moves in on 10 June, with no agreement, and staff haven't recorded it by 12 June. The chain shows 20 July, so his stay is released while he's living there, and Eve can be lent his nights. Once the sale is recorded he's `stranded`, and lending to him gets `apartment_taken`.
3. **A stranded household can lose a stay that starts after a night with no bed.** Bo's sale happens on 10 June, when Eve has the apartment, so he's lent 11 to 17 June. Ann then isn't ready. `release-unused` on 10 June releases all six nights, though he has none of his own, since he's no sooner without a bed. `DELETE` of such a stay is allowed too.
4. **It can also be moved out onto its own nights.** Bo agrees to 7 nights, 3 of them his own, has sold, and is in the apartment until 17 June. Ann isn't ready. On 14 June his stay is released, since his own nights would last until the 17th.
5. **A resident can't withdraw without deleting a completed purchase.** Once Cy has bought Bo's house, `DELETE /chains/:id` gets `would_strand`, even when Ann isn't ready. Staff first have to withdraw Bo, which also deletes Cy, and that sale's price and closing date.
6. **The hold-up can be a sale whose sides can't help.** In one chain of six, the move in was named, with 6 days, though neither the resident nor the village could have saved a day. The only household that could, by one day, wasn't named.
7. **Staff can accept dates for a household,** by issuing a token for its member and using it. README.md says that staff are trusted.

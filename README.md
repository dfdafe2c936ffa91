# Moving Day Chains

An HTTP service on Postgres that follows the home sales behind each move into a retirement village. Staff record the sales. Each household, or its agent, says whether it's ready, on which days it can close, and how many nights it would spend without a home. The service finds the earliest closing dates that work, names the sale that's causing the wait, and shows where lending the guest apartment would free the most moves. Staff can then propose dates, and once every household has accepted them, the service holds them.

## Running it
    stet build
    export ADMIN_TOKEN=$(openssl rand -hex 16)
    sh kit/bin/with-database tmp/main &

That serves http://127.0.0.1:8080 on a development database, and needs Postgres 14 or later to be installed. For a database of your own, set `DATABASE_URL` and run `tmp/main` directly. Set `TIME_ZONE` to the village's, such as `America/Chicago`, or days end at midnight UTC. `HOST` and `PORT` say where to listen, and `HOSTS` lists the names that it answers to.

## Who is trusted
Staff are trusted. They issue members' tokens, so they could use one to speak for a household, and they can add other staff accounts. Members have no rate limit, and the reply to each write with a new `idempotency-key` is stored for a day.

To end a staff account's token, call `POST /accounts/:id/token` for that account, and throw away the new token. Accounts can't be listed, so keep the `id` that `POST /accounts` returns. To end `ADMIN_TOKEN`, restart every copy of the server with a new one. That doesn't end a token that was issued for its account, so also call `POST /accounts/1/token`.

## An example
Ann is moving into the village. Bo is buying her house, and Cy is buying Bo's. The ids are those of an empty database.

```sh
call() { curl -s -X "$2" "127.0.0.1:8080$3" -H "Authorization: Bearer $1" ${4:+--json "$4"}; echo; }
staff() { call "$ADMIN_TOKEN" "$@"; }

staff POST /chains '{"resident":"Ann","home_to_sell":"1 Elm St","unit":"Cottage 4","unit_ready_on":"2035-06-01"}'
staff POST /sales/2/buyer '{"name":"Bo","price_cents":42000000,"home_to_sell":"9 Oak Rd"}'
staff POST /sales/3/buyer '{"name":"Cy","price_cents":27500000,"home_to_sell":null}'

# One agent speaks for all three here.
staff POST /accounts '{"name":"Dee","role":"member"}'
AGENT=$(staff POST /accounts/2/token | cut -d'"' -f4)
for id in 1 2 3; do staff PUT /households/$id/accounts/2; done

call "$AGENT" PATCH /households/1/terms '{"is_ready":true,"available_dates":["2035-06-08","2035-07-20"]}'
call "$AGENT" PATCH /households/2/terms '{"is_ready":true,"available_dates":["2035-06-04","2035-06-08","2035-07-20"],"max_nights":7}'
call "$AGENT" PATCH /households/3/terms '{"is_ready":true,"available_dates":["2035-06-04","2035-07-20"]}'

staff GET /chains/1                 # Everyone closes on 20 July, and the sale of 9 Oak Rd is the hold-up.
staff GET /guest-apartment/offers   # Four nights for Bo would free three moves, and save Ann 42 days.
staff PUT /households/2/guest-stay '{"check_in":"2035-06-04","check_out":"2035-06-08"}'
call "$AGENT" GET /households/1     # Ann moves in on 8 June. She sees no details of Bo's sale.

staff POST /chains/1/agreement '{"not_before":"2035-06-01"}'
for id in 1 2 3; do call "$AGENT" POST /households/$id/acceptance '{"agreement_id":1}'; done
staff DELETE /households/2/guest-stay   # This gets dates_agreed, since the agreed dates need that stay.
```

## Routes
Every caller sends a bearer token. `ADMIN_TOKEN` is the first staff account's. A write may have an `idempotency-key` header, every list but the offers and the released stays takes `after` and `limit`, and every refusal is `{"error": …, "code": …}`, with a `field` if one input is at fault. A 409's code names the rule, such as `would_strand`. The others' are general, such as `bad_request`, `bad_key` (401), `forbidden` and `not_found`. `GET /healthz` is the readiness check.

| For a household or its agent | |
|-|-|
| `GET /households` | The households that the caller speaks for |
| `GET /households/:id` | Its terms, its guest stay and its chain. Only its own sale and purchase have `details` |
| `PATCH /households/:id/terms` | Any of `is_ready`, `available_dates`, `max_nights` (without a home, in all) and `own_nights` (how many of those it can arrange without the guest apartment) |
| `POST /households/:id/acceptance` | Accepts the dates of the agreement with that `agreement_id` |

| For staff | |
|-|-|
| `POST /accounts` | `name`, and a `role` of `member` or `staff` |
| `POST /accounts/:id/token` | Issues a token, and ends the last one |
| `PUT`, `DELETE /households/:id/accounts/:account_id` | Lets a member speak for a household, or stops them |
| `POST /chains` | `resident`, `home_to_sell`, `unit`, `unit_ready_on`, and optionally the unit's `price_cents` |
| `GET /chains`, `GET /chains/:id` | Chains, with all of their households and details |
| `POST /sales/:id/buyer` | `name`, `price_cents` and `home_to_sell`, which is null if there's none |
| `DELETE /sales/:id/buyer` | The purchase fell through |
| `POST`, `DELETE /chains/:id/agreement` | Proposes the earliest dates from `not_before` on, or calls the agreement off |
| `POST`, `DELETE /sales/:id/closing` | Records that it closed `on` a date, or takes that back. With `has_happened`, it's recorded whatever the households' terms and the plan say |
| `GET /guest-apartment/offers` | Each household's best loan, with those that free the most moves first. A chain whose dates are held gets none |
| `GET /guest-apartment/stays` | The stays that check out today or later |
| `PUT`, `DELETE /households/:id/guest-stay` | Lends the apartment from `check_in` to `check_out`, or releases it |
| `POST /guest-apartment/release-unused` | Releases each stay that checks out after today and has no night left between its household's sale and purchase, on the chain's dates or its agreement's. It keeps a stranded household's stay, and one that checks in today or earlier until its household's purchase is recorded. So a stay whose guest never came is kept too, and staff release that one singly. `items` has the stays that were released, earliest first |
| `PATCH /chains/:id`, `/sales/:id`, `/households/:id` | Corrects `unit_ready_on`, `property` or `price_cents`, and `name`. A late unit is recorded even if it strands someone, but gets `dates_agreed` if it would spoil dates that are held |
| `POST /households/:id/sale`, `DELETE /sales/:id` | A buyer has a `home_to_sell` after all, or no longer needs to sell |
| `DELETE /chains/:id` | The resident withdrew, or the record is no longer wanted |

### Reading a chain
| Field | |
|-|-|
| `status` | `blocked` (no dates work), `scheduled`, `stranded` (a household has sold, and can't buy within its nights) or `complete` |
| `move_in_on` | The resident's earliest date, or the day that she moved |
| `shared_date` | The first day on which all of the open sales could close together, if a household that has already sold can wait for it. A stranded chain's is shown anyway |
| `hold_up` | The sale that's causing the wait. Its `reason` is `no_buyer`, `buyer_not_ready`, `seller_not_ready`, `no_shared_day` (between its two sides), `cannot_follow` (none of its days fits the other sales) or `not_free_sooner` |
| `sales` | In closing order, ending with the move into the village. Each has its `progress`, its `closed_on` or `earliest_on`, and the `days_added` to the resident's wait |
| `agreement` | Null until one is proposed. Its `id`, its `state`, and the `sales` that were open then, each with its `id`, its day `on` and whether its buyer has `accepted` |

| An agreement's `state` | |
|-|-|
| `proposed` | Some buyer has yet to accept. Nothing is held |
| `agreed` | All have accepted, and a change that would spoil the dates gets `dates_agreed`. The chain shows them as `earliest_on` and `move_in_on`, even if earlier ones work. There's no hold-up, each `days_added` is 0, and `shared_date` is the open sales' day if they all have the same one |
| `overdue` | An open sale's agreed day has passed. The chain reads as it would with no agreement. The dates are still held, unless the chain is `stranded`. Recording the closings on their days makes it `agreed` again |
| `broken` | It's over, and its `sales` is empty. That follows from calling it off, from a household that's no longer ready, and from the other events in NOTES.md |

While a chain is `stranded`, its agreement holds nothing, and a change that spoils the agreed dates breaks it. The service can't tell a missed closing from one that hasn't been recorded yet. So a late record can make a chain look stranded, and its agreement can then be broken though everyone kept to it. Record closings on their day.

NOTES.md has the finer rules.

## What's proved, and what's tested
Dates *work* if they keep the rules under Plans, given the stays that are booked. A chain's *plan* is the earliest dates that work.

**Proved,** for every input on which the code returns an answer:
- **Loading.** A chain is built from its rows only if each sale pays for the next. It then has each row's buyer, terms, stay, nights spent in the guest apartment and closing date.
- **Plans.** No purchase closes before the sale that pays for it. Every date suits both sides, and both are ready. Nobody is without a home for more nights than they agreed to, or needs more nights outside the guest apartment than they can arrange. That includes a household that has already sold, and one whose stay is longer than it now agrees to.
- **Waiting.** No dates that work are earlier for any sale, and there's a plan whenever some dates work. A household's present stay, and the saved nights of its earlier ones, count as nights in the guest apartment.
- **What people read.**
  - A chain is `scheduled` just when it has open sales and a plan. Unless its agreement is `agreed`, it shows the plan's dates, and the first day on which the sales can all close together, if there is one.
  - A chain is `stranded` just when a household has sold and no dates work. It shows the earliest dates that suit everyone else, if any do. Those aren't a plan, since that household would need more nights than it agreed to or can arrange.
  - A `blocked` chain shows no dates, and a `complete` one shows the day of the move in.
  - A hold-up is always one of the chain's open sales. Which one is only tested.
- **Agreements.**
  - A proposal has the earliest dates that work from `not_before` and today on, and starts with no acceptances. One can be made whenever the open sales have such dates.
  - While an agreement reads `agreed`, the chain shows its dates, they work, and every household that has yet to buy has accepted its day. There's no hold-up and no days added, and a shared date only if all the sales have the same day.
  - In any other state, the chain reads as it would with no agreement. No agreement changes a chain's `status`, so none hides that it's `stranded`.
  - An agreement holds its dates just when it's `agreed` or `overdue` and its chain isn't `stranded`.
  - That each acceptance came from the household, and that a broken agreement stays broken, are only tested.
- **Closings.**
  - A closing is only accepted in its turn, and not in advance.
  - Without `has_happened`, its day has to suit both sides, and the rest of the chain has to have a plan as of that day. The next sale is accepted on its planned date, once that has come. While dates are `agreed`, it's refused on any day but its agreed one.
  - With `has_happened`, the next sale is accepted on any day from the last closing to today, if it has a buyer. No agreement refuses it.
- **Stays.** A stay is allowed just when the household sells first, has yet to buy, and agrees to that many nights. It can't include a past night, unless the household spent it there. It can still be refused by the database or the run-time checks below.
- **Offers.** Each is a stay that's allowed, overlaps no other household's, and delays no move in the chain's plan. Booking it gives the chain a plan, with the offer's `move_in_on`, `moves_freed` and `days_saved`. No stay that gives those dates has fewer nights from today on, unless the clock has been put back past a night that was spent. That it's the earliest such stay, that no offer is missing, and their order, are only tested.
- **Unused stays.**
  - A stay isn't released if it's a stranded household's, or if it checks in today or earlier and its household has yet to buy.
  - Nor is one that has a night, from today on, between its household's sale and purchase. That goes by the dates that are shown, and by those of an agreement that isn't broken. Every other stay that checks out after today is released.
  - On the day of the release, it strands or blocks no chain, and changes neither the sales' dates nor an agreement's state.
  - That a stay that has ended is left alone, and that the reply lists just what was released, are only tested.
- **Privacy.** A household's view of its chain has the address and the price of its own sale and purchase, and doesn't depend on those of any other. The view is made without any household's name.

The proofs stop at the database and at the handlers. They don't cover which rows a query returns, that a handler passes the real caller and today's date, that it saves what was judged, or the JSON that's sent. Nor do they rule out a panic.

**Kept by the database** on every write, and tested:
- The guest apartment holds one household at a time.
- No recorded purchase closes before the sale that pays for it.
- A chain's sales form one line, in which each pays for the one that was recorded before it.
- No stay is booked or moved for more nights than its household agrees to at the time.

**Checked at run time,** on each change to a chain, other than recording a closing or taking one back:
- A household that's between homes, and has a plan, isn't removed and doesn't lose that plan.
- A stranded household's stay isn't changed so that it's without a bed sooner, unless that gives the chain a plan. A stay that starts after a night with no bed isn't protected.
- No change of terms, stays or the unit's date spoils dates that are held.

There are two exceptions. A household may always say that it's no longer ready, if it changes nothing else. And a later date for the unit may take away a plan, though it can't spoil dates that are held. The checks are proved to keep these rules, and to refuse no other change of terms, stays or the unit's date. A route that forgets them doesn't compile. src/main.stet lists the three that go without: adding a chain, recording a closing, and taking one back.

So a chain can still become `stranded`: when a date is missed, when a closing has happened or is taken back, when the unit is late, when a household is no longer ready, or between one late record and the next. The service can't make people close.

**Only tested:**
- All that the proofs stop short of. Random requests on two chains are compared with a plain model, in src/scenes/model.tests and src/scenes/random_steps.tests, which checks what's accepted, what's refused and which dates are shown.
- That the nights spent so far are saved whenever a stay is changed. src/access.stet does that before it lets any route write to the stays.
- That an agreement is saved as broken after each event that breaks it, the order of the refusals, who may accept and when, that a chain whose dates are held gets no offers, and that a stranded one gets an offer whenever one loan would give it a plan.
- Each sale's `progress` and `days_added`, which one is named as the hold-up, and a stranded chain's shared date.
- That the hold-up is fairly named, on 3,000 small chains: either one of its sides could get the resident in sooner, or nobody alone could save more of the wait than its `days_added`. So it isn't always a sale whose sides can help.
- That no stay frees more moves than the one that's offered, by trying every stay on 3,000 small chains.
- That an offer's stay is the earliest of the shortest, and includes a stay under way that it goes on from, by trying every stay on 30,000 small chains.
- Who may see and change what. That includes that no reply or refusal to a household depends on another link's name, address or price, in chains of five that are blocked, scheduled, under way, stranded and complete, and under an agreement.
- That a household isn't withdrawn while it's in the guest apartment, and that each kind of refusal has a code.
- That a request that loses a race is refused as if it were sent afterwards. src/scenes/races.tests sends pairs of writes at once, and compares that with sending them in turn. It tries one timing for each pair. test/races.py also races two bookings, and two sales for one household, 200 times each.
- 50 chains of the largest size through the built server, where 30 households accept at once, and one request releases over 1,400 stays.

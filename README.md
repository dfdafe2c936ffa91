# Moving Day Chains

A new resident can't move into a retirement village until her house sells, and her buyer may have to sell first too. This HTTP service follows each such *chain* of sales, and keeps its data in Postgres. It finds the earliest closing dates that work, names the sale that's causing the wait, and shows where lending the village's guest apartment would free the most moves.

Staff record the sales. Each household, or its agent, gives its *terms*: whether it's ready, on which days it can close, and how many nights it would spend without a home. This page uses four more words:
- Dates *work* if none has passed, no purchase closes before the sale that pays for it, both sides of each sale are ready and free on its day, and everyone stays within their nights.
- A chain's *plan* is the earliest dates that work.
- A household is *stranded* if it has sold its home and no dates work. Its chain is then called stranded too.
- Dates are *held* once staff have proposed them and every household has accepted. A change that would spoil them is then refused, unless the chain is stranded.

## Running it
You need Stet, curl, and Postgres 14 or later. This starts the service on a development database, and waits for it.

```sh
stet build
export ADMIN_TOKEN=$(openssl rand -hex 16)
sh kit/bin/with-database tmp/main &
curl -fs --retry 30 --retry-delay 1 --retry-all-errors 127.0.0.1:8080/healthz
```

For a database of your own, set `DATABASE_URL` and run `tmp/main` directly. Set `TIME_ZONE` to the village's, such as `America/Chicago`, or days end at midnight UTC. `HOST` and `PORT` say where to listen, and `HOSTS` lists the names that it answers to.

## An example
Ann is moving into the village. Bo is buying her house, and Cy is buying Bo's. Run this in the same shell. The ids are those of an empty database.

```sh
call() { curl -s -X "$2" "127.0.0.1:8080$3" -H "Authorization: Bearer $1" -H "Content-Type: application/json" -d "${4-}"; echo; }
staff() { call "$ADMIN_TOKEN" "$@"; }

staff POST /chains '{"resident":"Ann","home_to_sell":"1 Elm St","unit":"Cottage 4","unit_ready_on":"2035-06-01"}'
staff POST /sales/2/buyer '{"name":"Bo","price_cents":42000000,"home_to_sell":"9 Oak Rd"}'
staff POST /sales/3/buyer '{"name":"Cy","price_cents":27500000,"home_to_sell":null}'

# One agent speaks for all three households, and gives their terms.
staff POST /accounts '{"name":"Dee","role":"member"}'
AGENT=$(staff POST /accounts/2/token | cut -d'"' -f4)
for id in 1 2 3; do staff PUT /households/$id/accounts/2; done
call "$AGENT" PATCH /households/1/terms '{"is_ready":true,"available_dates":["2035-06-08","2035-07-20"]}'
call "$AGENT" PATCH /households/2/terms '{"is_ready":true,"available_dates":["2035-06-04","2035-06-08","2035-07-20"],"max_nights":7}'
call "$AGENT" PATCH /households/3/terms '{"is_ready":true,"available_dates":["2035-06-04","2035-07-20"]}'

staff GET /chains/1
staff GET /guest-apartment/offers
```

The chain shows that everyone has to wait for 20 July, and that the sale of 9 Oak Rd is the hold-up. The one offer says that four nights in the apartment for Bo would save Ann 42 days:

```json
{"items":[{"chain_id":1,"household_id":2,"stay":{"check_in":"2035-06-04","check_out":"2035-06-08"},"moves_freed":3,"move_in_on":"2035-06-08","days_saved":42}]}
```

Staff lend him those nights and propose the new dates, and everyone accepts.

```sh
staff PUT /households/2/guest-stay '{"check_in":"2035-06-04","check_out":"2035-06-08"}'
staff POST /chains/1/agreement '{"not_before":"2035-06-01"}'
for id in 1 2 3; do call "$AGENT" POST /households/$id/acceptance '{"agreement_id":1}'; done

call "$AGENT" GET /households/1
staff DELETE /households/2/guest-stay
```

Ann now sees that she moves in on 8 June, and sees no details of the sale of Bo's house. The last request gets `dates_agreed`, since the held dates need his stay.

## Routes
Every caller sends a bearer token, and `ADMIN_TOKEN` is the first staff account's. A write may have an `idempotency-key` header. Every list but the offers and the released stays takes `after` and `limit`. A refusal is `{"error": …, "code": …}`, with a `field` if one input is at fault, and a 409's code names the rule, such as `would_strand`. `GET /healthz` is the readiness check.

| For a household or its agent | What it does |
|-|-|
| `GET /households` | Lists the households that the caller speaks for. |
| `GET /households/:id` | Shows its terms, its stay and its chain. Only its own sale and purchase have `details`. |
| `PATCH /households/:id/terms` | Sets any of `is_ready`, `available_dates`, `max_nights` (without a home, in all) and `own_nights` (how many of those it can arrange itself). The rest have to be in the apartment. |
| `POST /households/:id/acceptance` | Accepts the dates of the agreement with that `agreement_id`. |

| For staff | What it does |
|-|-|
| `POST /accounts` | Adds an account with a `name`, and a `role` of `member` or `staff`. |
| `POST /accounts/:id/token` | Issues a token, and ends the last one. |
| `PUT`, `DELETE /households/:id/accounts/:account_id` | Lets a member speak for a household, or stops them. |
| `POST /chains` | Starts a chain from `resident`, `home_to_sell`, `unit`, `unit_ready_on` and optionally the unit's `price_cents`. |
| `GET /chains`, `GET /chains/:id` | Shows chains, with all of their households and details. |
| `DELETE /chains/:id` | Deletes a chain whose resident withdrew, or that's no longer wanted. |
| `POST /sales/:id/buyer` | Adds a buyer with a `name`, `price_cents` and `home_to_sell`, which may be null. |
| `DELETE /sales/:id/buyer` | Withdraws a buyer whose purchase fell through. |
| `POST /households/:id/sale`, `DELETE /sales/:id` | Adds a buyer's `home_to_sell` after all, or removes one that has no buyer. |
| `PATCH /chains/:id`, `/sales/:id`, `/households/:id` | Corrects `unit_ready_on`, `property` or `price_cents`, and `name`. A late unit is recorded even if it strands someone, but not while it would spoil held dates. |
| `POST`, `DELETE /chains/:id/agreement` | Proposes the earliest dates from `not_before` and today on, or calls the agreement off. |
| `POST`, `DELETE /sales/:id/closing` | Records that it closed `on` a date, or takes that back. With `has_happened`, it's recorded whatever the terms and the plan say. |
| `GET /guest-apartment/offers` | Lists each household's best loan, with those that free the most moves first. A chain whose dates are held gets none. |
| `GET /guest-apartment/stays` | Lists the stays that check out today or later. |
| `PUT`, `DELETE /households/:id/guest-stay` | Lends the apartment from `check_in` to `check_out`, or releases it. |
| `POST /guest-apartment/release-unused` | Releases each stay that checks out after today and has no night left between its household's sale and purchase, on the chain's dates or its agreement's. It lists them, earliest first. It keeps a stranded household's stay, and one that checks in today or earlier until its household's purchase is recorded. |

### Reading a chain
| Field | What it says |
|-|-|
| `status` | It's `scheduled`, `blocked` (no dates work, and nobody has sold), `stranded` or `complete`. |
| `move_in_on` | This is the resident's earliest date, or the day that she moved. |
| `shared_date` | This is the first day on which all of the open sales could close together, if a household that has sold can wait for it. A stranded chain's is shown anyway. |
| `hold_up` | This sale is causing the wait. Its `reason` is `no_buyer`, `buyer_not_ready`, `seller_not_ready`, `no_shared_day` (between its two sides), `cannot_follow` (none of its days fits the other sales) or `not_free_sooner`. |
| `sales` | They're in closing order, ending with the move in. Each has its `progress`, its `closed_on` or `earliest_on`, and the `days_added` to the resident's wait. |
| `agreement` | It's null until one is proposed. It has an `id`, a `state`, and the `sales` that were open then, each with its `id`, its day `on` and whether its buyer has `accepted`. |

| An agreement's `state` | What it means |
|-|-|
| `proposed` | Some buyer has yet to accept, and nothing is held. |
| `agreed` | All have accepted. The chain shows these dates even if earlier ones work, with no hold-up and no days added. It has a `shared_date` only if they're all the same. |
| `overdue` | An open sale's agreed day has passed. The chain reads as it would with no agreement, but the dates are still held unless it's stranded. Recording the closings on their days makes it `agreed` again. |
| `broken` | It's over for good, and its `sales` is empty. NOTES.md says what breaks one, and has the other finer rules. |

## Limits
- A chain has at most 30 sales, counting the move in. A household lists at most 366 dates, and agrees to at most 365 nights. A name or an address has at most 200 characters, and an account's name at most 100.
- The service can't make people close. A chain can still be stranded by a missed date, a late unit, a household that's no longer ready, or a closing that has happened or is taken back.
- A stranded household that agreed to no nights can't be lent a bed until it raises `max_nights`.
- Offers are alternatives, so two may want the same nights. A chain that needs two more loans gets none, though staff can book both.
- Withdrawing a buyer deletes everyone whose sale led up to its purchase, even sales that have closed.
- Record closings on their day, since the service can't tell a missed one from a late record. A late record can make a chain look stranded, and a change can then break its agreement though everyone kept to it.
- A stay whose guest never came isn't released with the unused ones, so staff have to release it singly.
- Staff are trusted. They issue members' tokens, so they could speak for a household, and they can add other staff. Members have no rate limit, and the reply to each write with a new `idempotency-key` is stored for a day.
- Accounts can't be listed, so keep each `id`. To end an account's token, issue another and throw it away. To end `ADMIN_TOKEN`, restart every copy of the server with a new one, and also call `POST /accounts/1/token`, which ends any token that was issued for its account.

## What's proved, and what's tested
`stet prove` checks the proofs, and `stet test --scripts` runs the tests.

### Proved
These hold for every input on which the code returns an answer.
- **Plans.** A chain has a plan whenever some dates work. The plan works, and no dates that work are earlier for any sale. It goes by the nights that a household agrees to now, even if its stay is longer.
- **What people read.** A chain's `status` means what the table above says. Unless its agreement is `agreed`, a scheduled chain shows its plan and its first shared date, and a stranded one shows the earliest dates that suit everyone else, if any do. A blocked chain shows no dates. A hold-up is one of the open sales.
- **Closings.** A closing is only accepted in its turn, and not in advance. Without `has_happened`, its day has to suit both sides, the rest of the chain has to have a plan, and dates that are `agreed` have to be kept. Unless another day is `agreed`, the next sale can close on its planned date once that has come. With `has_happened`, it can close on any day from the last closing to today, if it has a buyer.
- **Agreements.** A proposal has the earliest dates that work from its day on, and no acceptances. While it reads `agreed`, the chain shows its dates, they work, and every household that has yet to buy has accepted them. In any other state the chain reads as it would without it, and it never changes the `status`. Its dates are held just when it's `agreed` or `overdue` and the chain isn't stranded.
- **Stays.** A stay is allowed just when the household sells first, has yet to buy, and agrees to that many nights, none of them past unless it spent them there. The checks below can still refuse it.
- **Offers.** Each is an allowed stay that overlaps no other household's and delays no move. Booking it gives the dates and gains that it states. No stay gives those dates with fewer nights from today on, unless the clock has been put back past a night that was spent.
- **Unused stays.** Of the stays that check out after today, just those that the route describes are picked. On that day, releasing them strands or blocks no chain, and changes no sale's date and no agreement's state.
- **Privacy.** A household's view of its chain has the address and price of its own sale and purchase, and doesn't depend on any other's. It's made without any household's name.

The proofs start from a chain's rows, and stop at the handlers. They don't cover which rows a query returns, that a handler passes the real caller and today's date, that it saves what was judged, or the JSON that's sent. Nor do they rule out a panic.

### Checked on every write
The database keeps these rules, and tests show that it does:
- The guest apartment holds one household at a time, and no stay is booked for more nights than its household agrees to.
- A chain's sales form one line, and no recorded purchase closes before the sale that pays for it.

The server checks these on each write to a chain, other than adding one, recording a closing or taking one back. The checks are proved to keep them, and to refuse no other change of terms, stays or the unit's date.
- A household that has sold, and has a plan, isn't removed and doesn't lose that plan, unless someone is no longer ready or the unit will be later.
- A stranded household's stay isn't changed so that it's without a bed sooner, unless that gives the chain a plan. A stay that starts after a night with no bed isn't protected.
- No change of terms, stays or the unit's date spoils held dates, unless all that it says is that a household is no longer ready.

### Only tested
- All that the proofs leave out is tested through the server, partly by comparing random requests with a plain model.
- Tests cover who may see and change what, that each acceptance came from its household, and that no reply or refusal gives away another link's name, address or price.
- They cover the order of refusals, that a broken agreement stays broken, that nights spent in the apartment are saved, and that a guest isn't withdrawn while staying there.
- They cover each sale's `progress` and `days_added`, a stranded chain's shared date, and which sale is the hold-up. That isn't always a sale whose sides can help.
- They cover the offers' order and that none is missing. On thousands of small chains, they try every stay to see that each offer is the best and the earliest.
- That a request that loses a race is refused as if it were sent afterwards is tested on pairs of writes, with one timing for each pair. Two kinds of race are also run 200 times on the built server.
- The built server is also run on 50 chains of the largest size.

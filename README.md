# Moving Day Chains

An HTTP service on Postgres that follows the home sales behind each move into a retirement village. Staff record the sales. Each household, or its agent, says whether it's ready, on which days it can close, and how many nights it would spend without a home. The service finds the earliest closing dates that work, names the sale that's causing the wait, and shows where lending the guest apartment would free the most moves.

## Running it
    stet build
    export ADMIN_TOKEN=$(openssl rand -hex 16)
    sh kit/bin/with-database tmp/main &

That serves http://127.0.0.1:8080 on a development database, and needs Postgres 14 or later to be installed. For a database of your own, set `DATABASE_URL` and run `tmp/main` directly. Set `TIME_ZONE` to the village's, such as `America/Chicago`, or days end at midnight UTC. `HOST` and `PORT` say where to listen, and `HOSTS` lists the names that it answers to.

## An example
Ann is moving into the village. Bo is buying her house, and Cy is buying Bo's. The ids are those of an empty database.

```sh
call() { curl -s -X "$2" "127.0.0.1:8080$3" -H "Authorization: Bearer $1" ${4:+--json "$4"}; echo; }
staff() { call "$ADMIN_TOKEN" "$@"; }

staff POST /chains '{"resident":"Ann","home_to_sell":"1 Elm St","unit":"Cottage 4","unit_ready_on":"2035-06-01"}'
staff POST /sales/2/buyer '{"name":"Bo","price_cents":42000000,"home_to_sell":"9 Oak Rd"}'
staff POST /sales/3/buyer '{"name":"Cy","price_cents":27500000,"home_to_sell":null}'

# One agent speaks for all three here.
staff POST /accounts '{"name":"Dee","role":"member"}'
AGENT=$(staff POST /accounts/2/token | cut -d'"' -f4)
for id in 1 2 3; do staff PUT /households/$id/accounts/2; done

call "$AGENT" PATCH /households/1/terms '{"is_ready":true,"available_dates":["2035-06-08","2035-07-20"]}'
call "$AGENT" PATCH /households/2/terms '{"is_ready":true,"available_dates":["2035-06-04","2035-06-08","2035-07-20"],"max_nights":7}'
call "$AGENT" PATCH /households/3/terms '{"is_ready":true,"available_dates":["2035-06-04","2035-07-20"]}'

staff GET /chains/1                 # Everyone closes on 20 July, and the sale of 9 Oak Rd is the hold-up.
staff GET /guest-apartment/offers   # Four nights for Bo would free three moves, and save Ann 42 days.
staff PUT /households/2/guest-stay '{"check_in":"2035-06-04","check_out":"2035-06-08"}'
call "$AGENT" GET /households/1     # Ann moves in on 8 June. She sees no details of Bo's sale.
```

## Routes
Every caller sends a bearer token. `ADMIN_TOKEN` is the first staff account's. A write may have an `idempotency-key` header, every list but the offers takes `after` and `limit`, and every refusal is `{"error": …, "code": …}`, with a `field` if one input is at fault. A 409's code names the rule, such as `would_strand`. The others' are general, such as `bad_request`, `bad_key` (401), `forbidden` and `not_found`. `GET /healthz` is the readiness check.

| For a household or its agent | |
|-|-|
| `GET /households` | The households that the caller speaks for |
| `GET /households/:id` | Its terms, its guest stay and its chain. Only its own sale and purchase have `details` |
| `PATCH /households/:id/terms` | Any of `is_ready`, `available_dates`, `max_nights` (without a home, in all) and `own_nights` (how many of those it can arrange without the guest apartment) |

| For staff | |
|-|-|
| `POST /accounts` | `name`, and a `role` of `member` or `staff` |
| `POST /accounts/:id/token` | Issues a token, and ends the last one |
| `PUT`, `DELETE /households/:id/accounts/:account_id` | Lets a member speak for a household, or stops them |
| `POST /chains` | `resident`, `home_to_sell`, `unit`, `unit_ready_on`, and optionally the unit's `price_cents` |
| `GET /chains`, `GET /chains/:id` | Chains, with all of their households and details |
| `POST /sales/:id/buyer` | `name`, `price_cents` and `home_to_sell`, which is null if there's none |
| `DELETE /sales/:id/buyer` | The purchase fell through |
| `POST`, `DELETE /sales/:id/closing` | Records that it closed `on` a date, or takes that back |
| `GET /guest-apartment/offers` | Each household's best loan, with those that free the most moves first |
| `GET /guest-apartment/stays` | The stays that check out today or later |
| `PUT`, `DELETE /households/:id/guest-stay` | Lends the apartment from `check_in` to `check_out`, or releases it |
| `PATCH /chains/:id`, `/sales/:id`, `/households/:id` | Corrects `unit_ready_on`, `property` or `price_cents`, and `name` |
| `POST /households/:id/sale`, `DELETE /sales/:id` | A buyer has a `home_to_sell` after all, or no longer needs to sell |
| `DELETE /chains/:id` | The resident withdrew, or the record is no longer wanted |

### Reading a chain
| Field | |
|-|-|
| `status` | `blocked` (no dates work), `scheduled`, `stranded` (a household has sold, and can't buy within its nights) or `complete` |
| `move_in_on` | The resident's earliest date, or the day that she moved |
| `shared_date` | The first day on which all of the open sales could close together |
| `hold_up` | The sale that's causing the wait. Its `reason` is `no_buyer`, `buyer_not_ready`, `seller_not_ready`, `no_shared_day` (between its two sides), `cannot_follow` (none of its days fits the sales before it) or `not_free_sooner` |
| `sales` | In closing order, ending with the move into the village. Each has its `progress`, its `closed_on` or `earliest_on`, and the `days_added` to the resident's wait |

NOTES.md has the finer rules, and the open questions.

## What's proved, and what's tested
**Proved,** of any chain as it's loaded, whenever the planner returns an answer:
- In a plan, no purchase closes before the sale that pays for it. Every date suits both sides, and both are ready.
- In a plan, nobody is without a home for more nights than they agreed to, or needs more nights outside their guest stay than they can arrange. That includes a household that has already sold.
- No dates that work are earlier for any sale, and there's a plan whenever some dates work.
- A closing is only accepted in its turn, and only if the rest of the chain has a plan as of that day.

**Kept by the database** on every write, and tested:
- The guest apartment holds one household at a time.
- No recorded purchase closes before the sale that pays for it.

**Checked on every change** to terms, stays or a unit's date, and on every withdrawal, and tested: it doesn't take away the plan of a household that has already sold. The service can't make people close, so a missed date can still leave someone out too long. The chain then shows as `stranded`.

**Only tested:**
- Loading a chain from the database, and turning its plan into a reply.
- That a closing on its planned date is accepted.
- Which sale is named as the hold-up, and the shared date.
- The offers, which are compared with trying every possible stay on 3,000 small chains.
- Who may see and change what, including that another link's names and prices never reach a household.
- Requests that race, and 50 chains of the largest size through the built server.

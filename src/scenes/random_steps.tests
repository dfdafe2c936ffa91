// Takes random steps on the real server and on the model, and compares them after each one.
import json
import keys { KeyChecks }
import random
import server/scenarios { Reply }
import ./model { Chain, Change, Household, Sale, last_day }
import ./support/dates { june, move_clock_to, stay_json }
import ./support/people { Member, Party, add_member, terms_json }
import ./support/server { conflict_in, fake_keys, with_server }
import ./support/staff

with scenarios
with Keys, KeyChecks = fake_keys()

// One agent speaks for everyone. There are two chains, so that they compete for the apartment.
type Village { rng: random.Rng, agent: Member, today: Int = 1, chains: List<Chain> = [] }

// A request's reply, whether the rules allow it, and the chain as it would then be. Those leave out
// what an agreement does about the change.
data Attempt { reply: Reply, is_allowed: Bool, after: Chain, change: Change }

fn Village.add_household(edit self, added: Reply) -> Household {
  id = added.int_at("household_id")
  expect staff.add_speaker(id, @agent.id).status() == 204
  Household { id }
}

fn Village.buyer_in(self, sale: Sale) -> Party? {
  Party { id: try sale.buyer?.id, purchase_id: sale.id, member: @agent }
}

// ## Steps
// Each is about the sale at `at`, or its buyer. It returns none if there's no request to make.

fn Village.set_terms(edit self, chain: Chain, at: Int) -> Attempt? {
  var buyer = try chain.sales[at].buyer
  buyer.is_ready = @rng.below(12) > 0
  buyer.days = []
  for on in 1..=last_day {
    if @rng.below(10) < 7 { buyer.days.push(on) }
  }

  buyer.max_nights = @rng.below(6)
  buyer.own_nights = @rng.below(2) * @rng.below(buyer.max_nights + 1)
  terms = terms_json(buyer.is_ready, buyer.days.map(june), buyer.max_nights, buyer.own_nights)
  reply = (try @buyer_in(chain.sales[at])).set_terms(terms)
  (is_allowed, change) = chain.judge_terms(at, buyer, @today)
  Attempt { reply, is_allowed, after: chain.with_buyer(at, buyer), change }
}

fn Village.flip_readiness(self, chain: Chain, at: Int) -> Attempt? {
  var buyer = try chain.sales[at].buyer
  buyer.is_ready = not buyer.is_ready
  terms = json.object().put("is_ready", buyer.is_ready).finish()
  Attempt {
    reply: (try @buyer_in(chain.sales[at])).set_terms(terms),
    is_allowed: true,
    after: chain.with_buyer(at, buyer),
    change: if buyer.is_ready { :choice } else { :bad_news },
  }
}

fn Village.set_unit_date(edit self, chain: Chain) -> Attempt {
  after = Chain { ..copy chain, unit_ready_on: 1 + @rng.below(last_day) }
  reply = staff.set_unit_date(chain.id, june(after.unit_ready_on))
  Attempt { reply, is_allowed: true, after, change: :choice }
}

fn Village.find_buyer(edit self, chain: Chain, at: Int, has_home: Bool) -> Attempt {
  var after = chain
  reply = staff.add_buyer(chain.sales[at].id, "Bo", 1, has_home)
  if reply.status() == 201 {
    after.sales[at].buyer = @add_household(reply)
    if has_home { after.sales.insert(at, Sale { id: reply.int_at("sale_id") }) }
  }

  Attempt { reply, is_allowed: chain.sales[at].buyer is none, after, change: :reshaping }
}

fn add_sale(chain: Chain, at: Int) -> Attempt? {
  var after = chain
  buyer = try chain.sales[at].buyer
  reply = staff.add_sale(buyer.id)
  if reply.status() == 201 { after.sales.insert(at, Sale { id: reply.int_at("sale_id") }) }
  Attempt { reply, is_allowed: chain.may_add_sale(at), after, change: :reshaping }
}

fn remove_sale(chain: Chain, at: Int) -> Attempt {
  var after = chain
  sale = after.sales.remove(at)
  Attempt {
    reply: staff.remove_sale(sale.id),
    is_allowed: sale.buyer is none,
    after,
    change: :reshaping,
  }
}

fn Village.withdraw(self, chain: Chain, at: Int) -> Attempt {
  sale = chain.sales[at]
  Attempt {
    reply: staff.withdraw_buyer(sale.id),
    is_allowed: chain.may_withdraw(at, @today),
    after: Chain { ..copy chain, sales: [Sale { id: sale.id }] + copy chain.sales[at + 1..] },
    change: :reshaping,
  }
}

fn Village.replace_chain(edit self, chain: Chain) -> Attempt {
  reply = staff.remove_chain(chain.id)
  is_allowed = chain.may_leave(chain.sales.size - 1, @today)
  Attempt {
    reply,
    is_allowed,
    after: if reply.status() == 204 { @start_chain() } else { chain },
    change: :reshaping,
  }
}

fn Village.close(self, chain: Chain, at: Int, on: Int, has_happened: Bool) -> Attempt {
  Attempt {
    reply: staff.close(chain.sales[at].id, june(on), has_happened),
    is_allowed: chain.may_close(at, on, has_happened, @today),
    after: chain.with_closing(at, on),
    change: :closing(on, has_happened),
  }
}

fn reopen(chain: Chain, at: Int) -> Attempt {
  Attempt {
    reply: staff.reopen(chain.sales[at].id),
    is_allowed: chain.may_reopen(at),
    after: chain.with_closing(at, none),
    change: :reshaping,
  }
}

fn Village.lend(self, chain: Chain, at: Int, from: Int, until: Int) -> Attempt? {
  buyer = try chain.sales[at].buyer
  (is_allowed, after) = try chain.judge_loan(at, from, until, @chains, @today)
  Attempt {
    reply: staff.lend(buyer.id, june(from), june(until)),
    is_allowed,
    after,
    change: :choice,
  }
}

fn Village.release(self, chain: Chain, at: Int) -> Attempt? {
  buyer = try chain.sales[at].buyer
  (is_allowed, after) = try chain.judge_release(at, @today)
  Attempt { reply: staff.release(buyer.id), is_allowed, after, change: :choice }
}

// This step is about both chains, so it checks its own reply and changes the model itself.
fn Village.release_unused(edit self) {
  var expected = List<(Int, Int, Int)>()  // Each stay's check-in, check-out and household.
  for which, chain in copy @chains {
    for at, sale in chain.sales {
      if not chain.has_unused_stay(at, @today) { continue }
      guest = sale.buyer else panic("it has a stay")
      check_in = guest.guest_nights[0]
      expected.push((check_in, check_in + guest.guest_nights.size, guest.id))
      @chains[which].sales[at].buyer = Household { ..copy guest, guest_nights: [] }
    }
  }

  reply = staff.release_unused()
  expect reply.status() == 200 and reply.int_at("items.size") == expected.size
  for at, (check_in, check_out, id) in expected.sorted() {
    expect reply.int_at("items.{at}.household_id") == id
    expect reply.json_at("items.{at}.stay") == stay_json(june(check_in), june(check_out))
  }
}

fn day_in(node: json.Node) -> Int? { node.opt_text()?.strip_prefix("2027-06-")?.to_int() }

// Books the chain's best offer, which has to be allowed, and to do what it says. A stranded chain
// has to have one, if a loan would get everyone home.
fn Village.take_offer(self, chain: Chain) -> Attempt? {
  offers = json.parse(staff.list_offers().body)
  for offer in offers.at("items").items() {
    if offer.at("chain_id").int() != chain.id { continue }
    expect not chain.is_held(@today)
    guest_id = offer.at("household_id").int()
    at = chain.sales.find_where(sale => sale.buyer?.id == guest_id) else panic("no such guest")
    from = day_in(offer.at("stay").at("check_in")) else panic("no check-in")
    until = day_in(offer.at("stay").at("check_out")) else panic("no check-out")
    booked = try @lend(chain, at, from, until)
    (was, now) =
      (chain.workable_dates(@today).first() else [], booked.after.workable_dates(@today)[0])
    gains = List.filled_by(now.size, i => (was.get(i) else 99) - now[i])[chain.closed_count()..]
    expect booked.is_allowed and now.last() == day_in(offer.at("move_in_on"))
    expect gains.all(gain => gain >= 0)
    expect gains.count(gain => gain > 0) == offer.at("moves_freed").int()
    return booked
  }

  if chain.is_stranded(@today) { expect not chain.has_dates_by_loan(@chains, @today) }
  none
}

fn Village.propose(self, chain: Chain, not_before: Int) -> Attempt {
  reply = staff.propose(chain.id, june(not_before))
  if chain.proposal_refusal(not_before, @today) is some(code) {
    expect conflict_in(reply) == code
    return Attempt { reply, is_allowed: false, after: chain, change: :about_agreement }
  }

  expect reply.int_at("id") != chain.agreement?.id
  after = chain.with_proposal(reply.int_at("id"), not_before, @today)
  expect_agreement(json.parse(reply.body).root(), after, @today)
  Attempt { reply, is_allowed: true, after, change: :about_agreement }
}

fn Village.accept(self, chain: Chain, at: Int, is_stale: Bool) -> Attempt? {
  buyer = try @buyer_in(chain.sales[at])
  var agreement = try chain.agreement
  id = if is_stale { agreement.id - 1 } else { agreement.id }
  (reply, refusal) = (buyer.accept(id), chain.acceptance_refusal(at, id))
  if refusal is some(code) { expect conflict_in(reply) == code }
  agreement.accepted.add(buyer.purchase_id)
  after = Chain { ..copy chain, agreement }
  Attempt { reply, is_allowed: refusal is none, after, change: :about_agreement }
}

fn call_off(chain: Chain) -> Attempt {
  var after = chain
  after.break_agreement()
  reply = staff.call_off(chain.id)
  Attempt { reply, is_allowed: chain.has_live_agreement(), after, change: :about_agreement }
}

// ## Choosing a step

// Most steps are about the next sale to close, since few of the others would be allowed.
fn Village.attempt(edit self, chain: Chain) -> Attempt? {
  next = min(chain.closed_count(), chain.sales.size - 1)
  anywhere = @rng.below(chain.sales.size)
  at = if @rng.below(4) == 0 { anywhere } else { next }
  near_today = max(1, @today + (@rng.choice([-2, -1, 0, 0, 0, 0, 1]) else 0))
  if chain.sales[0].buyer is none and @rng.below(3) > 0 {
    return @find_buyer(chain, at, has_home: chain.sales.size < 4 and @rng.below(2) == 0)
  }

  match @rng.below(28) {
    0..=4 =>
      @set_terms(chain, chain.sales.find_where(sale => sale.buyer?.is_ready == false) else anywhere)
    5..=10 => @close(chain, at, near_today, has_happened: false)
    11..=13 =>
      @lend(chain, @rng.choice([at, anywhere]) else at, near_today, near_today + 1 + @rng.below(3))
    14..=15 => @take_offer(chain)
    16 => @release(chain, at)
    17 => @set_unit_date(chain)
    18 => reopen(chain, max(at - @rng.below(2), 0))
    19 => @withdraw(chain, at)
    20 => @replace_chain(chain)
    21 => add_sale(chain, at)
    22 => remove_sale(chain, at)
    23..=24 => @close(chain, at, near_today, has_happened: true)
    25..=26 => @flip_readiness(chain, anywhere)
    else => @find_buyer(chain, at, has_home: false)
  }
}

// Gets a household between homes, and then only changes its stay and its terms.
fn Village.attempt_on_stay(edit self, chain: Chain) -> Attempt? {
  if chain.closed_count() == 0 { return @close(chain, 0, @today, has_happened: true) }
  from = max(1, @today + (@rng.choice([-2, -1, 0, 0, 0, 1]) else 0))
  match @rng.below(6) {
    0 => @set_terms(chain, 1)
    1..=3 => @lend(chain, 1, from, from + 1 + @rng.below(3))
    4 => @take_offer(chain)
    else => @release(chain, 1)
  }
}

// Proposes dates or accepts them, if the chain needs that in order to agree.
fn Village.work_toward_agreement(edit self, chain: Chain) -> Attempt? {
  (state, next) = (chain.agreement_state(@today) else "broken", chain.closed_count())
  if state == "broken" and chain.status(@today) == "scheduled" {
    return @propose(chain, @today + @rng.below(3))
  }

  if state == "proposed" and chain.agreement is some(agreement) {
    waiting = chain.sales[next..].find_where(sale => not agreement.accepted.has(sale.id))
    return @accept(chain, next + (waiting else panic("someone has yet to")), is_stale: false)
  }

  none
}

// Leans toward getting dates agreed, and then takes steps of every kind.
fn Village.attempt_on_agreement(edit self, chain: Chain) -> Attempt? {
  if @rng.below(6) > 0 and @work_toward_agreement(chain) is some(attempt) { return attempt }
  next = chain.closed_count()
  match @rng.below(16) {
    0 => @propose(chain, 1 + @rng.below(last_day))
    1 => @accept(chain, @rng.below(chain.sales.size), is_stale: @rng.below(3) == 0)
    2 => call_off(chain)
    3..=4 if chain.is_accepted_by_all(@today) and next < chain.sales.size => @close(
      chain,
      next,
      try chain.agreement?.days.get(chain.sales[next].id),
      has_happened: @rng.below(4) == 0,
    )
    5..=7 => @set_terms(chain, @rng.below(chain.sales.size))
    else => @attempt(chain)
  }
}

// Leans toward booking stays, of use or not, and otherwise toward agreements.
fn Village.attempt_on_bookings(edit self, chain: Chain) -> Attempt? {
  from = @today + @rng.below(4)
  match @rng.below(6) {
    0..=1 => @lend(chain, @rng.below(chain.sales.size), from, from + 1 + @rng.below(2))
    2 => @take_offer(chain)
    else => @attempt_on_agreement(chain)
  }
}

// Gets a household between homes, and dates agreed. Its purchase never closes, so they're missed.
fn Village.attempt_on_slip(edit self, chain: Chain) -> Attempt? {
  if chain.closed_count() == 0 { return @close(chain, 0, @today, has_happened: true) }
  if @rng.below(6) > 0 and @work_toward_agreement(chain) is some(attempt) { return attempt }
  match @rng.below(6) {
    0 => @set_terms(chain, 1 + @rng.below(chain.sales.size - 1))
    1 => @set_unit_date(chain)
    2..=3 => @attempt_on_stay(chain)
    else => @take_offer(chain)
  }
}

fn Village.start_chain(edit self) -> Chain {
  added = staff.add_chain("Ann")
  move_in = Sale { id: added.int_at("move_in_id"), buyer: @add_household(added) }
  sales: List<Sale> = [Sale { id: added.int_at("sale_id") }, move_in]
  var chain = Chain { id: added.int_at("id"), unit_ready_on: 1, sales }
  for left in reverse 0..1 + @rng.below(4) {
    chain = @find_buyer(chain, 0, has_home: left > 0).after
  }

  for at in 0..chain.sales.size { chain = @set_terms(chain, at)?.after else panic("no buyer") }
  chain
}

// ## What's shown

fn expect_agreement(shown: json.Node, chain: Chain, today: Int) {
  agreement = chain.agreement else {
    expect shown.json() == "null"
    return
  }

  expect shown.at("id").int() == agreement.id
    and shown.at("state").text() == chain.agreement_state(today)
  ids: List<Int> = if agreement.is_broken { [] } else { agreement.days.keys() }
  expect shown.at("sales").items().count() == ids.size
  for at, id in ids {
    sale = shown.at("sales").item(at)
    expect sale.at("id").int() == id and day_in(sale.at("on")) == agreement.days[id]
    expect sale.at("accepted").bool() == agreement.accepted.has(id)
  }
}

// `viewer_id` is the household that it's shown to, or none for staff.
fn expect_chain(shown: json.Node, chain: Chain, today: Int, viewer_id: Int?) {
  choices = chain.shown_dates(today)
  is_agreed = chain.agreement_state(today) == "agreed"
  expect_agreement(shown.at("agreement"), chain, today)
  if is_agreed { expect shown.at("hold_up").json() == "null" }
  expect shown.at("status").text() == chain.status(today)
  expect day_in(shown.at("shared_date")) == chain.shared_day(today)
  expect day_in(shown.at("move_in_on")) == choices.filter_map(dates => dates.last()).min()
  expect shown.at("sales").items().count() == chain.sales.size
  for at, sale in chain.sales {
    link = shown.at("sales").item(at)
    earliest = if sale.closed_on is none { choices.map(dates => dates[at]).min() } else { none }
    expect link.at("id").int() == sale.id
    expect day_in(link.at("closed_on")) == sale.closed_on
    expect day_in(link.at("earliest_on")) == earliest
    if is_agreed and sale.closed_on is none { expect link.at("days_added").int() == 0 }

    (buyer_id, seller_id) = (sale.buyer?.id, chain.sales.get(at + 1)?.buyer?.id)
    if viewer_id is none or viewer_id == buyer_id or viewer_id == seller_id {
      expect link.at("details").at("buyer_id").opt_int() == buyer_id
      expect link.at("details").at("seller_id").opt_int() == seller_id
    } else {
      expect link.at("details").json() == "null"
    }
  }
}

fn Village.expect_shown(edit self, chain: Chain) {
  if @rng.below(2) == 0 {
    sale = chain.sales[@rng.below(chain.sales.size)]
    if @buyer_in(sale) is some(viewer) {
      shown = json.parse(viewer.shown().body)
      expect_chain(shown.at("chain"), chain, @today, viewer.id)
      expect day_in(shown.at("guest_stay").at("check_in")) == sale.buyer?.guest_nights.first()
      return
    }
  }

  expect_chain(json.parse(staff.get_chain(chain.id).body).root(), chain, @today, none)
}

fn Village.expect_stays(self) {
  guests = @chains
    .flat_map(chain => chain.sales.filter_map(sale => sale.buyer))
    .filter(it => it.guest_nights.any(night => night + 1 >= @today))
    .sorted_by(it => it.guest_nights[0])
  listed = staff.list_stays()
  expect listed.int_at("items.size") == guests.size
  for at, guest in guests {
    (check_in, nights) = (guest.guest_nights[0], guest.guest_nights.size)
    expect listed.int_at("items.{at}.household_id") == guest.id
    expect listed.json_at("items.{at}.stay") == stay_json(june(check_in), june(check_in + nights))
  }
}

fn Village.expect_harmless_release(edit self) {
  before = copy @chains
  @release_unused()
  @expect_stays()
  for which, chain in @chains {
    expect_chain(json.parse(staff.get_chain(chain.id).body).root(), chain, @today, none)
    expect chain.status(@today) == before[which].status(@today)
    expect chain.shown_dates(@today).first() == before[which].shown_dates(@today).first()
    expect chain.agreement_state(@today) == before[which].agreement_state(@today)
  }
}

// ## The comparisons

type Steps = of_every_kind | on_stays | on_agreements | on_bookings | on_slips

fn compare_with_model(seed: Int, steps: Steps, releases_unused: Bool = false) {
  var village = Village { rng: random.new(seed), agent: add_member("agent") }
  for _ in 0..2 { village.chains.push(village.start_chain()) }
  for today in 1..last_day {
    for _ in 0..12 {
      if releases_unused and village.rng.below(5) == 0 { village.expect_harmless_release() }
      which = village.rng.below(2)
      chain = village.chains[which]
      tried = match steps {
        :of_every_kind => village.attempt(chain)
        :on_stays => village.attempt_on_stay(chain)
        :on_agreements => village.attempt_on_agreement(chain)
        :on_bookings => village.attempt_on_bookings(chain)
        :on_slips => village.attempt_on_slip(chain)
      }

      attempt = tried else continue
      expect attempt.reply.status() < 500
      if not attempt.is_allowed {
        expect attempt.reply.status() >= 300
        expect attempt.change is :about_agreement or attempt.reply.text_at("code") != "dates_agreed"
      } else if chain.under_agreement(attempt.change, attempt.after, today) is some(after) {
        expect attempt.reply.status() < 300
        village.chains[which] = after
      } else {
        expect conflict_in(attempt.reply) == "dates_agreed"
      }

      village.expect_shown(copy village.chains[which])
    }

    move_clock_to(june(today + 1))
    for edit chain in village.chains { chain.pass_night(today) }
    village.today = today + 1
  }
}

test "the server accepts, refuses and shows just what a plain model does" (seed: Int) {
  set_time_limit(2m)
  with_server(() => compare_with_model(seed, :of_every_kind))
}

test "the server follows a plain model while stays are changed day after day" (seed: Int) {
  set_time_limit(2m)
  with_server(() => compare_with_model(seed, :on_stays))
}

test "the server follows a plain model while dates are proposed, held and broken" (seed: Int) {
  set_time_limit(2m)
  with_server(() => compare_with_model(seed, :on_agreements))
}

test "the server follows a plain model while stays are booked, and the unused ones released" (
  seed: Int,
) {
  set_time_limit(2m)
  with_server(() => compare_with_model(seed, :on_bookings, releases_unused: true))
}

test "the server follows a plain model on which stays are unused while guests are between homes" (
  seed: Int,
) {
  set_time_limit(2m)
  with_server(() => compare_with_model(seed, :on_stays, releases_unused: true))
}

test "the server follows a plain model while units are late, and agreed dates missed" (seed: Int) {
  set_time_limit(2m)
  with_server(() => compare_with_model(seed, :on_slips, releases_unused: true))
}

// Takes random steps on the real server and on the model, and compares them after each one.
import json
import keys { KeyChecks }
import random
import server/scenarios { Reply }
import ./model { Buyer, Change, Deal, Line, Sale, last_day }
import ./support/dates { june, move_clock_to, stay_json }
import ./support/people { Member, add_member }
import ./support/server { conflict_in, fake_keys, with_server }
import ./support/staff

with scenarios
with Keys, KeyChecks = fake_keys()

// One agent speaks for everyone. There are two chains, so that they compete for the apartment.
type Village { rng: random.Rng, agent: Member, today: Int = 1, lines: List<Line> = [] }

// A request's reply, whether the rules allow it, and the chain as it would then be. Those leave out
// what an agreement does about the change.
data Attempt { reply: Reply, is_allowed: Bool, after: Line, change: Change }

fn Village.add_household(edit self, added: Reply) -> Buyer {
  id = added.int_at("household_id")
  expect staff.add_speaker(id, @agent.id).status() == 204
  Buyer { id }
}

fn Village.strands(self, before: Line, after: Line) -> Bool {
  if not after.is_stranded(@today) { return false }
  if not before.is_stranded(@today) { return true }

  // It was stranded already, so it can only lose its bed.
  at = after.closed_count()
  sold = after.sales[at - 1].closed_on else panic("it has sold")
  had = before.sales[at].buyer?.guest_nights else panic("it's between homes")
  buyer = after.sales[at].buyer else panic("it's between homes")
  undisturbed = Buyer { ..copy buyer, guest_nights: had }
  buyer.first_night_out(sold, @today) < undisturbed.first_night_out(sold, @today)
}

// ## Steps
// Each is about the sale at `at`, or its buyer. It returns none if there's no request to make.

fn Village.set_terms(edit self, line: Line, at: Int) -> Attempt? {
  was = try line.sales[at].buyer
  var buyer = was, after = line
  buyer.is_ready = @rng.below(12) > 0
  buyer.days = []
  for on in 1..=last_day {
    if @rng.below(10) < 7 { buyer.days.push(on) }
  }

  buyer.max_nights = @rng.below(6)
  buyer.own_nights = @rng.below(2) * @rng.below(buyer.max_nights + 1)
  terms = json.object()
    .put("is_ready", buyer.is_ready)
    .put("available_dates", buyer.days.map(on => june(on)))
    .put("max_nights", buyer.max_nights)
    .put("own_nights", buyer.own_nights)
  reply = @agent.client.patch("/households/{buyer.id}/terms", terms.finish())
  after.sales[at].buyer = buyer
  is_bad_news = buyer == Buyer { ..copy was, is_ready: false }
  change: Change = if is_bad_news { :bad_news } else { :choice }
  Attempt { reply, is_allowed: is_bad_news or not @strands(line, after), after, change }
}

fn Village.flip_readiness(self, line: Line, at: Int) -> Attempt? {
  var buyer = try line.sales[at].buyer, after = line
  buyer.is_ready = not buyer.is_ready
  terms = json.object().put("is_ready", buyer.is_ready)
  reply = @agent.client.patch("/households/{buyer.id}/terms", terms.finish())
  after.sales[at].buyer = buyer
  Attempt {
    reply,
    is_allowed: true,
    after,
    change: if buyer.is_ready { :choice } else { :bad_news },
  }
}

fn Village.set_unit_date(edit self, line: Line) -> Attempt {
  after = Line { ..copy line, unit_ready_on: 1 + @rng.below(last_day) }
  reply = staff.set_unit_date(line.id, june(after.unit_ready_on))
  Attempt { reply, is_allowed: true, after, change: :choice }
}

fn Village.find_buyer(edit self, line: Line, at: Int, has_home: Bool) -> Attempt {
  var after = line
  reply = staff.add_buyer(line.sales[at].id, "Bo", 1, has_home)
  if reply.status() == 201 {
    after.sales[at].buyer = @add_household(reply)
    if has_home { after.sales.insert(at, Sale { id: reply.int_at("sale_id") }) }
  }

  Attempt { reply, is_allowed: line.sales[at].buyer is none, after, change: :reshaping }
}

fn add_sale(line: Line, at: Int) -> Attempt? {
  var after = line
  buyer = try line.sales[at].buyer
  reply = staff.add_sale(buyer.id)
  if reply.status() == 201 { after.sales.insert(at, Sale { id: reply.int_at("sale_id") }) }
  Attempt { reply, is_allowed: at == 0 and line.closed_count() == 0, after, change: :reshaping }
}

fn remove_sale(line: Line, at: Int) -> Attempt {
  var after = line
  sale = after.sales.remove(at)
  Attempt {
    reply: staff.remove_sale(sale.id),
    is_allowed: sale.buyer is none,
    after,
    change: :reshaping,
  }
}

fn Village.may_leave(self, line: Line, at: Int) -> Bool {
  has_guest =
    line.sales[..at + 1].any(sale => sale.buyer is some(it) and it.guest_nights.has(@today))
  is_let_go = at == line.closed_count() and line.is_stranded(@today)
  not has_guest and (is_let_go or not line.is_between_homes())
}

fn Village.withdraw(self, line: Line, at: Int) -> Attempt {
  sale = line.sales[at]
  is_open_purchase = sale.buyer is not none and sale.closed_on is none and at + 1 < line.sales.size
  Attempt {
    reply: staff.withdraw_buyer(sale.id),
    is_allowed: is_open_purchase and @may_leave(line, at),
    after: Line { ..copy line, sales: [Sale { id: sale.id }] + copy line.sales[at + 1..] },
    change: :reshaping,
  }
}

fn Village.replace_chain(edit self, line: Line) -> Attempt {
  reply = staff.remove_chain(line.id)
  is_allowed = @may_leave(line, line.sales.size - 1)
  Attempt {
    reply,
    is_allowed,
    after: if reply.status() == 204 { @start_chain() } else { line },
    change: :reshaping,
  }
}

fn Village.close(self, line: Line, at: Int, on: Int, has_happened: Bool) -> Attempt {
  var after = line
  after.sales[at].closed_on = on
  is_in_turn = at == line.closed_count() and line.sales.all(sale => (sale.closed_on else on) <= on)
  is_possible = is_in_turn and on <= @today and line.sales[at].buyer is not none
  Attempt {
    reply: staff.close(line.sales[at].id, june(on), has_happened),
    is_allowed: is_possible
      and (has_happened or (line.suits(at, on) and not after.is_stranded(on))),
    after,
    change: :closing(on, has_happened),
  }
}

fn reopen(line: Line, at: Int) -> Attempt {
  var after = line
  after.sales[at].closed_on = none
  reply = staff.reopen(line.sales[at].id)
  Attempt { reply, is_allowed: at + 1 == line.closed_count(), after, change: :reshaping }
}

// Returns whether the rules allow a loan, and the chain as it would then be.
fn Village.judge_loan(self, line: Line, at: Int, from: Int, until: Int) -> (Bool, Line)? {
  buyer = try line.sales[at].buyer
  nights = List.filled_by(until - from, i => from + i)
  var after = line
  after.sales[at].buyer = Buyer { ..copy buyer, guest_nights: nights }
  others = @lines
    .flat_map(each => each.sales.filter_map(sale => sale.buyer))
    .filter(it => it.id != buyer.id)
  is_allowed = at > 0
    and line.sales[at].closed_on is none
    and nights.size <= buyer.max_nights
    and nights.all(night => night >= @today or buyer.spent_nights.has(night))
    and nights.all(night => not others.any(other => other.guest_nights.has(night)))
    and not @strands(line, after)
  (is_allowed, after)
}

fn Village.lend(self, line: Line, at: Int, from: Int, until: Int) -> Attempt? {
  buyer = try line.sales[at].buyer
  (is_allowed, after) = try @judge_loan(line, at, from, until)
  Attempt {
    reply: staff.lend(buyer.id, june(from), june(until)),
    is_allowed,
    after,
    change: :choice,
  }
}

fn Village.release(self, line: Line, at: Int) -> Attempt? {
  buyer = try line.sales[at].buyer
  var after = line
  after.sales[at].buyer = Buyer { ..copy buyer, guest_nights: [] }
  is_allowed = not buyer.guest_nights.is_empty() and not @strands(line, after)
  Attempt { reply: staff.release(buyer.id), is_allowed, after, change: :choice }
}

// This step is about both chains, so it checks its own reply and changes the model itself.
fn Village.release_unused(edit self) {
  var expected = List<(Int, Int, Int)>()  // Each stay's check-in, check-out and household.
  for which, line in copy @lines {
    for at, sale in line.sales {
      guest = sale.buyer else continue
      last_night = guest.guest_nights.last() else continue
      if last_night < @today or line.uses_stay(at, @today) { continue }
      if guest.guest_nights.has(@today) and sale.closed_on is none { continue }
      if line.is_stranded(@today) and at == line.closed_count() { continue }
      expected.push((guest.guest_nights[0], last_night + 1, guest.id))
      @lines[which].sales[at].buyer = Buyer { ..copy guest, guest_nights: [] }
    }
  }

  reply = staff.release_unused()
  expect reply.status() == 200 and reply.int_at("items.size") == expected.size
  for at, (check_in, check_out, id) in expected.sorted() {
    expect reply.int_at("items.{at}.household_id") == id
    expect reply.json_at("items.{at}.stay") == stay_json(june(check_in), june(check_out))
  }
}

fn day_in(node: json.Node) -> Int? { node.opt_text()?.strip_prefix("2027-06-")?.to_int() }

// Whether any one loan would give the chain dates that work.
fn Village.has_way_by_loan(self, line: Line) -> Bool {
  for at in line.closed_count()..line.sales.size {
    for from in @today..last_day {
      for until in from + 1..=last_day {
        (is_allowed, after) = @judge_loan(line, at, from, until) else continue
        if is_allowed and not after.ways(@today).is_empty() { return true }
      }
    }
  }

  false
}

// Books the chain's best offer, which has to be allowed, and to do what it says. A stranded chain
// has to have one, if a loan would get everyone home.
fn Village.take_offer(self, line: Line) -> Attempt? {
  offers = json.parse(staff.list_offers().body)
  for offer in offers.at("items").items() {
    if offer.at("chain_id").int() != line.id { continue }
    expect not line.is_held(@today)
    guest_id = offer.at("household_id").int()
    at = line.sales.find_where(sale => sale.buyer?.id == guest_id) else panic("no such guest")
    from = day_in(offer.at("stay").at("check_in")) else panic("no check-in")
    until = day_in(offer.at("stay").at("check_out")) else panic("no check-out")
    booked = try @lend(line, at, from, until)
    (was, now) = (line.ways(@today).first() else [], booked.after.ways(@today)[0])
    gains = List.filled_by(now.size, i => (was.get(i) else 99) - now[i])[line.closed_count()..]
    expect booked.is_allowed and now.last() == day_in(offer.at("move_in_on"))
    expect gains.all(gain => gain >= 0)
    expect gains.count(gain => gain > 0) == offer.at("moves_freed").int()
    return booked
  }

  if line.is_stranded(@today) { expect not @has_way_by_loan(line) }
  none
}

fn Village.propose(self, line: Line, not_before: Int) -> Attempt {
  reply = staff.propose(line.id, june(not_before))
  ways = line.ways(max(not_before, @today))
  var after = line, is_allowed = false
  if line.deal_state(@today) == "agreed" {
    expect conflict_in(reply) == "dates_agreed"
  } else if ways.is_empty() or line.closed_count() == line.sales.size {
    expect conflict_in(reply) == "no_dates"
  } else {
    var deal = Deal { id: reply.int_at("id"), days: Map() }
    for at in line.closed_count()..line.sales.size { deal.days[line.sales[at].id] = ways[0][at] }
    expect deal.id != line.deal?.id
    after.deal = deal
    is_allowed = true
    expect_deal(json.parse(reply.body).root(), after, @today)
  }

  Attempt { reply, is_allowed, after, change: :about_deal }
}

fn Village.accept(self, line: Line, at: Int, is_stale: Bool) -> Attempt? {
  (sale, buyer) = (line.sales[at], try line.sales[at].buyer)
  var deal = try line.deal
  body = json.object().put("agreement_id", if is_stale { deal.id - 1 } else { deal.id }).finish()
  reply = @agent.client.post("/households/{buyer.id}/acceptance", body)
  is_current = not is_stale and not deal.is_broken
  is_allowed = is_current and sale.closed_on is none
  if not is_allowed {
    expect conflict_in(reply) == if is_current { "already_closed" } else { "not_current" }
  }

  deal.accepted.add(sale.id)
  Attempt { reply, is_allowed, after: Line { ..copy line, deal }, change: :about_deal }
}

fn call_off(line: Line) -> Attempt {
  var after = line
  after.break_deal()
  reply = staff.call_off(line.id)
  Attempt { reply, is_allowed: line.deal?.is_broken == false, after, change: :about_deal }
}

// Most steps are about the next sale to close, since few of the others would be allowed.
fn Village.attempt(edit self, line: Line) -> Attempt? {
  next = min(line.closed_count(), line.sales.size - 1)
  anywhere = @rng.below(line.sales.size)
  at = if @rng.below(4) == 0 { anywhere } else { next }
  near_today = max(1, @today + (@rng.choice([-2, -1, 0, 0, 0, 0, 1]) else 0))
  if line.sales[0].buyer is none and @rng.below(3) > 0 {
    return @find_buyer(line, at, has_home: line.sales.size < 4 and @rng.below(2) == 0)
  }

  match @rng.below(28) {
    0..=4 =>
      @set_terms(line, line.sales.find_where(sale => sale.buyer?.is_ready == false) else anywhere)
    5..=10 => @close(line, at, near_today, has_happened: false)
    11..=13 =>
      @lend(line, @rng.choice([at, anywhere]) else at, near_today, near_today + 1 + @rng.below(3))
    14..=15 => @take_offer(line)
    16 => @release(line, at)
    17 => @set_unit_date(line)
    18 => reopen(line, max(at - @rng.below(2), 0))
    19 => @withdraw(line, at)
    20 => @replace_chain(line)
    21 => add_sale(line, at)
    22 => remove_sale(line, at)
    23..=24 => @close(line, at, near_today, has_happened: true)
    25..=26 => @flip_readiness(line, anywhere)
    else => @find_buyer(line, at, has_home: false)
  }
}

// Gets a household between homes, and then only changes its stay and its terms.
fn Village.attempt_on_stay(edit self, line: Line) -> Attempt? {
  if line.closed_count() == 0 { return @close(line, 0, @today, has_happened: true) }
  from = max(1, @today + (@rng.choice([-2, -1, 0, 0, 0, 1]) else 0))
  match @rng.below(6) {
    0 => @set_terms(line, 1)
    1..=3 => @lend(line, 1, from, from + 1 + @rng.below(3))
    4 => @take_offer(line)
    else => @release(line, 1)
  }
}

// Proposes dates or accepts them, if the chain needs that in order to agree.
fn Village.work_toward_deal(edit self, line: Line) -> Attempt? {
  (state, next) = (line.deal_state(@today) else "broken", line.closed_count())
  if state == "broken" and line.status(@today) == "scheduled" {
    return @propose(line, @today + @rng.below(3))
  }

  if state == "proposed" and line.deal is some(deal) {
    waiting = line.sales[next..].find_where(sale => not deal.accepted.has(sale.id))
    return @accept(line, next + (waiting else panic("someone has yet to")), is_stale: false)
  }

  none
}

// Leans toward getting dates agreed, and then takes steps of every kind.
fn Village.attempt_on_deal(edit self, line: Line) -> Attempt? {
  if @rng.below(6) > 0 and @work_toward_deal(line) is some(attempt) { return attempt }
  next = line.closed_count()
  match @rng.below(16) {
    0 => @propose(line, 1 + @rng.below(last_day))
    1 => @accept(line, @rng.below(line.sales.size), is_stale: @rng.below(3) == 0)
    2 => call_off(line)
    3..=4 if line.is_accepted_by_all(@today) and next < line.sales.size => @close(
      line,
      next,
      try line.deal?.days.get(line.sales[next].id),
      has_happened: @rng.below(4) == 0,
    )
    5..=7 => @set_terms(line, @rng.below(line.sales.size))
    else => @attempt(line)
  }
}

// Leans toward booking stays, of use or not, and otherwise toward agreements.
fn Village.attempt_on_bookings(edit self, line: Line) -> Attempt? {
  from = @today + @rng.below(4)
  match @rng.below(6) {
    0..=1 => @lend(line, @rng.below(line.sales.size), from, from + 1 + @rng.below(2))
    2 => @take_offer(line)
    else => @attempt_on_deal(line)
  }
}

// Gets a household between homes, and dates agreed. Its purchase never closes, so they're missed.
fn Village.attempt_on_slip(edit self, line: Line) -> Attempt? {
  if line.closed_count() == 0 { return @close(line, 0, @today, has_happened: true) }
  if @rng.below(6) > 0 and @work_toward_deal(line) is some(attempt) { return attempt }
  match @rng.below(6) {
    0 => @set_terms(line, 1 + @rng.below(line.sales.size - 1))
    1 => @set_unit_date(line)
    2..=3 => @attempt_on_stay(line)
    else => @take_offer(line)
  }
}

fn Village.start_chain(edit self) -> Line {
  added = staff.add_chain("Ann")
  move_in = Sale { id: added.int_at("move_in_id"), buyer: @add_household(added) }
  sales: List<Sale> = [Sale { id: added.int_at("sale_id") }, move_in]
  var line = Line { id: added.int_at("id"), unit_ready_on: 1, sales }
  for left in reverse 0..1 + @rng.below(4) { line = @find_buyer(line, 0, has_home: left > 0).after }
  for at in 0..line.sales.size { line = @set_terms(line, at)?.after else panic("no buyer") }
  line
}

// ## What's shown

fn expect_deal(shown: json.Node, line: Line, today: Int) {
  deal = line.deal else {
    expect shown.json() == "null"
    return
  }

  expect shown.at("id").int() == deal.id and shown.at("state").text() == line.deal_state(today)
  ids: List<Int> = if deal.is_broken { [] } else { deal.days.keys() }
  expect shown.at("sales").items().count() == ids.size
  for at, id in ids {
    sale = shown.at("sales").item(at)
    expect sale.at("id").int() == id and day_in(sale.at("on")) == deal.days[id]
    expect sale.at("accepted").bool() == deal.accepted.has(id)
  }
}

// `viewer_id` is the household that it's shown to, or none for staff.
fn expect_chain(shown: json.Node, line: Line, today: Int, viewer_id: Int?) {
  ways = line.shown_ways(today)
  is_agreed = line.deal_state(today) == "agreed"
  expect_deal(shown.at("agreement"), line, today)
  if is_agreed { expect shown.at("hold_up").json() == "null" }
  expect shown.at("status").text() == line.status(today)
  expect day_in(shown.at("shared_date")) == line.shared_day(today)
  expect day_in(shown.at("move_in_on")) == ways.filter_map(way => way.last()).min()
  expect shown.at("sales").items().count() == line.sales.size
  for at, sale in line.sales {
    link = shown.at("sales").item(at)
    earliest = if sale.closed_on is none { ways.map(way => way[at]).min() } else { none }
    expect link.at("id").int() == sale.id
    expect day_in(link.at("closed_on")) == sale.closed_on
    expect day_in(link.at("earliest_on")) == earliest
    if is_agreed and sale.closed_on is none { expect link.at("days_added").int() == 0 }

    (buyer_id, seller_id) = (sale.buyer?.id, line.sales.get(at + 1)?.buyer?.id)
    if viewer_id is none or viewer_id == buyer_id or viewer_id == seller_id {
      expect link.at("details").at("buyer_id").opt_int() == buyer_id
      expect link.at("details").at("seller_id").opt_int() == seller_id
    } else {
      expect link.at("details").json() == "null"
    }
  }
}

fn Village.expect_shown(edit self, line: Line) {
  if @rng.below(2) == 0 and line.sales[@rng.below(line.sales.size)].buyer is some(viewer) {
    shown = json.parse(@agent.client.get("/households/{viewer.id}").body)
    expect_chain(shown.at("chain"), line, @today, viewer.id)
    expect day_in(shown.at("guest_stay").at("check_in")) == viewer.guest_nights.first()
  } else {
    expect_chain(json.parse(staff.get_chain(line.id).body).root(), line, @today, none)
  }
}

fn Village.expect_stays(self) {
  guests = @lines
    .flat_map(line => line.sales.filter_map(sale => sale.buyer))
    .filter(it => it.guest_nights.any(night => night + 1 >= @today))
    .sorted_by(it => it.guest_nights[0])
  listed = staff.list_stays()
  expect listed.int_at("items.size") == guests.size
  for at, guest in guests {
    (check_in, nights) = (guest.guest_nights[0], guest.guest_nights.size)
    expect listed.int_at("items.{at}.household_id") == guest.id
    expect listed.json_at("items.{at}.stay") == stay_json(june(check_in), june(check_in + nights))
  }
}

fn Village.expect_harmless_release(edit self) {
  before = copy @lines
  @release_unused()
  @expect_stays()
  for which, line in @lines {
    expect_chain(json.parse(staff.get_chain(line.id).body).root(), line, @today, none)
    expect line.status(@today) == before[which].status(@today)
    expect line.shown_ways(@today).first() == before[which].shown_ways(@today).first()
    expect line.deal_state(@today) == before[which].deal_state(@today)
  }
}

// ## The comparisons

type Steps = of_every_kind | on_stays | on_deals | on_bookings | on_slips

fn compare_with_model(seed: Int, steps: Steps, releases_unused: Bool = false) {
  var village = Village { rng: random.new(seed), agent: add_member("agent") }
  for _ in 0..2 { village.lines.push(village.start_chain()) }
  for today in 1..last_day {
    for _ in 0..12 {
      if releases_unused and village.rng.below(5) == 0 { village.expect_harmless_release() }
      which = village.rng.below(2)
      line = village.lines[which]
      tried = match steps {
        :of_every_kind => village.attempt(line)
        :on_stays => village.attempt_on_stay(line)
        :on_deals => village.attempt_on_deal(line)
        :on_bookings => village.attempt_on_bookings(line)
        :on_slips => village.attempt_on_slip(line)
      }

      attempt = tried else continue
      expect attempt.reply.status() < 500
      if not attempt.is_allowed {
        expect attempt.reply.status() >= 300
        expect attempt.change is :about_deal or attempt.reply.text_at("code") != "dates_agreed"
      } else if line.under_deal(attempt.change, attempt.after, today) is some(after) {
        expect attempt.reply.status() < 300
        village.lines[which] = after
      } else {
        expect conflict_in(attempt.reply) == "dates_agreed"
      }

      village.expect_shown(copy village.lines[which])
    }

    move_clock_to(june(today + 1))
    for edit line in village.lines { line.pass_night(today) }
    village.today = today + 1
  }
}

test "the server accepts, refuses and shows just what a plain model does" (seed: Int) {
  set_time_limit(2m)
  with_server(() => compare_with_model(seed, :of_every_kind))
}

test "the server follows a plain model while stays are changed day after day" (seed: Int) {
  set_time_limit(2m)
  with_server(() => compare_with_model(seed, :on_stays))
}

test "the server follows a plain model while dates are proposed, held and broken" (seed: Int) {
  set_time_limit(2m)
  with_server(() => compare_with_model(seed, :on_deals))
}

test "the server follows a plain model while stays are booked, and the unused ones released" (
  seed: Int,
) {
  set_time_limit(2m)
  with_server(() => compare_with_model(seed, :on_bookings, releases_unused: true))
}

test "the server follows a plain model on which stays are unused while guests are between homes" (
  seed: Int,
) {
  set_time_limit(2m)
  with_server(() => compare_with_model(seed, :on_stays, releases_unused: true))
}

test "the server follows a plain model while units are late, and agreed dates missed" (seed: Int) {
  set_time_limit(2m)
  with_server(() => compare_with_model(seed, :on_slips, releases_unused: true))
}

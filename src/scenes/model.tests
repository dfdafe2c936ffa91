// A slow, plain version of the village, written from SPEC.md and NOTES.md. It must share no code
// with the server. All of its rules are here, and random_steps.tests compares the two. A day is a
// day of June, and `at` is a sale's place in its chain.

pub const last_day = 9

pub data Household {
  id: Int,
  is_ready: Bool = false,
  days: List<Int> = [],
  max_nights: Int = 0,
  own_nights: Int = 0,
  guest_nights: List<Int> = [],
  spent_nights: List<Int> = [],  // Those that it has slept in the apartment, on any stay.
}

pub data Sale { id: Int, buyer: Household? = none, closed_on: Int? = none }

// `days` has a day for each sale that was open, by its id. `accepted` has some of those ids.
pub data Agreement {
  id: Int,
  days: Map<Int, Int>,
  accepted: Set<Int> = Set(),
  is_broken: Bool = false,
}

// Each sale pays for the next, and the last is the move in.
pub data Chain { id: Int, unit_ready_on: Int, sales: List<Sale>, agreement: Agreement? = none }

// ## Dates

fn Household.can_wait(self, sold: Int, bought: Int) -> Bool {
  var elsewhere = 0
  for night in sold..max(sold, bought) {
    if not @guest_nights.has(night) and not @spent_nights.has(night) { elsewhere += 1 }
  }

  sold <= bought and bought - sold <= @max_nights and elsewhere <= @own_nights
}

// The first night, from today on, that's neither in the apartment nor one that it agreed to.
fn Household.first_night_out(self, sold: Int, today: Int) -> Int {
  var night = today
  while @guest_nights.has(night) or @can_wait(sold, night + 1) { night += 1 }
  night
}

fn Sale.has_buyer_on(self, day: Int) -> Bool {
  @buyer is some(buyer) and buyer.is_ready and buyer.days.has(day)
}

fn Chain.suits(self, at: Int, day: Int) -> Bool {
  @sales[at].has_buyer_on(day)
    and if @sales.get(at + 1) is some(next) {
      next.has_buyer_on(day)
    } else {
      day >= @unit_ready_on
    }
}

pub fn Chain.pass_night(edit self, night: Int) {
  for edit sale in @sales {
    if edit sale.buyer is some(buyer) and buyer.guest_nights.has(night) {
      buyer.spent_nights.push(night)
    }
  }

  if @agreement_state(night) == "proposed" and @agreement?.days.values().min() == night {
    @break_agreement()
  }
}

pub fn Chain.closed_count(self) -> Int { @sales.count(sale => sale.closed_on is not none) }

fn Chain.is_between_homes(self) -> Bool { 0 < @closed_count() < @sales.size }

// Returns every list of dates that works, with the closed sales' too, in order. If `is_late`, a
// household that has already sold may wait for any time.
pub fn Chain.workable_dates(self, today: Int, is_late: Bool = false) -> List<List<Int>> {
  var choices: List<List<Int>> = [@sales.filter_map(sale => sale.closed_on)]
  for at in @closed_count()..@sales.size {
    var longer = List<List<Int>>()
    for dates in choices {
      for day in today..=last_day {
        if not @suits(at, day) { continue }
        if dates.last() is some(sold) and @sales[at].buyer is some(buyer) {
          is_excused = is_late and at == @closed_count() and sold <= day
          if not is_excused and not buyer.can_wait(sold, day) { continue }
        }

        longer.push(dates + [day])
      }
    }

    choices = longer
  }

  choices
}

pub fn Chain.is_stranded(self, today: Int) -> Bool {
  @is_between_homes() and @workable_dates(today).is_empty()
}

pub fn Chain.status(self, today: Int) -> Text {
  if @closed_count() == @sales.size { return "complete" }
  if @is_stranded(today) { return "stranded" }
  if @workable_dates(today).is_empty() { "blocked" } else { "scheduled" }
}

// Returns the lists of dates that people are told about, the earliest first.
pub fn Chain.shown_dates(self, today: Int) -> List<List<Int>> {
  if @agreement_state(today) == "agreed" { return [@agreed_dates()] }
  @workable_dates(today, is_late: @is_stranded(today))
}

pub fn Chain.shared_day(self, today: Int) -> Int? {
  open_dates = @shown_dates(today).map(dates => copy dates[@closed_count()..])
  together = open_dates.filter(dates => dates.min() == dates.max())
  together.filter_map(dates => dates.first()).min()
}

// ## Which changes are allowed
// These leave out what an agreement does about the change.

// Whether a change of terms or of a stay strands a household, or takes a stranded one's bed.
fn strands(before: Chain, after: Chain, today: Int) -> Bool {
  if not after.is_stranded(today) { return false }
  if not before.is_stranded(today) { return true }

  // It was stranded already, so it can only lose its bed.
  at = after.closed_count()
  sold = after.sales[at - 1].closed_on else panic("it has sold")
  had = before.sales[at].buyer?.guest_nights else panic("it's between homes")
  buyer = after.sales[at].buyer else panic("it's between homes")
  undisturbed = Household { ..copy buyer, guest_nights: had }
  buyer.first_night_out(sold, today) < undisturbed.first_night_out(sold, today)
}

// Returns whether the buyer at `at` may have these terms, and what kind of change that is.
pub fn Chain.judge_terms(self, at: Int, buyer: Household, today: Int) -> (Bool, Change) {
  was = @sales[at].buyer else panic("it has a buyer")
  if buyer == Household { ..copy was, is_ready: false } { return (true, :bad_news) }
  (not strands(self, @with_buyer(at, buyer), today), :choice)
}

pub fn Chain.with_buyer(self, at: Int, buyer: Household) -> Chain {
  var after = self
  after.sales[at].buyer = buyer
  after
}

pub fn Chain.may_add_sale(self, at: Int) -> Bool { at == 0 and @closed_count() == 0 }

// Whether the buyer at `at` may leave the chain, with everyone before it.
pub fn Chain.may_leave(self, at: Int, today: Int) -> Bool {
  has_guest = @sales[..at + 1].any(sale => sale.buyer is some(it) and it.guest_nights.has(today))
  is_let_go = at == @closed_count() and @is_stranded(today)
  not has_guest and (is_let_go or not @is_between_homes())
}

// The resident can only leave with her whole chain.
pub fn Chain.may_withdraw(self, at: Int, today: Int) -> Bool {
  is_open_purchase = @sales[at].buyer is not none and @sales[at].closed_on is none
  is_open_purchase and at + 1 < @sales.size and @may_leave(at, today)
}

pub fn Chain.with_closing(self, at: Int, on: Int?) -> Chain {
  var after = self
  after.sales[at].closed_on = on
  after
}

pub fn Chain.may_close(self, at: Int, on: Int, has_happened: Bool, today: Int) -> Bool {
  is_in_turn = at == @closed_count() and @sales.all(sale => (sale.closed_on else on) <= on)
  is_possible = is_in_turn and on <= today and @sales[at].buyer is not none
  is_possible and (has_happened or (@suits(at, on) and not @with_closing(at, on).is_stranded(on)))
}

pub fn Chain.may_reopen(self, at: Int) -> Bool { at + 1 == @closed_count() }

// ## The guest apartment

// Returns whether a loan is allowed, and the chain as it would then be. `village` is every chain.
pub fn Chain.judge_loan(
  self,
  at: Int,
  from: Int,
  until: Int,
  village: [Chain],
  today: Int,
) -> (Bool, Chain)? {
  buyer = try @sales[at].buyer
  nights = List.filled_by(until - from, i => from + i)
  after = @with_buyer(at, Household { ..copy buyer, guest_nights: nights })
  others = village
    .flat_map(each => each.sales.filter_map(sale => sale.buyer))
    .filter(it => it.id != buyer.id)
  is_allowed = at > 0
    and @sales[at].closed_on is none
    and nights.size <= buyer.max_nights
    and nights.all(night => night >= today or buyer.spent_nights.has(night))
    and nights.all(night => not others.any(other => other.guest_nights.has(night)))
    and not strands(self, after, today)
  (is_allowed, after)
}

// Whether any one loan would give the chain dates that work.
pub fn Chain.has_dates_by_loan(self, village: [Chain], today: Int) -> Bool {
  for at in @closed_count()..@sales.size {
    for from in today..last_day {
      for until in from + 1..=last_day {
        (is_allowed, after) = @judge_loan(at, from, until, village, today) else continue
        if is_allowed and not after.workable_dates(today).is_empty() { return true }
      }
    }
  }

  false
}

// Returns whether a stay may be released singly, and the chain as it would then be.
pub fn Chain.judge_release(self, at: Int, today: Int) -> (Bool, Chain)? {
  buyer = try @sales[at].buyer
  after = @with_buyer(at, Household { ..copy buyer, guest_nights: [] })
  (not buyer.guest_nights.is_empty() and not strands(self, after, today), after)
}

// Whether the buyer at `at` has the apartment on a night to come when it's between homes.
fn Chain.uses_stay(self, at: Int, today: Int) -> Bool {
  buyer = @sales[at].buyer else return false
  var choices = copy @shown_dates(today).first_items(1)
  if @has_live_agreement() { choices.push(@agreed_dates()) }
  nights = buyer.guest_nights.filter(night => night >= today)
  at > 0 and choices.any(dates => nights.any(night => dates[at - 1] <= night < dates[at]))
}

// Whether releasing the unused stays takes that of the buyer at `at`.
pub fn Chain.has_unused_stay(self, at: Int, today: Int) -> Bool {
  nights = @sales[at].buyer?.guest_nights else return false
  last_night = nights.last() else return false
  if last_night < today or @uses_stay(at, today) { return false }
  if nights.has(today) and @sales[at].closed_on is none { return false }
  not (@is_stranded(today) and at == @closed_count())
}

// ## Agreements

// The days on which the sales closed, or are to close under the chain's agreement.
fn Chain.agreed_dates(self) -> List<Int> {
  agreement = @agreement else panic("it has no agreement")
  @sales.map(sale => sale.closed_on else agreement.days[sale.id])
}

pub fn Chain.agreement_state(self, today: Int) -> Text? {
  agreement = try @agreement
  if agreement.is_broken { return "broken" }
  if agreement.accepted.size < agreement.days.size { return "proposed" }
  is_late = @sales.any(sale => sale.closed_on is none and agreement.days[sale.id] < today)
  if is_late { "overdue" } else { "agreed" }
}

pub fn Chain.is_accepted_by_all(self, today: Int) -> Bool {
  @agreement_state(today) == "agreed" or @agreement_state(today) == "overdue"
}

pub fn Chain.is_held(self, today: Int) -> Bool {
  @is_accepted_by_all(today) and not @is_stranded(today)
}

pub fn Chain.break_agreement(edit self) {
  if edit @agreement is some(agreement) { agreement.is_broken = true }
}

// Returns the code that a proposal is refused with.
pub fn Chain.proposal_refusal(self, not_before: Int, today: Int) -> Text? {
  if @agreement_state(today) == "agreed" { return "dates_agreed" }
  is_complete = @closed_count() == @sales.size
  if is_complete or @workable_dates(max(not_before, today)).is_empty() { "no_dates" } else { none }
}

pub fn Chain.with_proposal(self, id: Int, not_before: Int, today: Int) -> Chain {
  earliest = @workable_dates(max(not_before, today))[0]
  var agreement = Agreement { id, days: Map() }
  for at in @closed_count()..@sales.size { agreement.days[@sales[at].id] = earliest[at] }
  Chain { ..copy self, agreement }
}

// Returns the code that the buyer at `at` is refused with, if it accepts that agreement.
pub fn Chain.acceptance_refusal(self, at: Int, agreement_id: Int) -> Text? {
  if @agreement?.id != agreement_id or not @has_live_agreement() { return "not_current" }
  if @sales[at].closed_on is none { none } else { "already_closed" }
}

pub fn Chain.has_live_agreement(self) -> Bool { @agreement?.is_broken == false }

// What a request is, as far as an agreement cares. A choice is of terms, a stay or the unit's date.
pub type Change = choice | bad_news | reshaping | closing(Int, Bool) | about_agreement

// Returns the chain after a change that would be accepted with no agreement, or none if its
// agreement refuses it.
pub fn Chain.under_agreement(self, change: Change, take after: Chain, today: Int) -> Chain? {
  state = @agreement_state(today) else return after
  if state == "broken" { return after }
  is_kept = match change {
    :about_agreement => true
    :reshaping => false
    :choice | :bad_news => after.workable_dates(1).has(@agreed_dates())
    :closing(on, _) => state != "proposed" and on == @agreed_dates()[@closed_count()]
  }

  if is_kept { return after }
  if change is :choice and @is_held(today) { return none }
  if change is :closing(_, false) and state == "agreed" { return none }
  after.break_agreement()
  after
}

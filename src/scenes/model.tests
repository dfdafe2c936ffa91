// A slow, plain version of the village, written from SPEC.md and NOTES.md. It must share no code
// with the server. A day is a day of June.

pub const last_day = 9

pub data Household {
  id: Int,
  is_ready: Bool = false,
  days: List<Int> = [],
  max_nights: Int = 0,
  own_nights: Int = 0,
  guest_nights: List<Int> = [],
  spent_nights: List<Int> = [],  // Those that it has slept in the apartment, on any stay.
}

pub data Sale { id: Int, buyer: Household? = none, closed_on: Int? = none }

// `days` has a day for each sale that was open, by its id. `accepted` has some of those ids.
pub data Agreement {
  id: Int,
  days: Map<Int, Int>,
  accepted: Set<Int> = Set(),
  is_broken: Bool = false,
}

// Each sale pays for the next, and the last is the move in.
pub data Chain { id: Int, unit_ready_on: Int, sales: List<Sale>, agreement: Agreement? = none }

fn Household.can_wait(self, sold: Int, bought: Int) -> Bool {
  var elsewhere = 0
  for night in sold..max(sold, bought) {
    if not @guest_nights.has(night) and not @spent_nights.has(night) { elsewhere += 1 }
  }

  sold <= bought and bought - sold <= @max_nights and elsewhere <= @own_nights
}

// The first night, from today on, that's neither in the apartment nor one that it agreed to.
pub fn Household.first_night_out(self, sold: Int, today: Int) -> Int {
  var night = today
  while @guest_nights.has(night) or @can_wait(sold, night + 1) { night += 1 }
  night
}

fn Sale.has_buyer_on(self, day: Int) -> Bool {
  @buyer is some(buyer) and buyer.is_ready and buyer.days.has(day)
}

pub fn Chain.suits(self, at: Int, day: Int) -> Bool {
  @sales[at].has_buyer_on(day)
    and if @sales.get(at + 1) is some(next) {
      next.has_buyer_on(day)
    } else {
      day >= @unit_ready_on
    }
}

pub fn Chain.pass_night(edit self, night: Int) {
  for edit sale in @sales {
    if edit sale.buyer is some(buyer) and buyer.guest_nights.has(night) {
      buyer.spent_nights.push(night)
    }
  }

  if @agreement_state(night) == "proposed" and @agreement?.days.values().min() == night {
    @break_agreement()
  }
}

pub fn Chain.closed_count(self) -> Int { @sales.count(sale => sale.closed_on is not none) }

pub fn Chain.is_between_homes(self) -> Bool { 0 < @closed_count() < @sales.size }

// Returns every list of dates that works, with the closed sales' too, in order. If `is_late`, a
// household that has already sold may wait for any time.
pub fn Chain.workable_dates(self, today: Int, is_late: Bool = false) -> List<List<Int>> {
  var choices: List<List<Int>> = [@sales.filter_map(sale => sale.closed_on)]
  for at in @closed_count()..@sales.size {
    var longer = List<List<Int>>()
    for dates in choices {
      for day in today..=last_day {
        if not @suits(at, day) { continue }
        if dates.last() is some(sold) and @sales[at].buyer is some(buyer) {
          is_excused = is_late and at == @closed_count() and sold <= day
          if not is_excused and not buyer.can_wait(sold, day) { continue }
        }

        longer.push(dates + [day])
      }
    }

    choices = longer
  }

  choices
}

pub fn Chain.is_stranded(self, today: Int) -> Bool {
  @is_between_homes() and @workable_dates(today).is_empty()
}

pub fn Chain.status(self, today: Int) -> Text {
  if @closed_count() == @sales.size { return "complete" }
  if @is_stranded(today) { return "stranded" }
  if @workable_dates(today).is_empty() { "blocked" } else { "scheduled" }
}

// Returns the lists of dates that people are told about, the earliest first.
pub fn Chain.shown_dates(self, today: Int) -> List<List<Int>> {
  if @agreement_state(today) == "agreed" { return [@agreed_dates()] }
  @workable_dates(today, is_late: @is_stranded(today))
}

pub fn Chain.shared_day(self, today: Int) -> Int? {
  open_dates = @shown_dates(today).map(dates => copy dates[@closed_count()..])
  together = open_dates.filter(dates => dates.min() == dates.max())
  together.filter_map(dates => dates.first()).min()
}

// ## Agreements

// The days on which the sales closed, or are to close under the chain's agreement.
fn Chain.agreed_dates(self) -> List<Int> {
  agreement = @agreement else panic("it has no agreement")
  @sales.map(sale => sale.closed_on else agreement.days[sale.id])
}

pub fn Chain.agreement_state(self, today: Int) -> Text? {
  agreement = try @agreement
  if agreement.is_broken { return "broken" }
  if agreement.accepted.size < agreement.days.size { return "proposed" }
  is_late = @sales.any(sale => sale.closed_on is none and agreement.days[sale.id] < today)
  if is_late { "overdue" } else { "agreed" }
}

pub fn Chain.is_accepted_by_all(self, today: Int) -> Bool {
  @agreement_state(today) == "agreed" or @agreement_state(today) == "overdue"
}

pub fn Chain.is_held(self, today: Int) -> Bool {
  @is_accepted_by_all(today) and not @is_stranded(today)
}

pub fn Chain.break_agreement(edit self) {
  if edit @agreement is some(agreement) { agreement.is_broken = true }
}

// What a request is, as far as an agreement cares. A choice is of terms, a stay or the unit's date.
pub type Change = choice | bad_news | reshaping | closing(Int, Bool) | about_agreement

// Returns the chain after a change that would be accepted with no agreement, or none if its
// agreement refuses it.
pub fn Chain.under_agreement(self, change: Change, take after: Chain, today: Int) -> Chain? {
  state = @agreement_state(today) else return after
  if state == "broken" { return after }
  is_kept = match change {
    :about_agreement => true
    :reshaping => false
    :choice | :bad_news => after.workable_dates(1).has(@agreed_dates())
    :closing(on, _) => state != "proposed" and on == @agreed_dates()[@closed_count()]
  }

  if is_kept { return after }
  if change is :choice and @is_held(today) { return none }
  if change is :closing(_, false) and state == "agreed" { return none }
  after.break_agreement()
  after
}

// ## Unused stays

// Whether the buyer at `at` has the apartment on a night to come when it's between homes.
pub fn Chain.uses_stay(self, at: Int, today: Int) -> Bool {
  buyer = @sales[at].buyer else return false
  var choices = copy @shown_dates(today).first_items(1)
  if @agreement?.is_broken == false { choices.push(@agreed_dates()) }
  nights = buyer.guest_nights.filter(night => night >= today)
  at > 0 and choices.any(dates => nights.any(night => dates[at - 1] <= night < dates[at]))
}

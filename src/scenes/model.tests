// A slow, plain version of the village, written from SPEC.md and NOTES.md. It must share no code
// with the server. A day is a day of June.

pub const last_day = 9

pub data Buyer {
  id: Int,
  is_ready: Bool = false,
  days: List<Int> = [],
  max_nights: Int = 0,
  own_nights: Int = 0,
  guest_nights: List<Int> = [],
  spent_nights: List<Int> = [],  // Those that it has slept in the apartment, on any stay.
}

pub data Sale { id: Int, buyer: Buyer? = none, closed_on: Int? = none }

// `days` has a day for each sale that was open, by its id. `accepted` has some of those ids.
pub data Deal { id: Int, days: Map<Int, Int>, accepted: Set<Int> = Set(), is_broken: Bool = false }

// Each sale pays for the next, and the last is the move in.
pub data Line { id: Int, unit_ready_on: Int, sales: List<Sale>, deal: Deal? = none }

fn Buyer.can_wait(self, sold: Int, bought: Int) -> Bool {
  var elsewhere = 0
  for night in sold..max(sold, bought) {
    if not @guest_nights.has(night) and not @spent_nights.has(night) { elsewhere += 1 }
  }

  sold <= bought and bought - sold <= @max_nights and elsewhere <= @own_nights
}

// The first night, from today on, that's neither in the apartment nor one that it agreed to.
pub fn Buyer.first_night_out(self, sold: Int, today: Int) -> Int {
  var night = today
  while @guest_nights.has(night) or @can_wait(sold, night + 1) { night += 1 }
  night
}

fn Sale.has_buyer_on(self, day: Int) -> Bool {
  @buyer is some(buyer) and buyer.is_ready and buyer.days.has(day)
}

pub fn Line.suits(self, at: Int, day: Int) -> Bool {
  @sales[at].has_buyer_on(day)
    and if @sales.get(at + 1) is some(next) {
      next.has_buyer_on(day)
    } else {
      day >= @unit_ready_on
    }
}

pub fn Line.pass_night(edit self, night: Int) {
  for edit sale in @sales {
    if edit sale.buyer is some(buyer) and buyer.guest_nights.has(night) {
      buyer.spent_nights.push(night)
    }
  }

  if @deal_state(night) == "proposed" and @deal?.days.values().min() == night { @break_deal() }
}

pub fn Line.closed_count(self) -> Int { @sales.count(sale => sale.closed_on is not none) }

pub fn Line.is_between_homes(self) -> Bool { 0 < @closed_count() < @sales.size }

// Returns every list of dates that works, with the closed sales' too, in order. If `is_late`, a
// household that has already sold may wait for any time.
pub fn Line.ways(self, today: Int, is_late: Bool = false) -> List<List<Int>> {
  var ways: List<List<Int>> = [@sales.filter_map(sale => sale.closed_on)]
  for at in @closed_count()..@sales.size {
    var longer = List<List<Int>>()
    for way in ways {
      for day in today..=last_day {
        if not @suits(at, day) { continue }
        if way.last() is some(sold) and @sales[at].buyer is some(buyer) {
          is_excused = is_late and at == @closed_count() and sold <= day
          if not is_excused and not buyer.can_wait(sold, day) { continue }
        }

        longer.push(way + [day])
      }
    }

    ways = longer
  }

  ways
}

pub fn Line.is_stranded(self, today: Int) -> Bool {
  @is_between_homes() and @ways(today).is_empty()
}

pub fn Line.status(self, today: Int) -> Text {
  if @closed_count() == @sales.size { return "complete" }
  if @is_stranded(today) { return "stranded" }
  if @ways(today).is_empty() { "blocked" } else { "scheduled" }
}

// Returns the ways that people are told about.
pub fn Line.shown_ways(self, today: Int) -> List<List<Int>> {
  if @deal_state(today) == "agreed" { return [@agreed_way()] }
  @ways(today, is_late: @is_stranded(today))
}

pub fn Line.shared_day(self, today: Int) -> Int? {
  open_dates = @shown_ways(today).map(way => copy way[@closed_count()..])
  together = open_dates.filter(dates => dates.min() == dates.max())
  together.filter_map(dates => dates.first()).min()
}

// ## Agreements

// The days on which the sales closed, or are to close under the chain's agreement.
fn Line.agreed_way(self) -> List<Int> {
  deal = @deal else panic("it has no agreement")
  @sales.map(sale => sale.closed_on else deal.days[sale.id])
}

pub fn Line.deal_state(self, today: Int) -> Text? {
  deal = try @deal
  if deal.is_broken { return "broken" }
  if deal.accepted.size < deal.days.size { return "proposed" }
  is_late = @sales.any(sale => sale.closed_on is none and deal.days[sale.id] < today)
  if is_late { "overdue" } else { "agreed" }
}

pub fn Line.is_accepted_by_all(self, today: Int) -> Bool {
  @deal_state(today) == "agreed" or @deal_state(today) == "overdue"
}

pub fn Line.is_held(self, today: Int) -> Bool {
  @is_accepted_by_all(today) and not @is_stranded(today)
}

pub fn Line.break_deal(edit self) {
  if edit @deal is some(deal) { deal.is_broken = true }
}

// What a request is, as far as an agreement cares. A choice is of terms, a stay or the unit's date.
pub type Change = choice | bad_news | reshaping | closing(Int, Bool) | about_deal

// Returns the chain after a change that would be accepted with no agreement, or none if its
// agreement refuses it.
pub fn Line.under_deal(self, change: Change, take after: Line, today: Int) -> Line? {
  state = @deal_state(today) else return after
  if state == "broken" { return after }
  is_kept = match change {
    :about_deal => true
    :reshaping => false
    :choice | :bad_news => after.ways(1).has(@agreed_way())
    :closing(on, _) => state != "proposed" and on == @agreed_way()[@closed_count()]
  }

  if is_kept { return after }
  if change is :choice and @is_held(today) { return none }
  if change is :closing(_, false) and state == "agreed" { return none }
  after.break_deal()
  after
}

// ## Unused stays

// Whether the buyer at `at` has the apartment on a night to come when it's between homes.
pub fn Line.uses_stay(self, at: Int, today: Int) -> Bool {
  buyer = @sales[at].buyer else return false
  var ways = copy @shown_ways(today).first_items(1)
  if @deal?.is_broken == false { ways.push(@agreed_way()) }
  nights = buyer.guest_nights.filter(night => night >= today)
  at > 0 and ways.any(way => nights.any(night => way[at - 1] <= night < way[at]))
}

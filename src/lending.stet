// The rules for lending the guest apartment, and the search for where it would help most.
import ./chain { Chain, Household }
import ./schedule { Closing, Day, Span }

pub type Refusal = no_gap_to_fill | more_nights_than_agreed | night_has_passed

// Whether this open sale's buyer sells a home first, and so can be between homes.
fn can_have_gap(chain: Chain, at: Size) -> Bool { at > 0 or not chain.closed.is_empty() }

// A stay that has begun can be changed, but it can't gain a night that's over.
fn adds_past_night(stay: Span, current: Span?, today: Day) -> Bool {
  past = Span { from: stay.from, until: min(stay.until, today) }
  past.nights() > 0 and not (current is some(had) and had.within(past) == past)
}

// Says why a household can't be lent the apartment for these nights, even if it's free.
pub fn refusal(chain: Chain, household_id: Int, stay: Span, today: Day) -> Refusal? {
  at = chain.open.find_where(sale => sale.buyer?.id == household_id) else return :no_gap_to_fill
  if not can_have_gap(chain, at) { return :no_gap_to_fill }
  allowance = chain.open[at].buyer?.allowance else panic("it was found by its buyer")
  if stay.nights() > allowance.max_nights { return :more_nights_than_agreed }
  if adds_past_night(stay, allowance.stay, today) { return :night_has_passed }
  none
}

// ## Offers

pub data Booking { household_id: Int, stay: Span }

// What one more loan would do for a chain.
pub data Offer {
  chain_id: Int,
  household_id: Int,
  stay: Span,
  moves_freed: Size,
  move_in_on: Day,
  days_saved: Int?,  // How much sooner the resident moves in. It's none if she had no date.
}

const all_nights = Span { from: -719_528, until: 2_932_896 }  // The years 0 to 9999.

// Returns the runs of nights on which nobody else has the apartment. The household's own stay would
// be replaced, so it counts as free, back to its start if it's still going on.
fn free_spans(bookings: [Booking], household: Household, today: Day) -> List<Span> {
  var spans = List<Span>(), from = today
  if household.allowance.stay is some(own) and own.from < today <= own.until { from = own.from }
  for booking in bookings {
    if booking.household_id == household.id { continue }
    if from < booking.stay.from { spans.push(Span { from, until: booking.stay.from }) }
    from = max(from, booking.stay.until)
  }

  spans.push(Span { from, until: all_nights.until })
  spans
}

// Counts the moves that get a date, or an earlier one. A change that delays any move frees none.
fn moves_freed(before: List<Day>?, after: [Day]) -> Size {
  planned = before else return after.size
  var freed = 0
  for at, day in after {
    if day > planned[at] { return 0 }
    if day < planned[at] { freed += 1 }
  }

  freed
}

// Lower is better. Among equals, a chain that had no dates comes first, and then the resident who
// gains most, the one who'd move in first, and the shorter stay.
fn Offer.rank(self) -> (Int, Bool, Int, Int, Int) {
  (-@moves_freed, @days_saved is not none, -(@days_saved else 0), @move_in_on, @stay.nights())
}

// Returns the best loan to an open sale's buyer, if any frees a move. `before` is the chain's plan.
fn best_offer(
  chain: Chain,
  closings: [Closing],
  before: List<Day>?,
  at: Size,
  bookings: [Booking],
  today: Day,
) -> Offer? {
  household = try chain.open[at].buyer
  if not can_have_gap(chain, at) { return none }

  // Lending more nights never delays a plan. So no loan beats one of every night, and each free
  // span can be tried whole, and then trimmed to the nights that are used.
  var lent = copy closings
  lent[at].buyer.stay = all_nights
  ideal = try chain.plan_for(lent)
  if moves_freed(before, ideal) == 0 { return none }

  var found = List<Offer>()
  for free in free_spans(bookings, household, today) {
    lent[at].buyer.stay = free
    after = chain.plan_for(lent) else continue
    freed = moves_freed(before, after)
    if freed == 0 { continue }
    sold = if at > 0 { after[at - 1] } else { chain.closed[chain.closed.size - 1].on }
    last = after.size - 1
    found.push(Offer {
      chain_id: chain.id,
      household_id: household.id,
      stay: free.within(Span { from: sold, until: after[at] }),
      moves_freed: freed,
      move_in_on: after[last],
      days_saved: before.map(dates => dates[last] - after[last]),
    })

    if after == ideal { break }
  }

  found.min_by(offer => offer.rank())
}

fn offers_in(chain: Chain, bookings: [Booking], today: Day) -> List<Offer> {
  closings = chain.closings(today)
  before = chain.plan_for(closings)
  var found = List<Offer>()
  for at in 0..closings.size {
    if best_offer(chain, closings, before, at, bookings, today) is some(offer) { found.push(offer) }
  }

  found
}

// Returns the loans that would free a move, best first. They're alternatives, so two may want the
// same nights.
pub fn offers(chains: [Chain], bookings: [Booking], today: Day) -> List<Offer> {
  in_order = bookings.sorted_by(booking => booking.stay.from)
  chains.flat_map(chain => offers_in(chain, in_order, today)).sorted_by(offer => offer.rank())
}

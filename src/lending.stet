// The rules for lending the guest apartment, and the search for where it would help most.
part proofs/lending

import ./chain { Chain, Household, OpenSale }
import ./schedule { Allowance, Closing, Day, Span, first_day, last_day }

pub type Refusal = no_gap_to_fill | more_nights_than_agreed | night_has_passed

// Whether this open sale's buyer sells first, agreed to this many nights, and already had the
// apartment on any of them that are over.
pub spec fn may_lend(chain: Chain, at: Int, stay: Span, today: Day) -> Bool {
  0 <= at < chain.open.size
    and at + chain.closed.size > 0
    and chain.open[at].buyer is some(buyer)
    and stay.until - stay.from <= buyer.allowance.max_nights
    and every night in stay.from..min(stay.until, today) { buyer.allowance.is_guest_on(night) }
}

// Whether this open sale's buyer sells a home first, and so can be between homes.
fn can_have_gap(chain: Chain, at: Size) -> Bool { at > 0 or not chain.closed.is_empty() }

// A stay that has begun can be changed, but it can't gain a night that's over.
fn adds_past_night(stay: Span, allowance: Allowance, today: Day) -> Bool {
  claim result != every night in stay.from..min(stay.until, today) { allowance.is_guest_on(night) }

  for night in stay.from..min(stay.until, today) {
    if not allowance.has_apartment_on(night) { return true }
  }

  false
}

// Says why a household can't be lent the apartment for these nights, even if it's free.
pub fn refusal(chain: Chain, household_id: Int, stay: Span, today: Day) -> Refusal? {
  claim (result is none)
    == (chain.open.find_where(sale => sale.buyer?.id == household_id) is some(at)
      and may_lend(chain, at, stay, today))

  at = chain.open.find_where(sale => sale.buyer?.id == household_id) else return :no_gap_to_fill
  if not can_have_gap(chain, at) { return :no_gap_to_fill }
  allowance = chain.open[at].buyer?.allowance else panic("it was found by its buyer")
  if stay.nights() > allowance.max_nights { return :more_nights_than_agreed }
  if adds_past_night(stay, allowance, today) { return :night_has_passed }
  none
}

// ## Offers

pub data Booking { household_id: Int, stay: Span }

// What one more loan would do for a chain.
pub data Offer {
  chain_id: Int,
  household_id: Int,
  at: Size,  // The open sale in which that household is the buyer.
  stay: Span,
  spent: Set<Day>,   // The nights that it has spent in the apartment so far.
  dates: List<Day>,  // The chain's plan, once the stay is booked.
  moves_freed: Size,
  move_in_on: Day,
  days_saved: Int?,  // How much sooner the resident moves in. It's none if she had no date.
}

// The chain as it would be if this open sale's buyer had this stay, in place of any that it has.
// It keeps the nights in `spent`.
pub spec fn with_loan(chain: Chain, at: Int, stay: Span, spent: Set<Day>) -> Chain {
  sale = chain.open.get(at) else return chain
  buyer = sale.buyer else return chain
  guest = Household { ..buyer, allowance: Allowance { ..buyer.allowance, stay, spent } }
  Chain { ..chain, open: chain.open.with_item_at(at, OpenSale { id: sale.id, buyer: guest }) }
}

pub spec fn is_free_for(household_id: Int, stay: Span, bookings: [Booking]) -> Bool {
  every other in bookings {
    other.household_id == household_id
      or other.stay.until <= stay.from
      or stay.until <= other.stay.from
  }
}

pub spec fn count_sooner(before: [Day], after: [Day]) -> Int {
  range_list(0, min(before.size, after.size)).count(at => after[at] < before[at])
}

// Whether the offer says truly what it gains over the plan that there was, and delays no move.
pub spec fn Offer.improves_on(self, before: List<Day>?) -> Bool {
  @moves_freed > 0 and @dates.last() == @move_in_on and match before {
    some(planned) => planned.size == @dates.size
      and every at in 0..planned.size { @dates[at] <= planned[at] }
      and @moves_freed == count_sooner(planned, @dates)
      and @days_saved is some(saved)
      and saved == planned[planned.size - 1] - @move_in_on
    none => @moves_freed == @dates.size and @days_saved is none
  }
}

// Whether staff could book the offer, and the chain would then have the offer's dates.
pub spec fn Offer.works_in(self, chain: Chain, today: Day) -> Bool {
  @chain_id == chain.id
    and @stay.from < @stay.until
    and may_lend(chain, @at, @stay, today)
    and chain.open[@at].buyer is some(buyer)
    and buyer.id == @household_id
    and buyer.allowance.has_spent(@spent, today)
    and with_loan(chain, @at, @stay, @spent).is_plan(@dates, today)
}

pub spec fn nights_from(today: Int, stay: Span) -> Int {
  max(stay.until - max(stay.from, today), 0)
}

// Whether every stay that would let the chain close on the offer's dates has as many nights from
// today on. It says nothing if the clock has been put back past a night that was spent.
pub spec fn Offer.takes_fewest_nights(self, chain: Chain, today: Day) -> Bool {
  (any night in @spent { night >= today }) or every other: Span {
    if may_lend(chain, @at, other, today)
        and with_loan(chain, @at, other, @spent).works_on(@dates, today) {
      nights_from(today, @stay) <= nights_from(today, other)
    }
  }
}

const all_nights = Span { from: first_day, until: last_day }

// Returns the runs of nights on which nobody else has the apartment. The household's own stay would
// be replaced, so it counts as free, back to its start if it's still going on.
fn free_spans(bookings: [Booking], household: Household, today: Day) -> List<Span> {
  proved require are_in_order(bookings)
  claim every span in result {
    is_free_for(household.id, span, bookings)
      and every night in span.from..today { household.allowance.is_guest_on(night) }
  }

  var spans = List<Span>(), from = today
  if household.allowance.stay is some(own) and own.from < today <= own.until { from = own.from }
  for at, booking in bookings {
    invariant every night in from..today { household.allowance.is_guest_on(night) }
    invariant every other in bookings[..at] {
      other.household_id == household.id or other.stay.until <= from
    }

    if booking.household_id == household.id { continue }
    if from < booking.stay.from { spans.push(Span { from, until: booking.stay.from }) }
    from = max(from, booking.stay.until)
  }

  spans.push(Span { from, until: all_nights.until })
  spans
}

// Counts the moves that get a date, or an earlier one. A change that delays any move frees none.
fn moves_freed(before: List<Day>?, after: [Day]) -> Size {
  claim if before is some(planned) and planned.size == after.size and result > 0 {
    result == count_sooner(planned, after)
      and every at in 0..after.size { after[at] <= planned[at] }
      and any at in 0..after.size { after[at] < planned[at] }
  }

  claim if before is none { result == after.size }

  planned = before else return after.size
  var freed = 0
  for at, day in after {
    invariant every i in 0..at { after[i] <= planned[i] }

    if day > planned[at] { return 0 }
    if day < planned[at] { freed += 1 }
  }

  freed
}

// Lower is better. Among equals, a chain that had no dates comes first, and then the resident who
// gains most, the one who'd move in first, and the shorter stay.
fn Offer.rank(self) -> (Int, Bool, Int, Int, Int) {
  (-@moves_freed, @days_saved is not none, -(@days_saved else 0), @move_in_on, @stay.nights())
}

// Returns the plan that a chain would have if an open sale's buyer had this stay. `lent` is the
// chain's closings, in which that buyer has all the nights that it has spent.
fn plan_with_loan(
  chain: Chain,
  edit lent: List<Closing>,
  at: Size,
  stay: Span,
  today: Day,
) -> List<Day>? {
  proved require are_ready_for_loan(chain, lent, at, today)
  claim are_ready_for_loan(chain, lent, at, today)
  claim identical(lent[at].buyer.spent, (old lent)[at].buyer.spent)
  claim is_outcome(with_loan(chain, at, stay, lent[at].buyer.spent), result, today)

  lent[at].buyer.stay = stay
  proof closings_with_loan(chain, lent, at, stay, today)
  proof closings_decide(with_loan(chain, at, stay, lent[at].buyer.spent), lent, today)
  chain.plan_for(lent)
}

// The nights that an open sale's buyer is between homes, if the chain closes on these dates.
fn gap_of(chain: Chain, at: Size, dates: [Day]) -> Span {
  sold = if at > 0 { dates[at - 1] } else { chain.closed[chain.closed.size - 1].on }
  Span { from: sold, until: dates[at] }
}

// Returns the stay with the fewest nights from today on that gives an offer its dates, and of those
// the earliest.
fn fewest_nights(
  chain: Chain,
  edit lent: List<Closing>,
  offer: Offer,
  spans: [Span],
  today: Day,
) -> Span {
  proved require are_ready_for_loan(chain, lent, offer.at, today) and offer.works_in(chain, today)
  proved require identical(lent[offer.at].buyer.spent, offer.spent)
  claim with_loan(chain, offer.at, result, offer.spent).is_plan(offer.dates, today)
  claim result.within(gap_of(chain, offer.at, offer.dates)) == result
  claim any free in spans { result.within(free) == result }
  claim Offer { ..offer, stay: result }.takes_fewest_nights(chain, today)

  gap = gap_of(chain, offer.at, offer.dates)
  spent = offer.spent.count(night => gap.has(night) and night < today)
  needed = gap.nights() - spent - lent[offer.at].buyer.own_nights
  proof count_nights_needed(chain, offer, gap, today)
  for free in spans {
    usable = free.within(gap)
    for first in max(usable.from, today)..usable.until {
      // A stay that's under way goes on, so it keeps its nights since the sale.
      from = if first == today { usable.from } else { first }
      stay = Span { from, until: min(first + needed, usable.until) }
      if plan_with_loan(chain, edit lent, offer.at, stay, today) == offer.dates { return stay }
      if stay.until == usable.until { break }
    }
  }

  panic("the offer's own span has the nights that it needs")
}

// Returns the best loan to an open sale's buyer, if any frees a move. `before` is the chain's plan.
fn best_offer(
  chain: Chain,
  closings: [Closing],
  before: List<Day>?,
  at: Size,
  bookings: [Booking],
  today: Day,
) -> Offer? {
  proved require at < chain.open.size and are_in_order(bookings)
  proved require are_closings_of(chain, closings, today) and is_outcome(chain, before, today)
  claim if result is some(offer) { is_sound(offer, chain, before, bookings, today) }
  claim if result is some(offer) { offer.takes_fewest_nights(chain, today) }

  household = try chain.open[at].buyer
  if not can_have_gap(chain, at) { return none }

  // Lending more nights never delays a plan. So no loan beats one of every night, and each free
  // span can be tried whole. That settles the dates, and the stay is then cut to what they need.
  spent = household.allowance.spent_by(today)
  var lent = copy closings
  lent[at].buyer.spent = spent
  ideal = try plan_with_loan(chain, edit lent, at, all_nights, today)
  if moves_freed(before, ideal) == 0 { return none }

  spans = free_spans(bookings, household, today)
  var found = List<Offer>()
  for free in spans {
    invariant every offer in found { is_sound(offer, chain, before, bookings, today) }
    invariant every offer in found { offer.at == at and identical(offer.spent, spent) }
    invariant are_ready_for_loan(chain, lent, at, today) and identical(lent[at].buyer.spent, spent)

    after = plan_with_loan(chain, edit lent, at, free, today) else continue
    freed = moves_freed(before, after)
    if freed == 0 { continue }
    stay = free.within(gap_of(chain, at, after))
    proof trim_loan(chain, at, free, stay, spent, after, today)
    proof stay_in_gap(chain, at, stay, spent, after, today)
    last = after.size - 1
    found.push(Offer {
      chain_id: chain.id,
      household_id: household.id,
      at,
      stay,
      spent,
      dates: after,
      moves_freed: freed,
      move_in_on: after[last],
      days_saved: before.map(dates => dates[last] - after[last]),
    })

    if after == ideal { break }
  }

  var best = try found.min_by(offer => offer.rank())
  best.stay = fewest_nights(chain, edit lent, best, spans, today)
  proof stay_in_gap(chain, at, best.stay, spent, best.dates, today)
  best
}

fn offers_in(chain: Chain, bookings: [Booking], today: Day) -> List<Offer> {
  proved require are_in_order(bookings)
  claim every offer in result { is_sound(offer, chain, chain.plan(today), bookings, today) }
  claim every offer in result { offer.takes_fewest_nights(chain, today) }

  closings = chain.closings(today)
  before = chain.plan_for(closings)
  var found = List<Offer>()
  for at in 0..closings.size {
    if best_offer(chain, closings, before, at, bookings, today) is some(offer) { found.push(offer) }
  }

  found
}

// Returns the loans that would free a move, best first. They're alternatives, so two may want the
// same nights.
pub fn offers(chains: [Chain], bookings: [Booking], today: Day) -> List<Offer> {
  claim every offer in result {
    is_free_for(offer.household_id, offer.stay, bookings) and any chain in chains {
      offer.works_in(chain, today)
        and offer.improves_on(chain.plan(today))
        and offer.takes_fewest_nights(chain, today)
    }
  }

  in_order = bookings.sorted_by(booking => booking.stay.from)
  chains.flat_map(chain => offers_in(chain, in_order, today)).sorted_by(offer => offer.rank())
}

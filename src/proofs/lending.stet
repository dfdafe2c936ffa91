// The lemmas behind the claims about offers.
part of lending

spec fn are_in_order(bookings: [Booking]) -> Bool {
  every i in 0..bookings.size {
    every j in i..bookings.size { bookings[i].stay.from <= bookings[j].stay.from }
  }
}

spec fn is_outcome(chain: Chain, plan: List<Day>?, today: Day) -> Bool {
  match plan {
    some(dates) => chain.is_plan(dates, today)
    none => every dates: List<Day> { not chain.works_on(dates, today) }
  }
}

spec fn is_sound(
  offer: Offer,
  chain: Chain,
  before: List<Day>?,
  bookings: [Booking],
  today: Day,
) -> Bool {
  offer.works_in(chain, today)
    and offer.improves_on(before)
    and is_free_for(offer.household_id, offer.stay, bookings)
}

spec fn are_closings_of(chain: Chain, closings: [Closing], today: Day) -> Bool {
  closings.size == chain.open.size and every at in 0..closings.size {
    (every day: Day { closings[at].days.has(day) == chain.suits(at, day, today) })
      and if chain.open[at].buyer is some(buyer) {
        closings[at].buyer == buyer.allowance
      } else {
        true
      }
  }
}

// A chain's closings say just which dates work for it.
proof fn closings_decide(chain: Chain, closings: [Closing], today: Day) {
  require are_closings_of(chain, closings, today)
  claim every dates: List<Day> {
    chain.suits_the_rest(dates, today) == schedule.is_workable(closings, dates)
  }
}

// Whether these are the chain's closings, except that the buyer at `at` has every night that it has
// spent, and any stay.
spec fn are_ready_for_loan(chain: Chain, lent: [Closing], at: Int, today: Day) -> Bool {
  lent.size == chain.open.size
    and 0 <= at < lent.size
    and chain.open[at].buyer is some(guest)
    and lent[at].buyer.max_nights == guest.allowance.max_nights
    and lent[at].buyer.own_nights == guest.allowance.own_nights
    and guest.allowance.has_spent(lent[at].buyer.spent, today)
    and every i in 0..lent.size {
      (every day: Day { lent[i].days.has(day) == chain.suits(i, day, today) })
        and if i != at and chain.open[i].buyer is some(buyer) {
          lent[i].buyer == buyer.allowance
        } else {
          true
        }
    }
}

// A stay changes nobody's days.
proof fn loan_keeps_days(chain: Chain, at: Int, stay: Span, spent: Set<Day>, today: Day) {
  claim every i in 0..chain.open.size {
    every day: Day {
      with_loan(chain, at, stay, spent).suits(i, day, today) == chain.suits(i, day, today)
    }
  }
}

// Changing the stay in a chain's closings has the same effect as changing it in the chain.
proof fn closings_with_loan(chain: Chain, lent: [Closing], at: Int, stay: Span, today: Day) {
  require are_ready_for_loan(chain, lent, at, today) and lent[at].buyer.stay == stay
  claim are_closings_of(with_loan(chain, at, stay, lent[at].buyer.spent), lent, today)
}

spec fn sold_on(chain: Chain, at: Int, dates: [Day]) -> Day {
  if at > 0 { dates.get(at - 1) else 0 } else { chain.closed.last()?.on else 0 }
}

// A stay can be cut down to the nights that the plan uses, and that's still the plan.
proof fn trim_loan(
  chain: Chain,
  at: Int,
  free: Span,
  stay: Span,
  spent: Set<Day>,
  dates: [Day],
  today: Day,
) {
  require 0 <= at < chain.open.size and at + chain.closed.size > 0
  require with_loan(chain, at, free, spent).is_plan(dates, today)
  require stay.from == max(free.from, sold_on(chain, at, dates))
  require stay.until == min(free.until, dates[at])
  claim with_loan(chain, at, stay, spent).is_plan(dates, today)

  loan_keeps_days(chain, at, free, spent, today)
  loan_keeps_days(chain, at, stay, spent, today)
  prove every other: List<Day> {
    if with_loan(chain, at, stay, spent).works_on(other, today) {
      with_loan(chain, at, free, spent).works_on(other, today)
    }
  }
}

// A stay between a household's sale and its purchase is no longer than it agreed to. If it has no
// nights, the dates work without the loan.
proof fn stay_in_gap(chain: Chain, at: Int, stay: Span, spent: Set<Day>, dates: [Day], today: Day) {
  require 0 <= at < chain.open.size and at + chain.closed.size > 0
  require with_loan(chain, at, stay, spent).works_on(dates, today)
  require chain.open[at].buyer is some(buyer) and buyer.allowance.has_spent(spent, today)
  require sold_on(chain, at, dates) <= stay.from and stay.until <= dates[at]
  claim stay.from < stay.until or chain.works_on(dates, today)
  claim chain.open[at].buyer is some(buyer) and stay.until - stay.from <= buyer.allowance.max_nights

  if stay.from >= stay.until
      and chain.open[at].buyer is some(buyer)
      and with_loan(chain, at, stay, spent).open[at].buyer is some(guest) {
    schedule.lose_nights(
      guest.allowance,
      buyer.allowance,
      stay,
      sold_on(chain, at, dates),
      dates[at],
    )
  }
}

// Any stay has to cover the nights between homes that aren't spent, and aren't the household's own.
proof fn count_nights_needed(chain: Chain, offer: Offer, gap: Span, today: Day) {
  require offer.works_in(chain, today)
  require gap.from == sold_on(chain, offer.at, offer.dates) and gap.until == offer.dates[offer.at]
  claim every other: Span {
    if chain.open[offer.at].buyer is some(buyer)
        and (every night in offer.spent { night < today })
        and may_lend(chain, offer.at, other, today)
        and with_loan(chain, offer.at, other, offer.spent).works_on(offer.dates, today) {
      gap.nights() - offer.spent.count(night => gap.has(night) and night < today)
        <= buyer.allowance.own_nights + nights_from(today, other)
    }
  } by {
    if chain.open[offer.at].buyer is some(buyer)
        and (every night in offer.spent { night < today })
        and may_lend(chain, offer.at, other, today)
        and with_loan(chain, offer.at, other, offer.spent).works_on(offer.dates, today) {
      guest = Allowance { ..buyer.allowance, stay: other, spent: offer.spent }
      without = Allowance { spent: offer.spent }
      to_come = Span { from: max(other.from, today), until: other.until }
      schedule.lose_nights(guest, without, to_come, gap.from, gap.until)
      schedule.count_nights_elsewhere(without, gap.from, gap.until)
    }
  }
}

// The lemmas behind the claims about offers.
part of lending

spec fn are_in_order(bookings: [Booking]) -> Bool {
  every i in 0..bookings.size {
    every j in i..bookings.size { bookings[i].stay.from <= bookings[j].stay.from }
  }
}

spec fn is_outcome(chain: Chain, plan: List<Day>?, today: Day) -> Bool {
  match plan {
    some(dates) => chain.is_plan(dates, today)
    none => every dates: List<Day> { not chain.works_on(dates, today) }
  }
}

spec fn is_sound(
  offer: Offer,
  chain: Chain,
  before: List<Day>?,
  bookings: [Booking],
  today: Day,
) -> Bool {
  offer.works_in(chain, today)
    and offer.improves_on(before)
    and is_free_for(offer.household_id, offer.stay, bookings)
}

spec fn are_closings_of(chain: Chain, closings: [Closing], today: Day) -> Bool {
  closings.size == chain.open.size and every at in 0..closings.size {
    (every day: Day { closings[at].days.has(day) == chain.suits(at, day, today) })
      and if chain.open[at].buyer is some(buyer) {
        closings[at].buyer == buyer.allowance
      } else {
        true
      }
  }
}

spec fn differ_in_stay(closings: [Closing], lent: [Closing], at: Int) -> Bool {
  lent.size == closings.size and every i in 0..lent.size {
    lent[i].days == closings[i].days
      and lent[i].buyer.max_nights == closings[i].buyer.max_nights
      and lent[i].buyer.own_nights == closings[i].buyer.own_nights
      and (i == at or lent[i].buyer == closings[i].buyer)
  }
}

// A stay changes nobody's days.
proof fn loan_keeps_days(chain: Chain, at: Int, stay: Span, today: Day) {
  claim every i in 0..chain.open.size {
    every day: Day {
      with_loan(chain, at, stay, today).suits(i, day, today) == chain.suits(i, day, today)
    }
  }
}

// Changing the stay in a chain's closings has the same effect as changing it in the chain.
proof fn closings_with_loan(
  chain: Chain,
  closings: [Closing],
  lent: [Closing],
  at: Int,
  stay: Span,
  today: Day,
) {
  require 0 <= at < chain.open.size and chain.open[at].buyer is not none
  require are_closings_of(chain, closings, today) and differ_in_stay(closings, lent, at)
  require lent[at].buyer.stay == stay and lent[at].buyer.spent == closings[at].buyer.spent_by(today)
  claim are_closings_of(with_loan(chain, at, stay, today), lent, today)
}

// A stay can be cut down to the nights that the plan uses, and that's still the plan. If it uses
// none, the plan works without the loan.
proof fn trim_loan(chain: Chain, at: Int, free: Span, stay: Span, dates: [Day], today: Day) {
  require 0 <= at < chain.open.size and at + chain.closed.size > 0
  require with_loan(chain, at, free, today).is_plan(dates, today)
  require stay.from
    == max(free.from, if at > 0 { dates[at - 1] } else { chain.closed[chain.closed.size - 1].on })
  require stay.until == min(free.until, dates[at])
  claim with_loan(chain, at, stay, today).is_plan(dates, today)
  claim stay.from < stay.until or chain.works_on(dates, today)
  claim chain.open[at].buyer is some(buyer) and stay.until - stay.from <= buyer.allowance.max_nights

  loan_keeps_days(chain, at, free, today)
  loan_keeps_days(chain, at, stay, today)
  prove every other: List<Day> {
    if with_loan(chain, at, stay, today).works_on(other, today) {
      with_loan(chain, at, free, today).works_on(other, today)
    }
  }
}

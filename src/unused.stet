// Finds the stays in the guest apartment that a chain has no use for.
part proofs/unused

import ./agreement { Agreement, before_any_date }
import ./chain { Chain, Household }
import ./lending { Booking }
import ./outlook
import ./schedule { Day, Span }

// In this file, `dates` has a day for each open sale, or is none if they have no dates. `at` counts
// all of a chain's sales, closed or open.

spec fn buyer_of(chain: Chain, at: Int) -> Int? {
  if chain.closed.get(at) is some(sale) { return sale.buyer_id }
  chain.open.get(at - chain.closed.size)?.buyer?.id
}

spec fn day_of(chain: Chain, dates: [Day]?, at: Int) -> Day? {
  if chain.closed.get(at) is some(sale) { return sale.on }
  (try dates).get(at - chain.closed.size)
}

// Whether the stay is that of the buyer at `at`, and has a night, from today on, between its sale
// and its purchase.
spec fn bridges(chain: Chain, dates: [Day]?, at: Int, booking: Booking, today: Day) -> Bool {
  buyer_of(chain, at) == booking.household_id
    and day_of(chain, dates, at - 1) is some(sold)
    and day_of(chain, dates, at) is some(bought)
    and max(booking.stay.from, max(sold, today)) < min(booking.stay.until, bought)
}

spec fn has_use(chain: Chain, dates: [Day]?, booking: Booking, today: Day) -> Bool {
  any at in 0..chain.closed.size + chain.open.size { bridges(chain, dates, at, booking, today) }
}

spec fn are_unused(bookings: [Booking], chain: Chain, dates: [Day]?, today: Day) -> Bool {
  every booking in bookings { not has_use(chain, dates, booking, today) }
}

fn is_used_on(chain: Chain, dates: [Day]?, booking: Booking, today: Day) -> Bool {
  claim result == has_use(chain, dates, booking, today)

  var days = chain.closed.map(sale => sale.on)
  if dates is some(open_days) { days.extend(open_days) }
  buyer_ids = chain.closed.map(sale => some(sale.buyer_id)) + chain.open.map(sale => sale.buyer?.id)
  for at in 1..days.size {
    gap = Span { from: max(days[at - 1], today), until: days[at] }
    if buyer_ids[at] == booking.household_id and booking.stay.within(gap).nights() > 0 {
      return true
    }
  }

  false
}

fn shown_dates(chain: Chain, latest: Agreement?, today: Day) -> List<Day>? {
  // These are the dates that people read.
  claim if outlook.with_agreement(chain, latest, today) returns seen {
    if result is some(dates) { seen.shows(chain, dates) } else { seen.shows_no_dates() }
  }

  claim if latest is some(agreement) and agreement.state(chain, today) is :agreed {
    result == agreement.open_dates(chain)
  } else {
    result == chain.quickest_dates(today)
  }

  claim if chain.can_finish(today) { result is some(dates) and chain.works_on(dates, today) }

  if latest is some(agreement) and agreement.state(chain, today) is :agreed {
    return agreement.open_dates(chain)
  }

  chain.quickest_dates(today)
}

fn agreement_dates(chain: Chain, latest: Agreement?, today: Day) -> List<Day>? {
  agreement = try latest
  if agreement.state(chain, today) is :broken { none } else { agreement.open_dates(chain) }
}

// Whether the household may be living in the apartment, or is stranded. The dates that are shown
// can't say, since a record may be late and a purchase may slip.
fn may_need_bed(chain: Chain, booking: Booking, today: Day) -> Bool {
  at = chain.open.find_where(sale => sale.buyer?.id == booking.household_id) else return false
  booking.stay.from <= today or (at == 0 and chain.is_stranded(today))
}

// Returns those of a chain's bookings that should be released.
pub fn among(bookings: [Booking], chain: Chain, latest: Agreement?, today: Day) -> List<Booking> {
  // Nobody who may be living in the apartment is put out before it has a home.
  claim every booking in result {
    booking.stay.from > today or every sale in chain.open { sale.buyer?.id != booking.household_id }
  }

  // A household that has sold, and has no way into its next home, keeps whatever it was lent.
  claim if chain.has_household_between_homes() and not chain.can_finish(today) {
    every booking in result { chain.open[0].buyer?.id != booking.household_id }
  }

  // None is in use, on the agreement's days or on those that are shown.
  claim every booking in result { bookings.has(booking) }
  claim if latest is some(agreement) and agreement.state(chain, today) is not :broken {
    agreement.open_dates(chain) is some(dates) and are_unused(result, chain, dates, today)
  }

  claim (latest is some(agreement) and agreement.state(chain, today) is :agreed)
    or are_unused(result, chain, chain.quickest_dates(today), today)

  // A stay is only kept for one of the reasons above: it's in use on the days that are shown, or on
  // the agreement's, or its household may be living in the apartment, or is stranded.
  claim every booking in bookings {
    result.has(booking)
      or has_use(chain, shown_dates(chain, latest, today), booking, today)
      or (latest is some(agreement)
        and agreement.state(chain, today) is not :broken
        and agreement.open_dates(chain) is some(dates)
        and has_use(chain, dates, booking, today))
      or (booking.stay.from <= today
        and any sale in chain.open { sale.buyer?.id == booking.household_id })
      or (chain.is_stranded(today) and chain.open[0].buyer?.id == booking.household_id)
  }

  // If some dates work, then some work without any of these stays.
  claim if chain.can_finish(today) {
    any dates: List<Day> {
      chain.works_on(dates, today) and are_unused(result, chain, dates, today)
    }
  }

  (shown, agreed) = (shown_dates(chain, latest, today), agreement_dates(chain, latest, today))
  bookings.filter(
    it => not is_used_on(chain, shown, it, today)
      and not is_used_on(chain, agreed, it, today)
      and not may_need_bed(chain, it, today)
  )
}

// Proves that releasing a chain's unused stays takes nothing from anyone in it.
part of unused

// Whether a household is as it was, but that its nights so far are saved, and that it may have lost
// a stay that's in `released`.
spec fn is_left_by(released: [Booking], was: Household, now: Household, today: Day) -> Bool {
  now.id == was.id
    and now.is_ready == was.is_ready
    and now.days == was.days
    and now.allowance.max_nights == was.allowance.max_nights
    and now.allowance.own_nights == was.allowance.own_nights
    and was.allowance.has_spent(now.allowance.spent, today)
    and (now.allowance.stay == was.allowance.stay
      or (now.allowance.stay is none and any booking in released {
        booking.household_id == was.id and was.allowance.stay == booking.stay
      }))
}

// Whether `after` is what releasing these stays leaves of the chain.
spec fn is_release(released: [Booking], before: Chain, after: Chain, today: Day) -> Bool {
  after.unit_ready_on == before.unit_ready_on
    and after.closed == before.closed
    and after.open.size == before.open.size
    and every at, sale in before.open {
      after.open[at].id == sale.id
        and if sale.buyer is some(was) {
          after.open[at].buyer is some(now) and is_left_by(released, was, now, today)
        } else {
          after.open[at].buyer is none
        }
    }
}

// It spoils no agreement.
pub proof fn keeps_agreement(
  bookings: [Booking],
  before: Chain,
  after: Chain,
  agreement: Agreement,
  today: Day,
) {
  require is_release(among(bookings, before, agreement, today), before, after, today)
  claim if agreement.state(before, today) returns was
      and agreement.state(after, today) returns now {
    now == was
  }

  claim agreement.open_dates(after) == agreement.open_dates(before)

  released = among(bookings, before, agreement, today)
  if agreement.open_dates(before) is some(dates) {
    compare_dates(released, before, after, dates, before_any_date, today)
  }
}

// It strands nobody, and blocks no chain. With the closings, this decides the chain's status.
pub proof fn keeps_a_plan(
  bookings: [Booking],
  before: Chain,
  after: Chain,
  latest: Agreement?,
  today: Day,
) {
  require is_release(among(bookings, before, latest, today), before, after, today)
  claim after.can_finish(today) == before.can_finish(today)

  compare_all_dates(among(bookings, before, latest, today), before, after, today)
}

// It delays nobody. A chain shows these dates unless it shows agreed ones.
pub proof fn keeps_dates(
  bookings: [Booking],
  before: Chain,
  after: Chain,
  latest: Agreement?,
  today: Day,
) {
  require is_release(among(bookings, before, latest, today), before, after, today)
  require if latest is some(agreement) {
    agreement.state(before, today) returns _ and agreement.state(before, today) is not :agreed
  }

  claim if before.quickest_dates(today) returns was and after.quickest_dates(today) returns now {
    now == was
  }

  compare_all_dates(among(bookings, before, latest, today), before, after, today)
}

proof fn compare_all_dates(released: [Booking], before: Chain, after: Chain, today: Day) {
  require is_release(released, before, after, today)
  claim every dates: List<Day> {
    after.suits_the_rest(dates, today) == before.suits_the_rest(dates, today)
      or (before.suits_the_rest(dates, today) and not are_unused(released, before, dates, today))
  } by {
    compare_dates(released, before, after, dates, today, today)
  }

  claim every dates: List<Day> {
    after.works_on(dates, today) == before.works_on(dates, today)
      or (before.works_on(dates, today) and not are_unused(released, before, dates, today))
  }
}

// A release makes no dates work, and only spoils those that had a use for one of its stays.
proof fn compare_dates(
  released: [Booking],
  before: Chain,
  after: Chain,
  dates: [Day],
  as_of: Day,
  today: Day,
) {
  require is_release(released, before, after, today)
  claim if after.suits_the_rest(dates, as_of) { before.suits_the_rest(dates, as_of) }
  claim if after.works_on(dates, as_of) { before.works_on(dates, as_of) }
  claim if are_unused(released, before, dates, today) {
    after.suits_the_rest(dates, as_of) == before.suits_the_rest(dates, as_of)
      and after.works_on(dates, as_of) == before.works_on(dates, as_of)
  }

  if dates.size != before.open.size { return }

  // Each household's nights between homes are compared on their own.
  prove every at in 1..dates.size {
    compares_at(released, before, after, dates, at, dates[at - 1], today)
  } by {
    // This buyer sells on the day of the sale before its purchase.
    compare_gap(released, before, after, dates, at, dates[at - 1], today)
  }

  if before.closed.last() is some(sold) and dates.size > 0 {
    compare_gap(released, before, after, dates, 0, sold.on, today)
  }
}

spec fn compares_at(
  released: [Booking],
  before: Chain,
  after: Chain,
  dates: [Day],
  at: Int,
  sold: Day,
  today: Day,
) -> Bool {
  was = before.open.get(at)?.buyer else return true
  now = after.open.get(at)?.buyer else return true
  bought = dates.get(at) else return true
  now.allowance.permits(sold, bought) == was.allowance.permits(sold, bought)
    or (was.allowance.permits(sold, bought) and not are_unused(released, before, dates, today))
}

proof fn compare_gap(
  released: [Booking],
  before: Chain,
  after: Chain,
  dates: [Day],
  at: Int,
  sold: Day,
  today: Day,
) {
  require is_release(released, before, after, today)
  require dates.size == before.open.size and 0 <= at < dates.size
  require day_of(before, dates, before.closed.size + at - 1) == sold
  claim compares_at(released, before, after, dates, at, sold, today)

  was = before.open[at].buyer else return
  now = after.open[at].buyer else return
  no_nights = Span { from: sold, until: sold }
  schedule.lose_nights(now.allowance, was.allowance, no_nights, sold, dates[at])
  if every booking in released {
    not bridges(before, dates, before.closed.size + at, booking, today)
  } {
    schedule.lose_nights(was.allowance, now.allowance, no_nights, sold, dates[at])
  }
}

// Finds the stays in the guest apartment that a chain has no use for.
import ./agreement { Agreement }
import ./chain { Chain }
import ./lending { Booking }
import ./outlook
import ./schedule { Allowance, Day, Span }

// Whether the stay has a night, from today on, between its household's sale and its purchase.
// `dates` has a day for each open sale, or is empty if they have none.
fn is_used_on(chain: Chain, dates: [Day], booking: Booking, today: Day) -> Bool {
  days = chain.closed.map(sale => sale.on) + dates
  buyer_ids = chain.closed.map(sale => some(sale.buyer_id)) + chain.open.map(sale => sale.buyer?.id)
  for at in 1..days.size {
    gap = Span { from: max(days[at - 1], today), until: days[at] }
    if buyer_ids[at] == booking.household_id and booking.stay.within(gap).nights() > 0 {
      return true
    }
  }

  false
}

fn shown_dates(chain: Chain, latest: Agreement?, today: Day) -> List<Day> {
  links = outlook.with_agreement(chain, latest, today).links
  links.filter_map(link => link.earliest_on?.day_number())
}

fn agreement_dates(chain: Chain, latest: Agreement?, today: Day) -> List<Day> {
  agreement = latest else return []
  if agreement.state(chain, today) is :broken { return [] }
  agreement.open_dates(chain) else panic("it isn't broken")
}

// Whether the household is stranded, and would be without a bed sooner if its stay were released.
fn is_only_bed(chain: Chain, household_id: Int, today: Day) -> Bool {
  sold = chain.between_homes_since() else return false
  guest = chain.open[0].buyer else return false
  if guest.id != household_id or not chain.is_stranded(today) { return false }
  released = Allowance { ..guest.allowance, stay: none, spent: guest.allowance.spent_by(today) }
  kept = Allowance { ..released, stay: guest.allowance.stay }
  released.first_night_out(sold, today) < kept.first_night_out(sold, today)
}

// Returns those of a chain's bookings that should be released. A stranded household keeps its bed,
// whatever dates are shown.
pub fn among(bookings: [Booking], chain: Chain, latest: Agreement?, today: Day) -> List<Booking> {
  (shown, agreed) = (shown_dates(chain, latest, today), agreement_dates(chain, latest, today))
  bookings.filter(
    it => not is_used_on(chain, shown, it, today)
      and not is_used_on(chain, agreed, it, today)
      and not is_only_bed(chain, it.household_id, today)
  )
}

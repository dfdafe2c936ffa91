// The rules for lending the guest apartment.
import ./chain { Chain }
import ./schedule { Day, Span }

pub type Refusal = no_gap_to_fill | more_nights_than_agreed | night_has_passed

// Whether this open sale's buyer sells a home first, and so can be between homes.
fn can_have_gap(chain: Chain, at: Size) -> Bool { at > 0 or not chain.closed.is_empty() }

// A stay that has begun can be changed, but it can't gain a night that's over.
fn adds_past_night(stay: Span, current: Span?, today: Day) -> Bool {
  past = Span { from: stay.from, until: min(stay.until, today) }
  past.nights() > 0 and not (current is some(had) and had.within(past) == past)
}

// Says why a household can't be lent the apartment for these nights, even if it's free.
pub fn refusal(chain: Chain, household_id: Int, stay: Span, today: Day) -> Refusal? {
  at = chain.open.find_where(sale => sale.buyer?.id == household_id) else return :no_gap_to_fill
  if not can_have_gap(chain, at) { return :no_gap_to_fill }
  allowance = chain.open[at].buyer?.allowance else panic("it was found by its buyer")
  if stay.nights() > allowance.max_nights { return :more_nights_than_agreed }
  if adds_past_night(stay, allowance.stay, today) { return :night_has_passed }
  none
}

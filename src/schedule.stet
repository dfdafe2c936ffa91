// Finds the earliest days on which a line of dependent sales can close. It knows nothing of names,
// prices or storage.
import time

pub type Day = time.DayNumber
pub type Nights = Int where 0 <= it <= 365

pub const first_day: Day = -719_528  // The start of the year 0.
pub const last_day: Day = 2_932_896  // The end of the year 9999.

// The nights from `from` up to, but not including, `until`. A night goes by the day it begins on.
pub data Span { from: Day, until: Day }

pub fn Span.within(self, other: Span) -> Span {
  Span { from: max(@from, other.from), until: min(@until, other.until) }
}

pub fn Span.nights(self) -> Int { max(@until - @from, 0) }

pub fn Span.has(self, night: Int) -> Bool { @from <= night < @until }

// How long a household may be between homes. It agreed to `max_nights` in all, and can arrange
// `own_nights` of them by itself. Any others have to be in the guest apartment.
pub data Allowance {
  max_nights: Nights = 0,
  own_nights: Nights = 0,
  stay: Span? = none,
  spent: Set<Day> = Set(),  // The nights that it had spent there when its stay was last changed.
}

pub spec fn Allowance.is_guest_on(self, night: Int) -> Bool {
  (@stay is some(stay) and stay.from <= night < stay.until) or any day in @spent { day == night }
}

fn Allowance.is_in_stay(self, night: Int) -> Bool { @stay is some(stay) and stay.has(night) }

pub fn Allowance.has_apartment_on(self, night: Day) -> Bool {
  claim result == @is_guest_on(night)

  @is_in_stay(night) or @spent.has(night)
}

// Whether these are the nights that still count if its stay is replaced today.
pub spec fn Allowance.has_spent(self, nights: Set<Day>, today: Day) -> Bool {
  every night: Day {
    nights.has(night) == (@spent.has(night) or (night < today and @is_guest_on(night)))
  }
}

pub fn Allowance.spent_by(self, today: Day) -> Set<Day> {
  claim @has_spent(result, today)

  var nights = copy @spent
  if @stay is some(stay) {
    for night in stay.from..min(stay.until, today) { nights.add(night) }
  }

  nights
}

// Counts the nights in `sold..bought` that the household has to arrange by itself.
pub spec fn Allowance.nights_elsewhere(self, sold: Int, bought: Int) -> Int {
  decreases bought - sold

  if bought <= sold { return 0 }
  @nights_elsewhere(sold, bought - 1) + if @is_guest_on(bought - 1) { 0 } else { 1 }
}

pub proof fn count_nights_elsewhere(allowance: Allowance, sold: Int, bought: Int) {
  require sold <= bought
  claim allowance.nights_elsewhere(sold, bought)
      + allowance.spent.count(night => sold <= night < bought and not allowance.is_in_stay(night))
    == bought - sold - match allowance.stay {
      some(stay) => max(min(stay.until, bought) - max(stay.from, sold), 0)
      none => 0
    }

  decreases bought - sold

  if sold < bought { count_nights_elsewhere(allowance, sold, bought - 1) }
}

// A household needs no more nights of its own, but for those in `lost`. That may be empty.
pub proof fn lose_nights(had: Allowance, has: Allowance, lost: Span, sold: Int, bought: Int) {
  require every night in sold..bought {
    if had.is_guest_on(night) { has.is_guest_on(night) or lost.from <= night < lost.until }
  }

  claim has.nights_elsewhere(sold, bought)
    <= had.nights_elsewhere(sold, bought) + max(min(lost.until, bought) - lost.from, 0)
  decreases bought - sold

  if sold < bought { lose_nights(had, has, lost, sold, bought - 1) }
}

// Whether the household may sell on one day and buy on the other.
pub fn Allowance.permits(self, sold: Day, bought: Day) -> Bool {
  claim result
    == (sold <= bought
      and bought - sold <= @max_nights
      and @nights_elsewhere(sold, bought) <= @own_nights)

  if bought < sold { return false }
  proof count_nights_elsewhere(self, sold, bought)
  gap = Span { from: sold, until: bought }
  in_stay = if @stay is some(stay) { stay.within(gap).nights() } else { 0 }
  in_others = @spent.count(night => gap.has(night) and not @is_in_stay(night))
  gap.nights() <= @max_nights and gap.nights() - in_stay - in_others <= @own_nights
}

// Whether a household that has sold can spend every night in `today..until` in the guest apartment,
// or in a way that it agreed to.
pub spec fn Allowance.has_bed_until(self, sold: Day, today: Day, until: Day) -> Bool {
  every night in today..until { @is_guest_on(night) or @permits(sold, night + 1) }
}

// Returns the first night, from today on, for which a household that has sold has no bed.
pub fn Allowance.first_night_out(self, sold: Day, today: Day) -> Day {
  claim every until: Day { @has_bed_until(sold, today, until) == (until <= result) }

  for night in today..last_day {
    if not @has_apartment_on(night) and not @permits(sold, night + 1) { return night }
  }

  last_day
}

pub type Days = List<Day> where it.is_sorted()

// One sale, with the days that suit both of its sides. In a list of them, each is paid for by the
// one before it, so that one's seller is this one's buyer.
pub data Closing { days: Days, buyer: Allowance }

pub spec fn is_workable(closings: [Closing], dates: [Day]) -> Bool {
  dates.size == closings.size
    and every i in 0..dates.size { closings[i].days.has(dates[i]) }
    and every i in 1..dates.size { closings[i].buyer.permits(dates[i - 1], dates[i]) }
}

// Returns a day for each closing, or none if no days work.
//
// Every closing starts on its first day. When two neighbors clash, one of them can only be too
// early, so it moves to its next day, and the pair before it is looked at again. No day that could
// work is ever passed over, and each is passed at most once.
pub fn earliest(closings: [Closing]) -> List<Day>? {
  claim if result is some(dates) { is_workable(closings, dates) }
  claim every other: List<Day> {
    if is_workable(closings, other) {
      result is some(dates) and every i in 0..dates.size { dates[i] <= other[i] }
    }
  }

  if closings.any(closing => closing.days.is_empty()) { return none }
  var picks: List<Size> = List.filled(closings.size, 0)
  var dates: List<Day> = closings.map(closing => closing.days[0])
  var at = 1
  while at < closings.size {
    invariant every i in 0..closings.size {
      picks[i] < closings[i].days.size and dates[i] == closings[i].days[picks[i]]
    }

    invariant every i in 1..min(at, closings.size) {
      closings[i].buyer.permits(dates[i - 1], dates[i])
    }

    invariant every other: List<Day> {
      if is_workable(closings, other) {
        every i in 0..dates.size { dates[i] <= other[i] }
      }
    }

    if closings[at].buyer.permits(dates[at - 1], dates[at]) {
      at += 1
      continue
    }

    early = if dates[at] < dates[at - 1] { at } else { at - 1 }
    picks[early] += 1
    dates[early] = try closings[early].days.get(picks[early])
    at = max(early, 1)
  }

  dates
}

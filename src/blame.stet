// Says which closing is responsible for a wait.
import ./chain { Chain }
import ./schedule { Closing, Day }

// Returns the day from which some sales are waiting for others, which is the first that any could
// close on. If none could close any sooner than the last does, the wait is counted from today.
fn start_of_wait(closings: [Closing], dates: [Day], today: Day) -> Day {
  first = closings.map(closing => closing.days[0]).min() else return today
  if first == dates.last() { today } else { first }
}

// Shares out the days between `start` and the last closing among the closings that cause them.
// `dates` has to be the earliest that work.
//
// It walks forward from `start`. On each day that it reaches, some closing that's still to come
// can't be held, or they'd all be. The one whose next day is furthest off is charged for the days
// until then. A tie goes to the one that closes first, since the others would wait for it anyway.
fn days_added(closings: [Closing], dates: [Day], start: Day) -> List<Int> {
  var added = List.filled(closings.size, 0), day = start
  last = dates.last() else return added
  while day < last {
    var slowest = 0, furthest = day
    for at, closing in closings {
      if dates[at] < day { continue }
      next = closing.days[closing.days.partition_point(each => each < day)]
      if next > furthest {
        slowest = at
        furthest = next
      }
    }

    if furthest == day { panic("the dates weren't the earliest") }
    added[slowest] += furthest - day
    day = furthest
  }

  added
}

// Returns the first closing that can't follow those before it on any of their days.
fn first_impossible(closings: [Closing]) -> Size? {
  for at in 0..closings.size {
    if schedule.earliest(closings[..at + 1]) is none { return at }
  }

  none
}

// ## Who is really in the way
// One party that just misses a day makes all the others look slow, since they then have to wait for
// their next. The parties are numbered like the open sales that they buy in, and the village is
// last.

// The chain as it would be if one party were free on every day that could be of use.
fn with_free_party(take chain: Chain, party: Size, today: Day) -> Chain {
  if party == chain.open.size { return Chain { ..chain, unit_ready_on: today } }
  var days: List<Day> = [today, chain.unit_ready_on]
  for beside in [party - 1, party + 1] {
    if chain.open.get(beside)?.buyer is some(neighbor) { days.extend(neighbor.days) }
  }

  if edit chain.open[party].buyer is some(buyer) { buyer.days = days.sorted() }
  chain
}

// What would happen if one party were free. `at` is the first sale that would get a new day.
data Remedy { at: Size, closings: List<Closing>, dates: List<Day>, move_in: Day }

// Returns none unless the resident would get a date, or one before `move_in`.
fn remedy_by(chain: Chain, closings: [Closing], party: Size, move_in: Day?, today: Day) -> Remedy? {
  eased = with_free_party(chain, party, today).closings(today)
  dates = try schedule.earliest(eased)
  sooner = dates[dates.size - 1]
  if move_in is some(day) and sooner >= day { return none }
  for at, closing in closings {
    if not closing.days.has(dates[at]) {
      return Remedy { at, closings: eased, dates, move_in: sooner }
    }
  }

  panic("those dates worked already")
}

// If neither side of the suspected sale could help by itself, finds the party that could help most.
fn remedy_elsewhere(
  chain: Chain,
  closings: [Closing],
  suspect: Size,
  move_in: Day?,
  today: Day,
) -> Remedy? {
  for side in suspect..=suspect + 1 {
    if remedy_by(chain, closings, side, move_in, today) is not none { return none }
  }

  var found = List<Remedy>()
  for party in 0..=closings.size {
    if remedy_by(chain, closings, party, move_in, today) is some(remedy) { found.push(remedy) }
  }

  found.min_by(remedy => remedy.move_in)
}

// Returns how many days of the resident's wait are down to each of the chain's closings. `dates`
// has to be the earliest that work.
pub fn shares_of_wait(chain: Chain, closings: [Closing], dates: [Day], today: Day) -> List<Int> {
  start = start_of_wait(closings, dates, today)
  added = days_added(closings, dates, start)
  suspect = added.find_min_by(days => -days) else return added
  if added[suspect] == 0 { return added }
  move_in = dates[dates.size - 1]
  remedy = remedy_elsewhere(chain, closings, suspect, move_in, today) else return added
  var shares = days_added(remedy.closings, remedy.dates, start)
  shares[remedy.at] += move_in - max(remedy.move_in, start)
  shares
}

// Returns the closing that doesn't fit the others, in a chain that has days for each but no dates.
pub fn out_of_step(chain: Chain, closings: [Closing], today: Day) -> Size {
  suspect = first_impossible(closings) else panic("the chain isn't blocked")
  remedy_elsewhere(chain, closings, suspect, none, today)?.at else suspect
}

// Says which closing is responsible for a wait.
import ./schedule { Closing, Day }

// Returns the day from which some sales are waiting for others, which is the first that any could
// close on. If none could close any sooner than the last does, the wait is counted from today.
pub fn start_of_wait(closings: [Closing], dates: [Day], today: Day) -> Day {
  first = closings.map(closing => closing.days[0]).min() else return today
  if first == dates.last() { today } else { first }
}

// Shares out the days between `start` and the last closing among the closings that cause them.
// `dates` has to be the earliest that work.
//
// It walks forward from `start`. On each day that it reaches, some closing that's still to come
// can't be held, or they'd all be. The one whose next day is furthest off is charged for the days
// until then. A tie goes to the one that closes first, since the others would wait for it anyway.
pub fn days_added(closings: [Closing], dates: [Day], start: Day) -> List<Int> {
  var added = List.filled(closings.size, 0), day = start
  last = dates.last() else return added
  while day < last {
    var slowest = 0, furthest = day
    for at, closing in closings {
      if dates[at] < day { continue }
      next = closing.days[closing.days.partition_point(each => each < day)]
      if next > furthest {
        slowest = at
        furthest = next
      }
    }

    if furthest == day { panic("the dates weren't the earliest") }
    added[slowest] += furthest - day
    day = furthest
  }

  added
}

// Returns the first closing that can't follow those before it on any of their days.
pub fn first_impossible(closings: [Closing]) -> Size? {
  for at in 0..closings.size {
    if schedule.earliest(closings[..at + 1]) is none { return at }
  }

  none
}

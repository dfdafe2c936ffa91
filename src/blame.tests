import ./schedule { Allowance }

fn same_day(days: [List<Day>]) -> List<Closing> {
  days.map(each => Closing { days: each.sorted(), buyer: Allowance {} })
}

fn added_from_day_0(closings: [Closing]) -> List<Int> {
  days_added(closings, schedule.earliest(closings) else panic("no dates"), 0)
}

test "a long wait counts for more than the day that's added after it" {
  expect added_from_day_0(same_day([[90, 91], [0, 1, 91]])) == [90, 1]
}

test "a sale isn't blamed for days that a later one rules out anyway" {
  expect added_from_day_0(same_day([[50, 90], [90]])) == [0, 90]
}

test "a sale that's free early, but not when the others are, is blamed" {
  expect added_from_day_0(same_day([[2, 3, 100], [1, 100], [2, 3, 100]])) == [2, 98, 0]
}

test "a tie goes to the sale that closes first" {
  expect added_from_day_0(same_day([[0, 7], [7], [7]])) == [0, 7, 0]
}

test "a sale that closes ahead of the rest isn't blamed for their wait" {
  flexible = Allowance { max_nights: 30, own_nights: 30 }
  closings = [
    Closing { days: [1, 99], buyer: Allowance {} },
    Closing { days: [20], buyer: flexible },
  ]
  expect added_from_day_0(closings) == [0, 20]
}

test "the first sale that can't follow the others is found" {
  expect first_impossible(same_day([[1, 2], [2, 3], [3], [9]])) == 2
  expect first_impossible(same_day([[1, 2], [2, 3]])) is none
}

type Small = Int where 0 <= it <= 7

test "each day of the wait is charged once, to a sale that can't close on it" (
  sales: List<(List<Small>, Small)>,
) {
  closings = sales.map(((busy, nights)) => {
    var days = List<Day>()
    for day in 0..=8 {
      if not busy.any(each => each == day) { days.push(day) }
    }

    Closing { days, buyer: Allowance { max_nights: nights, own_nights: nights } }
  })

  dates = schedule.earliest(closings) else panic("day 8 suits everyone")
  added = days_added(closings, dates, 0)
  last = dates.last() else 0
  expect added.sum() == last
  for at, closing in closings {
    expect added[at] <= last - closing.days.count(day => day < last)
  }
}

import ./chain { Household }
import ./samples { chain_of, free_on, with_closing }
import ./schedule { Nights }

fn date(day: Day) -> Date? { Date.from_day_number(day) }

fn hold_up_in(buyers: List<Household?>) -> (Int, Reason)? {
  of(chain_of(buyers), 0).hold_up.map(it => (it.sale_id, it.reason))
}

fn unready() -> Household { Household { ..free_on([1]), is_ready: false } }

test "a blocked chain names the first sale that can't close, and why" {
  expect hold_up_in([none, unready()]) == (1, :no_buyer)
  expect hold_up_in([unready(), unready()]) == (1, :buyer_not_ready)
  expect hold_up_in([free_on([1]), free_on([1]), unready()]) == (2, :seller_not_ready)
  expect hold_up_in([free_on([1]), free_on([1]), free_on([2])]) == (2, :no_shared_day)
  expect hold_up_in([free_on([1]), free_on([1, 2]), free_on([2])]) == (2, :cannot_follow)

  blocked = of(chain_of([none, free_on([1])]), 0)
  expect blocked.status == :blocked and blocked.move_in_on is none
  expect blocked.links.map(link => link.progress) == [:no_buyer, :ready]
}

test "a late household's sale is named, and not the purchase that waits for it" {
  expect hold_up_in([free_on([1, 9]), free_on([1, 9]), free_on([9]), free_on([1, 9])])
    == (2, :not_free_sooner)
}

test "days on which no sale could close don't decide which one is named" {
  buyers: List<Household?> = [free_on([100, 146]), free_on([100, 104, 146]), free_on([104, 146])]
  expect hold_up_in(buyers) == (1, :not_free_sooner)
  expect of(chain_of(buyers), 0).links.map(link => link.days_added) == [42, 4, 0]
}

test "if every sale has the same first day, the first to close is named" {
  expect hold_up_in([free_on([1, 9]), free_on([9])]) == (1, :not_free_sooner)
}

test "a unit that's a day late is named, and not a sale that was ready on the day" {
  (usual, resident) = (free_on([1, 30]), free_on([1, 2, 30]))
  seen = of(Chain { ..chain_of([usual, usual, usual, resident]), unit_ready_on: 2 }, 0)
  expect seen.hold_up?.sale_id == 4
  expect seen.links.map(link => link.days_added) == [0, 0, 0, 29]
}

test "the one household that's out of step is named, and not those that agree with the rest" {
  (usual, either, late) = (free_on([1, 30]), free_on([1, 2, 30]), free_on([2, 30]))
  expect hold_up_in([usual, usual, either, late, either]) == (3, :not_free_sooner)
  expect hold_up_in([free_on([1]), free_on([1, 5]), free_on([1, 5]), free_on([5]), free_on([5])])
    == (1, :cannot_follow)
}

test "nothing holds up a chain that can close today" {
  expect hold_up_in([free_on([0]), free_on([0])]) is none
}

test "the shared date may be later than the earliest dates" {
  seen = of(chain_of([free_on([1, 9]), free_on([1, 3, 9], 2), free_on([3, 9])]), 0)
  expect seen.status == :scheduled
  expect seen.links.map(link => link.earliest_on) == [date(1), date(3), date(3)]
  expect seen.move_in_on == date(3) and seen.shared_date == date(9)
}

test "a missed date strands the household that has sold, and the quickest way out is shown" {
  sold = with_closing(chain_of([free_on([1]), free_on([1, 3, 9], 2)]), 1)
  expect of(sold, 3).status == :scheduled
  expect of(sold, 4).status == :stranded and of(sold, 4).move_in_on == date(9)
  expect of(sold, 10).status == :stranded and of(sold, 10).move_in_on is none

  done = of(with_closing(sold, 9), 20)
  expect done.status == :complete and done.move_in_on == date(9) and done.hold_up is none
}

test "no shared date is shown that would keep a household that has sold out too long" {
  nights: Nights = each(7, 8)
  buyers: List<Household?> = [free_on([1]), free_on([1, 3, 9], nights), free_on([3, 5, 9], 2)]
  sold = with_closing(Chain { ..chain_of(buyers), unit_ready_on: 5 }, 1)
  seen = of(sold, 2)
  expect seen.status == :scheduled and seen.move_in_on == date(5)
  expect seen.shared_date == if nights == 8 { date(9) } else { none }

  // Once it's stranded, the shared date is a way out like any other.
  expect of(sold, 4).shared_date == date(9)
}

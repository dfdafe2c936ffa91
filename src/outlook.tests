import random
import ./chain { Household }
import ./samples { chain_of, free_on, with_closing }
import ./schedule { Nights }

fn date(day: Day) -> Date? { Date.from_day_number(day) }

fn hold_up_in(buyers: List<Household?>) -> (Int, Reason)? {
  of(chain_of(buyers), 0).hold_up.map(it => (it.sale_id, it.reason))
}

fn unready() -> Household { Household { ..free_on([1]), is_ready: false } }

test "a blocked chain names the first sale that can't close, and why" {
  expect hold_up_in([none, unready()]) == (1, :no_buyer)
  expect hold_up_in([unready(), unready()]) == (1, :buyer_not_ready)
  expect hold_up_in([free_on([1]), free_on([1]), unready()]) == (2, :seller_not_ready)
  expect hold_up_in([free_on([1]), free_on([1]), free_on([2])]) == (2, :no_shared_day)
  expect hold_up_in([free_on([1]), free_on([1, 2]), free_on([2])]) == (2, :cannot_follow)

  blocked = of(chain_of([none, free_on([1])]), 0)
  expect blocked.status == :blocked and blocked.move_in_on is none
  expect blocked.links.map(link => link.progress) == [:no_buyer, :ready]
}

test "a late household's sale is named, and not the purchase that waits for it" {
  expect hold_up_in([free_on([1, 9]), free_on([1, 9]), free_on([9]), free_on([1, 9])])
    == (2, :not_free_sooner)
}

test "days on which no sale could close don't decide which one is named" {
  buyers: List<Household?> = [free_on([100, 146]), free_on([100, 104, 146]), free_on([104, 146])]
  expect hold_up_in(buyers) == (1, :not_free_sooner)
  expect of(chain_of(buyers), 0).links.map(link => link.days_added) == [42, 4, 0]
}

test "if every sale has the same first day, the first to close is named" {
  expect hold_up_in([free_on([1, 9]), free_on([9])]) == (1, :not_free_sooner)
}

test "a unit that's a day late is named, and not a sale that was ready on the day" {
  (usual, resident) = (free_on([1, 30]), free_on([1, 2, 30]))
  seen = of(Chain { ..chain_of([usual, usual, usual, resident]), unit_ready_on: 2 }, 0)
  expect seen.hold_up?.sale_id == 4
  expect seen.links.map(link => link.days_added) == [0, 0, 0, 29]
}

test "the one household that's out of step is named, and not those that agree with the rest" {
  (usual, either, late) = (free_on([1, 30]), free_on([1, 2, 30]), free_on([2, 30]))
  expect hold_up_in([usual, usual, either, late, either]) == (3, :not_free_sooner)
  expect hold_up_in([free_on([1]), free_on([1, 5]), free_on([1, 5]), free_on([5]), free_on([5])])
    == (1, :cannot_follow)
}

test "nothing holds up a chain that can close today" {
  expect hold_up_in([free_on([0]), free_on([0])]) is none
}

test "the shared date may be later than the earliest dates" {
  seen = of(chain_of([free_on([1, 9]), free_on([1, 3, 9], 2), free_on([3, 9])]), 0)
  expect seen.status == :scheduled
  expect seen.links.map(link => link.earliest_on) == [date(1), date(3), date(3)]
  expect seen.move_in_on == date(3) and seen.shared_date == date(9)
}

test "a missed date strands the household that has sold, and the quickest way out is shown" {
  sold = with_closing(chain_of([free_on([1]), free_on([1, 3, 9], 2)]), 1)
  expect of(sold, 3).status == :scheduled
  expect of(sold, 4).status == :stranded and of(sold, 4).move_in_on == date(9)
  expect of(sold, 10).status == :stranded and of(sold, 10).move_in_on is none

  done = of(with_closing(sold, 9), 20)
  expect done.status == :complete and done.move_in_on == date(9) and done.hold_up is none
}

test "no shared date is shown that would keep a household that has sold out too long" {
  nights: Nights = each(7, 8)
  buyers: List<Household?> = [free_on([1]), free_on([1, 3, 9], nights), free_on([3, 5, 9], 2)]
  sold = with_closing(Chain { ..chain_of(buyers), unit_ready_on: 5 }, 1)
  seen = of(sold, 2)
  expect seen.status == :scheduled and seen.move_in_on == date(5)
  expect seen.shared_date == if nights == 8 { date(9) } else { none }

  // Once it's stranded, the shared date is a way out like any other.
  expect of(sold, 4).shared_date == date(9)
}

// ## Who is named

const day_count = 12

fn draw_chain(edit rng: random.Rng) -> Chain {
  var buyers = List<Household?>()
  for _ in 0..3 + rng.below(4) {
    days = List.filled_by(day_count, _ => Day(rng.below(day_count)))
    buyers.push(free_on(days, Nights(rng.below(2) * rng.below(3))))
  }

  Chain { ..chain_of(buyers), unit_ready_on: rng.below(5) }
}

// The resident's date if one buyer were free on every day. After the last buyer comes the village.
fn move_in_without_waiting_for(chain: Chain, party: Int) -> Day? {
  var eased = chain
  if party == chain.open.size {
    eased.unit_ready_on = 0
  } else if edit eased.open[party].buyer is some(buyer) {
    buyer.days = List.filled_by(day_count, day => Day(day))
  }

  eased.plan(0)?.last()
}

test "a sale whose sides can't help isn't named ahead of someone who alone could do more" {
  var rng = random.new(1), named_count = 0
  for _ in 0..3000 {
    drawn = draw_chain(edit rng)
    seen = of(drawn, 0)
    hold_up = seen.hold_up else continue
    if hold_up.reason is :no_shared_day { continue }
    named_count += 1

    (at, move_in) = (hold_up.sale_id - 1, drawn.plan(0)?.last())
    hoped = List.filled_by(drawn.open.size + 1, party => move_in_without_waiting_for(drawn, party))
    if hoped[at] != move_in or hoped[at + 1] != move_in { continue }
    if move_in is some(day) {
      wait = seen.links.filter_map(link => link.days_added).sum()
      charged = seen.links[at].days_added else panic("the chain has dates")
      expect hoped.all(it => it is some(sooner) and min(day - sooner, wait) <= charged)
    } else {
      expect hoped.all(it => it is none)
    }
  }

  expect named_count > 2000
}

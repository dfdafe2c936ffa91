import ./samples { chain_of, free_on, with_closing }
import ./schedule { Nights }

test "a sale needs a day that suits its buyer and its seller, and hasn't passed" {
  three = chain_of([free_on([1, 2, 5, 8]), free_on([2, 5, 8]), free_on([1, 5, 8])])
  expect three.plan(0) == [5, 5, 5] and three.plan(5) == [5, 5, 5]
  expect three.plan(6) == [8, 8, 8]
  expect three.plan(9) is none
}

test "nothing is planned without a buyer, or while anyone isn't ready" {
  unready = Household { ..free_on([1]), is_ready: false }
  expect chain_of([none, free_on([1])]).plan(0) is none
  expect chain_of([unready, free_on([1])]).plan(0) is none
  expect chain_of([free_on([1]), unready]).plan(0) is none
}

test "the resident can sell before her unit is ready, if she agreed to the nights" {
  nights: Nights = each(3, 4)
  waiting = Chain { ..chain_of([free_on([1, 5]), free_on([1, 5], nights)]), unit_ready_on: 4 }
  expect waiting.plan(0) == if nights == 4 { [1, 5] } else { [5, 5] }
}

test "a household's nights count from the day it sold" {
  sold = with_closing(chain_of([free_on([1]), free_on([1, 4, 5], 3)]), 1)
  expect sold.plan(2) == [4] and not sold.is_stranded(4)
  expect sold.plan(5) is none and sold.is_stranded(5)
  expect not with_closing(sold, 4).is_stranded(5)
}

test "a sale closes in its turn, on a day that suits it and leaves its seller a way to move" {
  var two = chain_of([free_on([1, 2, 3, 4]), free_on([1, 2, 4], 2)])
  two.unit_ready_on = 4
  expect two.close(2, 4, 4) fails :paying_sale_not_closed
  expect two.close(1, 2, 1) fails :date_in_future
  expect two.close(1, 3, 3) fails :date_not_available
  expect two.close(1, 1, 1) fails :would_strand

  two.close(1, 2, 3)
  expect two.close(1, 2, 3) fails :already_closed
  expect two.close(2, 1, 4) fails :paying_sale_not_closed
  expect two.close(2, 2, 4) fails :date_not_available
  two.close(2, 4, 4)
  expect two.open.is_empty() and two.closed.map(sale => sale.on) == [2, 4]
}

test "no change may put another household in the place of one that has sold" {
  sold = with_closing(chain_of([free_on([1]), free_on([1, 4], 3)]), 1)
  var swapped = sold
  swapped.open[0].buyer = Household { ..free_on([1, 4], 3), id: 9 }
  expect sold.may_become(sold, 2) and not sold.may_become(swapped, 2)
}

type Small = Int where 0 <= it <= 6

test "every sale can be closed on its planned date" (buyers: List<(List<Small>, Small)>) {
  var planned =
    chain_of(buyers.map(((days, nights)) => some(free_on(days.map(day => Day(day)) + [7], nights))))
  dates = planned.plan(0) else panic("day 7 suits everyone")
  for at, on in dates {
    expect planned.plan(on) == copy dates[at..]
    planned.close(at + 1, on, on)
  }
}

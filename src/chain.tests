import ./samples { chain_of, free_on, with_closing }
import ./schedule { Nights }

test "a sale needs a day that suits its buyer and its seller, and hasn't passed" {
  three = chain_of([free_on([1, 2, 5, 8]), free_on([2, 5, 8]), free_on([1, 5, 8])])
  expect three.plan(0) == [5, 5, 5] and three.plan(5) == [5, 5, 5]
  expect three.plan(6) == [8, 8, 8]
  expect three.plan(9) is none
}

test "nothing is planned without a buyer, or while anyone isn't ready" {
  unready = Household { ..free_on([1]), is_ready: false }
  expect chain_of([none, free_on([1])]).plan(0) is none
  expect chain_of([unready, free_on([1])]).plan(0) is none
  expect chain_of([free_on([1]), unready]).plan(0) is none
}

test "the resident can sell before her unit is ready, if she agreed to the nights" {
  nights: Nights = each(3, 4)
  waiting = Chain { ..chain_of([free_on([1, 5]), free_on([1, 5], nights)]), unit_ready_on: 4 }
  expect waiting.plan(0) == if nights == 4 { [1, 5] } else { [5, 5] }
}

test "a household's nights count from the day it sold" {
  sold = with_closing(chain_of([free_on([1]), free_on([1, 4, 5], 3)]), 1)
  expect sold.plan(2) == [4] and not sold.is_stranded(4)
  expect sold.plan(5) is none and sold.is_stranded(5)
  expect not with_closing(sold, 4).is_stranded(5)
}

import ./chain { Household }
import ./samples { chain_of, free_on, with_closing }
import ./schedule { Allowance, Nights }

fn span(from: Day, until: Day) -> Span { Span { from, until } }

// A household that has nowhere to stay but the guest apartment.
fn guest(days: List<Day>, nights: Nights, stay: Span? = none) -> Household {
  Household { ..free_on(days), allowance: Allowance { max_nights: nights, stay } }
}

test "the apartment is for a household that sells first, and for no longer than it agreed" {
  two = chain_of([guest([1], 9), guest([1, 5], 4)])
  expect refusal(two, 2, span(1, 5), 0) is none
  expect refusal(two, 2, span(1, 6), 0) == :more_nights_than_agreed
  expect refusal(two, 1, span(1, 5), 0) == :no_gap_to_fill
  expect refusal(with_closing(with_closing(two, 1), 1), 2, span(1, 5), 1) == :no_gap_to_fill
}

test "a stay that has begun can be extended, but not backdated" {
  sold = with_closing(chain_of([free_on([1]), guest([1, 9], 9, span(2, 4))]), 1)
  expect refusal(sold, 2, span(2, 9), 4) is none
  expect refusal(sold, 2, span(1, 9), 4) == :night_has_passed
  expect refusal(sold, 2, span(2, 9), 5) == :night_has_passed
  expect refusal(sold, 2, span(5, 9), 5) is none
}

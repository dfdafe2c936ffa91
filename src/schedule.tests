fn closing(days: Days, buyer: Allowance = Allowance {}) -> Closing { Closing { days, buyer } }

fn agrees_to(nights: Nights) -> Allowance { Allowance { max_nights: nights, own_nights: nights } }

test "when nobody can stay elsewhere, every sale closes on the first shared day" {
  expect earliest([closing([1, 4, 6, 9]), closing([2, 4, 6, 9]), closing([1, 6, 9])]) == [6, 6, 6]
  expect earliest([closing([1, 3]), closing([2, 4])]) is none
  expect earliest([closing([1]), closing([])]) is none
}

test "a household sells first, but only as many nights ahead as it agreed to" {
  expect earliest([closing([1, 2, 3, 4]), closing([5], agrees_to(3))]) == [2, 5]
  expect earliest([closing([1]), closing([5], agrees_to(3))]) is none
}

test "a purchase waits for its sale, however flexible the buyer is" {
  expect earliest([closing([5]), closing([4, 7], agrees_to(365))]) == [5, 7]
  expect earliest([closing([5]), closing([4], agrees_to(365))]) is none
}

test "the guest apartment covers its own nights, but doesn't raise the agreed total" {
  guest = Allowance { max_nights: 6, own_nights: 1, stay: Span { from: 3, until: 8 } }
  expect guest.permits(3, 8) and guest.permits(2, 8) and guest.permits(3, 9)
  expect not guest.permits(1, 4) and not guest.permits(7, 10)
  expect not Allowance { ..guest, max_nights: 4 }.permits(3, 8)
}

test "a night that was spent in the apartment counts once, and only while between homes" {
  stay = Span { from: 4, until: 6 }
  guest = Allowance { max_nights: 6, own_nights: 1, stay, spent: Set.of([0, 1, 2, 4]) }
  expect guest.permits(1, 6) and not guest.permits(1, 7) and not guest.permits(3, 7)
  expect not Allowance { ..guest, max_nights: 4 }.permits(1, 6)
}

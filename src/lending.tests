import random
import ./samples { chain_of, free_on, with_closing }
import ./schedule { Allowance, Nights }

fn span(from: Day, until: Day) -> Span { Span { from, until } }

// A household that has nowhere to stay but the guest apartment.
fn guest(days: List<Day>, nights: Nights, stay: Span? = none) -> Household {
  Household { ..free_on(days), allowance: Allowance { max_nights: nights, stay } }
}

test "the apartment is for a household that sells first, and for no longer than it agreed" {
  two = chain_of([guest([1], 9), guest([1, 5], 4)])
  expect refusal(two, 2, span(1, 5), 0) is none
  expect refusal(two, 2, span(1, 6), 0) == :more_nights_than_agreed
  expect refusal(two, 1, span(1, 5), 0) == :no_gap_to_fill
  expect refusal(with_closing(with_closing(two, 1), 1), 2, span(1, 5), 1) == :no_gap_to_fill
}

test "a stay that has begun can be extended, but not backdated" {
  sold = with_closing(chain_of([free_on([1]), guest([1, 9], 9, span(2, 4))]), 1)
  expect refusal(sold, 2, span(2, 9), 4) is none
  expect refusal(sold, 2, span(1, 9), 4) == :night_has_passed
  expect refusal(sold, 2, span(2, 9), 5) == :night_has_passed
  expect refusal(sold, 2, span(5, 9), 5) is none
}

// ## Offers

test "the loan that frees the most moves comes first" {
  sooner = chain_of([free_on([1, 9]), guest([1, 3, 9], 5), free_on([3, 9])])
  blocked = Chain { ..chain_of([free_on([1]), guest([1, 3], 5), free_on([3])]), id: 2 }
  short = Chain { ..chain_of([free_on([1]), guest([1, 3], 5)]), id: 3, unit_ready_on: 3 }
  unwilling = Chain { ..chain_of([free_on([1]), guest([1, 3], 1), free_on([3])]), id: 4 }
  found = offers([unwilling, short, sooner, blocked], [], 0)
  expect found.map(it => (it.chain_id, it.moves_freed, it.days_saved))
    == [(2, 3, none), (1, 3, 6), (3, 2, none)]
  expect found.all(it => it.household_id == 2 and it.stay == span(1, 3) and it.move_in_on == 3)
}

test "an offer fits around the other households' stays" {
  three = chain_of([free_on([1, 6]), guest([1, 3, 6, 8], 5), free_on([3, 8])])
  taken = Booking { household_id: 99, stay: span(2, 6) }
  expect offers([three], [taken], 0).map(it => it.stay) == [span(6, 8)]
  expect offers([three], [Booking { ..taken, stay: span(2, 7) }], 0).is_empty()
}

test "a stranded household is offered the nights that it still needs" {
  sold = with_closing(chain_of([free_on([1]), guest([1, 6], 9, span(1, 4))]), 1)
  expect offers([sold], [Booking { household_id: 2, stay: span(1, 4) }], 3).map(it => it.stay)
    == [span(1, 6)]
}

test "an offer's nights may lie in an earlier run than the one that settled its dates" {
  var bo = guest([0, 1, 5, 20], 20)
  bo.allowance.own_nights = 12
  three = chain_of([free_on([0, 1, 5]), bo, free_on([20])])
  taken = [span(0, 3), span(10, 12), span(17, 20)].map(stay => Booking { household_id: 99, stay })
  expect offers([three], taken, 0).map(it => (it.dates[0], it.stay)) == [(5, span(5, 8))]
}

test "a household is still made an offer if the clock is put back past a night that it spent" {
  var bo = guest([1, 5], 9)
  bo.allowance.spent = Set.of([1, 3])
  expect offers([with_closing(chain_of([free_on([1]), bo]), 1)], [], 2).map(it => it.stay)
    == [span(2, 5)]
}

fn with_stay(take chain: Chain, at: Size, stay: Span, today: Day) -> Chain {
  var lent = chain
  if edit lent.open[at].buyer is some(buyer) {
    if buyer.allowance.stay is some(had) {
      for night in had.from..min(had.until, today) { buyer.allowance.spent.add(night) }
    }

    buyer.allowance.stay = stay
  }

  lent
}

fn is_taken(bookings: [Booking], household_id: Int, stay: Span) -> Bool {
  bookings.any(
    it => it.household_id != household_id
      and it.stay.from < stay.until
      and stay.from < it.stay.until
  )
}

// Books the stay as staff would, and counts the moves that are better off. A refusal frees none.
fn freed_by(chain: Chain, at: Size, stay: Span, bookings: [Booking], today: Day) -> Int {
  id = chain.open[at].id
  if refusal(chain, id, stay, today) is not none or is_taken(bookings, id, stay) { return 0 }
  after = with_stay(chain, at, stay, today).plan(today) else return 0
  before = chain.plan(today) else return after.size
  gains = List.filled_by(after.size, i => before[i] - after[i])
  if gains.any(gain => gain < 0) { 0 } else { gains.count(gain => gain > 0) }
}

// Draws a chain over ten days, in which sales have few days each, so that gaps are common.
fn draw_chain(edit rng: random.Rng) -> Chain {
  var buyers = List<Household?>(), sale_days = List<Day>()
  for _ in 0..2 + rng.below(3) {
    purchase_days = sale_days
    sale_days = List.filled_by(3, _ => Day(rng.below(10)))
    nights = Nights(rng.below(8))
    var buyer = guest(purchase_days + sale_days, nights)
    buyer.allowance.own_nights = Nights(rng.below(min(nights, 2) + 1))
    buyers.push(buyer)
  }

  drawn = chain_of(buyers)
  if rng.below(3) == 0 { with_closing(drawn, 0) } else { drawn }
}

// Lends the apartment to a few households, in this chain or in others.
fn draw_bookings(edit rng: random.Rng, edit drawn: Chain, today: Day) -> List<Booking> {
  var bookings = List<Booking>()
  for _ in 0..rng.below(4) {
    (at, from) = (rng.below(drawn.open.size + 1), Day(rng.below(9)))
    stay = span(from, from + 1 + rng.below(3))
    id = drawn.open.get(at)?.id else (100 + bookings.size)
    if is_taken(bookings, id, stay) or bookings.any(it => it.household_id == id) { continue }
    bookings.push(Booking { household_id: id, stay })
    if at < drawn.open.size { drawn = with_stay(drawn, at, stay, today) }
  }

  bookings
}

test "each offer can be booked, does what it says, and no other stay frees more" {
  var rng = random.new(1), offer_count = 0
  for _ in 0..3000 {
    var drawn = draw_chain(edit rng)
    today = Day(rng.below(3))
    bookings = draw_bookings(edit rng, edit drawn, today)
    found = offers([drawn], bookings, today)
    offer_count += found.size
    for at, sale in drawn.open {
      var most = 0
      for from in 0..10 {
        for until in from + 1..=10 {
          most = max(most, freed_by(drawn, at, span(from, until), bookings, today))
        }
      }

      offer = found.first_where(it => it.household_id == sale.id)
      expect (offer?.moves_freed else 0) == most
      if offer is some(it) {
        expect freed_by(drawn, at, it.stay, bookings, today) == most
        expect with_stay(drawn, at, it.stay, today).plan(today)?.last() == it.move_in_on
      }
    }
  }

  expect offer_count > 300
}

// Tries every stay from today on, shortest first and then earliest, for one that gives the offer's
// dates.
fn least_stay(chain: Chain, offer: Offer, bookings: [Booking], today: Day) -> Span? {
  for nights in 1..10 {
    for from in today..10 {
      stay = span(from, from + nights)
      if freed_by(chain, offer.at, stay, bookings, today) > 0
          and with_stay(chain, offer.at, stay, today).plan(today) == offer.dates {
        return stay
      }
    }
  }

  none
}

test "each offer is for the fewest nights that give its dates, and of those the earliest" {
  var rng = random.new(2), offer_count = 0, continued_count = 0
  for _ in 0..30_000 {
    var drawn = draw_chain(edit rng)
    today = Day(rng.below(5))
    for edit sale in drawn.open {
      if edit sale.buyer is some(buyer) {
        buyer.allowance.max_nights = 9
        buyer.allowance.own_nights = Nights(rng.below(5))
        if today > 0 and rng.below(3) == 0 { buyer.allowance.spent.add(rng.below(today)) }
      }
    }

    bookings = draw_bookings(edit rng, edit drawn, today)
    for offer in offers([drawn], bookings, today) {
      offer_count += 1
      var expected =
        least_stay(drawn, offer, bookings, today) else panic("no stay gives those dates")
      if offer.at == 0
          and expected.from == today
          and drawn.open[0].buyer?.allowance.stay is some(had)
          and had.from < today <= had.until {
        continued_count += 1
        expected.from = had.from
      }

      expect offer.stay == expected
    }
  }

  expect offer_count > 3000 and continued_count > 30
}

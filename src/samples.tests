// Small chains for the tests of the rules.
import ./chain { Chain, ClosedSale, Household, OpenSale }
import ./schedule { Allowance, Day, Nights }

// A household that's ready, and can arrange all of its nights by itself.
pub fn free_on(days: List<Day>, nights: Nights = 0) -> Household {
  allowance = Allowance { max_nights: nights, own_nights: nights }
  Household { id: 0, is_ready: true, days: days.sorted(), allowance }
}

// The buyers are in closing order, so the resident is last. Each has its sale's id, from 1 up.
pub fn chain_of(buyers: List<Household?>) -> Chain {
  var open = List<OpenSale>()
  for at, buyer in buyers {
    open.push(OpenSale { id: at + 1, buyer: buyer.map(it => Household { ..it, id: at + 1 }) })
  }

  Chain { id: 1, unit_ready_on: 0, closed: [], open }
}

// Records the first open sale as closed, whatever the rules say.
pub fn with_closing(take chain: Chain, on: Day) -> Chain {
  var after = chain
  sale = after.open.remove(0)
  after.closed.push(ClosedSale { id: sale.id, buyer_id: sale.id, on })
  after
}

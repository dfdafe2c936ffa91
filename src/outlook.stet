// How a chain stands: each sale's progress and date, and the sale that's holding it up. Everyone in
// the chain may see this, so it has no names or prices.
import json { Json }
import time { Date }
import ./blame
import ./chain { Chain }
import ./schedule { Allowance, Closing, Day }

// A chain is stranded if a household has sold its home and can't buy within the nights it agreed
// to.
pub type Status = blocked | scheduled | stranded | complete

pub type Progress = no_buyer | buyer_not_ready | seller_not_ready | no_shared_day | ready | closed

pub type Reason =
  | no_buyer
  | buyer_not_ready
  | seller_not_ready
  | no_shared_day  // Its two sides have no day in common.
  | cannot_follow  // None of its days fits with the sales before it.
  | not_free_sooner

pub data Link {
  id: Int,
  progress: Progress,
  closed_on: Date? = none,
  earliest_on: Date? = none,
  days_added: Int? = none,  // How many days of the resident's wait are down to this sale.
}

pub Link is Json { writes_null = true }

pub data HoldUp { sale_id: Int, reason: Reason }

pub data Outlook {
  status: Status,
  move_in_on: Date?,
  shared_date: Date?,  // The first day on which all of the open sales could close together.
  hold_up: HoldUp?,
  links: List<Link>,
}

table reason_for(progress: Progress) -> Reason? {
  :no_buyer         => :no_buyer
  :buyer_not_ready  => :buyer_not_ready
  :seller_not_ready => :seller_not_ready
  :no_shared_day    => :no_shared_day
  :ready or :closed => none
}

fn progress_of(chain: Chain, at: Size, closing: Closing) -> Progress {
  buyer = chain.open[at].buyer else return :no_buyer
  if not buyer.is_ready { return :buyer_not_ready }
  if chain.open.get(at + 1)?.buyer is some(seller) and not seller.is_ready {
    return :seller_not_ready
  }

  if closing.days.is_empty() { :no_shared_day } else { :ready }
}

fn status_of(chain: Chain, today: Day) -> Status {
  if chain.open.is_empty() { return :complete }
  if chain.is_stranded(today) { return :stranded }
  if chain.plan(today) is none { :blocked } else { :scheduled }
}

fn shared_day(closings: [Closing]) -> Day? {
  same_day = closings.map(closing => Closing { days: closing.days, buyer: Allowance {} })
  dates = try schedule.earliest(same_day)
  dates.first()
}

// A sale that can't close at all comes before one that's only out of step with the others.
fn blocker(open: [Link], closings: [Closing]) -> HoldUp {
  for link in open {
    if reason_for(link.progress) is some(reason) { return HoldUp { sale_id: link.id, reason } }
  }

  at = blame.first_impossible(closings) else panic("the chain isn't blocked")
  HoldUp { sale_id: open[at].id, reason: :cannot_follow }
}

// Returns none if there's no wait.
fn slowest(open: [Link], days_added: [Int]) -> HoldUp? {
  most = try days_added.max()
  if most == 0 { return none }
  HoldUp { sale_id: open[try days_added.find(most)].id, reason: :not_free_sooner }
}

pub fn of(chain: Chain, today: Day) -> Outlook {
  closings = chain.closings(today)
  var open = List.filled_by(closings.size, at => Link {
    id: chain.open[at].id,
    progress: progress_of(chain, at, closings[at]),
  })

  // These are the plan's dates. A stranded chain has no plan, and they're then its quickest way
  // out.
  var hold_up: HoldUp? = none
  if schedule.earliest(closings) is some(dates) {
    days_added = blame.days_added(closings, dates, blame.start_of_wait(closings, dates, today))
    for at, edit link in open {
      link.earliest_on = Date.from_day_number(dates[at])
      link.days_added = days_added[at]
    }

    hold_up = slowest(open, days_added)
  } else {
    hold_up = blocker(open, closings)
  }

  closed = chain.closed.map(sale => Link {
    id: sale.id,
    progress: :closed,
    closed_on: Date.from_day_number(sale.on),
  })

  Outlook {
    status: status_of(chain, today),
    move_in_on: if open.last() is some(last) { last.earliest_on } else { closed.last()?.closed_on },
    shared_date: shared_day(closings).map(day => Date.from_day_number(day)),
    hold_up,
    links: closed + open,
  }
}
